// Enters records as people write them down. A code that has been merged stands for the one that was
// kept, and a code that's new is added to the register.
import unicode { name_key }
import ./records { Activity, Household, Id, Participant, Records, is_same_name }
import ./register { Code }
import ./sheet { SheetRow }

// An area takes the spelling that other households use, so that it isn't split into two groups.
pub fn enter_household(edit records: Records, code: Code, take household: Household) {
  for other_code, other in records.households.entries {
    if other_code != code
        and other.area is some(known)
        and is_same_name(known, household.area else "") {
      household.area = known
      break
    }
  }

  records.put_household(code, household)
}

pub fn enter_participant(edit records: Records, code: Code, take participant: Participant) {
  participant.household = participant.household.map(it => records.households.current_code(it))
  if participant.household is some(home) and not records.households.has(home) {
    records.put_household(home, Household {})
  }

  records.put_participant(code, participant)
}

pub fn enter_activity(edit records: Records, id: Id, take activity: Activity) {
  activity.attendees = Set.of(activity.attendees.map(it => records.participants.current_code(it)))
  for code in activity.attendees {
    if not records.participants.has(code) { records.put_participant(code, Participant {}) }
  }

  records.put_activity(id, activity)
}

// A sheet only adds records and fills in blanks, so an old one can't overwrite a corrected detail.
// The ids of its new programs and activities begin with `batch`.
pub fn enter_sheet(edit records: Records, rows: [SheetRow], batch: Id) {
  enter_details(edit records, rows)
  known = Map.of_pairs(
    records.activities.map((id, it) => ((it.program, it.date, name_key(it.title)), id))
  )
  for i, group in rows
      .group_by(row => (name_key(row.program), row.date, name_key(row.title)))
      .values() {
    SheetRow { date, title, .. } = group[0]
    program = program_named(edit records, group[0].program, "{batch}-program-{i}")
    id = known.get((program, date, name_key(title))) else "{batch}-activity-{i}"
    var activity = records.activities.get(id)
      else Activity { program, title, date, is_head_count_blank: true }
    for row in group {
      if row.code is some(code) { activity.attendees.add(code) }
      if activity.is_head_count_blank and row.head_count > 0 {
        activity = Activity { ..activity, head_count: row.head_count, is_head_count_blank: false }
      }
    }

    enter_activity(edit records, id, activity)
  }
}

// How many of a sheet's head counts differ from those in the records, once it has been entered.
pub fn unused_head_counts(records: Records, rows: [SheetRow]) -> Int {
  recorded = records.activities.map(
    (_, it) => (name_key(records.programs[it.program]), it.date, name_key(it.title), it.head_count)
  )
  offered = rows
    .filter(row => row.head_count > 0)
    .map(row => (name_key(row.program), row.date, name_key(row.title), row.head_count))
  Set.of(offered).difference(Set.of(recorded)).size
}

fn enter_details(edit records: Records, rows: [SheetRow]) {
  var spellings = Map.of(records.areas(), area => (name_key(area), area))
  for row in rows {
    code = records.participants.current_code(row.code else continue)
    known = records.participants.entries.get(code) else Participant {}
    enter_participant(edit records, code, known.filled_from(row.participant))

    home = records.households.current_code(row.participant.household else continue)
    if row.area is some(area) and records.households.find(home) == Household {} {
      records.put_household(home, Household { area: spellings.get_or_insert(name_key(area), area) })
    }
  }
}

fn program_named(edit records: Records, name: Str, new_id: Id) -> Id {
  for id, other in records.programs {
    if is_same_name(other, name) { return id }
  }

  records.put_program(new_id, name)
  new_id
}
