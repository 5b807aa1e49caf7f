// Enters a sheet's rows into the records.
import ./head_counts { HeadCounts }
import ./imported { Imported }
import ./intake { enter_activity, enter_participant }
import ./old_names { Directory, Target, is_new_program_name }
import ./records { Activity, Household, Id, Participant, Records, forgets_no_name }
import ./refusal { Refusal }
import ./register { Code }
import ./sheet { SheetRow }
import ./sheet_entry_spec { has_row, keeps_activity, overwrites_nothing }
import ./text { name_key }

// A sheet only adds records and fills in blanks, and what `earlier` sheets said is passed over, so
// an old one can't undo a correction. The ids of its new programs and activities begin with
// `batch`.
pub fn enter_sheet(
  edit records: Records,
  rows: [SheetRow],
  batch: Id,
  earlier: Imported = Imported(),
) {
  claim overwrites_nothing(old records, records)
  claim forgets_no_name(old records, records)
  claim if rows.all(row => earlier.has(row)) { succeeds and identical(records, old records) }

  if rows.all(row => earlier.has(row)) { return }
  check_head_counts(records, rows, earlier)
  areas = rows.filter_map(row => area_to_enter(records, row, earlier))
  people = rows.filter_map(row => details_to_enter(records, row, earlier))
  enter_details(edit records, people)

  // Areas come second, since a row may give one for a household that a later row adds.
  enter_areas(edit records, areas)
  directory = Directory(records)
  news = rows.filter_map(row => earlier.new_attendance(row))

  // Rows for one new activity may call its program by different names.
  var added = Map<Target, Id>()
  for i, group in news.group_by(row => row.session()).values() {
    invariant overwrites_nothing(old records, records)
    invariant forgets_no_name(old records, records)

    ids = NewIds { program: "{batch}-program-{i}", activity: "{batch}-activity-{i}" }
    enter_session(edit records, directory, group, ids, edit added)
  }
}

data NewIds { program: Id, activity: Id }

// The rows all name one activity in one way. `added` has the activities that the sheet has started.
fn enter_session(
  edit records: Records,
  directory: Directory,
  rows: [SheetRow],
  ids: NewIds,
  edit added: Map<Target, Id>,
) {
  claim overwrites_nothing(old records, records)
  claim forgets_no_name(old records, records)

  row = rows[0]
  matches = directory.matches(records, row)
  matches.check_is_clear(records, row)
  target = matches.target(row)
  program = match target {
    :activity(id) => return enter_attendance(edit records, id, records.activities[id], rows)
    :new_activity(known, _, _) => known
    :new_program(_) => add_program(edit records, ids.program, row.program)
  }

  id = added.get_or_insert(target, ids.activity)
  blank = Activity { program, title: row.title, date: row.date, is_head_count_blank: true }
  enter_attendance(edit records, id, blank, rows)
}

// An import never adds a program under a name that one in the book has had.
fn add_program(edit records: Records, id: Id, name: Str) -> Id {
  proved require is_new_program_name(records, name)
  claim overwrites_nothing(old records, records)
  claim forgets_no_name(old records, records)

  if records.programs.has(id) { fail Refusal.already_imported }
  records.put_program(id, name)
  id
}

// A sheet that has been read has one head count at most under each name.
fn check_head_counts(records: Records, rows: [SheetRow], earlier: Imported) {
  directory = Directory(records)
  var head_counts = HeadCounts<Target>()
  for _, group in rows.filter(row => row.head_count > 0).group_by(row => row.session()) {
    row = group[0]
    is_new = (earlier.new_attendance(row)?.head_count else 0) > 0
    head_counts.add(directory.matches(records, row).target(row), row.line, is_new)
  }
}

// Adds the rows to the activity that has this id, or else to `blank`.
fn enter_attendance(edit records: Records, id: Id, blank: Activity, rows: [SheetRow]) {
  claim overwrites_nothing(old records, records)
  claim forgets_no_name(old records, records)
  claim if succeeds {
    records.activities.get(id) is some(entered)
      and every row in rows { has_row(records, entered, row) }
  }

  // Nobody is signed in who wasn't already, or isn't on one of the rows.
  spec start = (old records).activities.get(id) else blank
  claim if succeeds {
    every code in records.activities[id].attendees {
      any signed: Code {
        (start.attendees.has(signed) or any row in rows { row.code == signed })
          and (old records).participants.current_code(signed) == code
      }
    }
  }

  enter_activity(edit records, id, with_rows(records.activities.get(id) else blank, rows))
}

fn with_rows(take activity: Activity, rows: [SheetRow]) -> Activity {
  claim keeps_activity(old activity, result)

  // No sign-in or head count is lost or made up.
  claim every code: Code {
    result.attendees.has(code)
      == ((old activity).attendees.has(code) or any row in rows { row.code == code })
  }

  claim result.is_head_count_blank
    == (old activity.is_head_count_blank and every row in rows { row.head_count == 0 })
  claim result.head_count == old activity.head_count
    or any row in rows { row.head_count == result.head_count }

  for row in rows {
    if row.code is some(code) { activity.attendees.add(code) }
    if activity.is_head_count_blank and row.head_count > 0 {
      activity = Activity { ..activity, head_count: row.head_count, is_head_count_blank: false }
    }
  }

  activity
}

// How many of a sheet's head counts differ from those in the records, once it has been entered.
pub fn unused_head_counts(records: Records, rows: [SheetRow]) -> Int {
  directory = Directory(records)
  rows.filter(row => row.head_count > 0).count(row => {
    ids = directory.matches(records, row).activities
    not ids.any(id => records.activities[id].head_count == row.head_count)
  })
}

// Someone who has been removed comes back only by a new sign-in, and then needs all their details.
fn details_to_enter(records: Records, row: SheetRow, earlier: Imported) -> (Code, Participant)? {
  code = records.participants.current_code(try row.code)
  if records.participants.has(code) { return (code, earlier.new_details(row)) }
  if earlier.new_attendance(row)?.code is none { none } else { (code, row.participant) }
}

// A household that isn't in the book yet has no correction to undo.
fn area_to_enter(records: Records, row: SheetRow, earlier: Imported) -> (Code, Text)? {
  (written, area) = try row.home_and_area()
  home = records.households.current_code(written)
  if records.households.has(home) and not earlier.is_area_new(row) { none } else { (home, area) }
}

fn enter_details(edit records: Records, people: [(Code, Participant)]) {
  claim overwrites_nothing(old records, records)
  claim forgets_no_name(old records, records)

  for (code, details) in people {
    known = records.participants.entries.get(code) else Participant {}
    enter_participant(edit records, code, known.filled_from(details))
  }
}

fn enter_areas(edit records: Records, areas: [(Code, Text)]) {
  claim overwrites_nothing(old records, records)
  claim forgets_no_name(old records, records)

  var spellings = records.area_spellings()
  for (home, area) in areas {
    if records.households.find(home) == Household {} {
      records.put_household(home, Household { area: spellings.get_or_insert(name_key(area), area) })
    }
  }
}
