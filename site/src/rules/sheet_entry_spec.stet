// What entering a sheet promises of the records. The page never runs any of this.
import ./records { Activity, Household, Id, Participant, Records }
import ./register { Register }
import ./sheet { SheetRow }

// Every record is still there, with each detail that it had, and every merge still stands.
pub spec fn overwrites_nothing(was: Records, now: Records) -> Bool {
  keeps_households(was.households, now.households)
    and keeps_participants(was.participants, now.participants)
    and keeps_activities(was.activities, now.activities)
    and every id, name in was.programs { now.programs.get(id) == name }
}

pub spec fn keeps_households(was: Register<Household>, now: Register<Household>) -> Bool {
  identical(now.merged, was.merged) and every code, before in was.entries {
    now.entries.get(code) is some(after) and (before.area is none or after.area == before.area)
  }
}

pub spec fn keeps_participants(was: Register<Participant>, now: Register<Participant>) -> Bool {
  identical(now.merged, was.merged) and every code, before in was.entries {
    now.entries.get(code) is some(after)
      and (before.household is none or after.household == before.household)
      and (before.age is none or after.age == before.age)
  }
}

pub spec fn keeps_activities(was: Map<Id, Activity>, now: Map<Id, Activity>) -> Bool {
  every id, before in was { now.get(id) is some(after) and keeps_activity(before, after) }
}

pub spec fn keeps_activity(before: Activity, after: Activity) -> Bool {
  (after.program, after.title, after.date) == (before.program, before.title, before.date)
    and (before.is_head_count_blank
      or not after.is_head_count_blank and after.head_count == before.head_count)
    and every code in before.attendees { after.attendees.has(code) }
}

// The activity has the row's sign-in, and it has a head count if the row does.
pub spec fn has_row(records: Records, activity: Activity, row: SheetRow) -> Bool {
  (if row.code is some(code) {
    activity.attendees.has(records.participants.current_code(code))
  }) and (row.head_count == 0 or not activity.is_head_count_blank)
}
