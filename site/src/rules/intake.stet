// Enters one record as a form gives it. A code that has been merged stands for the one that was
// kept, and a code that's new is added to the register.
import ./marks { is_mark }
import ./records { Activity, Household, Id, Participant, Records, forgets_no_name }
import ./refusal { Refusal }
import ./register { Code, Register }
import ./sheet_entry_spec { keeps_participants }
import ./text { is_same_name }

// An older book may have a mark for a code, which stays.
fn check_new_code<T: Owned + Copy>(register: Register<T>, code: Code) {
  if not register.has(code) and is_mark(code) { fail Refusal.mark(code) }
}

// An area takes the spelling that other households use, so that it isn't split into two groups.
pub fn enter_household(edit records: Records, code: Code, take household: Household) {
  check_new_code(records.households, code)
  if household.area is some(area) and is_mark(area) and records.households.find(code) != household {
    fail Refusal.mark(area)
  }

  for other_code, other in records.households.entries {
    if other_code != code
        and other.area is some(known)
        and household.area is some(typed)
        and is_same_name(known, typed) {
      household.area = known
      break
    }
  }

  records.put_household(code, household)
}

pub fn enter_participant(edit records: Records, code: Code, take participant: Participant) {
  check_new_code(records.participants, code)
  participant.household = participant.household.map(it => records.households.current_code(it))
  if participant.household is some(home) and not records.households.has(home) {
    check_new_code(records.households, home)
    records.put_household(home, Household {})
  }

  records.put_participant(code, participant)
}

pub fn enter_activity(edit records: Records, id: Id, take activity: Activity) {
  claim keeps_participants(old records.participants, records.participants)
  claim forgets_no_name(old records, records)
  claim identical(records.households, old records.households)
    and identical(records.programs, old records.programs)
  claim every other: Id {
    succeeds and other == id
      or identical(records.activities.get(other), (old records).activities.get(other))
  }

  // Those who signed in are entered under their current codes, and nobody else is.
  claim if succeeds {
    records.activities.get(id) is some(entered)
      and identical(entered, Activity { ..old activity, attendees: entered.attendees })
      and every code: Code {
        entered.attendees.has(code) == any signed in old activity.attendees {
          (old records).participants.current_code(signed) == code
        }
      }
  }

  activity.attendees = Set.of(activity.attendees.map(it => records.participants.current_code(it)))
  for code in activity.attendees {
    check_new_code(records.participants, code)
    if not records.participants.has(code) { records.put_participant(code, Participant {}) }
  }

  records.put_activity(id, activity)
}
