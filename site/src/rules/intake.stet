// Enters records as people write them down. A code that has been merged stands for the one that was
// kept, and a code that's new is added to the register.
import ./records { Activity, Household, Id, Participant, Records, is_same_name }
import ./register { Code }

// An area takes the spelling that other households use, so that it isn't split into two groups.
pub fn enter_household(edit records: Records, code: Code, take household: Household) {
  for other_code, other in records.households.entries {
    if other_code != code
        and other.area is some(known)
        and is_same_name(known, household.area else "") {
      household.area = known
      break
    }
  }

  records.put_household(code, household)
}

pub fn enter_participant(edit records: Records, code: Code, take participant: Participant) {
  participant.household = participant.household.map(it => records.households.current_code(it))
  if participant.household is some(home) and not records.households.has(home) {
    records.put_household(home, Household {})
  }

  records.put_participant(code, participant)
}

pub fn enter_activity(edit records: Records, id: Id, take activity: Activity) {
  activity.attendees = Set.of(activity.attendees.map(it => records.participants.current_code(it)))
  for code in activity.attendees {
    if not records.participants.has(code) { records.put_participant(code, Participant {}) }
  }

  records.put_activity(id, activity)
}
