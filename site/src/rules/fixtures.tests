// A register that's small enough to count by hand.
import time { Date }
import ./records { Activity, HeadCount, Household, Id, Participant, Records }
import ./register { Code }

pub fn day(text: Str) -> Date { Date.parse(text) else panic("a test's date is valid") }

pub fn activity(
  program: Id,
  title: Str,
  date: Str,
  codes: [Code],
  head_count: HeadCount = 0,
) -> Activity {
  Activity { program, title, date: day(date), attendees: Set.of(codes), head_count }
}

// A and B share a household. E has no details, and F never came.
pub fn small_records() -> Records {
  var records = Records()
  records.put_household("H1", Household { area: "North" })
  records.put_household("H2", Household { area: "South" })
  records.put_household("H3", Household { area: "South" })
  records.put_participant("A", Participant { household: "H1", age: :adult })
  records.put_participant("B", Participant { household: "H1", age: :child })
  records.put_participant("C", Participant { household: "H2", age: :adult })
  records.put_participant("D", Participant { household: "H3", age: :older })
  records.put_participant("E", Participant {})
  records.put_participant("F", Participant { household: "H3", age: :child })
  records.put_program("food", "Food")
  records.put_program("advice", "Advice")
  records.put_program("events", "Events")
  records.put_activity("pantry-1", activity("food", "Winter pantry", "2026-01-10", ["A", "B", "C"]))
  records.put_activity("pantry-2", activity("food", "Spring pantry", "2026-04-01", ["A", "C"]))
  records.put_activity("clinic", activity("advice", "Debt clinic", "2026-03-31", ["A", "D"]))
  records.put_activity("fair", activity("events", "Fair", "2026-07-04", [], head_count: 10))
  records.put_activity("supper", activity("events", "Supper", "2026-12-31", ["E"], head_count: 6))
  records
}
