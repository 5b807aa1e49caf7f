import ./fixtures { activity, small_contents }
import ./records { Records }
import ./summary { summarize }

fn records_after(changes: [Change]) -> Records {
  var contents = small_contents()
  for change in changes { contents = change.applied_to(contents) }
  contents.records
}

test "adding a code that's in use doesn't overwrite its record" {
  expect records_after([:add_household("H1", Household {})]) fails Refusal.code_taken("H1")
  expect records_after([:add_participant("A", Participant {})]) fails Refusal.code_taken("A")
}

test "a sign-in sheet registers its new codes, and doesn't bring back a duplicate" {
  sheet = activity("food", "Pantry", "2026-05-01", ["B", "A", "NEW"])
  records = records_after([:merge_participants("B", "A"), :save_activity("new", sheet)])
  expect records.activities["new"].attendees == Set.of(["A", "NEW"])
  expect records.participants.has("NEW") and not records.participants.has("B")
}

test "a participant can name a new household, or one that has been merged" {
  records = records_after([
    :merge_households("H3", "H2"),
    :add_participant("G", Participant { household: "H3" }),
    :add_participant("H", Participant { household: "H4" }),
  ])
  expect records.participants.entries["G"].household == "H2"
  expect records.households.entries.keys().sorted() == ["H1", "H2", "H4"]
}

test "an area has one spelling, which its only household can correct" {
  added = records_after([:add_household("H4", Household { area: "SOUTH" })])
  expect added.areas() == ["North", "South"]
  respelled = records_after([:correct_household("H1", Household { area: "NORTH" })])
  expect respelled.areas() == ["NORTH", "South"]
}

fn summary_of(change: Change) -> Text {
  summarize(change, small_contents(), change.applied_to(small_contents()))
}

test "a summary says what each corrected value was" {
  moved = Change.correct_participant("A", Participant { age: :adult })
  expect summary_of(moved) == "Corrected participant A: household H1 → not recorded"

  supper = activity("events", "Supper", "2026-12-31", ["A"], head_count: 4)
  expect summary_of(:save_activity("supper", supper))
    == "Corrected “Supper” of 2026-12-31: head count 6 → 4; added A; removed E"
}
