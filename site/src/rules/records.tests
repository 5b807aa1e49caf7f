import ./fixtures { activity, small_records }

test "a merged participant's attendance and details go to the one who's kept" {
  var records = small_records()
  records.merge_participants("D", "E")
  expect records.activities["clinic"].attendees == Set.of(["A", "E"])
  expect records.participants.entries["E"] == Participant { household: "H3", age: :older }
}

test "someone who signed one sheet under two codes was there once" {
  var records = small_records()
  records.merge_participants("C", "A")
  expect records.activities["pantry-2"].turnout() == 1
  expect records.participants.entries["A"].household == "H1"
}

test "a merged household's members move to the one that's kept" {
  var records = small_records()
  records.merge_households("H1", "H2")
  expect records.participants.entries.count((_, it) => it.household == "H2") == 3
  expect records.areas() == ["South"]
}

test "a household with no area takes its duplicate's" {
  var records = small_records()
  records.put_household("H4", Household {})
  records.merge_households("H1", "H4")
  expect records.area_of(records.participants.entries["A"]) == "North"
}

test "removing a participant removes their attendance" {
  var records = small_records()
  records.remove_participant("A")
  expect records.activities["clinic"].attendees == Set.of(["D"])
}

test "a change that would leave a loose end is refused" {
  var records = small_records()
  expect records.remove_household("H1") fails Refusal.household_has_members
  expect records.remove_program("food") fails Refusal.program_has_activities
  expect records.put_program("new", " FOOD") fails Refusal.name_taken(_)
  expect records.put_participant("G", Participant { household: "H9" }) fails Refusal.unknown_code(
    "H9"
  )
  expect records.put_activity("new", activity("food", "Pantry", "2026-01-01", [
    "Z",
  ])) fails Refusal.unknown_code("Z")
  expect records.put_activity(
    "new",
    activity("sport", "Match", "2026-01-01", []),
  ) fails Refusal.gone
  expect records == small_records()
}

test "old names that an older page saved with different spaces are read as one" {
  var records = small_records()
  for name in ["Big Day", "Big_Day", "Outing"] {
    records.put_program("events", name)
    records.put_activity("fair", activity("events", name, "2026-07-04", []))
  }

  opened = json.decode<Records>(json.encode(records).replace("big_day", "big  day"))
  expect opened.old_program_keys["events"].keys == Set.of(["events", "big day"])
  expect opened.old_activity_names["fair"].names.map(it => "{it.program_key}: {it.title_key}")
    == ["events: fair", "big day: fair", "big day: big day", "outing: big day"]
}
