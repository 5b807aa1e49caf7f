import ./fixtures { activity, day, small_records, support }
import ./records { Participant }
import ./scope { Unit }

// Gives the people, and then the households.
fn counted(records: Records, scope: Scope) -> Text {
  Unit.all.map(unit => tally(records, Scope { ..scope, unit }).range.label()).join(" / ")
}

// Gives the new, and then the returning.
fn from(date: Str, records: Records, scope: Scope) -> List<Text> {
  [
    counted(records, Scope { ..scope, from: day(date), newness: :new }),
    counted(records, Scope { ..scope, from: day(date), newness: :returning }),
  ]
}

test "a household makes one visit to an activity, however many of its members came" {
  var records = small_records()
  expect counted(records, Scope { ..support, min_visits: 2 }) == "2 / 2"
  expect counted(records, Scope { ..support, min_visits: 3 }) == "1 / 1"
  expect counted(records, Scope { ..support, min_visits: each(4, 1000) }) == "0 / 0"
  records.merge_participants("D", "C")
  expect counted(records, Scope { ..support, min_visits: 3 }) == "2 / 2"
}

test "only members who fit the view make a household's visits" {
  expect counted(small_records(), Scope { ..support, ages: [:child], min_visits: 2 }) == "0 / 0"
}

test "any member's earlier visit makes a household returning, at any age" {
  var records = small_records()
  expect from("2026-03-01", records, support) == ["1 / 1", "2 / 2"]
  records.put_activity("old", activity("food", "Pantry", "2025-11-01", ["F"]))
  expect from("2026-03-01", records, support) == ["1 / 0", "2 / 3"]
  expect from("2026-03-01", records, Scope { ..support, ages: [:older] }) == ["1 / 0", "0 / 1"]
}

test "an activity isn't earlier if it's on the From date, or in another program" {
  expect from("2026-01-10", small_records(), support) == ["4 / 3", "0 / 0"]
  expect from("2026-03-01", small_records(), Scope { programs: ["advice"] }) == ["2 / 2", "0 / 0"]
}

test "earlier visits don't count toward the number that's asked for" {
  expect from("2026-03-01", small_records(), Scope { ..support, min_visits: 2 })
    == ["0 / 0", "1 / 1"]
}

test "each stranger raises the high end, but the fullest activity doesn't raise the low end" {
  expect counted(small_records(), Scope { min_visits: 2 }) == "2–18 / 2–19"
  expect from("2026-04-01", small_records(), Scope {}) == ["1–17 / 0–17", "2–18 / 2–19"]
}

test "earlier strangers take no end below 0, or past that of the view without the limit" {
  expect from("2026-08-01", small_records(), Scope {}) == ["0–7 / 0–7", "0–7 / 0–7"]
}

test "an earlier head may be someone who looks new" {
  var records = small_records()
  records.put_activity("pantry-1", Activity { ..records.activities["pantry-1"], head_count: 1 })
  expect from("2026-03-01", records, support) == ["0–1 / 0–1", "2–3 / 2–3"]
}

test "someone with no household is one earlier stranger, however often they came" {
  var records = small_records()
  records.put_activity("pantry-1", activity("food", "Pantry", "2026-01-10", ["E"]))
  records.put_activity("old", activity("food", "Pantry", "2025-11-01", ["E"]))
  expect from("2026-03-01", records, support) == ["3 / 2–3", "0 / 0–1"]
}

test "a missing age leaves a visit in doubt, and a recorded one can rule a stranger out" {
  var records = small_records()
  records.put_participant("A", Participant { household: "H1" })
  records.put_participant("C", Participant { age: :adult })
  expect counted(records, Scope { ..support, ages: [:child], min_visits: 2 }) == "0–1 / 0–1"
  expect counted(records, Scope { ..support, ages: [:child], min_visits: 4 }) == "0 / 0"
}
