import ./fixtures { activity, day, small_records }
import ./scope { Unit }

fn in_both(records: Records, part: Scope, whole: Scope) -> Text {
  range = overlap(records, part, whole).range
  expect overlap(records, whole, part).range == range
  range.label()
}

const food = Scope { programs: ["food"] }
const advice = Scope { programs: ["advice"] }
const events = Scope { programs: ["events"] }

test "a household is in both if any of its members is in each" {
  children = Scope { ..food, ages: [:child] }
  expect in_both(small_records(), children, advice) == "0"
  expect in_both(
    small_records(),
    Scope { ..children, unit: :households },
    Scope { ..advice, unit: :households },
  ) == "1"
}

test "a missing age leaves someone in doubt only if they came to both" {
  var records = small_records()
  adults = Scope { ..food, ages: [:adult] }
  records.put_activity("may", activity("food", "Pantry", "2026-05-01", ["E"]))
  expect in_both(records, adults, advice) == "1"
  records.put_activity("june", activity("advice", "Clinic", "2026-06-01", ["E"]))
  expect in_both(records, adults, advice) == "1–2"
}

test "someone with no household may share one with anyone, and adds one even if they came to both" {
  var records = small_records()
  (part, whole) = (Scope { ..food, unit: :households }, Scope { ..advice, unit: :households })
  records.put_activity("may", activity("food", "Pantry", "2026-05-01", ["E"]))
  expect in_both(records, part, whole) == "1–2"
  records.put_activity("june", activity("advice", "Clinic", "2026-06-01", ["E"]))
  expect in_both(records, part, whole) == "1–2"
}

test "a crowd at an activity that both views cover is in both, and its heads are added once" {
  part = Scope { programs: ["food", "events"], to: day("2026-07-04") }
  whole = Scope { programs: ["advice", "events"] }
  expect in_both(small_records(), part, whole) == "10–13"
  expect in_both(small_records(), Scope { ..whole, programs: ["food", "events"] }, whole) == "10–18"
  expect in_both(small_records(), Scope { ..part, ages: [:adult] }, whole) == "1–12"
  expect in_both(
    small_records(),
    Scope { ..part, unit: :households },
    Scope { ..events, unit: :households },
  ) == "1–12"
}

test "an earlier stranger may be anyone who looks new" {
  var records = small_records()
  records.put_activity("old", activity("advice", "Clinic", "2025-12-01", [], head_count: 1))
  since = Scope { ..advice, from: day("2026-01-01") }
  expect in_both(records, food, Scope { ..since, newness: each(:new, :returning) }) == "0–1"
}
