import ./fixtures { activity, day, small_records }
import ./records { AgeBand, Household }

fn counted(scope: Scope) -> Text { plain_tally(small_records(), scope).range.label() }

test "someone in several programs counts once" {
  expect counted(Scope { programs: ["food"] }) == "3"
  expect counted(Scope { programs: ["advice"] }) == "2"
  expect counted(Scope { programs: ["food", "advice"] }) == "4"
}

test "a household counts once, however many of its members came" {
  expect counted(Scope { unit: :households, programs: ["food", "advice"] }) == "3"
}

test "head counts give a range, from the fullest room to nobody coming twice" {
  expect counted(Scope { programs: ["events"] }) == "10–17"
  expect counted(Scope {}) == "10–21"
  expect counted(Scope { unit: :households, programs: ["events"] }) == "1–17"
  expect counted(Scope { unit: :households }) == "3–20"
}

test "a missing detail raises only the high end" {
  expect counted(Scope { ages: [:child], programs: ["food"] }) == "1"
  expect counted(Scope { ages: [:child] }) == "1–18"
  expect counted(Scope { areas: ["South"] }) == "2–19"
}

test "both dates are included" {
  expect counted(Scope { from: day("2026-03-31"), to: day("2026-04-01") }) == "3"
  expect counted(Scope { from: day("2026-04-02"), to: day("2026-07-03") }) == "0"
}

test "a view keeps its area when that's respelled" {
  var records = small_records()
  records.put_household("H1", Household { area: "NORTH" })
  expect plain_tally(records, Scope { programs: ["food"], areas: ["North"] }).range.label() == "2"
}

// The next test makes up what really happened, writes down only some of it, and expects the range
// to hold the true count.
type Home = Int where 0 <= it < 4
type Presence = absent | signed_in | only_counted
type RealPerson { home: Home, age: AgeBand, gave_home: Bool, gave_age: Bool, at: [Presence; 3] }

fn real_area(home: Home) -> Text {
  if home % 2 == 0 { "North" } else { "South" }
}

fn written_down(people: [RealPerson]) -> Records {
  var records = Records()
  for home in 0..4 {
    records.put_household("H{home}", Household {
      area: if home < 3 { real_area(home) } else { none },
    })
  }

  for i, person in people {
    var participant = Participant {}
    if person.gave_home { participant.household = "H{person.home}" }
    if person.gave_age { participant.age = person.age }
    records.put_participant("P{i}", participant)
  }

  for session in 0..3 {
    var held = activity("{session}", "Session", "2026-01-01", [])
    for i, person in people {
      if person.at[session] == :signed_in { held.attendees.add("P{i}") }
      if person.at[session] == :only_counted { held.head_count += 1 }
    }

    records.put_program("{session}", "Program {session}")
    records.put_activity("{session}", held)
  }

  records
}

test "the true count is always in the range" (
  people: List<RealPerson>,
  unit: Unit,
  age: AgeBand?,
  is_south_only: Bool,
) {
  var scope = Scope { unit, programs: ["0", "1"] }
  if age is some(band) { scope.ages = [band] }
  if is_south_only { scope.areas = ["South"] }

  var truth = Set<Int>()
  for i, person in people {
    if person.at[0] == :absent and person.at[1] == :absent { continue }
    if age is some(band) and person.age != band { continue }
    if is_south_only and real_area(person.home) != "South" { continue }
    truth.add(if unit == :people { i } else { person.home })
  }

  range = plain_tally(written_down(people), scope).range
  expect range.low <= truth.size <= range.high
}
