import ./fixtures {
  came_back, contents_with, day, food_out_of, half_came_back, percent, small_contents, statement,
  support,
}
import ./words { measure }

test "each claim is judged by its own view" {
  contents = small_contents()
  expect contents.standing("families")?.verdict == :supported
  expect contents.standing("crowd")?.verdict == :uncertain
  expect contents.standing("crowd")?.range == Range { low: 10, high: 21 }
  expect contents.standing("other") is none
}

test "a verdict follows a corrected record" {
  var contents = small_contents()
  contents.change_records(it => it.merge_households("H3", "H2"))
  expect contents.standing("families")?.verdict == :contradicted
}

test "a view stays for as long as a claim rests on it" {
  var contents = small_contents()
  expect contents.remove_view("helped") fails Refusal.view_has_claims
  contents.remove_statement("families")
  contents.remove_view("helped")
  expect contents.put_statement("new", statement("One.", "helped", :exactly, 1)) fails Refusal.gone
}

test "a program stays for as long as a view names it" {
  var contents = small_contents()
  contents.change_records(it => it.remove_activity("clinic"))
  expect contents.remove_program("advice") fails Refusal.program_has_views
}

test "a view of those who are new or returning needs a From date" {
  var contents = small_contents()
  var saved = SavedView { name: "Some", scope: Scope { newness: each(:new, :returning) } }
  expect contents.put_view("some", saved) fails Refusal.newness_needs_date
  saved.scope.from = day("2026-01-01")
  contents.put_view("some", saved)
}

fn share_standing(scope: Scope, assertion: Assertion) -> Standing? {
  contents_with(scope, "Some came.", assertion).standing("extra")
}

test "a share is out of the same programs and dates, with no other limit" {
  narrow = Scope {
    ..support,
    from: day("2026-03-01"),
    to: day("2026-03-31"),
    ages: [:adult],
    areas: ["North"],
    min_visits: 2,
    newness: :new,
  }

  expect share_standing(narrow, percent(:at_most, 0))?.whole == Range { low: 2, high: 2 }
}

test "a share is judged by both of its counts" {
  regulars = Scope { min_visits: 2 }
  expect share_standing(regulars, percent(:at_least, 9))?.verdict == :supported
  expect share_standing(regulars, percent(:at_least, 10))?.verdict == :uncertain
  later = Scope { from: day("2030-01-01"), to: day("2030-12-31") }
  expect share_standing(later, percent(:at_most, 10))?.verdict == :contradicted
}

fn finding(contents: Contents) -> Text? {
  standing = try contents.standing("extra")
  "{standing.verdict.name}: {measure(standing)}"
}

fn outcome(whole: Scope, assertion: Assertion) -> Text? {
  finding(came_back(whole, "Some came back.", assertion))
}

test "a share counts only those of its whole who are also in its own view" {
  expect finding(food_out_of("advice", :people, "Most did.", percent(:more_than, 90)))
    == "contradicted: 50.0% (1 of 2 people)"
  expect finding(food_out_of("advice", :households, "Half did.", percent(:exactly, 50)))
    == "supported: 50.0% (1 of 2 households)"
}

test "head counts leave it open who is in both views" {
  expect finding(food_out_of("events", :people, "Some did.", percent(:at_least, 10)))
    == "uncertain: 0.0–30.0% (0–3 of 10–17 people)"
}

test "a share out of a view that's a range is judged by both of its ends" {
  adults = Scope { ages: [:adult] }
  expect outcome(adults, percent(:at_least, 10)) == "supported: 10.5–100.0% (2–18 of 2–19 people)"
  expect outcome(adults, percent(:at_least, 11)) == "uncertain: 10.5–100.0% (2–18 of 2–19 people)"
}

test "the view that a share is out of keeps all of its limits" {
  returning = Scope { ..support, from: day("2026-03-01"), newness: :returning }
  expect outcome(returning, percent(:exactly, 50)) == "supported: 50.0% (1 of 2 people)"
}

test "a share of a view that counts nobody is contradicted, and one that may is left open" {
  expect outcome(Scope { ..support, ages: [:youth] }, percent(:at_most, 10))
    == "contradicted: no share (0 of 0 people)"
  expect outcome(Scope { ages: [:youth] }, percent(:at_most, 10))
    == "uncertain: 0.0–100.0% (0–16 of 0–17 people)"
}

test "a share is out of a view that's in the book, and counts the same thing" {
  var contents = half_came_back()
  share = copy contents.statements["extra"]
  expect contents.put_statement("new", Statement { ..share, out_of: "lost" }) fails Refusal.gone
  expect contents.put_statement("new", Statement {
    ..share,
    out_of: "everyone",
  }) fails Refusal.units_differ
}

test "a share's two views stay, and keep their unit, until it's out of everyone who came" {
  var contents = half_came_back()
  id: Id = each("extra", "whole")
  people = SavedView { name: "People", scope: support }
  expect contents.remove_view(id) fails Refusal.view_has_claims
  expect contents.put_view(id, people) fails Refusal.unit_is_shared
  contents.put_statement("extra", Statement { ..contents.statements["extra"], out_of: none })
  contents.put_view(id, people)
  contents.remove_view("whole")
}

test "a view that's a share of itself can change its unit" {
  var contents = half_came_back()
  contents.put_statement("extra", Statement { ..contents.statements["extra"], out_of: "extra" })
  contents.put_view("extra", SavedView { name: "Extra", scope: support })
  expect contents.standing("extra").map(measure) == "100.0% (4 of 4 people)"
}
