import ./fixtures { contents_with, day, percent, small_contents, statement, support }

test "each claim is judged by its own view" {
  contents = small_contents()
  expect contents.standing("families")?.verdict == :supported
  expect contents.standing("crowd")?.verdict == :uncertain
  expect contents.standing("crowd")?.range == Range { low: 10, high: 21 }
  expect contents.standing("other") is none
}

test "a verdict follows a corrected record" {
  var contents = small_contents()
  contents.change_records(it => it.merge_households("H3", "H2"))
  expect contents.standing("families")?.verdict == :contradicted
}

test "a view stays for as long as a claim rests on it" {
  var contents = small_contents()
  expect contents.remove_view("helped") fails Refusal.view_has_claims
  contents.remove_statement("families")
  contents.remove_view("helped")
  expect contents.put_statement("new", statement("One.", "helped", :exactly, 1)) fails Refusal.gone
}

test "a program stays for as long as a view names it" {
  var contents = small_contents()
  contents.change_records(it => it.remove_activity("clinic"))
  expect contents.remove_program("advice") fails Refusal.program_has_views
}

test "a view of those who are new or returning needs a From date" {
  var contents = small_contents()
  var saved = SavedView { name: "Some", scope: Scope { newness: each(:new, :returning) } }
  expect contents.put_view("some", saved) fails Refusal.newness_needs_date
  saved.scope.from = day("2026-01-01")
  contents.put_view("some", saved)
}

fn share_standing(scope: Scope, assertion: Assertion) -> Standing? {
  contents_with(scope, "Some came.", assertion).standing("extra")
}

test "a share is out of the same programs and dates, with no other limit" {
  narrow = Scope {
    ..support,
    from: day("2026-03-01"),
    to: day("2026-03-31"),
    ages: [:adult],
    areas: ["North"],
    min_visits: 2,
    newness: :new,
  }

  expect share_standing(narrow, percent(:at_most, 0))?.whole == Range { low: 2, high: 2 }
}

test "a share is judged by both of its counts" {
  regulars = Scope { min_visits: 2 }
  expect share_standing(regulars, percent(:at_least, 9))?.verdict == :supported
  expect share_standing(regulars, percent(:at_least, 10))?.verdict == :uncertain
  later = Scope { from: day("2030-01-01"), to: day("2030-12-31") }
  expect share_standing(later, percent(:at_most, 10))?.verdict == :contradicted
}
