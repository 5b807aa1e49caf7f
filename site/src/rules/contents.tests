import ./fixtures { day, small_contents, statement }

test "each claim is judged by its own view" {
  contents = small_contents()
  expect contents.standing("families")?.verdict == :supported
  expect contents.standing("crowd")?.verdict == :uncertain
  expect contents.standing("crowd")?.range == Range { low: 10, high: 21 }
  expect contents.standing("other") is none
}

test "a verdict follows a corrected record" {
  var contents = small_contents()
  contents.change_records(it => it.merge_households("H3", "H2"))
  expect contents.standing("families")?.verdict == :contradicted
}

test "a view stays for as long as a claim rests on it" {
  var contents = small_contents()
  expect contents.remove_view("helped") fails Refusal.view_has_claims
  contents.remove_statement("families")
  contents.remove_view("helped")
  expect contents.put_statement("new", statement("One.", "helped", :exactly, 1)) fails Refusal.gone
}

test "a program stays for as long as a view names it" {
  var contents = small_contents()
  contents.change_records(it => it.remove_activity("clinic"))
  expect contents.remove_program("advice") fails Refusal.program_has_views
}

test "a view of those who are new or returning needs a From date" {
  var contents = small_contents()
  var saved = SavedView { name: "Some", scope: Scope { newness: each(:new, :returning) } }
  expect contents.put_view("some", saved) fails Refusal.newness_needs_date
  saved.scope.from = day("2026-01-01")
  contents.put_view("some", saved)
}
