import ./fixtures { day, small_records }

expect amount(Range { low: 1, high: 1 }, :people) == "1 person"
expect amount(Range { low: 1, high: 4 }, :households) == "1–4 households"

test "a scope's description has each of its limits" {
  scope = Scope {
    programs: ["food"],
    to: day("2026-06-30"),
    ages: [:child, :older],
    areas: ["North"],
  }

  expect describe(scope, small_records())
    == "Distinct people · Food · up to 2026-06-30 · aged 0–11 or 65+ · living in North"
}
