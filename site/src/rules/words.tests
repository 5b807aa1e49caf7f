import ./fixtures { day, small_records }

expect amount(Range { low: 1, high: 1 }, :people) == "1 person"
expect amount(Range { low: 1, high: 4 }, :households) == "1–4 households"

test "a scope's description has each of its limits" {
  scope = Scope {
    programs: ["food"],
    to: day("2026-06-30"),
    ages: [:child, :older],
    areas: ["North"],
  }

  expect describe(scope, small_records())
    == "Distinct people · Food · up to 2026-06-30 · aged 0–11 or 65+ · living in North"
}

test "it names the limits on visits and newness too" {
  scope = Scope { from: day("2026-03-01"), min_visits: 1000, newness: :returning }
  expect describe(scope, small_records())
    == "Distinct people · all programs · from 2026-03-01 · with at least 1,000 visits · returning only"
  expect describe(Scope { ..scope, min_visits: 1, newness: :new }, small_records())
    == "Distinct people · all programs · from 2026-03-01 · new only"
}

test "only a whole calendar year goes by its number" {
  year = Scope { from: day("2026-01-01"), to: day("2026-12-31") }
  expect describe_dates(year) == "all of 2026"
  expect describe_dates(Scope { ..year, to: day("2027-12-31") }) == "2026-01-01 to 2027-12-31"
}
