fn heard(sentence: Str) -> Text {
  all = readings(sentence)
  best = all.first() else return "nothing"
  "{best.assertion.label()} {best.unit?.many else "?"}"
}

expect heard("This year we helped over five hundred families.") == "more than 500 households"
expect heard("At least 1,200 young people came.") == "at least 1,200 people"
expect heard("No more than twenty-five households were turned away") == "at most 25 households"
expect heard("Nearly a thousand and six visitors!") == "about 1,006 people"
expect heard("We fed two thousand three hundred and forty people") == "exactly 2,340 people"
expect heard("In 2020, five families moved") == "exactly 5 households"
expect heard("In 2026 over 90 children under 12 came") == "more than 90 people"
expect heard("300+ families") == "at least 300 households"
expect heard("Come and discover 12 gardens") == "exactly 12 ?"
expect heard("A lot of families, up by 40%") == "nothing"
expect heard("") == "nothing"

test "a number too long to count doesn't overflow" {
  expect heard("9223372036854775807 million people") != ""
  expect heard("hundred ".repeat(40)) == "nothing"
}

test "a sentence is compared with what's checked" {
  over_500 = Assertion { wording: :more_than, figure: 500 }
  expect mismatch("In 2026, over 500 families", over_500, :households) is none
  expect mismatch("Hundreds of families", over_500, :households) is none
  expect mismatch("Over 600 families", over_500, :households)
    == "The sentence seems to say more than 600, but it's checked as more than 500."
  expect mismatch("Over 500 families", over_500, :people)
    == "The sentence seems to count households, but its view counts people."
}
