fn heard(sentence: Str) -> Text {
  all = readings(sentence)
  best = all.first() else return "nothing"
  "{best.assertion.label()} {best.unit?.many else "?"}"
}

expect heard("This year we helped over five hundred families.") == "more than 500 households"
expect heard("At least 1,200 young people came.") == "at least 1,200 people"
expect heard("No more than twenty-five households were turned away") == "at most 25 households"
expect heard("Nearly a thousand and six visitors!") == "nearly 1,006 people"
expect heard("Almost five families") == "nearly 5 households"
expect heard("We fed two thousand three hundred and forty people") == "exactly 2,340 people"
expect heard("In 2020, five families moved") == "exactly 5 households"
expect heard("In 2020 five families moved") == "nothing"
expect heard("In 2026 over 90 children under 12 came") == "more than 90 people"
expect heard("300+ families") == "at least 300 households"
expect heard("Come and discover 12 gardens") == "exactly 12 ?"
expect heard("A lot of families, up by 40%") == "nothing"
expect heard("") == "nothing"

test heard {
  "67% of families came back"                  => "exactly 67% households"
  "Over 60 per cent of families came back"     => "more than 60% households"
  "Nearly seventy Percent of people"           => "nearly 70% people"
  "Used by 60 % of homes"                      => "exactly 60% households"
  "In 2026, 60%+ came back"                    => "at least 60% ?"
  "A hundred per-cent."                        => "exactly 100% ?"
  "60% of our 500 families"                    => "exactly 60% ?"
  "60% of 500 families"                        => "exactly 60% households"
  "We met 500 local families, 60% of them new" => "exactly 500 households"
  "Up 40% to 500 families"                     => "exactly 500 households"
  "We fed 60 per centre"                       => "exactly 60 ?"
  "We helped over 50 in 2026"                  => "more than 50 ?"
  "66.7% of families"                          => "nothing"
  "101% of families"                           => "nothing"
  "50–60% of families"                         => "nothing"
  "We met 40% more families"                   => "nothing"
  "Not 60% of families"                        => "nothing"
  "Two in three families came back"            => "nothing"
}

test "a number too long to count doesn't overflow" {
  expect heard("9223372036854775807 million people") != ""
  expect heard("hundred ".repeat(40)) == "nothing"
}

test "a sentence is compared with what's checked" {
  over_500 = Assertion { wording: :more_than, figure: 500 }
  expect mismatch("In 2026, over 500 families", over_500, :households) is none
  expect mismatch(each("Hundreds of families", "Over forty dozen families"), over_500, :households)
    == "The sentence's figure couldn't be read. It's checked as more than 500."
  expect mismatch("Over 600 families", over_500, :households)
    == "The sentence seems to say more than 600, but it's checked as more than 500."
  expect mismatch("Over 500 families", over_500, :people)
    == "The sentence seems to count households, but its view counts people."
}

test "a percentage that's checked as a count is warned of, and so is the reverse" {
  count = Assertion { wording: :more_than, figure: 60 }
  share = Assertion { ..count, is_share: true }
  sentence = "Over 60{each("%", " percent", " per cent")} of families came back"
  expect mismatch(sentence, share, :households) is none
  expect mismatch(sentence, count, :households)
    == "The sentence seems to say more than 60%, but it's checked as a count of more than 60."
  expect mismatch("Over 60 families came back", share, :households)
    == "The sentence seems to say more than 60, but it's checked as a share of more than 60%."
  expect mismatch(sentence, share, :people)
    == "The sentence seems to count households, but its view counts people."
}

// Each of these says whether it has to be understood. Any other may be left for a person to enter.
const openings: List<(Text, Wording, Bool)> = [
  ("We met", :exactly, true),
  ("This year we met over", :more_than, true),
  ("We met no fewer than", :at_least, true),
  ("We met no more than", :at_most, true),
  ("We met not more than", :at_most, false),
  ("We never met fewer than", :at_least, false),
  ("We didn't meet over", :at_most, false),
  ("We haven’t met more than", :at_most, false),
]

const figures: List<(Text, Figure, Bool)> = [
  ("1,200", 1200, true),
  ("twenty-four", 24, true),
  ("a hundred and six", 106, true),
  ("2 million", 2_000_000, true),
  ("two dozen", 24, false),
  ("a dozen", 12, false),
  ("1 200", 1200, false),
  ("2k", 2000, false),
  ("2 k", 2000, false),
  ("1.5 million", 1_500_000, false),
  ("1,5 million", 1_500_000, false),
  ("half a million", 500_000, false),
  ("a quarter of a million", 250_000, false),
  ("two and a half thousand", 2500, false),
  ("one billion", 1_000_000_000, false),
  ("three score", 60, false),
]

test "a sentence is read as what it says, or not at all" {
  (opening, wording, is_plain_opening) = openings[each(0..openings.size)]
  (written, figure, is_plain_figure) = figures[each(0..figures.size)]
  found = readings("{opening} {written} people.").map(it => it.assertion)
  may_pass = not (is_plain_opening and is_plain_figure)
  expect found == [Assertion { wording, figure }] or may_pass and found.is_empty()
}

test "a sentence has no warning only if it's checked as what it says" {
  (opening, wording, _) = openings[each(0..openings.size)]
  (written, figure, _) = figures[each(0..figures.size)]
  for other_wording in Wording.all {
    for other_figure in [figure, 1, 2, 200] {
      checked = Assertion { wording: other_wording, figure: other_figure }
      expect mismatch("{opening} {written} people.", checked, :people) is not none
        or checked == Assertion { wording, figure }
    }
  }
}
