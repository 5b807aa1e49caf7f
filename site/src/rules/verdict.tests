// Judges each figure against a count that's somewhere from 90 to 110.
fn verdicts(wording: Wording, figures: [Figure]) -> List<Verdict> {
  figures.map(figure => judge(Assertion { wording, figure }, Range { low: 90, high: 110 }))
}

test "a lower limit is supported only by the low end" {
  expected: List<Verdict> = [:supported, :uncertain, :uncertain, :contradicted]
  expect verdicts(:at_least, [90, 91, 110, 111]) == expected
  expect verdicts(:more_than, [89, 90, 109, 110]) == expected
}

test "an upper limit is supported only by the high end" {
  expected: List<Verdict> = [:contradicted, :uncertain, :uncertain, :supported]
  expect verdicts(:at_most, [89, 90, 109, 110]) == expected
  expect verdicts(:fewer_than, [90, 91, 110, 111]) == expected
}

test "about allows a tenth either way" {
  expect verdicts(:about, [81, 82, 99, 100]) == [:contradicted, :uncertain, :uncertain, :supported]
  expect verdicts(:about, [101, 122, 123]) == [:uncertain, :uncertain, :contradicted]
}

fn nearly(figure: Figure, low: Int, high: Int) -> Verdict {
  judge(Assertion { wording: :nearly, figure }, Range { low, high })
}

test nearly {
  20, 17, 17 => :contradicted
  20, 18, 18 => :supported
  20, 19, 19 => :supported
  20, 20, 20 => :contradicted
  20, 22, 22 => :contradicted
  20, 18, 20 => :uncertain
  5, 3, 3    => :contradicted
  5, 4, 4    => :supported
  5, 5, 5    => :contradicted
  0, 0, 0    => :contradicted
}

test "only an exact count supports an exact figure" {
  expect verdicts(:exactly, [89, 90, 111]) == [:contradicted, :uncertain, :contradicted]
  expect judge(Assertion { wording: :exactly, figure: 7 }, Range { low: 7, high: 7 }) == :supported
}

expect judge(Assertion { wording: :fewer_than, figure: 0 }, Range { low: 0, high: 0 })
  == :contradicted
