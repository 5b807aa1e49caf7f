// The lemmas behind `judge_share`.
part of share

// `b` reaches or passes this many thousandths if `a` does.
spec fn passes_mark(a: Fraction, b: Fraction, mark: Int) -> Bool {
  (if a.count * 1000 >= mark * a.out_of { b.count * 1000 >= mark * b.out_of })
    and if a.count * 1000 > mark * a.out_of { b.count * 1000 > mark * b.out_of }
}

proof fn larger_passes_mark(a: Fraction, b: Fraction, mark: Int) {
  require is_at_most(a, b)
  claim passes_mark(a, b, mark)
}

// These are all the places where a wording turns from true to false.
spec fn passes_marks(a: Fraction, b: Fraction, figure: Int) -> Bool {
  passes_mark(a, b, figure * 9)
    and passes_mark(a, b, figure * 10 - 5)
    and passes_mark(a, b, figure * 10)
    and passes_mark(a, b, figure * 10 + 5)
    and passes_mark(a, b, figure * 11)
}

proof fn larger_passes_marks(a: Fraction, b: Fraction, figure: Int) {
  require is_at_most(a, b)
  claim passes_marks(a, b, figure)

  // The same argument does for each mark.
  larger_passes_mark(a, b, figure * 9)
  larger_passes_mark(a, b, figure * 10 - 5)
  larger_passes_mark(a, b, figure * 10)
  larger_passes_mark(a, b, figure * 10 + 5)
  larger_passes_mark(a, b, figure * 11)
}

// If the ends fail on opposite sides, a share between them makes the sentence true.
proof fn some_share_fits(assertion: Assertion, low: Fraction, high: Fraction) {
  claim if is_too_small(assertion, low) returns true
      and is_too_large(assertion, high) returns true {
    any truth: Fraction {
      is_at_most(low, truth) and is_at_most(truth, high) and is_true_of_share(assertion, truth)
    }
  }

  if is_too_small(assertion, low) returns true and is_too_large(assertion, high) returns true {
    count = assertion.figure * if assertion.wording == :nearly { 9 } else { 10 }
    truth = Fraction { count, out_of: 1000 }
    prove is_at_most(low, truth) and is_at_most(truth, high) and is_true_of_share(assertion, truth)
  }
}
