// A view's count as a share of a whole. It's kept as fractions, so no verdict depends on rounding.
import ./range { Range }
import ./verdict { Assertion, Verdict }

part proofs/share

pub data Fraction { count: Int, out_of: Int } where 0 <= count <= out_of and out_of > 0

pub spec fn is_at_most(a: Fraction, b: Fraction) -> Bool {
  a.count * b.out_of <= b.count * a.out_of
}

// Gives a percentage such as "66.7", with halves going up.
fn Fraction.label(self) -> Text {
  tenths = (@count * 2000 + @out_of) / (@out_of * 2)
  "{tenths / 10}.{tenths % 10}"
}

// What the records can say about a share: it's no less than `low`, and no more than `high`.
pub type Share { pub readonly low: Fraction, pub readonly high: Fraction }
  claim is_at_most(@low, @high)

pub spec fn Share.allows(self, fraction: Fraction) -> Bool {
  is_at_most(@low, fraction) and is_at_most(fraction, @high)
}

// There's no share of nobody.
pub fn share_of(part: Range, whole: Range) -> Share? {
  claim (result is none) == (whole.high == 0)

  // Its ends are just these two, unless they'd pass 100%.
  claim if result is some(share) {
    share.low.count * whole.high == min(part.low, whole.high) * share.low.out_of
      and share.high.count * whole.low == min(part.high, whole.low) * share.high.out_of
  }

  claim if result is some(share) and whole.low == 0 { share.high.count == share.high.out_of }
  claim if result is some(share) and part.is_exact() and whole.is_exact() {
    share.low == share.high
  }

  if whole.high == 0 { return none }
  Share { low: up_to_all(part.low, whole.high), high: up_to_all(part.high, whole.low) }
}

fn up_to_all(count: Int, out_of: Int) -> Fraction {
  if count < out_of { Fraction { count, out_of } } else { Fraction { count: 1, out_of: 1 } }
}

// The harm to rule out is a report whose share is larger than the true one, or smaller.
pub proof fn share_holds_the_truth(part: Range, whole: Range, truth: Fraction) {
  require part.low <= truth.count <= part.high and whole.low <= truth.out_of <= whole.high
  claim share_of(part, whole) is some(share) and share.allows(truth)
}

// Gives "66.7%" if both ends come to that, and otherwise "9.5–100.0%".
pub fn Share.label(self) -> Text {
  (low, high) = (@low.label(), @high.label())
  if low == high { "{low}%" } else { "{low}–{high}%" }
}

// What each wording means, if the true share were known. "Exactly" rounds it, with halves going up.
pub spec fn is_true_of_share(assertion: Assertion, truth: Fraction) -> Bool {
  (found, said) = (truth.count * 100, assertion.figure * truth.out_of)
  match assertion.wording {
    :at_least => found >= said
    :more_than => found > said
    :about => said * 9 <= found * 10 <= said * 11
    :nearly => said * 9 <= found * 10 and found < said
    :exactly => -truth.out_of <= (found - said) * 2 < truth.out_of
    :at_most => found <= said
    :fewer_than => found < said
  }
}

pub fn judge_share(assertion: Assertion, share: Share?) -> Verdict {
  claim if share is none { result == :contradicted }
  claim if share is some(range) {
    (result == :supported) == every truth: Fraction {
      if range.allows(truth) { is_true_of_share(assertion, truth) }
    }
  }

  claim if share is some(range) {
    (result == :contradicted) == every truth: Fraction {
      if range.allows(truth) { not is_true_of_share(assertion, truth) }
    }
  }

  // However large the high end is, it can't support "at least".
  claim if share is some(range) and assertion.wording == :at_least {
    (result == :supported) == (range.low.count * 100 >= assertion.figure * range.low.out_of)
  }

  Share { low, high } = share else return :contradicted

  // A share between the ends passes each mark that the low end does, and none that the high end
  // doesn't. So only the ends need trying.
  prove every truth: Fraction {
    if is_at_most(low, truth) and is_at_most(truth, high) {
      passes_marks(low, truth, assertion.figure) and passes_marks(truth, high, assertion.figure)
    }
  } by {
    larger_passes_marks(low, truth, assertion.figure)
    larger_passes_marks(truth, high, assertion.figure)
  }

  if is_too_small(assertion, high) or is_too_large(assertion, low) { return :contradicted }
  proof some_share_fits(assertion, low, high)
  if is_too_small(assertion, low) or is_too_large(assertion, high) {
    :uncertain
  } else {
    :supported
  }
}

// In these two, both sides are percentages that have been multiplied by `out_of`.
fn is_too_small(assertion: Assertion, fraction: Fraction) -> Bool {
  (found, said) = (fraction.count * 100, assertion.figure * fraction.out_of)
  match assertion.wording {
    :at_least => found < said
    :more_than => found <= said
    :about | :nearly => found * 10 < said * 9
    :exactly => found * 2 < said * 2 - fraction.out_of
    :at_most | :fewer_than => false
  }
}

fn is_too_large(assertion: Assertion, fraction: Fraction) -> Bool {
  (found, said) = (fraction.count * 100, assertion.figure * fraction.out_of)
  match assertion.wording {
    :at_least | :more_than => false
    :about => found * 10 > said * 11
    :exactly => found * 2 >= said * 2 + fraction.out_of
    :at_most => found > said
    :nearly | :fewer_than => found >= said
  }
}
