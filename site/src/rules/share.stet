// A view's count as a share of everyone who came. It's kept as fractions, so no verdict depends on
// rounding.
import ./range { Range }
import ./verdict { Assertion, Verdict }

pub data Fraction { count: Int, out_of: Int } where 0 <= count <= out_of and out_of > 0

pub spec fn is_at_most(a: Fraction, b: Fraction) -> Bool {
  a.count * b.out_of <= b.count * a.out_of
}

// Gives a percentage such as "66.7", with halves going up.
fn Fraction.label(self) -> Text {
  tenths = (@count * 2000 + @out_of) / (@out_of * 2)
  "{tenths / 10}.{tenths % 10}"
}

// What the records can say about a share: it's no less than `low`, and no more than `high`.
pub type Share { pub readonly low: Fraction, pub readonly high: Fraction }
  claim is_at_most(@low, @high)

pub spec fn Share.allows(self, fraction: Fraction) -> Bool {
  is_at_most(@low, fraction) and is_at_most(fraction, @high)
}

// There's no share if nobody came.
pub fn share_of(part: Range, whole: Range) -> Share? {
  if whole.high == 0 { return none }
  Share { low: up_to_all(part.low, whole.high), high: up_to_all(part.high, whole.low) }
}

fn up_to_all(count: Int, out_of: Int) -> Fraction {
  if count < out_of { Fraction { count, out_of } } else { Fraction { count: 1, out_of: 1 } }
}

// Gives "66.7%" if both ends come to that, and otherwise "9.5–100.0%".
pub fn Share.label(self) -> Text {
  (low, high) = (@low.label(), @high.label())
  if low == high { "{low}%" } else { "{low}–{high}%" }
}

pub fn judge_share(assertion: Assertion, share: Share?) -> Verdict {
  Share { low, high } = share else return :contradicted
  if is_too_small(assertion, high) or is_too_large(assertion, low) { return :contradicted }
  if is_too_small(assertion, low) or is_too_large(assertion, high) {
    :uncertain
  } else {
    :supported
  }
}

// In these two, both sides are percentages that have been multiplied by `out_of`.
fn is_too_small(assertion: Assertion, fraction: Fraction) -> Bool {
  (found, said) = (fraction.count * 100, assertion.figure * fraction.out_of)
  match assertion.wording {
    :at_least => found < said
    :more_than => found <= said
    :about | :nearly => found * 10 < said * 9
    :exactly => found * 2 < said * 2 - fraction.out_of
    :at_most | :fewer_than => false
  }
}

fn is_too_large(assertion: Assertion, fraction: Fraction) -> Bool {
  (found, said) = (fraction.count * 100, assertion.figure * fraction.out_of)
  match assertion.wording {
    :at_least | :more_than => false
    :about => found * 10 > said * 11
    :exactly => found * 2 >= said * 2 + fraction.out_of
    :at_most => found > said
    :nearly | :fewer_than => found >= said
  }
}
