// Judges what a sentence asserts, such as "more than 500", against the range that the records give.
import json { Json }
import ./range { Range }

pub type Figure = Int where 0 <= it <= 1_000_000_000, "Enter a whole number, up to a billion."

pub table Wording | label: Str {
  at_least        | "at least"
  more_than       | "more than"
  about           | "about"
  nearly          | "nearly"
  exactly         | "exactly"
  at_most         | "at most"
  fewer_than      | "fewer than"
}

// These go from best to worst.
pub table Verdict | label: Str {
  supported       | "Supported"
  uncertain       | "Uncertain"
  contradicted    | "Contradicted"
}

// A share's figure is a percentage, which share.stet judges. The rest of this file is about counts.
pub data Assertion { wording: Wording, figure: Figure, is_share: Bool = false }
  where not is_share or figure <= 100

pub Assertion is Json

pub fn Assertion.label(self) -> Text {
  "{@wording.label} {@figure.with_commas()}{if @is_share { "%" } else { "" }}"
}

// What each wording means, if the true count were known. "About" allows a tenth either way.
// "Nearly" falls short of the figure, but reaches nine tenths of it, rounded down.
pub spec fn is_true_of(assertion: Assertion, count: Int) -> Bool {
  figure = assertion.figure
  match assertion.wording {
    :at_least => count >= figure
    :more_than => count > figure
    :about => figure * 9 <= count * 10 <= figure * 11
    :nearly => figure * 9 < (count + 1) * 10 and count < figure
    :exactly => count == figure
    :at_most => count <= figure
    :fewer_than => count < figure
  }
}

// The smallest count that would make it true.
pub fn Assertion.least(self) -> Int {
  match @wording {
    :at_least | :exactly => @figure
    :more_than => @figure + 1
    :about => @figure - @figure / 10
    :nearly => @figure * 9 / 10
    :at_most | :fewer_than => 0
  }
}

// The largest count that would make it true, if there's a limit.
pub fn Assertion.most(self) -> Int? {
  match @wording {
    :at_least | :more_than => none
    :about => @figure + @figure / 10
    :exactly | :at_most => @figure
    :nearly | :fewer_than => @figure - 1
  }
}

pub fn judge(assertion: Assertion, range: Range) -> Verdict {
  claim (result == :supported) == every n in range.low..=range.high { is_true_of(assertion, n) }
  claim (result == :contradicted)
    == every n in range.low..=range.high { not is_true_of(assertion, n) }

  // However large the high end is, it can't support "at least".
  claim if assertion.wording == :at_least {
    (result == :supported) == (range.low >= assertion.figure)
  }

  // Nor is "nearly" supported if the figure may have been reached.
  claim if assertion.wording == :nearly and result == :supported { range.high < assertion.figure }

  // These are the ends of the part of the range in which the assertion is true.
  first = max(range.low, assertion.least())
  last = min(range.high, assertion.most() else range.high)
  if first > last { return :contradicted }
  prove is_true_of(assertion, first)
  if first == range.low and last == range.high { :supported } else { :uncertain }
}
