// A number line, with a bar for the counts that the records allow, over a band for the counts that
// would make the sentence true. A claim is supported when its bar is wholly on the band.
import ../rules/contents { Standing }
import ../rules/range { Range }
import ../rules/share { Fraction, Share, share_of }
import ../rules/verdict { Assertion }
import ../rules/words { measure }

// These are percentages of the line's width.
data Span { left: F64, width: F64 }

// Each count takes up a cell of the line, so 500 is seen to fall short of "more than 500".
fn bar_and_band(assertion: Assertion, range: Range) -> (Span, Span) {
  least = assertion.least()
  lowest = min(range.low, if least > 0 { least } else { assertion.figure })
  highest = max(range.high, assertion.most() else least)
  margin = max(8, (highest - lowest) / 4)
  (start, end) = (max(0, lowest - margin), highest + margin)
  (
    span(range.low, range.high, start, end),
    span(max(least, start), assertion.most() else end, start, end),
  )
}

fn span(first: Int, last: Int, start: Int, end: Int) -> Span {
  cell = 100.0 / F64(end - start + 1)
  Span { left: F64(first - start) * cell, width: F64(last - first + 1) * cell }
}

// A share's line runs from 0 to 100%.
fn share_band(assertion: Assertion) -> Span {
  figure = F64(assertion.figure)
  match assertion.wording {
    :at_least | :more_than => between(figure, 100.0)
    :about => between(figure * 0.9, min(figure * 1.1, 100.0))
    :nearly => between(figure * 0.9, figure)
    :exactly => between(max(figure - 0.5, 0.0), min(figure + 0.5, 100.0))
    :at_most | :fewer_than => between(0.0, figure)
  }
}

fn share_bar(share: Share) -> Span { between(percent(share.low), percent(share.high)) }

fn percent(fraction: Fraction) -> F64 { 100.0 * F64(fraction.count) / F64(fraction.out_of) }

fn between(left: F64, right: F64) -> Span { Span { left, width: right - left } }

// There's no bar for a share if nobody came.
fn spans_for(standing: Standing) -> (Span?, Span) {
  if standing.whole is some(whole) {
    return (share_of(standing.range, whole).map(share_bar), share_band(standing.assertion))
  }

  (bar, band) = bar_and_band(standing.assertion, standing.range)
  (bar, band)
}

pub view Gauge(standing: Standing) {
  (found, band) = spans_for(standing)

  <div class="gauge is-{standing.verdict.name}">
    <div class="line" aria-hidden="true">
      <div
        class="band"
        style.left="{band.left.round_to(1)}%"
        style.width="{band.width.round_to(1)}%"
      ></div>
      if found is some(bar) {
        <div
          class="bar"
          style.left="{bar.left.round_to(1)}%"
          style.width="{bar.width.round_to(1)}%"
        ></div>
      }
    </div>
    <div class="legend">
      <span class="found">"Records: " <b>{measure(standing)}</b></span>
      <span class="needed">"Claim: " <b>{standing.assertion.label()}</b></span>
    </div>
  </div>
}
