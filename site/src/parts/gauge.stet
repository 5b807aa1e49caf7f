// A number line, with a bar for the counts that the records allow, over a band for the counts that
// would make the sentence true. A claim is supported when its bar is wholly on the band.
import ../rules/contents { Standing }
import ../rules/range { Range }
import ../rules/verdict { Assertion }
import ../rules/words { amount }

// These are percentages of the line's width.
data Span { left: F64, width: F64 }

// Each count takes up a cell of the line, so 500 is seen to fall short of "more than 500".
fn bar_and_band(assertion: Assertion, range: Range) -> (Span, Span) {
  least = assertion.least()
  lowest = min(range.low, if least > 0 { least } else { assertion.figure })
  highest = max(range.high, assertion.most() else least)
  margin = max(8, (highest - lowest) / 4)
  (start, end) = (max(0, lowest - margin), highest + margin)
  (
    span(range.low, range.high, start, end),
    span(max(least, start), assertion.most() else end, start, end),
  )
}

fn span(first: Int, last: Int, start: Int, end: Int) -> Span {
  cell = 100.0 / F64(end - start + 1)
  Span { left: F64(first - start) * cell, width: F64(last - first + 1) * cell }
}

pub view Gauge(standing: Standing) {
  (bar, band) = bar_and_band(standing.assertion, standing.range)

  <div class="gauge is-{standing.verdict.name}">
    <div class="line" aria-hidden="true">
      <div
        class="band"
        style.left="{band.left.round_to(1)}%"
        style.width="{band.width.round_to(1)}%"
      ></div>
      <div
        class="bar"
        style.left="{bar.left.round_to(1)}%"
        style.width="{bar.width.round_to(1)}%"
      ></div>
    </div>
    <div class="legend">
      <span class="found">"Records: " <b>{amount(standing.range, standing.unit)}</b></span>
      <span class="needed">"Claim: " <b>{standing.assertion.label()}</b></span>
    </div>
  </div>
}
