import ../rules/contents { Standing }
import ../rules/sentence { mismatch }

// A verdict is on the figure that's checked, so it would mislead beside a sentence that says more.
pub view Caveat(standing: Standing) {
  text = mismatch(standing.sentence, standing.assertion, standing.unit) else return

  <p class="caveat warning">{text}</p>
}
