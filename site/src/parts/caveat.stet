import ../rules/contents { Standing }

// A verdict is on the figure that's checked, so it would mislead beside a sentence that says more.
pub view Caveat(standing: Standing) {
  text = standing.warning() else return

  <p class="caveat warning">{text}</p>
}
