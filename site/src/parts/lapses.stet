// The names that a change takes off, in a form's forecast or in the log.
import ../rules/log { Lapse }

pub view Lapses(lapses: [Lapse], verb: Str) {
  for lapse in lapses {
    <p class="lapse"><b>"{lapse.name}'s name {verb}"</b> " “{lapse.sentence}”"</p>
  }
}
