// A picture of a count. The solid dots come to its low end, and the hollow ones go on to its high
// end.
import ../rules/count { Tally }
import ../rules/scope { Unit }

const max_dots = 1500

table Kind | label: Str {
  several  | "in several programs"
  single   | "in one program"
  implied  | "certain, but with no code"
  unnamed  | "certain, but there's no telling which"
  possible | "possible, but not certain"
}

pub view Dots(tally: Tally, in_several_programs: Int, unit: Unit) {
  // Any of those who look new may be the ones who came earlier as strangers.
  certain: List<(Kind, Int)> = if tally.range.low < tally.confirmed.size {
    [(Kind.unnamed, tally.range.low)]
  } else {
    [
      (Kind.several, in_several_programs),
      (Kind.single, tally.confirmed.size - in_several_programs),
      (Kind.implied, tally.range.low - tally.confirmed.size),
    ]
  }

  runs = certain + [(Kind.possible, tally.range.high - tally.range.low)]
  per_dot = max(1, tally.range.high.ceil_div(max_dots))

  <figure>
    <div
      class="dots"
      class.few={tally.range.high <= 200}
      class.many={tally.range.high > 800}
      aria-hidden="true"
    >
      for (kind, count) in runs key kind {
        for i in 0..count.ceil_div(per_dot) key i { <i class="dot-{kind.name}"></i> }
      }
    </div>
    <figcaption>
      for (kind, count) in runs if count > 0 key kind {
        <span><i class="dot-{kind.name}"></i>"{count.with_commas()} {kind.label}"</span>
      }
      if per_dot > 1 { <span>"Each dot is about {per_dot} {unit.many}."</span> }
    </figcaption>
  </figure>
}
