// How a count was reached, as a sum that a trustee could check, beside a picture of it.
import ../rules/count { Tally }
import ../rules/overlap { Overlap }
import ../rules/scope { Scope, Unit }
import ../rules/working { working }
import ../state
import ./dots { Dots }

pub view Ledger(scope: Scope, tally: Tally, title: Str = "How it's counted") {
  live steps = working(state.records, scope, tally)

  <section class="paper">
    <h2>{title}</h2>
    <div class="working">
      <dl class="ledger">
        <Line label="Sign-ins by code" count={@steps.sign_ins}/>
        <Line label="Repeats within a program" sign="−" count={@steps.return_visits}/>
        <Line label="Already counted in another program" sign="−" count={@steps.counted_elsewhere}/>
        <Line label="Distinct {scope.unit.many}, by code" count={@steps.distinct} is_total={true}/>
        if scope.min_visits > 1 {
          <Line
            label="Not shown to have made {scope.min_visits.with_commas()} visits"
            sign="−"
            count={@steps.too_few_visits}
          />
        }
        if scope.newness != :either and scope.from is some(first) {
          verb = if scope.newness == :new { "Also signed in" } else { "Didn't sign in" }
          <Line label="{verb} before {first}" sign="−" count={@steps.other_newness}/>
        }
        if scope.limits_visits_or_newness() {
          <Line label="Left in this view" count={tally.confirmed.size} is_total={true}/>
        }
        if not tally.range.is_exact() or tally.range.low != tally.confirmed.size {
          <Line
            label="Low end"
            note={low_note(tally, scope.unit)}
            count={tally.range.low}
            is_total={true}
          />
          <Line
            label="High end"
            note={high_note(tally, scope)}
            count={tally.range.high}
            is_total={true}
          />
        }
      </dl>
      <Dots tally={tally} in_several_programs={@steps.in_several_programs} unit={scope.unit}/>
    </div>
  </section>
}

view Line(label: Str, count: Int, sign: Str = "", note: Str = "", is_total: Bool = false) {
  <div class.total={is_total}>
    <dt>
      {label} if not note.is_empty() { <small>{note}</small> }
    </dt>
    <dd>
      if count > 0 { {sign} } {count.with_commas()}
    </dd>
  </div>
}

fn low_note(tally: Tally, unit: Unit) -> Text {
  if tally.range.low == tally.confirmed.size { return "Only those who are certain." }
  if tally.range.low < tally.confirmed.size {
    return "If each of {earlier_strangers(tally, unit)} was one of these."
  }

  match unit {
    :people => "This many were at one activity together."
    :households => "Everyone who came could share one home."
  }
}

fn high_note(tally: Tally, scope: Scope) -> Text {
  var doubts = List<Text>(), added = tally.heads + tally.unconfirmed.size
  if tally.heads > 0 {
    doubts.push("the {tally.heads.with_commas()} in head counts")
  }

  if not tally.unconfirmed.is_empty() {
    doubts.push("the {tally.unconfirmed.size.with_commas()} with missing details")
  }

  if scope.newness == :returning and tally.earlier_strangers > 0 {
    doubts.push(earlier_strangers(tally, scope.unit))
    added += tally.earlier_strangers
  }

  if doubts.is_empty() { return "If none of these came earlier." }
  if tally.range.high < tally.confirmed.size + added { return "No more than this came at all." }
  "If each of {doubts.join(" and ")} adds one."
}

fn earlier_strangers(tally: Tally, unit: Unit) -> Text {
  lacking = if unit == :people { "code" } else { "code or household" }
  "the {tally.earlier_strangers.with_commas()} who came earlier with no {lacking}"
}

// The sum for those who are in both of a share's views.
pub view OverlapSum(both: Overlap) {
  <dl class="ledger">
    <Line label="In both views, by code" count={both.confirmed.size} is_total={true}/>
    if not both.range.is_exact() or both.range.low != both.confirmed.size {
      <Line label="Low end" note={overlap_low_note(both)} count={both.range.low} is_total={true}/>
      <Line
        label="High end"
        note={overlap_high_note(both)}
        count={both.range.high}
        is_total={true}
      />
    }
  </dl>
}

fn overlap_low_note(both: Overlap) -> Text {
  if both.range.low == both.confirmed.size { return "Only those who are certain." }
  if both.range.low > both.confirmed.size {
    return "At least this many were at one activity that's in both views."
  }

  "Any who came earlier with no code or household may be among these, and so not be new."
}

fn overlap_high_note(both: Overlap) -> Text {
  doubts = [
    (both.heads, "in head counts"),
    (both.unconfirmed.size, "with missing details"),
    (both.may_be_returning, "who may be returning"),
  ].filter(it => it.0 > 0)
  if doubts.is_empty() { return "If none of these came earlier." }
  named = doubts.map(((count, who)) => "the {count.with_commas()} {who}").join(" and ")
  if both.range.high < both.confirmed.size + doubts.sum(it => it.0) {
    return "Any of {named} may add one, but one of the views has no more than this."
  }

  "If each of {named} adds one."
}
