// How a count was reached, as a sum that a trustee could check, beside a picture of it.
import ../rules/count { Tally }
import ../rules/overlap { Overlap }
import ../rules/range { Range }
import ../rules/scope { Scope }
import ../rules/working { working }
import ../state
import ./dots { Dots }

pub view Ledger(scope: Scope, tally: Tally, title: Str = "How it's counted") {
  live steps = working(state.records, scope, tally)

  <section class="paper">
    <h2>{title}</h2>
    <div class="working">
      <dl class="ledger">
        <Line label="Sign-ins by code" count={@steps.sign_ins}/>
        <Line label="Repeats within a program" sign="−" count={@steps.return_visits}/>
        <Line label="Already counted in another program" sign="−" count={@steps.counted_elsewhere}/>
        <Line label="Distinct {scope.unit.many}, by code" count={@steps.distinct} is_total={true}/>
        if scope.min_visits > 1 {
          <Line
            label="Not shown to have made {scope.min_visits.with_commas()} visits"
            sign="−"
            count={@steps.too_few_visits}
          />
        }
        if scope.newness != :either and scope.from is some(first) {
          verb = if scope.newness == :new { "Also signed in" } else { "Didn't sign in" }
          <Line label="{verb} before {first}" sign="−" count={@steps.other_newness}/>
        }
        if scope.limits_visits_or_newness() {
          <Line label="Left in this view" count={tally.confirmed.size} is_total={true}/>
        }
        <Ends
          by_code={tally.confirmed.size}
          range={tally.range}
          reasons={view_reasons(tally, scope)}
        />
      </dl>
      <Dots tally={tally} in_several_programs={@steps.in_several_programs} unit={scope.unit}/>
    </div>
  </section>
}

// The sum for those who are in both of a share's views.
pub view OverlapSum(overlap: Overlap) {
  <dl class="ledger">
    <Line label="In both views, by code" count={overlap.confirmed.size} is_total={true}/>
    <Ends
      by_code={overlap.confirmed.size}
      range={overlap.range}
      reasons={overlap_reasons(overlap)}
    />
  </dl>
}

view Line(label: Str, count: Int, sign: Str = "", note: Str = "", is_total: Bool = false) {
  <div class.total={is_total}>
    <dt>
      {label} if not note.is_empty() { <small>{note}</small> }
    </dt>
    <dd>
      if count > 0 { {sign} } {count.with_commas()}
    </dd>
  </div>
}

// The two ends are left out if the count by code says it all.
view Ends(by_code: Int, range: Range, reasons: Reasons) {
  if range.is_exact() and range.low == by_code { return }
  <Line
    label="Low end"
    note={reasons.low_note(by_code, range.low)}
    count={range.low}
    is_total={true}
  />
  <Line
    label="High end"
    note={reasons.high_note(by_code, range.high)}
    count={range.high}
    is_total={true}
  />
}

// Each of these may add one to a count.
data Doubt { count: Int, who: Text }

// Why a range's ends may differ from the count by code. This is all that a view's ends and an
// overlap's don't share.
data Reasons { doubts: List<Doubt>, if_lowered: Text, if_raised: Text, if_capped: Text }

fn Reasons.low_note(self, by_code: Int, low: Int) -> Text {
  if low == by_code { return "Only those who are certain." }
  if low < by_code { @if_lowered } else { @if_raised }
}

fn Reasons.high_note(self, by_code: Int, high: Int) -> Text {
  if @doubts.is_empty() { return "If none of these came earlier." }
  if high < by_code + @doubts.sum(it => it.count) { return @if_capped }
  "If each of {in_words(@doubts)} adds one."
}

fn view_reasons(tally: Tally, scope: Scope) -> Reasons {
  lacking = if scope.unit == :people { "code" } else { "code or household" }
  earlier = Doubt { count: tally.earlier_strangers, who: "who came earlier with no {lacking}" }
  returning: Doubt? = if scope.newness == :returning { earlier } else { none }
  Reasons {
    doubts: doubts_of(tally.heads, tally.unconfirmed.size, returning),
    if_lowered: "If each of {in_words([earlier])} was one of these.",
    if_raised: match scope.unit {
      :people => "This many were at one activity together."
      :households => "Everyone who came could share one home."
    },
    if_capped: "No more than this came at all.",
  }
}

fn overlap_reasons(overlap: Overlap) -> Reasons {
  returning = Doubt { count: overlap.may_be_returning, who: "who may be returning" }
  doubts = doubts_of(overlap.heads, overlap.unconfirmed.size, returning)
  Reasons {
    doubts,
    if_lowered: "Any who came earlier with no code or household may be among these, and so not be new.",
    if_raised: "At least this many were at one activity that's in both views.",
    if_capped: "Any of {in_words(doubts)} may add one, but one of the views has no more than this.",
  }
}

fn doubts_of(heads: Int, unconfirmed: Int, returning: Doubt?) -> List<Doubt> {
  var doubts: List<Doubt> = [
    Doubt { count: heads, who: "in head counts" },
    Doubt { count: unconfirmed, who: "with missing details" },
  ]
  if returning is some(doubt) { doubts.push(doubt) }
  doubts.filter(it => it.count > 0)
}

fn in_words(doubts: [Doubt]) -> Text {
  doubts.map(it => "the {it.count.with_commas()} {it.who}").join(" and ")
}
