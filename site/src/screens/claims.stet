// The first screen has each published sentence, marked as a proofreader would mark it.
import icons { Icon }
import ../editors/editing
import ../layout { Layout }
import ../parts/caveat { Caveat }
import ../parts/gauge { Gauge }
import ../parts/setback { Setback }
import ../parts/sign_off { Signature }
import ../parts/verdict_badge { VerdictBadge }
import ../parts/welcome { FirstSteps, SampleTour }
import ../rules/contents { Standing }
import ../rules/records { Id }
import ../rules/verdict { Verdict }
import ../state

data Row { key id: Id, source: Text, out_of: Text?, standing: Standing }

view Claims(edit only: Verdict? = none) at "/" in Layout {
  live rows = state.contents.statements.filter_map((id, statement) => Row {
    id,
    source: statement.source,
    out_of: state.contents.whole_view(statement)?.name,
    standing: try state.standings.get(id),
  })

  live shown = @rows.filter(row => @only is none or @only == row.standing.verdict)

  <title>"Claims · Evidence Book"</title>
  <header>
    <hgroup><h1>"What we've published"</h1><p>{state.saved.title}</p></hgroup>
    <button class="primary" on.click={editing.open(:statement(editing.new_id()))}>
      <Icon name={icons.plus}/>"Add a claim"
    </button>
  </header>
  if state.saved.is_sample { <SampleTour/> }
  if @rows.is_empty() {
    <FirstSteps/>
    return
  }
  <div class="tallies" role="group" aria-label="Show only">
    for verdict in Verdict.all {
      <button
        class="plain tally is-{verdict.name}"
        aria-pressed={@only == verdict}
        on.click={@only = if @only == verdict { none } else { verdict }}
      >
        <b>"{@rows.count(row => row.standing.verdict == verdict)}"</b> " {verdict.name}"
      </button>
    }
  </div>
  if @only is some(only) and @shown.is_empty() {
    <p class="empty">"No claim is {only.name}."</p>
  } else {
    <div class="paper">
      for row in @shown { <ClaimRow row={row}/> }
    </div>
  }
}

view ClaimRow(row: Row) {
  <article class="claim is-{row.standing.verdict.name}">
    <div>
      <a class="sentence" href="/claims/{row.id}"><mark>{row.standing.sentence}</mark></a>
      if row.out_of is some(name) { <p class="out-of">"Out of {name}"</p> }
      <p class="source muted">{row.source}</p>
      <Caveat standing={row.standing}/>
      <Setback id={row.id}/>
      if row.standing.verdict == :supported { <Signature id={row.id}/> }
    </div>
    <div class="margin">
      <VerdictBadge verdict={row.standing.verdict}/>
      <Gauge standing={row.standing}/>
    </div>
  </article>
}
