import icons { Icon }
import ../editors/editing
import ../layout { Layout }
import ../parts/breakdown_panel { BreakdownPanel }
import ../parts/caveat { Caveat }
import ../parts/ledger { Ledger }
import ../parts/verdict_badge { VerdictBadge }
import ../rules/contents { SavedView }
import ../rules/limits { tally }
import ../rules/records { Id }
import ../rules/words { amount, describe }
import ../state

view SavedViews() at "/views" in Layout {
  <title>"Views · Evidence Book"</title>
  <header>
    <hgroup>
      <h1>"Saved views"</h1>
      <p>"Each is a count that claims can rest on. Open one to break it down and export it."</p>
    </hgroup>
    <button class="primary" on.click={editing.open(:saved_view(editing.new_id()))}>
      <Icon name={icons.plus}/>"Add a view"
    </button>
  </header>
  if state.contents.views.is_empty() { <p class="empty">"There are no views yet."</p> }
  <div class="cards">
    for id, saved in state.contents.views { <Card id={id} saved={saved}/> }
  </div>
}

view Card(id: Id, saved: SavedView) {
  claim_count = state.contents.statements.count((_, it) => it.rests_on(id))

  <article class="paper">
    <h2><a href="/views/{id}">{saved.name}</a></h2>
    <p class="amount">{amount(tally(state.records, saved.scope).range, saved.scope.unit)}</p>
    <p class="muted">{describe(saved.scope, state.records)}</p>
    <p><span class="badge">{claim_count.with_noun("claim", "claims")}</span></p>
  </article>
}

view OneView(id: Id) at "/views/{id}" in Layout {
  <title>"View · Evidence Book"</title>
  if state.contents.views.get(id) is some(saved) {
    <header>
      <hgroup><h1>{saved.name}</h1><p>{describe(saved.scope, state.records)}</p></hgroup>
      <button on.click={editing.open(:saved_view(id))}>
        <Icon name={icons.pencil}/>"Edit the view"
      </button>
    </header>
    for statement_id, statement in state.contents.statements if statement.rests_on(id) {
      standing = state.contents.standing(statement_id) else continue
      <div class="resting">
        <p class="row">
          <VerdictBadge verdict={standing.verdict}/>
          <a href="/claims/{statement_id}">{statement.sentence}</a>
        </p>
        <Caveat standing={standing}/>
      </div>
    }
    counted = tally(state.records, saved.scope)
    <BreakdownPanel saved={saved} total={counted.range}/>
    <Ledger scope={saved.scope} tally={counted}/>
  } else {
    <p class="empty">"This view isn't in the book."</p>
  }
}
