// One claim, and all that it rests on.
import icons { Icon }
import widgets/tabs
import ../editors/editing
import ../layout { Layout }
import ../parts/caveat { Caveat }
import ../parts/activity_table { ActivityTable }
import ../parts/counted_table { CountedTable }
import ../parts/gauge { Gauge }
import ../parts/ledger { Ledger }
import ../parts/overlap_panel { OverlapPanel }
import ../parts/setback { Setback }
import ../parts/sign_off { SignOffForm }
import ../parts/timeline { Timeline }
import ../parts/verdict_badge { VerdictBadge }
import ../rules/contents { SavedView, Standing, Statement, Whole }
import ../rules/limits { tally }
import ../rules/log { history_of }
import ../rules/records { Id }
import ../rules/words { describe, explain }
import ../state

table Exhibit | label: Str {
  counted     | "Who is counted"
  activities  | "Activities"
  history     | "History"
}

view Evidence(id: Id) at "/claims/{id}" in Layout {
  <title>"Evidence · Evidence Book"</title>
  <header>
    <a class="back" href="/"><Icon name={icons.arrow_left}/>"All claims"</a>
    if state.contents.statements.has(id) {
      <button class="ghost wide-only" on.click={Window.print()}>
        <Icon name={icons.printer}/>"Print"
      </button>
      <button on.click={editing.open(:statement(id))}>
        <Icon name={icons.pencil}/>"Edit the claim"
      </button>
    }
  </header>
  if state.contents.statements.get(id) is some(statement)
      and state.contents.standing(id) is some(standing) {
    own = state.contents.views[statement.view_id]
    whole = state.contents.whole_of(statement)
    <Finding id={id} statement={statement} standing={standing} own={own} whole={whole}/>
    <Exhibits id={id} own={own} whole={whole}/>
  } else {
    <p class="empty">"This claim isn't in the book."</p>
  }
}

view Finding(id: Id, statement: Statement, standing: Standing, own: SavedView, whole: Whole?) {
  <article class="paper finding is-{standing.verdict.name}">
    <hgroup>
      <h1 class="sentence"><mark>{statement.sentence}</mark></h1>
      <p>{statement.source}</p>
    </hgroup>
    <div class="columns">
      <div>
        <VerdictBadge verdict={standing.verdict}/>
        <p class="explanation">{explain(standing, whole?.view_name())}</p>
      </div>
      <Gauge standing={standing}/>
    </div>
    <Caveat standing={standing}/>
    <Setback id={id}/>
    <p class="basis muted">
      "Rests on the view " <a href="/views/{statement.view_id}">{own.name}</a>
      ": {describe(own.scope, state.records)}"
      if whole is some(all) {
        <br/>
        "Out of "
        if all.view_id is some(view_id) {
          <a href="/views/{view_id}">{all.name}</a>
        } else {
          {all.name}
        }
        ": {describe(all.scope, state.records)}. "
        "The share is judged before it's rounded."
      }
    </p>
    if standing.verdict == :supported { <SignOffForm id={id} standing={standing}/> }
  </article>
}

view Exhibits(id: Id, own: SavedView, whole: Whole?) {
  var exhibit = Exhibit.counted
  live counted = tally(state.records, own.scope)
  live history = history_of(state.book.log, id)

  if whole is some(all) and all.needs_overlap {
    <OverlapPanel part={own} whole={all}/>
    <Ledger title="All of {own.name}" scope={own.scope} tally={@counted}/>
  } else {
    <Ledger scope={own.scope} tally={@counted}/>
  }
  if whole is some(all) {
    <Ledger title="Out of {all.name}" scope={all.scope} tally={tally(state.records, all.scope)}/>
  }
  <section class="paper">
    <tabs.Tabs
      id="exhibits"
      aria-label="Evidence"
      items={Exhibit.all}
      selected={@exhibit}
      on.select={@exhibit = value}
    >
      view label(item) {
        if item == :counted and whole?.needs_overlap == true {
          "Who is in its own view"
        } else {
          {item.label}
        }
      }
    </tabs.Tabs>
    <tabs.Panel id="exhibits">
      match @exhibit {
        :counted => <CountedTable scope={own.scope} tally={@counted}/>
        :activities => <ActivityTable scope={own.scope}/>
        :history if @history.is_empty() => <p class="empty">"No change has moved this claim."</p>
        :history => <Timeline entries={@history}/>
      }
    </tabs.Panel>
  </section>
}
