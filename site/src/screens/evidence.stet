// One claim, and all that it rests on.
import icons { Icon }
import widgets/tabs
import ../editors/editing
import ../layout { Layout }
import ../parts/caveat { Caveat }
import ../parts/activity_table { ActivityTable }
import ../parts/counted_table { CountedTable }
import ../parts/gauge { Gauge }
import ../parts/in_both { InBoth }
import ../parts/ledger { Ledger }
import ../parts/setback { Setback }
import ../parts/sign_off { SignOffForm }
import ../parts/timeline { Timeline }
import ../parts/verdict_badge { VerdictBadge }
import ../rules/contents { Standing, Statement }
import ../rules/limits { tally }
import ../rules/log { history_of }
import ../rules/records { Id }
import ../rules/scope { Scope }
import ../rules/words { describe, explain }
import ../state

table Exhibit | label: Str {
  counted     | "Who is counted"
  activities  | "Activities"
  history     | "History"
}

view Evidence(id: Id) at "/claims/{id}" in Layout {
  <title>"Evidence · Evidence Book"</title>
  <header>
    <a class="back" href="/"><Icon name={icons.arrow_left}/>"All claims"</a>
    if state.contents.statements.has(id) {
      <button class="ghost wide-only" on.click={Window.print()}>
        <Icon name={icons.printer}/>"Print"
      </button>
      <button on.click={editing.open(:statement(id))}>
        <Icon name={icons.pencil}/>"Edit the claim"
      </button>
    }
  </header>
  if state.contents.statements.get(id) is some(statement)
      and state.contents.standing(id) is some(standing) {
    <Finding id={id} statement={statement} standing={standing}/>
    <Exhibits id={id} scope={state.contents.views[statement.view_id].scope} statement={statement}/>
  } else {
    <p class="empty">"This claim isn't in the book."</p>
  }
}

view Finding(id: Id, statement: Statement, standing: Standing) {
  saved = state.contents.views.get(statement.view_id) else return
  whole = state.contents.whole_view(statement)

  <article class="paper finding is-{standing.verdict.name}">
    <hgroup>
      <h1 class="sentence"><mark>{statement.sentence}</mark></h1>
      <p>{statement.source}</p>
    </hgroup>
    <div class="columns">
      <div>
        <VerdictBadge verdict={standing.verdict}/>
        <p class="explanation">{explain(standing, whole?.name)}</p>
      </div>
      <Gauge standing={standing}/>
    </div>
    <Caveat standing={standing}/>
    <Setback id={id}/>
    <p class="basis muted">
      "Rests on the view " <a href="/views/{statement.view_id}">{saved.name}</a>
      ": {describe(saved.scope, state.records)}"
      if statement.assertion.is_share {
        <br/>
        if statement.out_of is some(whole_id) and whole is some(chosen) {
          "Out of " <a href="/views/{whole_id}">{chosen.name}</a>
          ": {describe(chosen.scope, state.records)}. "
        } else {
          "Out of everyone who came: {describe(saved.scope.everyone_who_came(), state.records)}. "
        }
        "The share is judged before it's rounded."
      }
    </p>
    if standing.verdict == :supported { <SignOffForm id={id} standing={standing}/> }
  </article>
}

view Exhibits(id: Id, scope: Scope, statement: Statement) {
  var exhibit = Exhibit.counted
  live counted = tally(state.records, scope)
  live history = history_of(state.book.log, id)

  crossing = state.contents.crossing_view(statement)
  own = state.contents.views[statement.view_id]

  if crossing is some(whole) {
    <InBoth part={own} whole={whole}/>
    <Ledger title="All of {own.name}" scope={scope} tally={@counted}/>
  } else {
    <Ledger scope={scope} tally={@counted}/>
  }
  if statement.assertion.is_share {
    whole = state.contents.whole_view(statement)
    name = whole?.name else "everyone who came"
    all = whole?.scope else scope.everyone_who_came()
    <Ledger title="Out of {name}" scope={all} tally={tally(state.records, all)}/>
  }
  <section class="paper">
    <tabs.Tabs
      id="exhibits"
      aria-label="Evidence"
      items={Exhibit.all}
      selected={@exhibit}
      on.select={@exhibit = value}
    >
      view label(item) {
        if item == :counted and crossing is not none {
          "Who is in its own view"
        } else {
          {item.label}
        }
      }
    </tabs.Tabs>
    <tabs.Panel id="exhibits">
      match @exhibit {
        :counted => <CountedTable scope={scope} tally={@counted}/>
        :activities => <ActivityTable scope={scope}/>
        :history if @history.is_empty() => <p class="empty">"No change has moved this claim."</p>
        :history => <Timeline entries={@history}/>
      }
    </tabs.Panel>
  </section>
}
