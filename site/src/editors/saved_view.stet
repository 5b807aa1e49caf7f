import ../rules/change { Change }
import ../rules/contents { SavedView }
import ../rules/limits { tally }
import ../rules/records { AgeBand, Id }
import ../rules/scope { MinVisits, Newness, Scope, Unit }
import ../rules/text { filled, is_same_name }
import ../rules/words { amount }
import ../state
import ./frame { Frame, RemoveButton }

pub view SavedViewEditor(id: Id) {
  live saved = state.contents.views.get(id)
  var name = @saved?.name else ""
  var scope = @saved?.scope else Scope {}
  var min_visits: MinVisits? = @scope.min_visits
  live asked = @min_visits.map(it => Scope { ..@scope, min_visits: it })

  // The view may name an area that no household has any more, and that has to be untickable. One
  // that has been respelled is listed once, as the view has it.
  live named = @saved?.scope.areas else []
  live areas = Set.of(
    state.records.areas().map(area => @named.first_where(it => is_same_name(it, area)) else area)
      + @named
  ).into_list()

  fn change() -> Change? {
    :save_view(id, SavedView { name: try filled(@name), scope: try @asked })
  }

  <Frame title={if @saved is none { "Add a view" } else { "Edit a view" }} change={change()}>
    <div class="pair">
      <label>"Name" <input value={edit @name}/></label>
      <label>
        "Count distinct"
        <select value={edit @scope.unit}>
          for unit in Unit.all { <option value={unit.name}>{unit.many}</option> }
        </select>
      </label>
    </div>
    <div class="pair">
      <label>"From" <input type="date" value={edit @scope.from}/></label>
      <label>"To" <input type="date" value={edit @scope.to}/></label>
    </div>
    <div class="pair">
      <label>"Visits, at least" <input inputmode="numeric" value={edit @min_visits}/></label>
      <label>
        "New or returning"
        <select value={edit @scope.newness}>
          for choice in Newness.all { <option value={choice.name}>{choice.label}</option> }
        </select>
      </label>
    </div>
    if @scope.newness != :either {
      <small class="muted">
        "Someone is returning if they also came to these programs before the From date."
      </small>
    }
    <Choices
      legend="Programs"
      options={state.records.programs.map((program, title) => (program, title))}
      chosen={edit @scope.programs}
    />
    <Choices legend="Areas" options={@areas.map(area => (area, area))} chosen={edit @scope.areas}/>
    <Choices
      legend="Ages"
      options={AgeBand.all.map(age => (age, Text(age.label)))}
      chosen={edit @scope.ages}
    />
    <p class="preview">
      match @asked {
        none => "Enter a number of visits, from 1 to 1,000."
        some(scope) if scope.lacks_from_date() => "Enter a From date to see the count."
        some(scope) => {
          "This view counts " <b>{amount(tally(state.records, scope).range, scope.unit)}</b> "."
        }
      }
    </p>
    view actions() {
      if @saved is some(it) {
        <RemoveButton what="“{it.name}”" change={:remove_view(id)}/>
      }
    }
  </Frame>
}

view Choices<T: Equal + Owned + Copy>(legend: Str, options: [(T, Text)], edit chosen: List<T>) {
  fn tick(option: T, is_ticked: Bool) {
    @chosen =
      options.map(it => it.0).filter(it => if it == option { is_ticked } else { @chosen.has(it) })
  }

  if options.is_empty() { return }
  <fieldset>
    <legend>
      {legend} if @chosen.is_empty() { <span class="muted">" · all, unless you tick some"</span> }
    </legend>
    <div class="ticks">
      for i, (option, label) in options key i {
        <label>
          <input type="checkbox" checked={@chosen.has(option)} on.change={tick(option, checked)}/>
          {label}
        </label>
      }
    </div>
  </fieldset>
}
