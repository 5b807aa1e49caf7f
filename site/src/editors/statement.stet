import ../rules/change { Change }
import ../rules/contents { Statement, warning_for }
import ../rules/records { Id }
import ../rules/sentence { readings }
import ../rules/text { filled }
import ../rules/verdict { Assertion, Figure, Wording }
import ../state
import ./frame { Frame, RemoveButton }

table Kind | label: Str {
  count    | "a count"
  share    | "a share, in per cent"
}

fn kind_of(assertion: Assertion?) -> Kind? {
  if (try assertion).is_share { :share } else { :count }
}

pub view StatementEditor(id: Id) {
  live saved = state.contents.statements.get(id)
  var sentence = @saved?.sentence else ""
  var source = @saved?.source else ""
  var view_id = @saved?.view_id else ""
  var wording = @saved?.assertion.wording else Wording.at_least
  var figure: Figure? = @saved?.assertion.figure
  var kind = kind_of(@saved?.assertion) else Kind.count
  live is_too_large = @kind == :share and (@figure else 0) > 100
  live unit = state.contents.views.get(@view_id)?.scope.unit
  live wholes = state.contents.views.filter((_, it) => @kind == :share and it.scope.unit == @unit)

  // A choice counts only while it's on offer, but isn't lost by trying another kind or view.
  var chosen_whole = @saved?.out_of else ""
  live out_of: Id? = if @wholes.has(@chosen_whole) { @chosen_whole } else { none }

  // The fields follow the sentence only when its figure changes, so that mending a typo doesn't
  // undo a choice that was made by hand. A figure that can no longer be read is left to be entered.
  fn reword(typed: Str) {
    was = likeliest(@sentence)
    @sentence = typed
    now = likeliest(typed)
    if now != was {
      (@kind, @wording, @figure) =
        (kind_of(now) else @kind, now?.wording else @wording, now?.figure)
    }
  }

  fn statement() -> Statement? {
    if @is_too_large { return none }
    Statement {
      sentence: try filled(@sentence),
      source: @source.trim(),
      view_id: try filled(@view_id),
      assertion: Assertion { wording: @wording, figure: try @figure, is_share: @kind == :share },
      out_of: @out_of,
    }
  }

  fn warning() -> Text? {
    draft = try statement()
    scope = try state.contents.views.get(@view_id)?.scope
    warning_for(
      draft.sentence,
      draft.assertion,
      scope.unit,
      scope.has_nothing_earlier(state.records),
      state.contents.whole_doubts(draft),
    )
  }

  <Frame
    title={if @saved is none { "Add a claim" } else { "Edit a claim" }}
    change={statement().map(it => Change.save_statement(id, it))}
  >
    if state.contents.views.is_empty() {
      <p class="alert warning">"A claim rests on a saved view, so add one of those first."</p>
    }
    <label>
      "The sentence, as it's published"
      <textarea
        placeholder="This year we helped over five hundred families."
        value={@sentence}
        on.input={reword(value)}
      ></textarea>
    </label>
    <div class="pair">
      <label>
        "The figure is"
        <select value={edit @kind}>
          for choice in Kind.all { <option value={choice.name}>{choice.label}</option> }
        </select>
      </label>
      <label>
        "Check that the {@kind.name} is"
        <select value={edit @wording}>
          for choice in Wording.all { <option value={choice.name}>{choice.label}</option> }
        </select>
      </label>
      <label>"Figure" <input inputmode="numeric" value={edit @figure}/></label>
    </div>
    if @is_too_large {
      <small class="danger">"A share is a whole percentage, from 0 to 100."</small>
    }
    if @kind == :share and @wording == :exactly {
      <small class="muted">"“Exactly” allows any share that rounds to the figure."</small>
    } else if @kind == :share and @wording == :nearly {
      <small class="muted">
        "“Nearly” allows from nine tenths of the figure to anything below it."
      </small>
    } else if @wording == :about {
      <small class="muted">"“About” allows a tenth of the figure either way."</small>
    } else if @wording == :nearly {
      <small class="muted">
        "“Nearly” allows from nine tenths of the figure, rounded down, to one below it."
      </small>
    }
    <div class="pair">
      <label>
        "Saved view"
        <select value={edit @view_id}>
          <option value="">"Choose one"</option>
          for choice, it in state.contents.views {
            <option value={choice}>"{it.name} ({it.scope.unit.many})"</option>
          }
        </select>
      </label>
      <label>"Published in" <input placeholder="Optional" value={edit @source}/></label>
    </div>
    if @kind == :share {
      <label>
        "Out of"
        <select class="whole" value={@out_of else ""} on.change={@chosen_whole = value}>
          <option value="">"Everyone who came"</option>
          for choice, it in @wholes { <option value={choice}>{it.name}</option> }
        </select>
      </label>
      if @out_of is none {
        <small class="muted">
          "It's out of everyone who came to the view's programs on its dates, of any age or area."
        </small>
      } else {
        <small class="muted">"The share is of those there who are also in the saved view."</small>
      }
    }
    if warning() is some(text) { <p class="alert warning">{text}</p> }
    view actions() {
      if @saved is not none {
        <RemoveButton what="this claim" change={:remove_statement(id)}/>
      }
    }
  </Frame>
}

fn likeliest(sentence: Str) -> Assertion? { readings(sentence).first()?.assertion }
