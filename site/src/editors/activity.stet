import locale
import widgets/combobox { MultiSelect, Option }
import ../rules/change { Change }
import ../rules/marks { is_mark }
import ../rules/records { Activity, Id, read_head_count }
import ../rules/register { Code, code_rule, read_code }
import ../rules/text { filled }
import ../state
import ./fields { is_bad_code, suggestions }
import ./frame { Frame, RemoveButton }

pub view ActivityEditor(id: Id) {
  live saved = state.records.activities.get(id)
  var title = @saved?.title else ""
  var program = @saved?.program else state.records.programs.keys().first() else ""
  var date = @saved?.date else locale.local_date(Clock.now())
  var codes = @saved?.attendees.map(code => Text(code)).sorted() else []
  var head_count = @saved?.recorded_head_count().map(it => "{it}") else ""

  fn change() -> Change? {
    var attendees = Set<Code>()
    for typed in @codes { attendees.add(try read_code(typed)) }
    :save_activity(id, Activity {
      program: try filled(@program),
      title: try filled(@title),
      date: try @date,
      attendees,
      head_count: try read_head_count(@head_count),
      // Emptying the field corrects a head count to 0, or the next import would fill it in again.
      is_head_count_blank: @head_count.is_blank() and (@saved?.is_head_count_blank else true),
    })
  }

  <Frame
    title={if @saved is none { "Add an activity" } else { "Correct an activity" }}
    change={change()}
  >
    if state.records.programs.is_empty() {
      <p class="alert warning">"An activity belongs to a program, so add one of those first."</p>
    }
    <label>"Title" <input value={edit @title}/></label>
    <div class="pair">
      <label>
        "Part of"
        <select value={edit @program}>
          for program_id, name in state.records.programs {
            <option value={program_id}>{name}</option>
          }
        </select>
      </label>
      <label>"Held on" <input type="date" value={edit @date}/></label>
    </div>
    <SignInSheet codes={edit @codes}/>
    <div class="field">
      <label for="heads">"Head count of anyone else"</label>
      <input id="heads" inputmode="numeric" value={edit @head_count}/>
      if read_head_count(@head_count) is none {
        <small class="danger">"Enter a whole number, up to a million."</small>
      } else {
        <small>"Count only those who gave no code. They widen a total into a range."</small>
      }
    </div>
    view actions() {
      if @saved is some(activity) {
        <RemoveButton what="“{activity.title}”" change={:remove_activity(id)}/>
      }
    }
  </Frame>
}

fn option(code: Str) -> Option { Option { value: code, label: code } }

view SignInSheet(edit codes: List<Text>) {
  var search = ""
  live unused = Set.of(state.records.participants.codes()).difference(Set.of(@codes)).into_list()
  live new_count = Set.of(@codes.filter_map(typed => new_code(typed))).size

  <div class="field sheet">
    <label for="sheet">"Codes on the sign-in sheet"</label>
    <MultiSelect
      id="sheet"
      allows_custom={true}
      chosen={@codes.map(it => option(it))}
      options={suggestions(@unused, @search).map(it => option(it))}
      on.search={@search = value}
      on.change={@codes = value.map(it => it.value)}
    >
      view chip(chosen) {
        {chosen.label}
        if objection_to(chosen.value) is not none {
          <b class="danger">" (not a code)"</b>
        } else if new_code(chosen.value) is not none {
          <b>" (new)"</b>
        }
      }
    </MultiSelect>
    if @codes.filter_map(typed => objection_to(typed)).first() is some(why) {
      <small class="danger">{why}</small>
    } else if @new_count > 0 {
      <small>
        "{@new_count.with_noun("new participant", "new participants")} will be registered."
      </small>
    } else {
      <small>"Pick codes, or paste a column of them from a spreadsheet."</small>
    }
  </div>
}

fn objection_to(typed: Str) -> Text? {
  if is_bad_code(typed) { return "“{typed}” isn't a code. {code_rule}" }
  if not is_mark(try new_code(typed)) { return none }
  "“{typed}” isn't a code. Put anyone whose code isn't known in the head count."
}

// The code that this would add to the register, if any.
fn new_code(typed: Str) -> Code? {
  code = state.records.participants.current_code(try read_code(typed))
  if state.records.participants.has(code) { none } else { code }
}
