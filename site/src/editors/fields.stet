// Fields that several editors use.
import text_search
import widgets/combobox { Combobox }
import ../rules/register { code_rule, read_code }

const max_suggestions = 30

pub fn suggestions(known: [Text], typed: Str) -> List<Text> {
  known
    .filter(it => text_search.contains(it, typed.trim()))
    .sorted()
    .first_items(max_suggestions)
    .list()
}

// A text field that offers what's already in the book, but takes anything.
pub view SuggestingField(id: HtmlName, label: Str, known: [Text], hint: Str = "", edit text: Text) {
  <div class="field">
    <label for={id}>{label}</label>
    <Combobox
      id={id}
      text={@text}
      options={suggestions(known, @text)}
      no_options=""
      on.input={@text = value}
      on.pick={@text = value}
    >
      view row(option) { {option} }
    </Combobox>
    if not hint.is_empty() { <small>{hint}</small> }
  </div>
}

pub view NewCodeField(edit text: Text) {
  <label>
    <span id="new-code">"Code"</span>
    <input aria-labelledby="new-code" value={edit @text}/>
    <small class.danger={is_bad_code(@text)}>"{code_rule} Don't use a name."</small>
  </label>
}

pub fn is_bad_code(typed: Str) -> Bool { not typed.is_blank() and read_code(typed) is none }
