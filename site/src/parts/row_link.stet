import ../editors/editing { Editor }

// Makes a whole row of a table open an editor.
pub view RowLink(label: Str, editor: Editor) {
  <button class="link row-link" on.click={editing.open(editor)}>{label}</button>
}
