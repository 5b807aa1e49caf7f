import browser
import uploads { DropZone, FileButton }
import ../rules/change { Change }
import ../rules/contents { Contents }
import ../rules/imported { OldRows }
import ../rules/old_names { old_names_in }
import ../rules/records { Id }
import ../rules/sheet { SheetRow, read_sheet, template, unread_columns }
import ../rules/summary { additions }
import ../state
import ./editing
import ./frame { Frame }

data Chosen { name: Text, rows: List<SheetRow>, batch: Id, unread: List<Text> }

pub view SheetImport() {
  var chosen: Chosen? = none
  var old_rows = OldRows.pass_over
  var problem = ""
  live change = @chosen.map(it => Change.import_sheet(it.name, it.rows, it.batch, @old_rows))
  live old_row_count = @chosen?.rows.count(row => state.contents.imported.has(row)) else 0
  live findings = findings_of(@change, state.contents)
  live old_names = old_names_of(@change, state.contents)

  action read_file(file: File) {
    restart if running

    (@chosen, @old_rows, @problem) = (none, :pass_over, "")
    text = await Files.read_text(file) else {
      @problem = "That file can't be read. Save it as CSV in UTF-8, and try again."
      return
    }

    rows = read_sheet(text) catch bad {
      @problem = bad.message
      return
    }

    @chosen = Chosen {
      name: Files.name(file),
      rows,
      batch: editing.new_id(),
      unread: unread_columns(text),
    }
  }

  <Frame title="Import attendance" change={@change} verb="Import">
    <p>
      "Use a CSV file with a row for each sign-in, and one head count at most for each activity. "
      "It adds records and fills in blanks, and overwrites nothing that's in the book. "
      <button
        type="button"
        class="link"
        on.click={Files.download(File([template], "attendance.csv"))}
      >
        "Download a template"
      </button>
    </p>
    <p class="muted">"Its columns are {template.cut('\n').0.replace(",", ", ")}."</p>
    <DropZone class="empty" on.files={read_file(value.first() else return)}>
      <FileButton
        accept=".csv,.tsv"
        multiple={false}
        on.files={read_file(value.first() else return)}
      >
        "Choose a file"
      </FileButton>
      <small>"or drop one here"</small>
    </DropZone>
    if not @problem.is_empty() { <p class="alert danger" role="alert">{@problem}</p> }
    if @findings is some(text) { <p class="alert" role="status">{text}</p> }
    if @findings is not none and not @old_names.is_empty() {
      <div class="old-names">
        <p>
          "This sheet has old names. If one is meant for something new, add that by hand first."
        </p>
        <ul>
          for note in @old_names { <li>{note}</li> }
        </ul>
      </div>
    }
    if @chosen is some(sheet) and not sheet.unread.is_empty() {
      names = sheet.unread.map(it => if it.is_empty() { "one with no heading" } else { "“{it}”" })
      <p class="alert warning">
        "These columns won't be imported: {names.join(", ")}. Check their headings."
      </p>
    }
    if @old_row_count > 0 {
      <p class="old-rows">
        "{@old_row_count.with_noun("row has", "rows have")} been imported before. "
        "Old rows are passed over, so that your corrections stand."
      </p>
      <label>
        <input
          type="checkbox"
          checked={@old_rows == :enter_again}
          on.change={@old_rows = if checked { :enter_again } else { :pass_over }}
        />
        "Enter them again, even if that undoes a correction"
      </label>
    }
  </Frame>
}

// A row that's passed over isn't read as anything.
fn old_names_of(change: Change?, contents: Contents) -> List<Text> {
  some(:import_sheet(_, rows, _, old_rows)) = change else return []
  entered = rows.filter(
    row => old_rows == :enter_again or contents.imported.new_attendance(row) is not none
  )
  old_names_in(contents.records, entered)
}

// This is none for an import that's refused, since the frame says why.
fn findings_of(change: Change?, before: Contents) -> Text? {
  some(:import_sheet(name, rows, _, _)) = change else return none
  after = (try change).applied_to(before) catch _ { return none }
  "{name} has {additions(before.records, after.records, rows)}."
}
