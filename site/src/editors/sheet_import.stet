import browser
import uploads { DropZone, FileButton }
import ../rules/change { Change }
import ../rules/contents { Contents }
import ../rules/sheet { read_sheet, template }
import ../rules/summary { additions }
import ../state
import ./editing
import ./frame { Frame }

pub view SheetImport() {
  var change: Change? = none
  var problem = ""
  live findings = findings_of(@change, state.contents)

  action read_file(file: File) {
    restart if running

    (@change, @problem) = (none, "")
    text = await Files.read_text(file) else {
      @problem = "That file can't be read. Save it as CSV in UTF-8, and try again."
      return
    }

    rows = read_sheet(text) catch bad {
      @problem = bad.message
      return
    }

    @change = :import_sheet(Files.name(file), rows, editing.new_id())
  }

  <Frame title="Import attendance" change={@change} verb="Import">
    <p>
      "Use a CSV file with a row for each sign-in or head count. It adds records and fills in "
      "blanks, and overwrites nothing that's in the book. "
      <button
        type="button"
        class="link"
        on.click={Files.download(File([template], "attendance.csv"))}
      >
        "Download a template"
      </button>
    </p>
    <p class="muted">"Its columns are {template.cut('\n').0.replace(",", ", ")}."</p>
    <DropZone class="empty" on.files={read_file(value.first() else return)}>
      <FileButton
        accept=".csv,.tsv"
        multiple={false}
        on.files={read_file(value.first() else return)}
      >
        "Choose a file"
      </FileButton>
      <small>"or drop one here"</small>
    </DropZone>
    if not @problem.is_empty() { <p class="alert danger" role="alert">{@problem}</p> }
    if @findings is some(text) { <p class="alert" role="status">{text}</p> }
  </Frame>
}

// This is none for an import that's refused, since the frame says why.
fn findings_of(change: Change?, before: Contents) -> Text? {
  some(:import_sheet(name, rows, _)) = change else return none
  after = (try change).applied_to(before) catch _ { return none }
  "{name} has {additions(before.records, after.records, rows)}."
}
