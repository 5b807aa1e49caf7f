// Which editor is open. Any screen can open one, so a record can be corrected from the evidence
// that it's part of.
import page
import ../rules/change { Change }
import ../rules/records { Id }
import ../rules/register { Code }
import ../rules/scope { Unit }

// A new record has no code yet, or an id that the book doesn't have.
pub type Editor =
  | household(Code?)
  | participant(Code?)
  | program(Id)
  | activity(Id)
  | sheet_import
  | saved_view(Id)
  | statement(Id)
  | merge(unit: Unit, duplicate: Code, suggested: Text)
  | removal(what: Text, change: Change)

pub var editor: Editor? = none

pub fn open(take chosen: Editor) { @editor = chosen }

pub fn close() { @editor = none }

pub fn new_id() -> Id { page.uuid() }
