// Which editor is open. Any screen can open one, so a record can be corrected from the evidence
// that it's part of.
import ../rules/change { Change }
import ../rules/register { Code }
import ../rules/scope { Unit }

// A code or an id of none stands for a new record.
pub type Editor =
  | household(Code?)
  | participant(Code?)
  | merge(unit: Unit, duplicate: Code, suggested: Text)
  | removal(what: Text, change: Change)

pub var editor: Editor? = none

pub fn open(take chosen: Editor) { @editor = chosen }

pub fn close() { @editor = none }
