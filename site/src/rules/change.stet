// Everything that someone can do to the book's contents. A change is a value, so the page can try
// it on a copy and show what it would do to the claims before it's saved.
import ./contents { Contents, SavedView, Statement }
import ./imported { OldRows }
import ./intake
import ./records { Activity, Household, Id, Participant, forgets_no_name }
import ./refusal { Refusal }
import ./register { Code, forgets_no_code, splits_nobody }
import ./sheet { SheetRow }
import ./sheet_entry_spec { overwrites_nothing }

pub type Change =
  | add_household(Code, Household)
  | correct_household(Code, Household)
  | merge_households(duplicate: Code, kept: Code)
  | remove_household(Code)
  | add_participant(Code, Participant)
  | correct_participant(Code, Participant)
  | merge_participants(duplicate: Code, kept: Code)
  | remove_participant(Code)
  | save_program(id: Id, name: Text)
  | remove_program(Id)
  | save_activity(Id, Activity)
  | remove_activity(Id)
  | import_sheet(name: Text, rows: List<SheetRow>, batch: Id, old_rows: OldRows)
  | save_view(Id, SavedView)
  | remove_view(Id)
  | save_statement(Id, Statement)
  | remove_statement(Id)
  | undo(earlier: Contents, summary: Text)

// A form saves its whole record. So if that has changed since the form was filled in from `seen`,
// saving would erase the difference.
pub fn Change.is_outdated(self, seen: Contents, now: Contents) -> Bool {
  (was, records) = (seen.records, now.records)
  match self {
    :correct_household(code, _) => was.households.find(code) != records.households.find(code)
    :correct_participant(code, _) => was.participants.find(code) != records.participants.find(code)
    :save_program(id, _) => was.programs.get(id) != records.programs.get(id)
    :save_activity(id, _) => was.activities.get(id) != records.activities.get(id)
    :save_view(id, _) => seen.views.get(id) != now.views.get(id)
    :save_statement(id, _) => seen.statements.get(id) != now.statements.get(id)
    else => false
  }
}

pub fn Change.applied_to(self, take contents: Contents) -> Contents {
  claim if succeeds and self is :import_sheet(_, _, _, _) {
    overwrites_nothing(old contents.records, result.records)
      and identical(result.views, old contents.views)
      and identical(result.statements, old contents.statements)
  }

  // A sheet can't undo a correction, since its rows are remembered through every change but an
  // undo, and rows that are remembered change no record unless someone asks for that.
  claim if succeeds and self is :import_sheet(_, rows, _, _) {
    every row in rows { result.imported.has(row) }
  }

  claim if succeeds and self is not :undo(_, _) {
    every row: SheetRow {
      if (old contents).imported.has(row) { result.imported.has(row) }
    }
  }

  claim if self is :import_sheet(_, rows, _, :pass_over)
      and rows.all(row => (old contents).imported.has(row)) {
    succeeds and identical(result.records, old contents.records)
  }

  // Only an undo can make two of one person, or of one household.
  claim if succeeds and self is not :undo(_, _) {
    splits_nobody(old contents.records.participants, result.records.participants)
      and splits_nobody(old contents.records.households, result.records.households)
  }

  // Nor can any other change free a code to be suggested for a newcomer.
  claim if succeeds and self is not :undo(_, _) {
    forgets_no_code(old contents.records.participants, result.records.participants)
      and forgets_no_code(old contents.records.households, result.records.households)
  }

  // Or lose a name that a sheet may still be using.
  claim if succeeds and self is not :undo(_, _) {
    forgets_no_name(old contents.records, result.records)
  }

  match self {
    :add_household(code, _) if contents.records.households.has(code) =>
      fail Refusal.code_taken(code)
    :add_household(code, household) | :correct_household(code, household) =>
      contents.change_records(it => intake.enter_household(edit it, code, household))
    :merge_households(duplicate, kept) =>
      contents.change_records(it => it.merge_households(duplicate, kept))
    :remove_household(code) => contents.change_records(it => it.remove_household(code))

    :add_participant(code, _) if contents.records.participants.has(code) =>
      fail Refusal.code_taken(code)
    :add_participant(code, participant) | :correct_participant(code, participant) =>
      contents.change_records(it => intake.enter_participant(edit it, code, participant))
    :merge_participants(duplicate, kept) =>
      contents.change_records(it => it.merge_participants(duplicate, kept))
    :remove_participant(code) => contents.change_records(it => it.remove_participant(code))

    :save_program(id, name) => contents.change_records(it => it.put_program(id, name))
    :remove_program(id) => contents.remove_program(id)
    :save_activity(id, activity) =>
      contents.change_records(it => intake.enter_activity(edit it, id, activity))
    :remove_activity(id) => contents.change_records(it => it.remove_activity(id))
    :import_sheet(_, rows, batch, old_rows) => {
      contents.import_sheet(rows, batch, old_rows)

      // This spares the prover a long search.
      prove every row: SheetRow {
        if (old contents).imported.has(row) { contents.imported.has(row) }
      }
    }

    :save_view(id, saved) => contents.put_view(id, saved)
    :remove_view(id) => contents.remove_view(id)
    :save_statement(id, statement) => contents.put_statement(id, statement)
    :remove_statement(id) => contents.remove_statement(id)
    :undo(earlier, _) => return earlier
  }

  contents
}
