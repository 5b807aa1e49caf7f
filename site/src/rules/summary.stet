// Puts a change into words for the log, with what each corrected value was before.
import ./change { Change }
import ./contents { Contents }
import ./records { Activity, Participant, Records }
import ./register { Code }
import ./sheet { SheetRow }
import ./sheet_entry { unused_head_counts }

// New values are read from `after`, since a change may have them under a merged code or another
// spelling.
pub fn summarize(change: Change, before: Contents, after: Contents) -> Text {
  records = before.records
  match change {
    :add_household(code, _) => "Added household {code}"
    :correct_household(code, _) => {
      was = records.households.entries.get(code) else return "Added household {code}"
      now = after.records.households.entries[code]
      corrected("household {code}", [difference("area", was.area, now.area)])
    }
    :merge_households(duplicate, kept) => "Merged household {duplicate} into {kept}"
    :remove_household(code) => "Removed household {code}"

    :add_participant(code, _) => "Added participant {code}"
    :correct_participant(code, _) => {
      was = records.participants.entries.get(code) else return "Added participant {code}"
      now = after.records.participants.entries[code]
      corrected("participant {code}", participant_differences(was, now))
    }
    :merge_participants(duplicate, kept) => "Merged participant {duplicate} into {kept}"
    :remove_participant(code) => "Removed participant {code}"

    :save_program(id, name) => {
      was = records.programs.get(id) else return "Added the program “{name}”"
      "Renamed the program “{was}” to “{name}”"
    }
    :remove_program(id) => "Removed the program “{records.programs.get(id) else ""}”"
    :save_activity(id, _) => {
      now = after.records.activities[id]
      was = records.activities.get(id) else return "Added {dated(now)}"
      corrected(dated(was), activity_differences(records, was, now))
    }
    :remove_activity(id) => "Removed {dated(records.activities.get(id) else return "")}"
    :import_sheet(name, rows, _, old_rows) => {
      how = if old_rows == :enter_again { ", entering its old rows again" } else { "" }
      "Imported {name}{how}: {additions(records, after.records, rows)}"
    }

    :save_view(id, saved) => "{verb(before.views.has(id))} the view “{saved.name}”"
    :remove_view(id) => "Removed the view “{before.views.get(id)?.name else ""}”"
    :save_statement(id, now) => "{verb(before.statements.has(id))} the claim “{now.sentence}”"
    :remove_statement(id) => "Removed the claim “{before.statements.get(id)?.sentence else ""}”"
    :undo(_, summary) => "Undid: {summary}"
  }
}

pub fn additions(was: Records, now: Records, rows: [SheetRow]) -> Text {
  programs = (now.programs.size - was.programs.size).with_noun("new program", "new programs")
  activities =
    (now.activities.size - was.activities.size).with_noun("new activity", "new activities")
  people = (now.participants.entries.size - was.participants.entries.size).with_noun(
    "new participant",
    "new participants",
  )
  added = "{rows.size.with_noun("row", "rows")}, with {programs}, {activities} and {people}"
  unused = unused_head_counts(now, rows)
  if unused == 0 { return added }
  "{added}. The book keeps its own figure for {unused.with_noun("head count", "head counts")}"
}

fn verb(did_exist: Bool) -> Str {
  if did_exist { "Changed" } else { "Added" }
}

fn dated(activity: Activity) -> Text { "“{activity.title}” of {activity.date}" }

fn corrected(what: Str, differences: [Text?]) -> Text {
  "Corrected {what}: {differences.filter_map(it => it).join("; ")}"
}

fn difference(detail: Str, was: Str?, now: Str?) -> Text? {
  if was == now { return none }
  "{detail} {was else "not recorded"} → {now else "not recorded"}"
}

fn participant_differences(was: Participant, now: Participant) -> List<Text?> {
  [
    difference("household", was.household, now.household),
    difference("age", was.age?.label, now.age?.label),
  ]
}

fn activity_differences(records: Records, was: Activity, now: Activity) -> List<Text?> {
  [
    difference("title", was.title, now.title),
    difference("date", "{was.date}", "{now.date}"),
    difference("program", records.programs.get(was.program), records.programs.get(now.program)),
    difference(
      "head count",
      was.recorded_head_count()?.with_commas(),
      now.recorded_head_count()?.with_commas(),
    ),
    listed("added", now.attendees.difference(was.attendees)),
    listed("removed", was.attendees.difference(now.attendees)),
  ]
}

fn listed(what_happened: Str, codes: Set<Code>) -> Text? {
  if codes.is_empty() { return none }
  if codes.size > 5 { return "{what_happened} {codes.size} codes" }
  "{what_happened} {codes.keys().join(", ")}"
}
