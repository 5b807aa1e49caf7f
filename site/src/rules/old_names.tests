import ./change { Change }
import ./contents { Contents }
import ./fixtures { activity, small_records }
import ./records { Activity, Id, Records }
import ./sheet { read_sheet }
import ./sheet_entry { enter_sheet, unused_head_counts }

// The first tests draw a history of renames, corrections and removals, and then try a late row
// under every name that there could be.
type Pick = Int where 0 <= it < 4

const names: List<Text> = ["Food", "Meals", "Sport", "Chess"]

const occasions: List<(Text, Text)> = [
  ("2026-05-01", "Pantry"), ("2026-05-02", "Pantry"), ("2026-05-01", "Fete"),
  ("2026-05-02", "Fete"),
]

type Step =
  | add_program(name: Pick)
  | rename(program: Pick, name: Pick)
  | remove_program(Pick)
  | add_activity(program: Pick, occasion: Pick)
  | correct(activity: Pick, program: Pick, occasion: Pick)
  | remove_activity(Pick)

fn one_of(ids: [Id], pick: Pick) -> Id? {
  if ids.is_empty() { none } else { ids[pick % ids.size] }
}

fn held(program: Id, occasion: Pick) -> Activity {
  activity(program, occasions[occasion].1, occasions[occasion].0, [])
}

fn change_for(step: Step, records: Records, new_id: Id) -> Change? {
  (programs, activities) = (records.programs.keys(), records.activities.keys())
  match step {
    :add_program(name) => :save_program(new_id, names[name])
    :rename(program, name) => :save_program(try one_of(programs, program), names[name])
    :remove_program(program) => :remove_program(try one_of(programs, program))
    :add_activity(program, occasion) =>
      :save_activity(new_id, held(try one_of(programs, program), occasion))
    :correct(chosen, program, occasion) =>
      :save_activity(try one_of(activities, chosen), held(try one_of(programs, program), occasion))
    :remove_activity(chosen) => :remove_activity(try one_of(activities, chosen))
  }
}

// Returns the contents after each step that was allowed, so the last is today's.
fn history_of(steps: [Step]) -> List<Contents> {
  start: List<Step> = [:add_program(0), :add_program(1), :add_activity(0, 0), :add_activity(1, 1)]
  var contents = Contents(), history = List<Contents>()
  for i, step in start + steps.list() {
    change = change_for(step, contents.records, "id-{i}") else continue
    contents = change.applied_to(contents) catch _ { continue }  // Its form would refuse it too.
    history.push(contents)
  }

  history
}

// Returns none if the sheet is refused.
fn after_late_row(today: Contents, name: Str, occasion: Pick) -> Records? {
  (date, title) = occasions[occasion]
  rows = read_sheet("date,program,activity,participant\n{date},{name.upper_ascii()},{title},LATE")
  (Change.import_sheet("Sheet", rows, "late", :pass_over).applied_to(today) catch _ {
    return none
  }).records
}

fn is_at(records: Records, id: Id, occasion: Pick, fits: fn(Id) -> Bool) -> Bool {
  records.activities.get(id) is some(it)
    and ("{it.date}", it.title) == occasions[occasion]
    and fits(it.program)
}

test "nothing is added a second time under a name that it has had" (steps: List<Step>) {
  history = history_of(steps)
  today = history[history.size - 1]
  var programs = Set<Text>(), activities = Set<(Text, Pick)>()
  for then in history.map(it => it.records) {
    programs.extend(then.programs.filter((id, _) => today.records.programs.has(id)).values())
    for _, was in then.activities.filter((id, _) => today.records.activities.has(id)) {
      occasion = occasions.find(("{was.date}", was.title)) else panic("it's one of the occasions")
      activities.add((then.programs[was.program], occasion))
    }
  }

  for name in programs {
    after = after_late_row(today, name, 3) else continue
    expect after.programs == today.records.programs
  }

  for (name, occasion) in activities {
    after = after_late_row(today, name, occasion) else continue
    expect after.activities.keys() == today.records.activities.keys()
    expect after.programs == today.records.programs
  }
}

type Outcome = refused | joins(activity: Id) | starts_in(program: Id) | starts_a_program

// The rules for a row, worked out from the whole history and not from what the book remembers.
fn expected(history: [Records], name: Str, occasion: Pick) -> Outcome {
  today = history[history.size - 1]
  var programs = today.programs.keys().filter(id => today.programs[id] == name)
  if programs.is_empty() {
    programs = today.programs.keys().filter(id => history.any(it => it.programs.get(id) == name))
  }

  if programs.size > 1 { return :refused }
  var found =
    today.activities.keys().filter(id => is_at(today, id, occasion, it => programs.has(it)))
  if found.is_empty() {
    found = today.activities.keys().filter(
      id => history.any(
        then => is_at(
          then,
          id,
          occasion,
          program => programs.has(program)
            or then.programs[program] == name
            or not today.programs.has(program)
              and history.any(it => it.programs.get(program) == name),
        )
      )
    )
  }

  match (found, programs) {
    ([id], _) => :joins(id)
    ([], [program]) => :starts_in(program)
    ([], _) => :starts_a_program
    else => :refused
  }
}

fn outcome(today: Contents, name: Str, occasion: Pick) -> Outcome {
  after = after_late_row(today, name, occasion) else return :refused
  [id] = after.activities.filter((_, it) => it.attendees.has("LATE")).keys()
    else panic("a row is one sign-in")
  if after.programs != today.records.programs { return :starts_a_program }
  if today.records.activities.has(id) {
    :joins(id)
  } else {
    :starts_in(after.activities[id].program)
  }
}

test "a row goes to what has its name today, or else to the one thing that has had it" (
  steps: List<Step>,
) {
  history = history_of(steps)
  (today, past) = (history[history.size - 1], history.map(it => it.records))
  for name in names {
    for occasion in 0..4 {
      expect outcome(today, name, occasion) == expected(past, name, occasion)
    }
  }
}

// Returns why the sheet is refused, if it is.
fn objection(today: Contents, text: Str) -> Text? {
  rows = read_sheet(text) catch bad { return bad.message }
  _ = Change.import_sheet("Sheet", rows, "late", :pass_over).applied_to(today) catch refusal {
    return refusal.message()
  }

  none
}

test "a sheet is refused just if it gives an activity two head counts, by whatever names" (
  steps: List<Step>,
  rows: List<(Pick, Pick, Pick)>,
) {
  history = history_of(steps)
  past = history.map(it => it.records)
  var lines: List<Text> = [
    "date,program,activity,participant,head count",
    "2020-01-01,Other,Talk,A,",
  ]
  var counted = Set<Text>(), repeats = List<Int>()
  for (program, occasion, heads) in rows.first_items(5) {
    (name, (date, title)) = (names[program], occasions[occasion])
    target = match expected(past, name, occasion) {
      :refused => continue
      :joins(id) => id
      :starts_in(id) => "{id} {occasion}"
      :starts_a_program => "{name} {occasion}"
    }

    lines.push("{date},{name},{title},A,{heads}")
    if heads > 0 and not counted.add(target) { repeats.push(lines.size) }
  }

  why = objection(history[history.size - 1], lines.join("\n"))
  expect (why is none) == repeats.is_empty()
  if why is some(message) {
    expect repeats.any(line => message.starts_with("Line {line}:"))
  }
}

fn sheet(rows: [Str]) -> List<SheetRow> {
  read_sheet("date,program,activity,participant,head count\n{rows.join("\n")}")
}

fn complaint(take records: Records, row: Str) -> Text {
  rows = sheet([row])
  enter_sheet(edit records, rows, "batch") catch refusal { return refusal.message() }
  "none"
}

test "rows under a program's old and new names start one activity" {
  var records = small_records()
  records.put_program("food", "Food Bank")
  rows = sheet(["2026-05-01,Food,Pantry,A,", "2026-05-01,Food Bank,Pantry,B,"])
  enter_sheet(edit records, rows, "batch")
  expect records.activities.size == 6 and records.activities.value_at(5).turnout() == 2
}

test "an activity is found under its old program's names, even once that has been removed" {
  var records = small_records()
  records.put_program("advice", "Money Advice")
  enter_sheet(edit records, sheet(["2026-05-01,Advice,Drop-in,A,"]), "first")
  records.remove_activity("clinic")
  records.put_activity("first-activity-0", activity("food", "Drop-in", "2026-05-01", ["A"]))
  records.remove_program("advice")

  name = each("Advice", "Money Advice")
  enter_sheet(edit records, sheet(["2026-05-01,{name},Drop-in,B,"]), "second")
  expect records.programs.size == 2 and records.activities["first-activity-0"].turnout() == 2

  // Otherwise the name stands for nothing.
  enter_sheet(edit records, sheet(["2026-05-08,{name},Drop-in,B,"]), "third")
  expect records.programs.values().last() == name and records.programs.size == 3
}

test "a program that takes an old name gets its new activities, and not a copy of the old ones" {
  var records = small_records()
  records.put_program("food", "Food Bank")
  records.put_activity("later", activity("food", "Pantry", "2026-05-01", []))
  records.put_program("new", "Food")
  rows = sheet(["2026-01-10,Food,Winter pantry,D,", "2026-05-01,Food,Pantry,D,"])
  enter_sheet(edit records, rows, "batch")
  expect records.activities.values().filter(it => it.attendees.has("D")).map(it => it.program)
    == ["food", "advice", "new"]
}

test "an old name that two activities have had is refused, until one of them is removed" {
  var records = small_records()
  records.put_activity("fair", activity("events", "Summer fair", "2026-07-04", []))
  records.put_activity("other", activity("events", "Fair", "2026-07-04", []))
  records.put_activity("other", activity("food", "Fair", "2026-07-05", []))
  expect complaint(records, "2026-07-04,Events,Fair,A,").starts_with(
    "“Fair” of 2026-07-04 in Events is an old name of “Summer fair” of 2026-07-04 in Events and "
      + "“Fair” of 2026-07-05 in Food."
  )

  records.remove_activity("other")
  enter_sheet(edit records, sheet(["2026-07-04,Events,Fair,A,"]), "batch")
  expect records.activities["fair"].turnout() == 1
}

test "a head count under an old name is unused only if it differs from the book's" {
  var records = small_records()
  records.put_program("events", "Outings")
  records.put_activity("fair", activity("events", "Fair", "2026-07-05", [], head_count: 10))
  expect unused_head_counts(records, sheet(["2026-07-04,Events,Fair,,10"])) == 0
  expect unused_head_counts(records, sheet(["2026-07-04,Events,Fair,,11"])) == 1
}

test "the user is told just when a row would be entered under another name" (steps: List<Step>) {
  today = history_of(steps).last() else panic("the first steps are allowed")
  for name in names {
    for occasion, (date, title) in occasions {
      after = after_late_row(today, name, occasion) else continue
      entered = after.activities.values().first_where(it => it.attendees.has("LATE"))
        else panic("a row is one sign-in")
      program = after.programs[entered.program]
      notes = old_names_in(today.records, sheet(["{date},{name},{title},LATE,"]))
      if is_same_name(program, name) and ("{entered.date}", entered.title) == (date, title) {
        expect notes == []
      } else {
        expect notes == ["“{name}” is read as “{program}”."]
            and ("{entered.date}", entered.title) == (date, title)
          or notes is [note]
            and note.ends_with("is read as “{entered.title}” of {entered.date} in {program}.")
      }
    }
  }
}

test "two old head counts whose names have come to be one activity's don't stop a sheet that has grown" {
  old_rows: List<Str> = ["2026-05-01,Food,Fete,,10", "2026-05-02,Food,Fete,,20"]
  var contents = Contents(small_records())
  for change in [
    Change.import_sheet("Sheet", sheet(old_rows), "first", :pass_over),
    :remove_activity("first-activity-0"),
    :save_activity("first-activity-1", activity("food", "Fete", "2026-05-01", [], head_count: 20)),
    :import_sheet("Sheet", sheet(old_rows + ["2026-05-01,Food,Fete,A,"]), "second", :pass_over),
  ] {
    contents = change.applied_to(contents)
  }

  expect contents.records.activities["first-activity-1"].turnout() == 21
}
