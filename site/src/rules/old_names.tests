// These draw a history of renames, corrections and removals, and then try a late row under every
// name that there could be.
import ./change { Change }
import ./contents { Contents }
import ./fixtures { activity }
import ./records { Activity, Id, Records }
import ./sheet { read_sheet }

type Pick = Int where 0 <= it < 4

const names: List<Text> = ["Food", "Meals", "Sport", "Chess"]

const occasions: List<(Text, Text)> = [
  ("2026-05-01", "Pantry"), ("2026-05-02", "Pantry"), ("2026-05-01", "Fete"),
  ("2026-05-02", "Fete"),
]

type Step =
  | add_program(name: Pick)
  | rename(program: Pick, name: Pick)
  | remove_program(Pick)
  | add_activity(program: Pick, occasion: Pick)
  | correct(activity: Pick, program: Pick, occasion: Pick)
  | remove_activity(Pick)

fn one_of(ids: [Id], pick: Pick) -> Id? {
  if ids.is_empty() { none } else { ids[pick % ids.size] }
}

fn held(program: Id, occasion: Pick) -> Activity {
  activity(program, occasions[occasion].1, occasions[occasion].0, [])
}

fn change_for(step: Step, records: Records, new_id: Id) -> Change? {
  (programs, activities) = (records.programs.keys(), records.activities.keys())
  match step {
    :add_program(name) => :save_program(new_id, names[name])
    :rename(program, name) => :save_program(try one_of(programs, program), names[name])
    :remove_program(program) => :remove_program(try one_of(programs, program))
    :add_activity(program, occasion) =>
      :save_activity(new_id, held(try one_of(programs, program), occasion))
    :correct(chosen, program, occasion) =>
      :save_activity(try one_of(activities, chosen), held(try one_of(programs, program), occasion))
    :remove_activity(chosen) => :remove_activity(try one_of(activities, chosen))
  }
}

// Returns the contents after each step that was allowed, so the last is today's.
fn history_of(steps: [Step]) -> List<Contents> {
  start: List<Step> = [:add_program(0), :add_program(1), :add_activity(0, 0), :add_activity(1, 1)]
  var contents = Contents(), history = List<Contents>()
  for i, step in start + steps.list() {
    change = change_for(step, contents.records, "id-{i}") else continue
    contents = change.applied_to(contents) catch _ { continue }  // Its form would refuse it too.
    history.push(contents)
  }

  history
}

// Returns none if the sheet is refused.
fn after_late_row(today: Contents, name: Str, occasion: Pick) -> Records? {
  (date, title) = occasions[occasion]
  rows = read_sheet("date,program,activity,participant\n{date},{name.upper_ascii()},{title},LATE")
  (Change.import_sheet("Sheet", rows, "late", false).applied_to(today) catch _ {
    return none
  }).records
}

fn is_at(records: Records, id: Id, occasion: Pick, fits: fn(Id) -> Bool) -> Bool {
  records.activities.get(id) is some(it)
    and ("{it.date}", it.title) == occasions[occasion]
    and fits(it.program)
}

test "nothing is added a second time under a name that it has had" (steps: List<Step>) {
  history = history_of(steps)
  today = history[history.size - 1]
  for then in history.map(it => it.records) {
    for id, name in then.programs {
      if not today.records.programs.has(id) { continue }
      after = after_late_row(today, name, 3) else continue
      expect after.programs == today.records.programs
    }

    for id, was in then.activities {
      if not today.records.activities.has(id) { continue }
      occasion = occasions.find(("{was.date}", was.title)) else panic("it's one of the occasions")
      after = after_late_row(today, then.programs[was.program], occasion) else continue
      expect after.activities.keys() == today.records.activities.keys()
      expect after.programs == today.records.programs
    }
  }
}

type Outcome = refused | joins(activity: Id) | starts_in(program: Id) | starts_a_program

// The rules for a row, worked out from the whole history and not from what the book remembers.
fn expected(history: [Records], name: Str, occasion: Pick) -> Outcome {
  today = history[history.size - 1]
  var programs = today.programs.keys().filter(id => today.programs[id] == name)
  if programs.is_empty() {
    programs = today.programs.keys().filter(id => history.any(it => it.programs.get(id) == name))
  }

  if programs.size > 1 { return :refused }
  var found =
    today.activities.keys().filter(id => is_at(today, id, occasion, it => programs.has(it)))
  if found.is_empty() {
    found = today.activities.keys().filter(
      id => history.any(
        then => is_at(
          then,
          id,
          occasion,
          program => programs.has(program)
            or then.programs[program] == name
            or not today.programs.has(program)
              and history.any(it => it.programs.get(program) == name),
        )
      )
    )
  }

  match (found, programs) {
    ([id], _) => :joins(id)
    ([], [program]) => :starts_in(program)
    ([], _) => :starts_a_program
    else => :refused
  }
}

fn outcome(today: Contents, name: Str, occasion: Pick) -> Outcome {
  after = after_late_row(today, name, occasion) else return :refused
  [id] = after.activities.filter((_, it) => it.attendees.has("LATE")).keys()
    else panic("a row is one sign-in")
  if after.programs != today.records.programs { return :starts_a_program }
  if today.records.activities.has(id) {
    :joins(id)
  } else {
    :starts_in(after.activities[id].program)
  }
}

test "a row goes to what has its name today, or else to the one thing that has had it" (
  steps: List<Step>,
) {
  history = history_of(steps)
  (today, past) = (history[history.size - 1], history.map(it => it.records))
  for name in names {
    for occasion in 0..4 {
      expect outcome(today, name, occasion) == expected(past, name, occasion)
    }
  }
}
