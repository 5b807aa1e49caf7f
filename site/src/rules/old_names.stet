// Finds the program and the activity that a sheet's row is for. Whatever has its name today comes
// first, and then whatever has had it.
import time { Date }
import ./records { Activity, ActivityName, Id, Records }
import ./refusal { Refusal }
import ./sheet { Session, SheetRow }
import ./text { is_same_name, name_key }

// No program in the book has this name, or has had it.
pub spec fn is_new_program_name(records: Records, name: Str) -> Bool {
  every id, _ in records.programs { not records.has_had_name(id, name_key(name)) }
}

pub fn programs_called(records: Records, name: Str) -> List<Id> {
  claim every id in result {
    records.programs.has(id) and records.has_had_name(id, name_key(name))
  }

  claim if result.is_empty() { is_new_program_name(records, name) }

  key = name_key(name)
  current = records.programs.keys().filter(id => name_key(records.programs[id]) == key)
  if not current.is_empty() { return current }
  records.programs.keys().filter(id => records.has_had_name(id, key))
}

data Holder { id: Id, name: ActivityName, is_current: Bool }

// Each name that an activity has or has had, by its date and title.
pub type Directory { holders: Map<(Date, Text), List<Holder>> = Map() }

pub fn Directory.new(records: Records) -> Directory {
  var directory = Directory {}
  for id, activity in records.activities {
    directory.add(Holder { id, name: records.name_of(activity), is_current: true })
  }

  for id, had in records.old_activity_names {
    for name in had.names { directory.add(Holder { id, name, is_current: false }) }
  }

  directory
}

fn Directory.add(edit self, holder: Holder) {
  @holders.get_or_insert((holder.name.date, holder.name.title_key), []).push(holder)
}

// The programs and the activities that a row could be for.
pub data Matches {
  programs: List<Id>,
  activities: List<Id>,
  // The activities are in those programs today, with the row's date and title.
  is_current: Bool,
}

pub fn Directory.matches(self, records: Records, row: SheetRow) -> Matches {
  claim if result.programs.is_empty() { is_new_program_name(records, row.program) }

  (program_key, date, title_key) = row.session()
  programs = programs_called(records, row.program)
  holders = @holders.get((date, title_key)) else []
  current = holders.filter(it => it.is_current and programs.has(it.name.program))
  if not current.is_empty() {
    return Matches { programs, activities: current.map(it => it.id), is_current: true }
  }

  // An activity keeps its old name even if the program in it has gone, or lost its name to another.
  former = holders.filter(
    it => programs.has(it.name.program)
      or it.name.program_key == program_key
      or not records.programs.has(it.name.program)
        and records.has_had_name(it.name.program, program_key)
  )
  Matches { programs, activities: Set.of(former.map(it => it.id)).into_list(), is_current: false }
}

// Where a row goes. Rows for one activity have the same target, by whichever names they call it.
pub type Target =
  | activity(Id)
  | new_activity(program: Id, date: Date, title_key: Text)
  | new_program(Session)

pub fn Matches.target(self, row: SheetRow) -> Target {
  if @activities is [id] { return :activity(id) }
  [program] = @programs else return :new_program(row.session())
  :new_activity(program, row.date, name_key(row.title))
}

// Fails if the row could be for either of two things.
pub fn Matches.check_is_clear(self, records: Records, row: SheetRow) {
  claim succeeds == (@programs.size <= 1 and @activities.size <= 1)

  if @programs.size > 1 {
    if is_same_name(records.programs[@programs[0]], row.program) {
      fail Refusal.two_programs(row.program)
    }

    fail Refusal.shared_old_name("“{row.program}”", @programs.map(id => "“{records.programs[id]}”"))
  }

  if @activities.size <= 1 { return }
  if @is_current { fail Refusal.two_activities(row.title, row.date) }
  fail Refusal.shared_old_name(
    as_written(row),
    @activities.map(id => as_recorded(records, records.activities[id])),
  )
}

// Says what each old name in these rows would be read as.
pub fn old_names_in(records: Records, rows: [SheetRow]) -> List<Text> {
  directory = Directory(records)
  var notes = Set<Text>()
  for _, group in rows.group_by(row => row.session()) {
    row = group[0]
    matches = directory.matches(records, row)
    if matches.activities is [id] and not matches.is_current {
      notes.add("{as_written(row)} is read as {as_recorded(records, records.activities[id])}.")
    } else if matches.programs is [id] and not is_same_name(records.programs[id], row.program) {
      notes.add("“{row.program}” is read as “{records.programs[id]}”.")
    }
  }

  notes.into_list()
}

fn as_written(row: SheetRow) -> Text { in_full(row.program, row.date, row.title) }

fn as_recorded(records: Records, activity: Activity) -> Text {
  in_full(records.programs[activity.program], activity.date, activity.title)
}

fn in_full(program: Str, date: Date, title: Str) -> Text { "“{title}” of {date} in {program}" }
