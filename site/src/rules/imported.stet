// What sheets have said so far. Without this, an import couldn't tell a record that the book lacks
// from one that has been corrected or removed. Codes are kept as they were written, before any
// merge.
import json { Json }
import ./records { AgeBand, Participant }
import ./register { Code }
import ./sheet { Session, SheetRow }
import ./text { name_key }

// What an import does with the rows that have been imported before.
pub type OldRows = pass_over | enter_again

data Attendance { codes: Set<Code> = Set(), has_head_count: Bool = false }

data Said {
  sessions: Map<Session, Attendance> = Map(),
  households: Set<(Code, Code)> = Set(),  // A participant, and a household that was given for them.
  ages: Set<(Code, AgeBand)> = Set(),
  areas: Set<(Code, Text)> = Set(),  // A household, and the key of an area.
}

pub Said is Json

fn Said.keyed_again(take self) -> Said {
  var sessions = Map<Session, Attendance>()
  for (program, date, title), given in @sessions {
    edit all = sessions.get_or_insert((name_key(program), date, name_key(title)), Attendance {})
    all.codes.add_all(given.codes)
    all.has_head_count = all.has_head_count or given.has_head_count
  }

  areas = Set.of(@areas.map(((home, area)) => (home, name_key(area))))
  Said { ..self, sessions, areas }
}

pub type Imported { said: Said = Said {} }

// An older book's names are keyed again as they're read (see `name_key`), or its rows could look
// new.
pub Imported is StandIn {
  fn stand_in(self) -> Said { @said }

  fn from_stand_in(take saved: Said) -> Imported? { Imported { said: saved.keyed_again() } }
}

pub fn Imported.new() -> Imported { Imported {} }

// Whether all that the row says has been said before.
pub fn Imported.has(self, row: SheetRow) -> Bool {
  @new_attendance(row) is none and @new_details(row) == Participant {} and not @is_area_new(row)
}

// Returns the row without a sign-in or a head count that has been given before, or none if that
// leaves nothing.
pub fn Imported.new_attendance(self, row: SheetRow) -> SheetRow? {
  earlier = @said.sessions.get(row.session()) else return row
  code = if row.code is some(it) and earlier.codes.has(it) { none } else { row.code }
  head_count = if earlier.has_head_count { 0 } else { row.head_count }
  if code is none and head_count == 0 { none } else { SheetRow { ..row, code, head_count } }
}

pub fn Imported.new_details(self, row: SheetRow) -> Participant {
  code = row.code else return Participant {}
  var details = row.participant
  if details.household is some(home) and @said.households.has((code, home)) {
    details.household = none
  }

  if details.age is some(age) and @said.ages.has((code, age)) { details.age = none }
  details
}

pub fn Imported.is_area_new(self, row: SheetRow) -> Bool {
  row.home_and_area() is some((home, area)) and not @said.areas.has((home, name_key(area)))
}

pub fn Imported.add(edit self, row: SheetRow) {
  claim @has(row)
  claim every other: SheetRow {
    if (old self).has(other) { @has(other) }
  }

  edit attendance = @said.sessions.get_or_insert(row.session(), Attendance {})
  if row.head_count > 0 { attendance.has_head_count = true }
  code = row.code else return
  attendance.codes.add(code)
  if row.participant.household is some(home) { @said.households.add((code, home)) }
  if row.participant.age is some(age) { @said.ages.add((code, age)) }
  if row.home_and_area() is some((home, area)) { @said.areas.add((home, name_key(area))) }
}
