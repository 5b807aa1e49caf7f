// What sheets have said so far. Without this, an import couldn't tell a record that the book lacks
// from one that has been corrected or removed. Codes are kept as they were written, before any
// merge.
import json { Json }
import ./records { AgeBand, Participant }
import ./register { Code }
import ./sheet { Session, SheetRow }
import ./text { name_key }

data Attendance { codes: Set<Code> = Set(), has_head_count: Bool = false }

pub type Imported {
  sessions: Map<Session, Attendance> = Map(),
  households: Set<(Code, Code)> = Set(),  // A participant, and a household that was given for them.
  ages: Set<(Code, AgeBand)> = Set(),
  areas: Set<(Code, Text)> = Set(),
}

data Remembered {
  sessions: Map<Session, Attendance> = Map(),
  households: Set<(Code, Code)> = Set(),
  ages: Set<(Code, AgeBand)> = Set(),
  areas: Set<(Code, Text)> = Set(),
}

pub Remembered is Json

// Names are keyed again as they're read, or a row that an older page took could look new.
pub Imported is StandIn {
  fn stand_in(self) -> Remembered {
    Remembered { sessions: @sessions, households: @households, ages: @ages, areas: @areas }
  }

  fn from_stand_in(take saved: Remembered) -> Imported? {
    var sessions = Map<Session, Attendance>()
    for (program, date, title), said in saved.sessions {
      edit all = sessions.get_or_insert((name_key(program), date, name_key(title)), Attendance {})
      all.codes.add_all(said.codes)
      all.has_head_count = all.has_head_count or said.has_head_count
    }

    areas = Set.of(saved.areas.map(((home, area)) => (home, name_key(area))))
    Imported { sessions, households: saved.households, ages: saved.ages, areas }
  }
}

pub fn Imported.new() -> Imported { Imported {} }

// Whether all that the row says has been said before.
pub fn Imported.has(self, row: SheetRow) -> Bool {
  @new_attendance(row) is none and @new_details(row) == Participant {} and not @is_area_new(row)
}

// Returns the row without a sign-in or a head count that has been given before, or none if that
// leaves nothing.
pub fn Imported.new_attendance(self, row: SheetRow) -> SheetRow? {
  earlier = @sessions.get(row.session()) else return row
  code = if row.code is some(it) and earlier.codes.has(it) { none } else { row.code }
  head_count = if earlier.has_head_count { 0 } else { row.head_count }
  if code is none and head_count == 0 { none } else { SheetRow { ..row, code, head_count } }
}

pub fn Imported.new_details(self, row: SheetRow) -> Participant {
  code = row.code else return Participant {}
  var details = row.participant
  if details.household is some(home) and @households.has((code, home)) { details.household = none }
  if details.age is some(age) and @ages.has((code, age)) { details.age = none }
  details
}

pub fn Imported.is_area_new(self, row: SheetRow) -> Bool {
  row.home_and_area() is some((home, area)) and not @areas.has((home, name_key(area)))
}

pub fn Imported.add(edit self, row: SheetRow) {
  claim @has(row)
  claim every other: SheetRow {
    if (old self).has(other) { @has(other) }
  }

  edit attendance = @sessions.get_or_insert(row.session(), Attendance {})
  if row.head_count > 0 { attendance.has_head_count = true }
  code = row.code else return
  attendance.codes.add(code)
  if row.participant.household is some(home) { @households.add((code, home)) }
  if row.participant.age is some(age) { @ages.add((code, age)) }
  if row.home_and_area() is some((home, area)) { @areas.add((home, name_key(area))) }
}
