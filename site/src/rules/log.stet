// The log says what was changed, why, and what that did to each claim.
import ./contents { Contents, Standing }
import ./records { Id }

// `before` is none for a claim that has just been added.
pub data Shift { key statement_id: Id, before: Standing?, after: Standing }

pub fn Shift.changes_verdict(self) -> Bool {
  @before is some(was) and was.verdict != @after.verdict
}

pub fn Shift.changes_count(self) -> Bool {
  @before is some(was) and (was.range, was.whole) != (@after.range, @after.whole)
}

pub fn Shift.is_setback(self) -> Bool {
  @before is some(was) and Int(was.verdict) < Int(@after.verdict)
}

// A name that came off a claim, with the sentence that it was put to.
pub data Lapse { key statement_id: Id, name: Text, sentence: Text }

pub data Entry {
  at: Moment,
  summary: Text,
  reason: Text,
  shifts: List<Shift>,
  lapses: List<Lapse> = [],
}

pub type Standings = Map<Id, Standing>

pub spec fn reports_every_shift(shifts: [Shift], was: Standings, now: Standings) -> Bool {
  every id, after in now {
    was.get(id) == after or any shift in shifts {
      shift.statement_id == id and shift.before == was.get(id) and shift.after == after
    }
  }
}

// Each shift really happened, and no claim has two.
pub spec fn invents_no_shift(shifts: [Shift], was: Standings, now: Standings) -> Bool {
  shifts.all_distinct(shift => shift.statement_id) and every shift in shifts {
    shift.before == was.get(shift.statement_id)
      and shift.after == now.get(shift.statement_id)
      and shift.before != shift.after
  }
}

pub fn shifts_between(was: Standings, now: Standings) -> List<Shift> {
  claim reports_every_shift(result, was, now)
  claim invents_no_shift(result, was, now)

  var shifts = List<Shift>()
  for id, after in now {
    invariant every shift in shifts { not _rest.has(shift.statement_id) }

    // This spares the prover a long search.
    invariant every done, standing in now {
      _rest.has(done) or was.get(done) == standing or any shift in shifts {
        shift.statement_id == done and shift.before == was.get(done) and shift.after == standing
      }
    }

    before = was.get(id)
    if before != after { shifts.push(Shift { statement_id: id, before, after }) }
  }

  shifts
}

// How each claim stood when the log last told of it.
pub fn last_standings(log: [Entry]) -> Standings {
  var standings = Standings()
  for entry in log {
    for shift in entry.shifts { standings[shift.statement_id] = shift.after }
  }

  standings
}

// Returns the entries that moved one claim or took a name off it, newest first, each with only what
// it says of that claim.
pub fn history_of(log: [Entry], id: Id) -> List<Entry> {
  log.reversed().filter_map(entry => {
    shifts = entry.shifts.filter(it => it.statement_id == id)
    lapses = entry.lapses.filter(it => it.statement_id == id)
    if shifts.is_empty() and lapses.is_empty() { return none }
    Entry { ..entry, shifts, lapses }
  })
}

// Returns the entry that gave a claim its present verdict, if that was a turn for the worse.
pub fn setback_of(log: [Entry], id: Id) -> Entry? {
  history = history_of(log, id).filter(entry => not entry.shifts.is_empty())
  verdict = try history.first()?.shifts[0].after.verdict
  for entry in history {
    shift = entry.shifts[0]

    // The claim was removed after this, and came back with another verdict.
    if shift.after.verdict != verdict { return none }
    if shift.is_setback() { return entry }
    if shift.changes_verdict() { return none }
  }

  none
}
