// The log says what was changed, why, and what that did to each claim.
import ./contents { Contents, Standing }
import ./records { Id }

// `before` is none for a claim that has just been added.
pub data Shift { key statement_id: Id, before: Standing?, after: Standing }

pub fn Shift.changes_verdict(self) -> Bool {
  @before is some(was) and was.verdict != @after.verdict
}

pub fn Shift.is_setback(self) -> Bool {
  @before is some(was) and Int(was.verdict) < Int(@after.verdict)
}

// A name that came off a claim, with the sentence that it was put to.
pub data Lapse { key statement_id: Id, name: Text, sentence: Text }

pub data Entry {
  at: Moment,
  summary: Text,
  reason: Text,
  shifts: List<Shift>,
  lapses: List<Lapse> = [],
}

pub spec fn reports_every_shift(shifts: [Shift], was: Contents, now: Contents) -> Bool {
  every id, _ in now.statements {
    was.standing(id) == now.standing(id) or any shift in shifts {
      shift.statement_id == id
        and shift.before == was.standing(id)
        and shift.after == now.standing(id)
    }
  }
}

// Each shift really happened, and no claim has two.
pub spec fn invents_no_shift(shifts: [Shift], was: Contents, now: Contents) -> Bool {
  shifts.all_distinct(shift => shift.statement_id) and every shift in shifts {
    shift.before == was.standing(shift.statement_id)
      and shift.after == now.standing(shift.statement_id)
      and shift.before != shift.after
  }
}

pub fn shifts_between(was: Contents, now: Contents) -> List<Shift> {
  claim reports_every_shift(result, was, now)
  claim invents_no_shift(result, was, now)

  var shifts = List<Shift>()
  for id, _ in now.statements {
    invariant every shift in shifts { not _rest.has(shift.statement_id) }

    // This spares the prover a long search.
    invariant every done, _ in now.statements {
      _rest.has(done) or was.standing(done) == now.standing(done) or any shift in shifts {
        shift.statement_id == done
          and shift.before == was.standing(done)
          and shift.after == now.standing(done)
      }
    }

    before = was.standing(id)
    if now.standing(id) is some(after) and before != after {
      shifts.push(Shift { statement_id: id, before, after })
    }
  }

  shifts
}

// Returns the entries that moved one claim, newest first, each with only that claim's shift.
pub fn history_of(log: [Entry], id: Id) -> List<Entry> {
  log.reversed().filter_map(entry => {
    shift = try entry.shifts.first_where(it => it.statement_id == id)
    Entry { ..entry, shifts: [shift] }
  })
}

// Returns the entry that gave a claim its present verdict, if that was a turn for the worse.
pub fn setback_of(log: [Entry], id: Id) -> Entry? {
  history = history_of(log, id)
  verdict = try history.first()?.shifts[0].after.verdict
  for entry in history {
    shift = entry.shifts[0]

    // The claim was removed after this, and came back with another verdict.
    if shift.after.verdict != verdict { return none }
    if shift.is_setback() { return entry }
    if shift.changes_verdict() { return none }
  }

  none
}
