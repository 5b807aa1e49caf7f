// The book is all that's saved: its contents, the log of their changes, and who stands behind what.
import json { Json }
import ./change { Change }
import ./contents { Contents }
import ./log {
  Entry, Lapse, Shift, Standings, invents_no_shift, last_standings, reports_every_shift,
  shifts_between,
}
import ./records { Id }
import ./sign_offs {
  SignOff, SignOffs, has_warning, is_supported, keeps_just_those_that_stand, kept_through_change,
  lapses_between, lists_lapses, on_supported_claims, sign,
}
import ./summary { summarize }

pub type Book {
  pub readonly contents: Contents = Contents(),
  pub readonly log: List<Entry> = [],
  pub readonly sign_offs: SignOffs = Map(),
}
  // No sign-off lapses without the log saying so.
  claim every method { logs_each_lapse(old self, self) }

pub Book is Json

pub spec fn logs_each_lapse(was: Book, now: Book) -> Bool {
  if now.log.size == was.log.size + 1 {
    lists_lapses(now.log[was.log.size].lapses, was.sign_offs, now.sign_offs, was.contents)
  } else {
    every id, signed in was.sign_offs { now.sign_offs.get(id) == signed }
  }
}

pub fn Book.new(contents: Contents = Contents()) -> Book { Book { contents } }

// What a change, a recount or a withdrawal does to the claims.
pub data Effects { shifts: List<Shift>, lapses: List<Lapse>, kept: SignOffs }

fn Effects.is_empty(self) -> Bool { @shifts.is_empty() and @lapses.is_empty() }

fn Book.effects(self, take shifts: List<Shift>, take kept: SignOffs) -> Effects {
  Effects { shifts, lapses: lapses_between(@sign_offs, kept, @contents), kept }
}

// This is the only code that adds to the log, or takes a sign-off away.
fn Book.record(edit self, take effects: Effects, summary: Str, at: Moment, reason: Str = "") {
  proved require lists_lapses(effects.lapses, @sign_offs, effects.kept, @contents)

  Effects { shifts, lapses, kept } = take effects
  @log.push(Entry { at, summary, reason, shifts, lapses })
  @sign_offs = kept
}

// This is the only way to change a book's contents. A change that makes no difference isn't logged.
pub fn Book.apply(edit self, change: Change, reason: Str, at: Moment) {
  claim if fails { identical(self, old self) }
  claim @log.size >= old @log.size and every i, entry in old @log { identical(@log[i], entry) }

  // No claim's figure or verdict changes without an entry that says so.
  claim identical(self, old self)
    or @log.size == old @log.size + 1
      and reports_every_shift(
        @log[@log.size - 1].shifts,
        old @contents.standings(),
        @contents.standings(),
      )

  // Nor does an entry tell of anything that didn't happen.
  claim identical(self, old self)
    or @log.last() is some(entry)
      and invents_no_shift(entry.shifts, old @contents.standings(), @contents.standings())
      and entry.at == at
      and entry.reason == reason
      and old @contents != @contents

  // A change that's allowed is made.
  claim if change.applied_to(old @contents) returns changed { succeeds and @contents == changed }

  // Nobody's name is left on a claim that the records no longer support.
  claim identical(self, old self) or every id, _ in @sign_offs { is_supported(@contents, id) }
  claim identical(self, old self)
    or keeps_just_those_that_stand(old @sign_offs, @sign_offs, old @contents, @contents)

  contents = change.applied_to(@contents)
  if @contents == contents { return }
  @record(@effects_of(contents), summarize(change, @contents, contents), at, reason)
  @contents = contents
}

// A form's forecast and the log's entry both come from here, so they can't disagree.
pub fn Book.effects_of(self, changed: Contents) -> Effects {
  standings = changed.standings()
  kept = kept_through_change(@sign_offs, @contents, changed, standings)
  @effects(shifts_between(@contents.standings(), standings), kept)
}

// A book may have been saved by a page that counted otherwise. This logs what counting it today has
// moved, and takes the name off any claim that isn't supported.
pub fn Book.recount(edit self, at: Moment) {
  claim identical(@contents, old @contents)
  claim @log.size >= old @log.size and every i, entry in old @log { identical(@log[i], entry) }
  claim every id: Id {
    @sign_offs.get(id) == if is_supported(@contents, id) { (old @sign_offs).get(id) } else { none }
  }

  effects = @effects_of_recount(@contents.standings())

  // This spares the prover a long search.
  prove every id: Id {
    effects.kept.get(id) == if is_supported(@contents, id) { @sign_offs.get(id) } else { none }
  }

  if not effects.is_empty() { @record(effects, "Recounted by the page's latest rules", at) }
}

pub fn Book.needs_recount(self, standings: Standings) -> Bool {
  not @effects_of_recount(standings).is_empty()
}

fn Book.effects_of_recount(self, standings: Standings) -> Effects {
  claim lists_lapses(result.lapses, @sign_offs, result.kept, @contents)
  claim identical(result.kept, on_supported_claims(@sign_offs, standings))

  shifts = shifts_between(last_standings(@log), standings).filter(it => it.changes_count())
  @effects(shifts, on_supported_claims(@sign_offs, standings))
}

pub fn Book.sign_off(edit self, id: Id, name: Str, at: Moment, is_warning_checked: Bool = false) {
  claim succeeds
    == (is_supported(@contents, id) and (is_warning_checked or not has_warning(@contents, id)))
  claim if fails {
    identical(self, old self)
  } else {
    @sign_offs.get(id) == SignOff { name, at, has_checked_warning: has_warning(@contents, id) }
  }

  claim only_signs(old self, self, id)

  signed = sign(@contents, id, name, at, is_warning_checked)
  if @sign_offs.get(id) != signed { @withdraw_sign_off(id, at) }
  @sign_offs[id] = signed
}

pub fn Book.withdraw_sign_off(edit self, id: Id, at: Moment) {
  claim not @sign_offs.has(id) and only_signs(old self, self, id)

  var kept = @sign_offs
  if kept.swap_remove(id) is none { return }
  @record(@effects([], kept), "Withdrew a sign-off", at)
}

// Nothing differs but the name on this one claim, and the log's entry for a name that came off.
pub spec fn only_signs(was: Book, now: Book, id: Id) -> Bool {
  identical(now.contents, was.contents)
    and (every other: Id {
      other == id or now.sign_offs.get(other) == was.sign_offs.get(other)
    })
    and (every i, entry in was.log { i < now.log.size and identical(now.log[i], entry) })
    and (now.log.size == was.log.size
      or was.sign_offs.has(id)
        and now.log.size == was.log.size + 1
        and now.log[was.log.size].shifts.is_empty())
}
