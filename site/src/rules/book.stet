// The book is all that's saved: its contents, the log of their changes, and who stands behind what.
import json { Json }
import ./change { Change }
import ./contents { Contents }
import ./log {
  Entry, Lapse, Shift, Standings, invents_no_shift, last_standings, reports_every_shift,
  shifts_between,
}
import ./records { Id }
import ./refusal { Refusal }
import ./summary { summarize }

pub data SignOff { name: Text, at: Moment, has_checked_warning: Bool = false }

pub type Book {
  pub readonly contents: Contents = Contents(),
  pub readonly log: List<Entry> = [],
  pub readonly sign_offs: Map<Id, SignOff> = Map(),
}
  // No name comes off a claim without the log saying so.
  claim every method { logs_each_lost_name(old self, self) }

pub Book is Json

pub spec fn logs_each_lost_name(was: Book, now: Book) -> Bool {
  if now.log.size == was.log.size + 1 {
    lists_lost_names(now.log[was.log.size].lapses, was, now.sign_offs)
  } else {
    every id, signed in was.sign_offs { now.sign_offs.get(id) == signed }
  }
}

// The lapses are just the book's names that aren't `kept`, each with the sentence that it was on.
pub spec fn lists_lost_names(lapses: [Lapse], book: Book, kept: Map<Id, SignOff>) -> Bool {
  (every id, signed in book.sign_offs {
    kept.get(id) == signed or any lapse in lapses { lapse.statement_id == id }
  })
    and every lapse in lapses {
      book.sign_offs.get(lapse.statement_id) is some(signed)
        and kept.get(lapse.statement_id) != signed
        and lapse.name == signed.name
        and if book.contents.statements.get(lapse.statement_id) is some(statement) {
          lapse.sentence == statement.sentence
        }
    }
}

pub fn Book.new(contents: Contents = Contents()) -> Book { Book { contents } }

fn is_supported(contents: Contents, id: Id) -> Bool {
  claim result == (contents.standing(id) is some(standing) and standing.verdict == :supported)

  contents.standing(id)?.verdict == :supported
}

fn has_warning(contents: Contents, id: Id) -> Bool {
  claim result == (contents.standing(id) is some(standing) and standing.warning() is not none)

  contents.standing(id)?.warning() is not none
}

pub spec fn is_unaltered(was: Contents, now: Contents, id: Id) -> Bool {
  opaque
  was.statements.get(id) is some(before)
    and now.statements.get(id) is some(after)
    and before == after
    and was.views[before.view_id].scope == now.views[after.view_id].scope
    and if before.out_of is some(whole) { was.views[whole].scope == now.views[whole].scope }
}

// The warning that everyone looks new wasn't on one of this claim's views, and now it is.
pub spec fn is_newly_warned(was: Contents, now: Contents, id: Id) -> Bool {
  opaque
  was.statements.get(id) is some(before)
    and now.statements.get(id) is some(after)
    and (loses_its_past(was, before.view_id, now, after.view_id)
      or before.out_of is some(had)
        and after.out_of is some(has)
        and loses_its_past(was, had, now, has))
}

pub spec fn loses_its_past(was: Contents, was_view: Id, now: Contents, now_view: Id) -> Bool {
  not was.views[was_view].scope.has_nothing_earlier(was.records)
    and now.views[now_view].scope.has_nothing_earlier(now.records)
}

// This is the only way to change a book's contents. A change that makes no difference isn't logged.
pub fn Book.apply(edit self, change: Change, reason: Str, at: Moment) {
  claim if fails { identical(self, old self) }
  claim @log.size >= old @log.size and every i, entry in old @log { identical(@log[i], entry) }

  // No claim's figure or verdict changes without an entry that says so.
  claim identical(self, old self)
    or @log.size == old @log.size + 1
      and reports_every_shift(
        @log[@log.size - 1].shifts,
        old @contents.standings(),
        @contents.standings(),
      )

  // Nor does an entry tell of anything that didn't happen.
  claim identical(self, old self)
    or @log.last() is some(entry)
      and invents_no_shift(entry.shifts, old @contents.standings(), @contents.standings())
      and entry.at == at
      and entry.reason == reason
      and old @contents != @contents

  // A change that's allowed is made.
  claim if change.applied_to(old @contents) returns changed { succeeds and @contents == changed }

  // Nobody's name is left on a claim that the records no longer support.
  claim identical(self, old self) or every id, _ in @sign_offs { is_supported(@contents, id) }

  // A name stays just while its claim is supported, and has the same words and the same scopes,
  // and until it's warned that everyone looks new.
  claim identical(self, old self) or every id: Id {
    @sign_offs.get(id)
      == if is_supported(@contents, id)
          and is_unaltered(old @contents, @contents, id)
          and not is_newly_warned(old @contents, @contents, id) {
            (old @sign_offs).get(id)
          } else {
            none
          }
  }

  contents = change.applied_to(@contents)
  if @contents == contents { return }
  Effects { shifts, lapses, sign_offs } = take @effects_of(contents)
  @log.push(Entry { at, summary: summarize(change, @contents, contents), reason, shifts, lapses })
  @sign_offs = sign_offs
  @contents = contents
}

// What a change does to the claims. `sign_offs` has the names that stay.
pub data Effects { shifts: List<Shift>, lapses: List<Lapse>, sign_offs: Map<Id, SignOff> }

// A form's forecast and the log's entry both come from here, so they can't disagree.
pub fn Book.effects_of(self, changed: Contents) -> Effects {
  standings = changed.standings()
  sign_offs = names_kept(@sign_offs, @contents, changed, standings)
  Effects {
    shifts: shifts_between(@contents.standings(), standings),
    lapses: @names_lost(sign_offs),
    sign_offs,
  }
}

fn Book.names_lost(self, kept: Map<Id, SignOff>) -> List<Lapse> {
  claim lists_lost_names(result, self, kept)

  @sign_offs.filter_map((id, signed) => {
    if kept.get(id) == signed { return none }
    sentence = @contents.statements.get(id)?.sentence else ""
    Lapse { statement_id: id, name: signed.name, sentence }
  })
}

// It's given the standings, since counting a large book again is slow.
fn names_kept(
  sign_offs: Map<Id, SignOff>,
  was: Contents,
  now: Contents,
  standings: Standings,
) -> Map<Id, SignOff> {
  proved require every id: Id { standings.get(id) == now.standing(id) }
  claim every id: Id {
    result.get(id)
      == if is_supported(now, id)
          and is_unaltered(was, now, id)
          and not is_newly_warned(was, now, id) {
            sign_offs.get(id)
          } else {
            none
          }
  }

  kept = sign_offs.filter(
    (id, _) => standings.get(id)?.verdict == :supported and is_as_signed(was, now, id)
  )

  // These spare the prover a long search.
  prove every id, _ in sign_offs {
    if is_supported(now, id) { is_as_signed(was, now, id) returns _ }
  }

  prove every id, _ in sign_offs {
    kept.has(id)
      == (is_supported(now, id)
        and is_unaltered(was, now, id)
        and not is_newly_warned(was, now, id))
  }

  kept
}

// A sign-off was given to one sentence and the views that it rests on, so it lapses if any of them
// is changed. It lapses too if a view's last earlier activity goes, since whoever signed never saw
// the warning about that.
fn is_as_signed(was: Contents, now: Contents, id: Id) -> Bool {
  claim result == (is_unaltered(was, now, id) and not is_newly_warned(was, now, id))

  statement = now.statements.get(id) else return false
  scope = now.views[statement.view_id].scope
  was.statements.get(id) == statement
    and was.views.get(statement.view_id)?.scope == scope
    and was.whole_view(statement)?.scope == now.whole_view(statement)?.scope
    and (scope.has_nothing_earlier(was.records) or not scope.has_nothing_earlier(now.records))
    and (was.whole_doubts(statement).has_nothing_earlier
      or not now.whole_doubts(statement).has_nothing_earlier)
}

// A book may have been saved by a page that counted otherwise. This logs what counting it today has
// moved, and takes the name off any claim that isn't supported.
pub fn Book.recount(edit self, at: Moment) {
  claim identical(@contents, old @contents)
  claim @log.size >= old @log.size and every i, entry in old @log { identical(@log[i], entry) }
  claim every id: Id {
    @sign_offs.get(id) == if is_supported(@contents, id) { (old @sign_offs).get(id) } else { none }
  }

  Effects { shifts, lapses, sign_offs } = take @unlogged(@contents.standings())
  if shifts.is_empty() and lapses.is_empty() { return }
  @log.push(Entry {
    at,
    summary: "Recounted by the page's latest rules",
    reason: "",
    shifts,
    lapses,
  })

  @sign_offs = sign_offs
}

pub fn Book.needs_recount(self, standings: Standings) -> Bool {
  effects = @unlogged(standings)
  not effects.shifts.is_empty() or not effects.lapses.is_empty()
}

fn Book.unlogged(self, standings: Standings) -> Effects {
  sign_offs = @sign_offs.filter((id, _) => standings.get(id)?.verdict == :supported)
  Effects {
    shifts: shifts_between(last_standings(@log), standings).filter(it => it.changes_count()),
    lapses: @names_lost(sign_offs),
    sign_offs,
  }
}

pub fn Book.sign_off(edit self, id: Id, name: Str, at: Moment, is_warning_checked: Bool = false) {
  claim succeeds
    == (is_supported(@contents, id) and (is_warning_checked or not has_warning(@contents, id)))
  claim if fails {
    identical(self, old self)
  } else {
    @sign_offs.get(id) == SignOff { name, at, has_checked_warning: has_warning(@contents, id) }
  }

  claim only_signs(old self, self, id)

  if not is_supported(@contents, id) { fail Refusal.not_supported }
  is_warned = has_warning(@contents, id)
  if is_warned and not is_warning_checked { fail Refusal.warning_unchecked }
  @put_name(id, SignOff { name, at, has_checked_warning: is_warned }, at)
}

pub fn Book.withdraw_sign_off(edit self, id: Id, at: Moment) {
  claim not @sign_offs.has(id) and only_signs(old self, self, id)

  @put_name(id, none, at)
}

// Any name that was on the claim goes to the log.
fn Book.put_name(edit self, id: Id, signed: SignOff?, at: Moment) {
  claim @sign_offs.get(id) == signed and only_signs(old self, self, id)

  var sign_offs = @sign_offs
  if signed is some(it) { sign_offs[id] = it } else { sign_offs.swap_remove(id) }
  lapses = @names_lost(sign_offs)
  if not lapses.is_empty() {
    @log.push(Entry { at, summary: "Withdrew a sign-off", reason: "", shifts: [], lapses })
  }

  @sign_offs = sign_offs
}

// Nothing differs but the name on this one claim, and the log's entry for a name that came off.
pub spec fn only_signs(was: Book, now: Book, id: Id) -> Bool {
  identical(now.contents, was.contents)
    and (every other: Id {
      other == id or now.sign_offs.get(other) == was.sign_offs.get(other)
    })
    and (every i, entry in was.log { i < now.log.size and identical(now.log[i], entry) })
    and (now.log.size == was.log.size
      or was.sign_offs.has(id)
        and now.log.size == was.log.size + 1
        and now.log[was.log.size].shifts.is_empty())
}
