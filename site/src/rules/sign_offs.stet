// The rules on standing behind a claim: when it may be signed off, and when a sign-off lapses.
import ./contents { Contents }
import ./log { Lapse, Standings }
import ./records { Id }
import ./refusal { Refusal }

pub data SignOff { name: Text, at: Moment, has_checked_warning: Bool = false }

// Each is under the id of its claim.
pub type SignOffs = Map<Id, SignOff>

pub fn sign(
  contents: Contents,
  id: Id,
  name: Str,
  at: Moment,
  is_warning_checked: Bool,
) -> SignOff {
  if not is_supported(contents, id) { fail Refusal.not_supported }
  is_warned = has_warning(contents, id)
  if is_warned and not is_warning_checked { fail Refusal.warning_unchecked }
  SignOff { name, at, has_checked_warning: is_warned }
}

pub fn is_supported(contents: Contents, id: Id) -> Bool {
  claim result == (contents.standing(id) is some(standing) and standing.verdict == :supported)

  contents.standing(id)?.verdict == :supported
}

pub fn has_warning(contents: Contents, id: Id) -> Bool {
  claim result == (contents.standing(id) is some(standing) and standing.warning() is not none)

  contents.standing(id)?.warning() is not none
}

// A sign-off stands just while its claim is supported, and has the same words and the same scopes,
// and until it's warned that everyone looks new.
pub spec fn still_stands(was: Contents, now: Contents, id: Id) -> Bool {
  is_supported(now, id) and is_unaltered(was, now, id) and not is_newly_warned(was, now, id)
}

pub spec fn is_unaltered(was: Contents, now: Contents, id: Id) -> Bool {
  opaque
  was.statements.get(id) is some(before)
    and now.statements.get(id) is some(after)
    and before == after
    and was.views[before.view_id].scope == now.views[after.view_id].scope
    and if before.out_of is some(whole) { was.views[whole].scope == now.views[whole].scope }
}

// The warning that everyone looks new wasn't on one of this claim's views, and now it is.
pub spec fn is_newly_warned(was: Contents, now: Contents, id: Id) -> Bool {
  opaque
  was.statements.get(id) is some(before)
    and now.statements.get(id) is some(after)
    and (loses_its_past(was, before.view_id, now, after.view_id)
      or before.out_of is some(had)
        and after.out_of is some(has)
        and loses_its_past(was, had, now, has))
}

pub spec fn loses_its_past(was: Contents, was_view: Id, now: Contents, now_view: Id) -> Bool {
  not was.views[was_view].scope.has_nothing_earlier(was.records)
    and now.views[now_view].scope.has_nothing_earlier(now.records)
}

pub spec fn keeps_just_those_that_stand(
  given: SignOffs,
  kept: SignOffs,
  was: Contents,
  now: Contents,
) -> Bool {
  every id: Id {
    kept.get(id) == if still_stands(was, now, id) { given.get(id) } else { none }
  }
}

// This is all that a recount asks of a sign-off, since it changes no claim or view.
pub fn on_supported_claims(given: SignOffs, standings: Standings) -> SignOffs {
  claim every id: Id {
    result.get(id) == if standings.get(id)?.verdict == :supported { given.get(id) } else { none }
  }

  given.filter((id, _) => standings.get(id)?.verdict == :supported)
}

// It's given the standings, since counting a large book again is slow.
pub fn kept_through_change(
  given: SignOffs,
  was: Contents,
  now: Contents,
  standings: Standings,
) -> SignOffs {
  proved require every id: Id { standings.get(id) == now.standing(id) }
  claim keeps_just_those_that_stand(given, result, was, now)

  supported = on_supported_claims(given, standings)

  // These spare the prover a long search.
  prove every id: Id {
    supported.get(id) == if is_supported(now, id) { given.get(id) } else { none }
  }

  kept = supported.filter((id, _) => is_as_signed(was, now, id))
  prove every id, _ in supported { is_as_signed(was, now, id) returns _ }
  prove every id, _ in supported { is_as_signed(was, now, id) == still_stands(was, now, id) }
  kept
}

// A sign-off was given to one sentence and the views that it rests on, so it lapses if any of them
// is changed. It lapses too if a view's last earlier activity goes, since whoever signed never saw
// the warning about that.
fn is_as_signed(was: Contents, now: Contents, id: Id) -> Bool {
  claim result == (is_unaltered(was, now, id) and not is_newly_warned(was, now, id))

  statement = now.statements.get(id) else return false
  scope = now.views[statement.view_id].scope
  was.statements.get(id) == statement
    and was.views.get(statement.view_id)?.scope == scope
    and was.whole_view(statement)?.scope == now.whole_view(statement)?.scope
    and (scope.has_nothing_earlier(was.records) or not scope.has_nothing_earlier(now.records))
    and (was.whole_doubts(statement).has_nothing_earlier
      or not now.whole_doubts(statement).has_nothing_earlier)
}

// The lapses are just the sign-offs that aren't `kept`, each with the sentence that it was on.
pub spec fn lists_lapses(
  lapses: [Lapse],
  given: SignOffs,
  kept: SignOffs,
  contents: Contents,
) -> Bool {
  (every id, signed in given {
    kept.get(id) == signed or any lapse in lapses { lapse.statement_id == id }
  })
    and every lapse in lapses {
      given.get(lapse.statement_id) is some(signed)
        and kept.get(lapse.statement_id) != signed
        and lapse.name == signed.name
        and if contents.statements.get(lapse.statement_id) is some(statement) {
          lapse.sentence == statement.sentence
        }
    }
}

pub fn lapses_between(given: SignOffs, kept: SignOffs, contents: Contents) -> List<Lapse> {
  claim lists_lapses(result, given, kept, contents)

  given.filter_map((id, signed) => {
    if kept.get(id) == signed { return none }
    sentence = contents.statements.get(id)?.sentence else ""
    Lapse { statement_id: id, name: signed.name, sentence }
  })
}
