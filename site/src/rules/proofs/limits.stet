// The lemmas behind `tally` and `new_and_returning_add_up`.
part of limits

proof fn keeps_strangers(before: Set<Identity>, after: Set<Identity>) {
  require every it: Identity {
    if it.is_stranger() { before.has(it) == after.has(it) }
  }

  claim before.count(it => it.is_stranger()) + after.count(it => not it.is_stranger()) == after.size

  (was, now) =
    (before.keys().filter(it => it.is_stranger()), after.keys().filter(it => it.is_stranger()))
  pigeonhole(was, it => it, now)
  pigeonhole(now, it => it, was)
}

proof fn parts_add_up(all: Set<Identity>, a: Set<Identity>, b: Set<Identity>) {
  require every it: Identity {
    all.has(it) == (a.has(it) or b.has(it)) and not (a.has(it) and b.has(it))
  }

  claim all.size == a.size + b.size

  pigeonhole(a.keys() + b.keys(), it => it, all.keys())
  pigeonhole(all.keys(), it => it, a.keys() + b.keys())
}

// Asking who is new changes nothing about who came, or how often.
proof fn newness_changes_no_visit(
  records: Records,
  scope: Scope,
  asked: Scope,
  identity: Identity,
) {
  require identical(asked, Scope { ..scope, newness: asked.newness })
  require fits_are_known(records, scope) and fits_are_known(records, asked)
  claim every code: Code { came(records, asked, code) == came(records, scope, code) }
  claim every code, participant in records.participants.entries {
    if came(records, scope, code) {
      asked.fit(records, participant) == scope.fit(records, participant)
    }
  }

  claim signed_in_earlier(records, asked, identity) == signed_in_earlier(records, scope, identity)
  claim visits_of(records, asked, :yes, identity) == visits_of(records, scope, :yes, identity)

  count_same(
    records.activities.entry_list(),
    it => visited(records, asked, :yes, it.value, identity),
    it => visited(records, scope, :yes, it.value, identity),
  )
}

proof fn confirmed_one_visited(records: Records, scope: Scope, identity: Identity) {
  require plain_tally(records, scope) returns _
  claim if plain_tally(records, scope).confirmed.has(identity) {
    visits_of(records, scope, :yes, identity) >= 1
  }

  count_range(
    records.activities.entry_list(),
    it => visited(records, scope, :yes, it.value, identity),
  )
}

proof fn fits_were_found(records: Records, scope: Scope) {
  claim if plain_tally(records, scope) returns _ { fits_are_known(records, scope) }
}

proof fn newness_only_splits(records: Records, scope: Scope, asked: Scope, identity: Identity) {
  require scope.newness == :either and asked.newness != :either
  require identical(asked, Scope { ..scope, newness: asked.newness })
  require tally(records, scope) returns _ and tally(records, asked) returns _
  claim tally(records, asked).confirmed.has(identity)
    == (tally(records, scope).confirmed.has(identity)
      and signed_in_earlier(records, scope, identity) == (asked.newness == :returning))

  fits_were_found(records, scope)
  newness_changes_no_visit(records, scope, asked, identity)
  confirmed_one_visited(records, scope, identity)
}
