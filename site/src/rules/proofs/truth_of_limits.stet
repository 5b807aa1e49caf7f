// The lemmas behind `view_holds_the_truth` and `group_holds_the_truth`.
part of truth

// The identity that a real person or home has, if the register knows them.
spec fn named(scope: Scope, counted: Code) -> Identity {
  if scope.unit == :people { :person(counted) } else { :household(counted) }
}

proof fn counts_no_more<T: Exact>(items: [T], narrow: fn(T) -> Bool, wide: fn(T) -> Bool) {
  require every it in items {
    if narrow(it) { wide(it) }
  }

  claim items.count(narrow) <= items.count(wide)

  if items.size > 0 { counts_no_more(items[..items.size - 1], narrow, wide) }
}

proof fn all_are_kept(
  records: Records,
  scope: Scope,
  truth: Truth,
  reached: Set<Code>,
  kept: Set<Code>,
) {
  require truth.answers(records, scope, reached) and truth.keeps(records, scope, reached, kept)
  require not scope.limits_visits_or_newness()
  claim every it in reached { kept.has(it) }
  claim kept.size == reached.size
}

// The real people or homes behind a scope's strangers.
spec fn Truth.strangers(self, records: Records, scope: Scope, plain: Tally) -> [Code] {
  opaque
  plain.unconfirmed.keys().filter(it => it.is_stranger()).map(it => @behind(it))
    + @uncoded(records.activities.entry_list(), held => scope.covers(held))
      .map(it => @counts_as(scope, it))
}

// Each visit by this person or home has a sign-in, by someone whose home is known if that matters.
spec fn Truth.is_accounted_for(self, records: Records, scope: Scope, counted: Code) -> Bool {
  every id, activity in records.activities {
    every code, person in @people {
      if scope.covers(activity)
          and @was_at(id, activity, code)
          and is_wanted(scope, person)
          and @counts_as(scope, code) == counted {
        signed_in_as(records, scope, activity, code, counted)
      }
    }
  }
}

spec fn signed_in_as(
  records: Records,
  scope: Scope,
  activity: Activity,
  code: Code,
  counted: Code,
) -> Bool {
  activity.attendees.has(code)
    and records.participants.entries.get(code) is some(participant)
    and scope.fit(records, participant) != :no
    and identify(scope.unit, code, participant) == named(scope, counted)
}

proof fn strangers_are_listed(records: Records, scope: Scope, truth: Truth, plain: Tally) {
  require truth.agrees_with(records)
  require plain_tally(records, scope) returns _ and identical(plain_tally(records, scope), plain)
  claim truth.strangers(records, scope, plain).size
    == plain.unconfirmed.count(it => it.is_stranger()) + plain.heads
  claim every counted: Code {
    truth.strangers(records, scope, plain).has(counted)
      or truth.is_accounted_for(records, scope, counted)
  }

  heads_add_up(truth, records.activities.entry_list(), held => scope.covers(held))
  prove every id, activity in records.activities {
    every code, person in truth.people {
      if scope.covers(activity) and truth.was_at(id, activity, code) and is_wanted(scope, person) {
        truth.strangers(records, scope, plain).has(truth.counts_as(scope, code))
          or signed_in_as(records, scope, activity, code, truth.counts_as(scope, code))
      }
    }
  } by {
    if activity.attendees.has(code) {
      reads_rightly(records, scope, truth, code)
      identity = identify(scope.unit, code, records.participants.entries[code])
      prove came(records, scope, code)
      if identity.is_stranger() {
        prove plain.unconfirmed.has(identity)
        unknown_home_is_listed(records, scope, truth, plain, identity)
      } else {
        prove identity == named(scope, truth.counts_as(scope, code))
      }
    } else {
      head_is_listed(records, scope, truth, plain, id, code)
    }
  }
}

proof fn unknown_home_is_listed(
  records: Records,
  scope: Scope,
  truth: Truth,
  plain: Tally,
  identity: Identity,
) {
  require plain.unconfirmed.has(identity) and identity.is_stranger()
  claim truth.strangers(records, scope, plain).has(truth.behind(identity))
}

proof fn head_is_listed(
  records: Records,
  scope: Scope,
  truth: Truth,
  plain: Tally,
  id: Id,
  code: Code,
) {
  require records.activities.has(id) and scope.covers(records.activities[id])
  require truth.crowds.has(id) and truth.crowds[id].has(code)
  claim truth.strangers(records, scope, plain).has(truth.counts_as(scope, code))

  uncoded = truth.uncoded(records.activities.entry_list(), held => scope.covers(held))
  prove uncoded.has(code)
}

// The real people or homes behind the earlier strangers.
spec fn Truth.earlier_strangers(self, records: Records, scope: Scope, sieve: Sieve) -> [Code] {
  opaque
  sieve.came_earlier.keys().filter(it => it.is_stranger()).map(it => @behind(it))
    + @uncoded(records.activities.entry_list(), held => scope.is_earlier(held))
      .map(it => @counts_as(scope, it))
}

// Whoever signed in earlier is returning, and anyone else who is returning is an earlier stranger.
proof fn earlier_strangers_are_listed(records: Records, scope: Scope, truth: Truth, sieve: Sieve) {
  require truth.agrees_with(records) and sieve.is_of(records, scope)
  claim truth.earlier_strangers(records, scope, sieve).size
    == sieve.came_earlier.count(it => it.is_stranger()) + sieve.earlier_heads
  claim every counted: Code {
    if sieve.came_earlier.has(named(scope, counted)) { truth.is_returning(records, scope, counted) }
  }

  claim every counted: Code {
    if truth.is_returning(records, scope, counted) {
      sieve.came_earlier.has(named(scope, counted))
        or truth.earlier_strangers(records, scope, sieve).has(counted)
    }
  }

  heads_add_up(truth, records.activities.entry_list(), held => scope.is_earlier(held))
  prove every counted: Code {
    if sieve.came_earlier.has(named(scope, counted)) { truth.is_returning(records, scope, counted) }
  } by {
    earlier_sign_in_is_true(records, scope, truth, counted)
  }

  prove every id, activity in records.activities {
    every code, _ in truth.people {
      if scope.is_earlier(activity) and truth.was_at(id, activity, code) {
        truth.earlier_strangers(records, scope, sieve).has(truth.counts_as(scope, code))
          or sieve.came_earlier.has(named(scope, truth.counts_as(scope, code)))
      }
    }
  } by {
    if activity.attendees.has(code) {
      identity = identify(scope.unit, code, records.participants.entries[code])
      prove signed_in_earlier(records, scope, identity)
      if identity.is_stranger() {
        earlier_unknown_home_is_listed(records, scope, truth, sieve, identity)
      } else {
        prove identity == named(scope, truth.counts_as(scope, code))
      }
    } else {
      earlier_head_is_listed(records, scope, truth, sieve, id, code)
    }
  }
}

proof fn earlier_sign_in_is_true(records: Records, scope: Scope, truth: Truth, counted: Code) {
  require truth.agrees_with(records) and signed_in_earlier(records, scope, named(scope, counted))
  claim truth.is_returning(records, scope, counted)
}

proof fn earlier_unknown_home_is_listed(
  records: Records,
  scope: Scope,
  truth: Truth,
  sieve: Sieve,
  identity: Identity,
) {
  require sieve.came_earlier.has(identity) and identity.is_stranger()
  claim truth.earlier_strangers(records, scope, sieve).has(truth.behind(identity))
}

proof fn earlier_head_is_listed(
  records: Records,
  scope: Scope,
  truth: Truth,
  sieve: Sieve,
  id: Id,
  code: Code,
) {
  require records.activities.has(id) and scope.is_earlier(records.activities[id])
  require truth.crowds.has(id) and truth.crowds[id].has(code)
  claim truth.earlier_strangers(records, scope, sieve).has(truth.counts_as(scope, code))

  uncoded = truth.uncoded(records.activities.entry_list(), held => scope.is_earlier(held))
  prove uncoded.has(code)
}

proof fn sure_visits_were_made(records: Records, scope: Scope, truth: Truth, counted: Code) {
  require truth.agrees_with(records) and fits_are_known(records, scope)
  claim visits_of(records, scope, :yes, named(scope, counted))
    <= truth.visits(records, scope, counted)

  prove every code, participant in records.participants.entries {
    if came(records, scope, code) and scope.fit(records, participant) == :yes {
      is_wanted(scope, truth.people[code])
    }
  }

  counts_no_more(
    records.activities.entry_list(),
    it => visited(records, scope, :yes, it.value, named(scope, counted)),
    it => truth.made_visit(scope, it.key, it.value, counted),
  )
}

proof fn no_visit_is_missed(records: Records, scope: Scope, truth: Truth, counted: Code) {
  require truth.is_accounted_for(records, scope, counted) and fits_are_known(records, scope)
  claim truth.visits(records, scope, counted)
    <= visits_of(records, scope, :maybe, named(scope, counted))

  counts_no_more(
    records.activities.entry_list(),
    it => truth.made_visit(scope, it.key, it.value, counted),
    it => visited(records, scope, :maybe, it.value, named(scope, counted)),
  )
}

// Each who is confirmed was kept, unless they only look new because they came earlier as a
// stranger.
proof fn certain_ones_are_kept(
  records: Records,
  scope: Scope,
  group: Scope,
  truth: Truth,
  reached: Set<Code>,
  kept: Set<Code>,
  sieve: Sieve,
  confirmed: Set<Identity>,
) {
  require truth.agrees_with(records) and group.unit == scope.unit
  require truth.answers(records, group, reached) and truth.keeps(records, scope, reached, kept)
  require sieve.is_of(records, scope) and fits_are_known(records, scope)
  require plain_tally(records, group) returns _
  require every it in confirmed {
    plain_tally(records, group).confirmed.has(it) and meets_limits(records, scope, :yes, it)
  }

  claim confirmed.size
    <= kept.size
      + if scope.newness == :new {
        sieve.came_earlier.count(it => it.is_stranger()) + sieve.earlier_heads
      } else {
        0
      }

  claim every it in confirmed {
    kept.has(truth.behind(it))
      or scope.newness == :new
        and truth.earlier_strangers(records, scope, sieve).has(truth.behind(it))
  }

  sign_in_is_counted(records, group, truth, reached)
  earlier_strangers_are_listed(records, scope, truth, sieve)
  earlier = truth.earlier_strangers(records, scope, sieve)
  candidates = kept.keys() + if scope.newness == :new { earlier } else { [] }
  prove every it in confirmed {
    reached.has(truth.behind(it)) and it == named(scope, truth.behind(it))
  }

  prove every it in confirmed {
    kept.has(truth.behind(it)) or scope.newness == :new and earlier.has(truth.behind(it))
  } by {
    sure_visits_were_made(records, scope, truth, truth.behind(it))
  }

  prove every it in confirmed { candidates.has(truth.behind(it)) }
  prove confirmed.keys().all_distinct(it => truth.behind(it))
  pigeonhole(confirmed.keys(), it => truth.behind(it), candidates)
}

// Someone in the group who isn't a stranger is in its plain count, and made a visit to the view.
proof fn is_listed(records: Records, scope: Scope, group: Scope, truth: Truth, id: Id, code: Code) {
  require truth.agrees_with(records) and truth.is_within(records, group, scope)
  require plain_tally(records, group) returns _ and fits_are_known(records, scope)
  require records.activities.has(id) and group.covers(records.activities[id])
  require records.activities[id].attendees.has(code)
  require truth.people.has(code) and is_wanted(group, truth.people[code])

  spec identity = identify(scope.unit, code, records.participants.entries[code])
  claim plain_tally(records, group).confirmed.has(identity)
    or plain_tally(records, group).unconfirmed.has(identity)
  claim visits_of(records, scope, :maybe, identity) >= 1

  reads_rightly(records, group, truth, code)
  reads_rightly(records, scope, truth, code)
  prove came(records, group, code) and came(records, scope, code)
  count_range(
    records.activities.entry_list(),
    it => visited(records, scope, :maybe, it.value, identity),
  )
}

proof fn reached_one_came(
  records: Records,
  scope: Scope,
  truth: Truth,
  reached: Set<Code>,
  counted: Code,
) {
  require truth.answers(records, scope, reached) and reached.has(counted)
  claim any id, activity in records.activities { truth.made_visit(scope, id, activity, counted) }
}

// Whoever was kept is listed, or is behind one of `wide`'s strangers or an earlier one.
proof fn nobody_else_is_kept(
  records: Records,
  scope: Scope,
  group: Scope,
  wide: Scope,
  truth: Truth,
  reached: Set<Code>,
  kept: Set<Code>,
  sieve: Sieve,
  listed: [Identity],
) {
  require truth.agrees_with(records) and truth.is_within(records, group, scope)
  require truth.answers(records, group, reached) and truth.keeps(records, scope, reached, kept)
  require sieve.is_of(records, scope) and fits_are_known(records, scope)
  require identical(wide, if scope.min_visits > 1 { scope } else { group })
  require plain_tally(records, group) returns _ and plain_tally(records, wide) returns _
  require every it: Identity {
    if (plain_tally(records, group).confirmed.has(it)
          or plain_tally(records, group).unconfirmed.has(it))
        and not it.is_stranger()
        and meets_limits(records, scope, :maybe, it) {
      listed.has(it)
    }
  }

  spec plain = plain_tally(records, wide)
  claim kept.size
    <= listed.size
      + plain.unconfirmed.count(it => it.is_stranger())
      + plain.heads
      + if scope.newness == :returning {
        sieve.came_earlier.count(it => it.is_stranger()) + sieve.earlier_heads
      } else {
        0
      }

  claim every counted in kept {
    listed.has(named(scope, counted))
      or truth.strangers(records, wide, plain).has(counted)
      or scope.newness == :returning and truth.earlier_strangers(records, scope, sieve).has(counted)
  }

  strangers_are_listed(records, wide, truth, plain)
  earlier_strangers_are_listed(records, scope, truth, sieve)
  strangers = truth.strangers(records, wide, plain)
  earlier = truth.earlier_strangers(records, scope, sieve)
  prove every id, activity in records.activities {
    every code, person in truth.people {
      if group.covers(activity)
          and truth.was_at(id, activity, code)
          and is_wanted(group, person)
          and kept.has(truth.counts_as(scope, code))
          and not strangers.has(truth.counts_as(scope, code))
          and not (scope.newness == :returning and earlier.has(truth.counts_as(scope, code))) {
        listed.has(named(scope, truth.counts_as(scope, code)))
      }
    }
  } by {
    counted = truth.counts_as(scope, code)
    prove wide.covers(activity) and is_wanted(wide, person)
    prove signed_in_as(records, wide, activity, code, counted)
    is_listed(records, scope, group, truth, id, code)
    if scope.min_visits > 1 { no_visit_is_missed(records, scope, truth, counted) }
    prove meets_limits(records, scope, :maybe, named(scope, counted))
  }

  coded = listed.map(it => truth.behind(it))
  candidates = coded + strangers + if scope.newness == :returning { earlier } else { [] }
  prove every counted in kept {
    listed.has(named(scope, counted))
      or strangers.has(counted)
      or scope.newness == :returning and earlier.has(counted)
  } by {
    reached_one_came(records, group, truth, reached, counted)
  }

  prove every counted in kept { candidates.has(counted) } by {
    if listed.has(named(scope, counted)) { prove coded.has(truth.behind(named(scope, counted))) }
  }

  pigeonhole(kept.keys(), it => it, candidates)
}
