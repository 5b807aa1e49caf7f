// The lemmas behind `claim_holds_the_true_share`.
part of truth

// The real people or homes behind the earlier strangers, if the scope asks for this newness.
spec fn Truth.earlier_if(self, newness: Newness, records: Records, scope: Scope) -> [Code] {
  opaque
  if scope.newness == newness {
    @earlier_strangers(records, scope, Sieve(records, scope))
  } else {
    []
  }
}

// Each whom a view counts by code belongs in it, unless they only look new.
proof fn confirmed_ones_belong(
  records: Records,
  scope: Scope,
  truth: Truth,
  reached: Set<Code>,
  kept: Set<Code>,
) {
  require truth.agrees_with(records) and truth.answers(records, scope, reached)
  require truth.keeps(records, scope, reached, kept) and tally(records, scope) returns _

  spec counted = tally(records, scope)
  spec earlier = truth.earlier_if(:new, records, scope)
  claim earlier.size == if scope.newness == :new { counted.earlier_strangers } else { 0 }
  claim every it in counted.confirmed { it == named(scope, truth.behind(it)) }
  claim every it in counted.confirmed {
    kept.has(truth.behind(it)) or earlier.has(truth.behind(it))
  }

  sign_in_is_counted(records, scope, truth, reached)
  if scope.limits_visits_or_newness() {
    sieve = Sieve(records, scope)
    earlier_strangers_are_listed(records, scope, truth, sieve)
    certain_ones_are_kept(records, scope, scope, truth, reached, kept, sieve, counted.confirmed)
  } else {
    all_are_kept(records, scope, truth, reached, kept)
    prove every it in counted.confirmed { reached.has(truth.behind(it)) }
  }
}

// Whoever came is in the plain count, or is behind one of its strangers.
proof fn nobody_else_is_reached(records: Records, scope: Scope, truth: Truth, reached: Set<Code>) {
  require truth.agrees_with(records) and truth.answers(records, scope, reached)
  require plain_tally(records, scope) returns _

  spec plain = plain_tally(records, scope)
  claim every counted in reached {
    plain.lists(named(scope, counted)) or truth.strangers(records, scope, plain).has(counted)
  }

  strangers_are_listed(records, scope, truth, plain)
  prove every id, activity in records.activities {
    every code, person in truth.people {
      if scope.covers(activity)
          and truth.was_at(id, activity, code)
          and is_wanted(scope, person)
          and not truth.strangers(records, scope, plain).has(truth.counts_as(scope, code)) {
        plain.lists(named(scope, truth.counts_as(scope, code)))
      }
    }
  } by {
    prove signed_in_as(records, scope, activity, code, truth.counts_as(scope, code))
    is_listed(records, scope, scope, truth, id, code)
  }
}

// Whoever belongs in a view is listed in it, or is behind one of its strangers or an earlier one.
proof fn nobody_else_belongs(
  records: Records,
  scope: Scope,
  truth: Truth,
  reached: Set<Code>,
  kept: Set<Code>,
) {
  require truth.agrees_with(records) and truth.answers(records, scope, reached)
  require truth.keeps(records, scope, reached, kept) and tally(records, scope) returns _

  spec counted = tally(records, scope)
  spec plain = plain_tally(records, scope)
  spec earlier = truth.earlier_if(:returning, records, scope)
  claim earlier.size == if scope.newness == :returning { counted.earlier_strangers } else { 0 }
  claim every code in kept {
    counted.lists(named(scope, code))
      or truth.strangers(records, scope, plain).has(code)
      or earlier.has(code)
  }

  if scope.limits_visits_or_newness() {
    sieve = Sieve(records, scope)
    listed = counted.confirmed.keys() + counted.unconfirmed.keys()
    earlier_strangers_are_listed(records, scope, truth, sieve)
    prove every it: Identity { listed.has(it) == counted.lists(it) }
    prove every it: Identity {
      if plain.lists(it) and meets_limits(records, scope, :maybe, it) { counted.lists(it) }
    }

    nobody_else_is_kept(records, scope, scope, scope, truth, reached, kept, sieve, listed)
  } else {
    nobody_else_is_reached(records, scope, truth, reached)
  }
}

proof fn either_has_each_crowd(
  a: Scope,
  b: Scope,
  truth: Truth,
  activities: [MapEntry<Id, Activity>],
  code: Code,
) {
  claim if truth.uncoded(activities, held => a.covers(held)).has(code)
      or truth.uncoded(activities, held => b.covers(held)).has(code) {
    truth.uncoded(activities, held => a.covers(held) or b.covers(held)).has(code)
  }
}

// Those at an activity that both views cover belong in both, if neither asks for more.
proof fn shared_room_is_counted(
  records: Records,
  truth: Truth,
  part: Scope,
  part_reached: Set<Code>,
  whole: Scope,
  whole_reached: Set<Code>,
  both: Set<Code>,
  id: Id,
) {
  require truth.agrees_with(records) and part.unit == whole.unit
  require truth.answers(records, part, part_reached)
    and truth.answers(records, whole, whole_reached)
  require every it in part_reached {
    if whole_reached.has(it) { both.has(it) }
  }

  require not part.needs_details() and not whole.needs_details() and records.activities.has(id)

  spec activity = records.activities[id]

  require part.covers(activity) and whole.covers(activity)

  claim both.size
    >= if part.unit == :people { activity.turnout() } else { min(1, activity.turnout()) }

  guests_are_counted(records, part, truth, part_reached, id)
  guests_are_counted(records, whole, truth, whole_reached, id)
  if part.unit == :people {
    both_fit_in(activity.attendees, truth.crowds[id], both)
  } else if activity.turnout() > 0 {
    guests = if activity.attendees.is_empty() { truth.crowds[id] } else { activity.attendees }
    prove both.has(truth.counts_as(part, guests.key_at(0)))
  }
}

proof fn both_is_no_larger(a: Set<Code>, b: Set<Code>, both: Set<Code>) {
  require every it: Code { both.has(it) == (a.has(it) and b.has(it)) }
  claim both.size <= a.size and both.size <= b.size
  claim if every it in a { b.has(it) } { both.size == a.size }
}

proof fn confirmed_ones_fit(
  truth: Truth,
  scope: Scope,
  confirmed: Set<Identity>,
  both: Set<Code>,
  ours: [Code],
  theirs: [Code],
) {
  require every it in confirmed { it == named(scope, truth.behind(it)) }
  require every it in confirmed {
    both.has(truth.behind(it)) or ours.has(truth.behind(it)) or theirs.has(truth.behind(it))
  }

  claim confirmed.size <= both.size + ours.size + theirs.size

  pigeonhole(confirmed.keys(), it => truth.behind(it), both.keys() + ours + theirs)
}

// `code` is behind one of these identities, or is counted as one of this crowd.
spec fn Truth.is_among(
  self,
  scope: Scope,
  confirmed: Set<Identity>,
  unconfirmed: Set<Identity>,
  crowds: [Code],
  code: Code,
) -> Bool {
  opaque
  (confirmed.keys() + unconfirmed.keys()).map(it => @behind(it)).has(code)
    or crowds.map(it => @counts_as(scope, it)).has(code)
}

proof fn listed_one_is_among(
  truth: Truth,
  scope: Scope,
  confirmed: Set<Identity>,
  unconfirmed: Set<Identity>,
  crowds: [Code],
  identity: Identity,
) {
  claim if confirmed.has(identity) or unconfirmed.has(identity) {
    truth.is_among(scope, confirmed, unconfirmed, crowds, truth.behind(identity))
  }
}

proof fn strangers_are_among(
  records: Records,
  scope: Scope,
  plain: Tally,
  truth: Truth,
  part: Scope,
  confirmed: Set<Identity>,
  unconfirmed: Set<Identity>,
  crowds: [Code],
  code: Code,
) {
  require scope.unit == part.unit
  require every it in plain.unconfirmed {
    if it.is_stranger() { confirmed.has(it) or unconfirmed.has(it) }
  }

  require every it in truth.uncoded(records.activities.entry_list(), held => scope.covers(held)) {
    crowds.has(it)
  }

  claim if truth.strangers(records, scope, plain).has(code) {
    truth.is_among(part, confirmed, unconfirmed, crowds, code)
  }

  prove every it in plain.unconfirmed {
    if it.is_stranger() { (confirmed.keys() + unconfirmed.keys()).has(it) }
  }
}

proof fn all_fit_among(
  truth: Truth,
  scope: Scope,
  both: Set<Code>,
  confirmed: Set<Identity>,
  unconfirmed: Set<Identity>,
  crowds: [Code],
  ours: [Code],
  theirs: [Code],
) {
  require every it in both {
    truth.is_among(scope, confirmed, unconfirmed, crowds, it) or ours.has(it) or theirs.has(it)
  }

  claim both.size <= confirmed.size + unconfirmed.size + crowds.size + ours.size + theirs.size

  coded = (confirmed.keys() + unconfirmed.keys()).map(it => truth.behind(it))
  uncoded = crowds.map(it => truth.counts_as(scope, it))
  pigeonhole(both.keys(), it => it, coded + uncoded + ours + theirs)
}

// `both` is just those who belong in each of the two views.
spec fn Truth.finds_in_both(
  self,
  records: Records,
  part: Scope,
  part_reached: Set<Code>,
  part_kept: Set<Code>,
  whole: Scope,
  whole_reached: Set<Code>,
  whole_kept: Set<Code>,
  both: Set<Code>,
) -> Bool {
  @agrees_with(records)
    and part.unit == whole.unit
    and @answers(records, part, part_reached)
    and @keeps(records, part, part_reached, part_kept)
    and @answers(records, whole, whole_reached)
    and @keeps(records, whole, whole_reached, whole_kept)
    and every it: Code { both.has(it) == (part_kept.has(it) and whole_kept.has(it)) }
}

proof fn overlap_never_overstates(
  records: Records,
  truth: Truth,
  part: Scope,
  part_reached: Set<Code>,
  part_kept: Set<Code>,
  whole: Scope,
  whole_reached: Set<Code>,
  whole_kept: Set<Code>,
  both: Set<Code>,
) {
  require truth.finds_in_both(
    records, part, part_reached, part_kept, whole, whole_reached, whole_kept, both,
  )
  claim if overlap(records, part, whole) returns found { found.range.low <= both.size }

  if overlap(records, part, whole) returns found {
    confirmed_ones_belong(records, part, truth, part_reached, part_kept)
    confirmed_ones_belong(records, whole, truth, whole_reached, whole_kept)
    (ours, theirs) = (truth.earlier_if(:new, records, part), truth.earlier_if(:new, records, whole))
    confirmed_ones_fit(truth, part, found.confirmed, both, ours, theirs)
    if not asks_more(part) and not asks_more(whole) {
      all_are_kept(records, part, truth, part_reached, part_kept)
      all_are_kept(records, whole, truth, whole_reached, whole_kept)
      prove every id, activity in records.activities {
        if part.covers(activity) and whole.covers(activity) {
          both.size
            >= if part.unit == :people { activity.turnout() } else { min(1, activity.turnout()) }
        }
      } by {
        shared_room_is_counted(records, truth, part, part_reached, whole, whole_reached, both, id)
      }
    }
  }
}

// Whoever is in both views is listed in the overlap, or is behind a stranger in one of them.
proof fn overlap_never_understates(
  records: Records,
  truth: Truth,
  part: Scope,
  part_reached: Set<Code>,
  part_kept: Set<Code>,
  whole: Scope,
  whole_reached: Set<Code>,
  whole_kept: Set<Code>,
  both: Set<Code>,
) {
  require truth.finds_in_both(
    records, part, part_reached, part_kept, whole, whole_reached, whole_kept, both,
  )
  claim if overlap(records, part, whole) returns found { both.size <= found.range.high }

  if overlap(records, part, whole) returns found {
    view_holds_the_truth(records, part, truth, part_reached, part_kept)
    view_holds_the_truth(records, whole, truth, whole_reached, whole_kept)
    both_is_no_larger(part_kept, whole_kept, both)

    nobody_else_belongs(records, part, truth, part_reached, part_kept)
    nobody_else_belongs(records, whole, truth, whole_reached, whole_kept)
    activities = records.activities.entry_list()
    heads_add_up(truth, activities, held => part.covers(held) or whole.covers(held))
    crowds = truth.uncoded(activities, held => part.covers(held) or whole.covers(held))
    prove every it: Code {
      if truth.uncoded(activities, held => part.covers(held)).has(it)
          or truth.uncoded(activities, held => whole.covers(held)).has(it) {
        crowds.has(it)
      }
    } by {
      either_has_each_crowd(part, whole, truth, activities, it)
    }

    (confirmed, unconfirmed) = (found.confirmed, found.unconfirmed)
    (own, all) = (plain_tally(records, part), plain_tally(records, whole))
    strangers_stay_listed(records, part)
    strangers_stay_listed(records, whole)
    (ours, theirs) =
      (truth.earlier_if(:returning, records, part), truth.earlier_if(:returning, records, whole))
    prove every code in both {
      truth.is_among(part, confirmed, unconfirmed, crowds, code)
        or ours.has(code)
        or theirs.has(code)
    } by {
      strangers_are_among(records, part, own, truth, part, confirmed, unconfirmed, crowds, code)
      strangers_are_among(records, whole, all, truth, part, confirmed, unconfirmed, crowds, code)
      prove part_kept.has(code) and whole_kept.has(code)
      if tally(records, part).lists(named(part, code))
          and tally(records, whole).lists(named(whole, code)) {
        prove tally(records, whole).lists(named(part, code))
        listed_one_is_among(truth, part, confirmed, unconfirmed, crowds, named(part, code))
      }
    }

    prove crowds.size == found.heads
    prove ours.size + theirs.size == found.may_be_returning
    all_fit_among(truth, part, both, confirmed, unconfirmed, crowds, ours, theirs)
  }
}

proof fn strangers_stay_listed(records: Records, scope: Scope) {
  require tally(records, scope) returns _
  claim every it in plain_tally(records, scope).unconfirmed {
    if it.is_stranger() { tally(records, scope).lists(it) }
  }
}
