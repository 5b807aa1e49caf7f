// What really happened, which the records only partly show. The page never runs any of this. It's
// here to say what a range promises, without leaning on how it's counted.
import ./contents { Contents }
import ./count { Identity, Tally, came, fits_are_known, identify, shows_someone, plain_tally }
import ./limits { Sieve, meets_limits, signed_in_earlier, tally, visited, visits_of }
import ./overlap { asks_more, overlap }
import ./records { Activity, AgeBand, Id, Records }
import ./register { Code }
import ./scope { Newness, Scope }
import ./share { Fraction, share_holds_the_truth, share_of }
import ./text { is_same_name }

part proofs/truth
part proofs/truth_of_limits
part proofs/truth_of_overlap
part proofs/truth_of_parts

// A person with nothing left blank.
pub data Person { home: Code, age: AgeBand, area: Text }

// Every real person and home has one code here, even if the register doesn't know them. `crowds`
// has the people behind each activity's head count.
pub data Truth { people: Map<Code, Person>, crowds: Map<Id, Set<Code>> }

// The records may leave out any detail, but what they do say is right.
pub spec fn Truth.agrees_with(self, records: Records) -> Bool {
  (every code, participant in records.participants.entries {
    @people.get(code) is some(person)
      and (participant.age is none or participant.age == person.age)
      and if participant.household is some(home) {
        home == person.home
          and (records.households.entries.get(home)?.area else person.area) == person.area
      }
  })
    and every id, activity in records.activities {
      @crowds.get(id) is some(crowd)
        and crowd.size == activity.head_count
        and every code in crowd { @people.has(code) and not activity.attendees.has(code) }
    }
}

pub spec fn Truth.attended(self, records: Records, scope: Scope, code: Code) -> Bool {
  any id, activity in records.activities {
    scope.covers(activity)
      and (activity.attendees.has(code) or @crowds.get(id) is some(crowd) and crowd.has(code))
  }
}

pub spec fn is_wanted(scope: Scope, person: Person) -> Bool {
  opaque
  (scope.ages.is_empty() or scope.ages.has(person.age))
    and (scope.areas.is_empty() or any area in scope.areas { is_same_name(area, person.area) })
}

pub spec fn Truth.counts_as(self, scope: Scope, code: Code) -> Code {
  if scope.unit == :households and @people.get(code) is some(person) { person.home } else { code }
}

// `reached` is the right answer to the scope's question: just the people or homes that it asks for,
// before any limit on visits or newness.
pub spec fn Truth.answers(self, records: Records, scope: Scope, reached: Set<Code>) -> Bool {
  (every code, person in @people {
    if @attended(records, scope, code) and is_wanted(scope, person) {
      reached.has(@counts_as(scope, code))
    }
  })
    and every counted in reached {
      any code, person in @people {
        @attended(records, scope, code)
          and is_wanted(scope, person)
          and @counts_as(scope, code) == counted
      }
    }
}

// The harm to rule out is a report that gives more than really came, or fewer.
pub proof fn range_holds_the_truth(
  records: Records,
  scope: Scope,
  truth: Truth,
  reached: Set<Code>,
) {
  require truth.agrees_with(records) and truth.answers(records, scope, reached)
  claim if plain_tally(records, scope) returns counted {
    counted.range.low <= reached.size <= counted.range.high
  }

  if plain_tally(records, scope) returns _ {
    certain_ones_came(records, scope, truth, reached)
    prove every id, activity in records.activities {
      if scope.unit == :people and not scope.needs_details() and scope.covers(activity) {
        activity.turnout() <= reached.size
      }
    } by {
      room_is_counted(records, scope, truth, reached, id)
    }

    if shows_someone(records, scope) { someone_came(records, scope, truth, reached) }
    nobody_else_came(records, scope, truth, reached)
  }
}

pub spec fn Truth.was_at(self, id: Id, activity: Activity, code: Code) -> Bool {
  activity.attendees.has(code) or @crowds.get(id) is some(crowd) and crowd.has(code)
}

// A home makes one visit if any of its members who are wanted came.
pub spec fn Truth.made_visit(
  self,
  scope: Scope,
  id: Id,
  activity: Activity,
  counted: Code,
) -> Bool {
  scope.covers(activity) and any code, person in @people {
    @was_at(id, activity, code) and is_wanted(scope, person) and @counts_as(scope, code) == counted
  }
}

pub spec fn Truth.visits(self, records: Records, scope: Scope, counted: Code) -> Int {
  records.activities.entry_list().count(it => @made_visit(scope, it.key, it.value, counted))
}

// Any member's earlier visit makes a home returning.
pub spec fn Truth.is_returning(self, records: Records, scope: Scope, counted: Code) -> Bool {
  any id, activity in records.activities {
    scope.is_earlier(activity) and any code, _ in @people {
      @was_at(id, activity, code) and @counts_as(scope, code) == counted
    }
  }
}

// `kept` is just those of `reached` who really meet the scope's limits on visits and newness.
pub spec fn Truth.keeps(
  self,
  records: Records,
  scope: Scope,
  reached: Set<Code>,
  kept: Set<Code>,
) -> Bool {
  (every counted in kept { reached.has(counted) }) and every counted in reached {
    kept.has(counted)
      == (@visits(records, scope, counted) >= scope.min_visits
        and (scope.newness == :either
          or @is_returning(records, scope, counted) == (scope.newness == :returning)))
  }
}

// The group counts the same unit as the view, and takes no activity or person that the view
// doesn't.
pub spec fn Truth.is_within(self, records: Records, group: Scope, scope: Scope) -> Bool {
  group.unit == scope.unit
    and (every _, activity in records.activities {
      if group.covers(activity) { scope.covers(activity) }
    })
    and every _, person in @people {
      if is_wanted(group, person) { is_wanted(scope, person) }
    }
}

// The same harm is ruled out for what a view counts with all of its limits.
pub proof fn view_holds_the_truth(
  records: Records,
  scope: Scope,
  truth: Truth,
  reached: Set<Code>,
  kept: Set<Code>,
) {
  require truth.agrees_with(records) and truth.answers(records, scope, reached)
  require truth.keeps(records, scope, reached, kept)
  claim if tally(records, scope) returns counted {
    counted.range.low <= kept.size <= counted.range.high
  }

  if scope.limits_visits_or_newness() {
    group_holds_the_truth(records, scope, scope, truth, reached, kept)
  } else {
    range_holds_the_truth(records, scope, truth, reached)
    all_are_kept(records, scope, truth, reached, kept)
  }
}

// And for each group of its breakdown, where visits and newness go by the whole view.
pub proof fn group_holds_the_truth(
  records: Records,
  scope: Scope,
  group: Scope,
  truth: Truth,
  reached: Set<Code>,
  kept: Set<Code>,
) {
  require truth.agrees_with(records) and truth.is_within(records, group, scope)
  require truth.answers(records, group, reached) and truth.keeps(records, scope, reached, kept)
  claim if Sieve(records, scope) returns sieve
      and plain_tally(records, scope) returns whole_view
      and plain_tally(records, group) returns plain
      and sieve.sift(plain, whole_view) returns counted {
    counted.range.low <= kept.size <= counted.range.high
  }

  if Sieve(records, scope) returns sieve
      and plain_tally(records, scope) returns whole_view
      and plain_tally(records, group) returns plain
      and sieve.sift(plain, whole_view) returns counted {
    range_holds_the_truth(records, group, truth, reached)
    pigeonhole(kept.keys(), it => it, reached.keys())
    certain_ones_are_kept(records, scope, group, truth, reached, kept, sieve, counted.confirmed)
    wide = if scope.min_visits > 1 { scope } else { group }
    listed =
      counted.confirmed.keys() + counted.unconfirmed.keys().filter(it => not it.is_stranger())

    // This spares the prover a long search.
    prove every it: Identity {
      if (plain.confirmed.has(it) or plain.unconfirmed.has(it))
          and not it.is_stranger()
          and meets_limits(records, scope, :maybe, it) {
        listed.has(it)
      }
    } by {
      prove counted.confirmed.has(it) or counted.unconfirmed.has(it)
    }

    nobody_else_is_kept(records, scope, group, wide, truth, reached, kept, sieve, listed)
  }
}

// A share takes all of its own view if that's a part of its whole. The harm to rule out is that it
// then counts someone who isn't in the whole.
pub proof fn part_is_in_its_whole(
  records: Records,
  truth: Truth,
  part: Scope,
  part_reached: Set<Code>,
  part_kept: Set<Code>,
  whole: Scope,
  whole_reached: Set<Code>,
  whole_kept: Set<Code>,
) {
  require part.is_part_of(whole)
  require truth.answers(records, part, part_reached)
  require truth.keeps(records, part, part_reached, part_kept)
  require truth.answers(records, whole, whole_reached)
  require truth.keeps(records, whole, whole_reached, whole_kept)
  claim every counted in part_kept { whole_kept.has(counted) }

  part_is_within(records, truth, part, whole)
  prove every counted in part_reached { whole_reached.has(counted) }
  prove every counted in part_kept { whole_kept.has(counted) } by {
    whole_has_its_visits(records, truth, part, whole, counted)
    if whole.newness != :either { whole_has_its_past(records, truth, part, whole, counted) }
  }
}

// The harm to rule out is a claim whose share isn't the true one, whichever two views it's between.
// That's how many of those who belong in its whole also belong in its own view.
pub proof fn claim_holds_the_true_share(
  contents: Contents,
  id: Id,
  truth: Truth,
  part_reached: Set<Code>,
  part_kept: Set<Code>,
  whole_reached: Set<Code>,
  whole_kept: Set<Code>,
  both: Set<Code>,
  true_share: Fraction,
) {
  require contents.statements.has(id) and contents.statements[id].assertion.is_share

  spec records = contents.records
  spec part = contents.views[contents.statements[id].view_id].scope
  spec whole = match contents.statements[id].out_of {
    some(chosen) => contents.views[chosen].scope
    none => part.everyone_who_came()
  }

  require truth.agrees_with(records)
  require truth.answers(records, part, part_reached)
  require truth.keeps(records, part, part_reached, part_kept)
  require truth.answers(records, whole, whole_reached)
  require truth.keeps(records, whole, whole_reached, whole_kept)
  require every it: Code { both.has(it) == (part_kept.has(it) and whole_kept.has(it)) }
  require true_share.count == both.size and true_share.out_of == whole_kept.size

  claim if contents.standing(id) returns found and found is some(standing) {
    standing.range.low <= both.size <= standing.range.high
      and standing.whole is some(all)
      and share_of(standing.range, all) is some(share)
      and share.allows(true_share)
  }

  if contents.standing(id) returns found
      and found is some(standing)
      and standing.whole is some(all) {
    view_holds_the_truth(records, part, truth, part_reached, part_kept)
    view_holds_the_truth(records, whole, truth, whole_reached, whole_kept)
    if contents.statements[id].out_of is not none and not part.is_part_of(whole) {
      overlap_never_overstates(
        records, truth, part, part_reached, part_kept, whole, whole_reached, whole_kept, both,
      )
      overlap_never_understates(
        records, truth, part, part_reached, part_kept, whole, whole_reached, whole_kept, both,
      )
    } else {
      part_is_in_its_whole(
        records, truth, part, part_reached, part_kept, whole, whole_reached, whole_kept,
      )
      both_is_no_larger(part_kept, whole_kept, both)
    }

    prove standing.range.low <= both.size <= standing.range.high
    share_holds_the_truth(standing.range, all, true_share)
  }
}
