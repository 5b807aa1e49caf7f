// The lemmas behind `range_holds_the_truth`.
part of truth

// The real person or home that an identity stands for.
spec fn Truth.behind(self, identity: Identity) -> Code {
  match identity {
    :person(code) | :household(code) => code
    :unknown_household(member) => @people.get(member)?.home else member
  }
}

// What the count makes of one participant is true of the person.
proof fn reads_rightly(records: Records, scope: Scope, truth: Truth, code: Code) {
  require truth.agrees_with(records) and records.participants.has(code)

  spec participant = records.participants.entries[code]
  claim truth.people.has(code)
  claim truth.behind(identify(scope.unit, code, participant)) == truth.counts_as(scope, code)
  claim if scope.fit(records, participant) == :yes { is_wanted(scope, truth.people[code]) }
  claim if scope.fit(records, participant) == :no { not is_wanted(scope, truth.people[code]) }
}

proof fn sign_in_is_counted(records: Records, scope: Scope, truth: Truth, reached: Set<Code>) {
  require truth.agrees_with(records) and truth.answers(records, scope, reached)
  claim every code, participant in records.participants.entries {
    if came(records, scope, code) and scope.fit(records, participant) == :yes {
      reached.has(truth.behind(identify(scope.unit, code, participant)))
    }
  }
}

// No two who are confirmed stand for the same person or home, and each of them was reached.
proof fn certain_ones_came(records: Records, scope: Scope, truth: Truth, reached: Set<Code>) {
  require truth.agrees_with(records) and truth.answers(records, scope, reached)
  claim if plain_tally(records, scope) returns counted { counted.confirmed.size <= reached.size }

  if plain_tally(records, scope) returns counted {
    sign_in_is_counted(records, scope, truth, reached)
    prove every it in counted.confirmed { reached.has(truth.behind(it)) }
    prove every it in counted.confirmed {
      it
        == if scope.unit == :people {
          Identity.person(truth.behind(it))
        } else {
          :household(truth.behind(it))
        }
    }

    prove counted.confirmed.keys().all_distinct(it => truth.behind(it))
    pigeonhole(counted.confirmed.keys(), it => truth.behind(it), reached.keys())
  }
}

proof fn guests_are_counted(
  records: Records,
  scope: Scope,
  truth: Truth,
  reached: Set<Code>,
  id: Id,
) {
  require truth.agrees_with(records) and truth.answers(records, scope, reached)
  require not scope.needs_details()
  require records.activities.has(id) and scope.covers(records.activities[id])

  spec attendees = records.activities[id].attendees
  claim truth.crowds.has(id) and truth.crowds[id].size == records.activities[id].head_count
  claim every code in truth.crowds[id] { not attendees.has(code) }
  claim every code: Code {
    if attendees.has(code) or truth.crowds[id].has(code) {
      reached.has(truth.counts_as(scope, code))
    }
  }
}

proof fn both_fit_in(a: Set<Code>, b: Set<Code>, all: Set<Code>) {
  require every code in a { all.has(code) }
  require every code in b { all.has(code) and not a.has(code) }
  claim a.size + b.size <= all.size

  pigeonhole(a.keys() + b.keys(), it => it, all.keys())
}

// Those at one activity are different people, and all of them were reached.
proof fn room_is_counted(records: Records, scope: Scope, truth: Truth, reached: Set<Code>, id: Id) {
  require truth.agrees_with(records) and truth.answers(records, scope, reached)
  require scope.unit == :people and not scope.needs_details()
  require records.activities.has(id) and scope.covers(records.activities[id])
  claim records.activities[id].turnout() <= reached.size

  guests_are_counted(records, scope, truth, reached, id)
  both_fit_in(records.activities[id].attendees, truth.crowds[id], reached)
}

proof fn someone_came(records: Records, scope: Scope, truth: Truth, reached: Set<Code>) {
  require truth.agrees_with(records) and truth.answers(records, scope, reached)
  require fits_are_known(records, scope) and shows_someone(records, scope)
  claim reached.size >= 1

  sign_in_is_counted(records, scope, truth, reached)
  prove every id, activity in records.activities {
    if not scope.needs_details() and scope.covers(activity) and activity.turnout() > 0 {
      reached.size >= 1
    }
  } by {
    guests_are_counted(records, scope, truth, reached, id)
    guests = if activity.attendees.is_empty() { truth.crowds[id] } else { activity.attendees }
    prove reached.has(truth.counts_as(scope, guests.key_at(0)))
  }
}

// Whoever is behind the picked activities' head counts, once for each time that they were counted.
spec fn Truth.uncoded(
  self,
  activities: [MapEntry<Id, Activity>],
  is_picked: fn(Activity) -> Bool,
) -> [Code] {
  activities.flat_map(it => @crowd_if(is_picked(it.value), it.key))
}

spec fn Truth.crowd_if(self, is_picked: Bool, id: Id) -> [Code] {
  if is_picked and @crowds.get(id) is some(crowd) { crowd.keys() } else { [] }
}

proof fn heads_add_up(
  truth: Truth,
  activities: [MapEntry<Id, Activity>],
  is_picked: fn(Activity) -> Bool,
) {
  require every it in activities { truth.crowds.get(it.key)?.size == it.value.head_count }
  claim truth.uncoded(activities, is_picked).size
    == activities.map(it => it.value).filter(is_picked).sum(it => Int(it.head_count))

  if activities.size > 0 {
    heads_add_up(truth, activities[..activities.size - 1], is_picked)
  }
}

proof fn crowds_are_listed(records: Records, scope: Scope, truth: Truth, code: Code) {
  require truth.attended(records, scope, code) and not came(records, scope, code)
  claim truth.uncoded(records.activities.entry_list(), held => scope.covers(held)).has(code)
}

// Whoever was reached is confirmed, unconfirmed or behind a head count.
proof fn nobody_else_came(records: Records, scope: Scope, truth: Truth, reached: Set<Code>) {
  require truth.agrees_with(records) and truth.answers(records, scope, reached)
  claim if plain_tally(records, scope) returns counted { reached.size <= counted.range.high }

  if plain_tally(records, scope) returns counted {
    listed = counted.confirmed.keys() + counted.unconfirmed.keys()
    coded = listed.map(it => truth.behind(it))
    uncoded = truth.uncoded(records.activities.entry_list(), held => scope.covers(held))
    heads_add_up(truth, records.activities.entry_list(), held => scope.covers(held))
    prove uncoded.size == counted.heads
    candidates = coded + uncoded.map(it => truth.counts_as(scope, it))
    prove every code, person in truth.people {
      if truth.attended(records, scope, code) and is_wanted(scope, person) {
        candidates.has(truth.counts_as(scope, code))
      }
    } by {
      if came(records, scope, code) {
        reads_rightly(records, scope, truth, code)
        identity = identify(scope.unit, code, records.participants.entries[code])
        prove counted.confirmed.has(identity) or counted.unconfirmed.has(identity)
        prove listed.has(identity)
        prove coded.has(truth.behind(identity))
      } else {
        crowds_are_listed(records, scope, truth, code)
        prove uncoded.has(code)
      }
    }

    prove every it in reached { candidates.has(it) }
    pigeonhole(reached.keys(), it => it, candidates)
  }
}
