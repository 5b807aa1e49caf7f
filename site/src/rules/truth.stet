// What really happened, which the records only partly show. The page never runs any of this. It's
// here to say what a range promises, without leaning on how it's counted.
import ./count { Identity, came, fits_are_known, identify, shows_someone, plain_tally }
import ./records { Activity, AgeBand, Id, Records, is_same_name }
import ./register { Code }
import ./scope { Scope }

part proofs/truth

// A person with nothing left blank.
pub data Person { home: Code, age: AgeBand, area: Text }

// Every real person and home has one code here, even if the register doesn't know them. `crowds`
// has the people behind each activity's head count.
pub data Truth { people: Map<Code, Person>, crowds: Map<Id, Set<Code>> }

// The records may leave out any detail, but what they do say is right.
pub spec fn Truth.agrees_with(self, records: Records) -> Bool {
  (every code, participant in records.participants.entries {
    @people.get(code) is some(person)
      and (participant.age is none or participant.age == person.age)
      and if participant.household is some(home) {
        home == person.home
          and (records.households.entries.get(home)?.area else person.area) == person.area
      }
  })
    and every id, activity in records.activities {
      @crowds.get(id) is some(crowd)
        and crowd.size == activity.head_count
        and every code in crowd { @people.has(code) and not activity.attendees.has(code) }
    }
}

pub spec fn Truth.attended(self, records: Records, scope: Scope, code: Code) -> Bool {
  any id, activity in records.activities {
    scope.covers(activity)
      and (activity.attendees.has(code) or @crowds.get(id) is some(crowd) and crowd.has(code))
  }
}

pub spec fn is_wanted(scope: Scope, person: Person) -> Bool {
  opaque
  (scope.ages.is_empty() or scope.ages.has(person.age))
    and (scope.areas.is_empty() or any area in scope.areas { is_same_name(area, person.area) })
}

pub spec fn Truth.counts_as(self, scope: Scope, code: Code) -> Code {
  if scope.unit == :households and @people.get(code) is some(person) { person.home } else { code }
}

// `reached` is the right answer to the scope's question: just the people or homes that it asks for.
pub spec fn Truth.answers(self, records: Records, scope: Scope, reached: Set<Code>) -> Bool {
  (every code, person in @people {
    if @attended(records, scope, code) and is_wanted(scope, person) {
      reached.has(@counts_as(scope, code))
    }
  })
    and every counted in reached {
      any code, person in @people {
        @attended(records, scope, code)
          and is_wanted(scope, person)
          and @counts_as(scope, code) == counted
      }
    }
}

// The harm to rule out is a report that gives more than really came, or fewer.
pub proof fn range_holds_the_truth(
  records: Records,
  scope: Scope,
  truth: Truth,
  reached: Set<Code>,
) {
  require truth.agrees_with(records) and truth.answers(records, scope, reached)
  claim if plain_tally(records, scope) returns counted {
    counted.range.low <= reached.size <= counted.range.high
  }

  if plain_tally(records, scope) returns _ {
    certain_ones_came(records, scope, truth, reached)
    prove every id, activity in records.activities {
      if scope.unit == :people and not scope.needs_details() and scope.covers(activity) {
        activity.turnout() <= reached.size
      }
    } by {
      room_is_counted(records, scope, truth, reached, id)
    }

    if shows_someone(records, scope) { someone_came(records, scope, truth, reached) }
    nobody_else_came(records, scope, truth, reached)
  }
}
