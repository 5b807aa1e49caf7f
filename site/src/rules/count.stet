// Counts the distinct people or households in a scope.
import ./range { Range }
import ./records { Activity, Participant, Records }
import ./register { Code }
import ./scope { Fit, Scope, Unit }

// One of the things that are being counted. If a participant's household isn't recorded, it may
// be a new one or one that's already counted.
pub type Identity = person(Code) | household(Code) | unknown_household(member: Code)

pub fn Identity.is_stranger(self) -> Bool { self is :unknown_household(_) }

pub fn Identity.code(self) -> Code {
  match self {
    :person(code) | :household(code) | :unknown_household(code) => code
  }
}

pub fn identify(unit: Unit, code: Code, participant: Participant) -> Identity {
  claim (result == :person(code)) == (unit == :people)
  claim every home: Code {
    (result == :household(home)) == (unit == :households and participant.household == home)
  }

  claim (result == :unknown_household(code))
    == (unit == :households and participant.household is none)

  if unit == :people { return :person(code) }
  if participant.household is some(home) { :household(home) } else { :unknown_household(code) }
}

// A count, with its working.
pub data Tally {
  // These are certainly in the scope, and certainly different from each other.
  confirmed: Set<Identity>,
  // These came with a code, but a missing detail leaves it open whether they add to the count.
  unconfirmed: Set<Identity>,
  // The sum of the head counts. They could all be new people, or nobody new.
  heads: Int,
  // These may have come before the scope's first day, under no code that's being counted. It's 0
  // unless the scope asks who is new or returning.
  earlier_strangers: Int = 0,
  range: Range,
}

// A stranger could be anyone: a head in a head count, or a person whose household is unknown.
pub fn Tally.strangers(self) -> Int { @heads + @unconfirmed.count(it => it.is_stranger()) }

pub spec fn Tally.lists(self, identity: Identity) -> Bool {
  @confirmed.has(identity) or @unconfirmed.has(identity)
}

pub fn Tally.listed(self) -> Set<Identity> {
  claim every it: Identity { result.has(it) == @lists(it) }

  @confirmed.union(@unconfirmed)
}

pub fn activities_in(records: Records, scope: Scope) -> List<Activity> {
  claim every activity in result { scope.covers(activity) }

  records.activities.values().filter(activity => scope.covers(activity))
}

pub spec fn came(records: Records, scope: Scope, code: Code) -> Bool {
  any _, activity in records.activities { scope.covers(activity) and activity.attendees.has(code) }
}

// Whether it's certain that anybody in the scope came.
pub spec fn shows_someone(records: Records, scope: Scope) -> Bool {
  (any code, participant in records.participants.entries {
    came(records, scope, code) and scope.fit(records, participant) == :yes
  })
    or not scope.needs_details()
      and any activity in activities_in(records, scope) { activity.turnout() > 0 }
}

// Comparing areas by name takes memory, so a proof has to be told that it came to an answer.
pub spec fn fits_are_known(records: Records, scope: Scope) -> Bool {
  every code, participant in records.participants.entries {
    if came(records, scope, code) { scope.fit(records, participant) returns _ }
  }
}

pub fn attendees_in(records: Records, scope: Scope) -> Set<Code> {
  claim every code: Code { result.has(code) == came(records, scope, code) }

  var attendees = Set<Code>()
  for _, activity in records.activities {
    if scope.covers(activity) { attendees.add_all(activity.attendees) }
  }

  attendees
}

// Returns who or what is counted for the attendees who fit the scope in this way.
fn identities(records: Records, scope: Scope, attendees: Set<Code>, fit: Fit) -> Set<Identity> {
  claim every identity: Identity {
    result.has(identity) == any code, participant in records.participants.entries {
      attendees.has(code)
        and scope.fit(records, participant) == fit
        and identify(scope.unit, code, participant) == identity
    }
  }

  claim every code, participant in records.participants.entries {
    if attendees.has(code) { scope.fit(records, participant) returns _ }
  }

  var found = Set<Identity>()
  for code, participant in records.participants.entries {
    if attendees.has(code) and scope.fit(records, participant) == fit {
      found.add(identify(scope.unit, code, participant))
    }
  }

  found
}

// This passes over any limit on visits or newness, which `tally` in limits.stet goes on to apply.
pub fn plain_tally(records: Records, scope: Scope) -> Tally {
  claim fits_are_known(records, scope)

  // A person or a household is in this set once, however many activities brought them there.
  claim every identity: Identity {
    result.confirmed.has(identity)
      == (identity is not :unknown_household(_)
        and any code, participant in records.participants.entries {
          came(records, scope, code)
            and scope.fit(records, participant) == :yes
            and identify(scope.unit, code, participant) == identity
        })
  }

  // Anyone else who came and can't be ruled out is unconfirmed, and nobody is in both sets.
  claim every identity: Identity {
    result.unconfirmed.has(identity)
      == (not result.confirmed.has(identity)
        and any code, participant in records.participants.entries {
          came(records, scope, code)
            and scope.fit(records, participant) != :no
            and identify(scope.unit, code, participant) == identity
        })
  }

  // The low end is the larger of those who are certain, and the fewest who could have come.
  claim result.range.low >= result.confirmed.size
  claim if scope.unit == :people and not scope.needs_details() {
    every activity in activities_in(records, scope) {
      result.range.low >= activity.attendees.size + activity.head_count
    }
  }

  claim if scope.unit == :households and shows_someone(records, scope) { result.range.low >= 1 }
  claim result.range.low == result.confirmed.size or match scope.unit {
    :people => not scope.needs_details()
      and any activity in activities_in(records, scope) { result.range.low == activity.turnout() }
    :households => result.range.low == 1 and shows_someone(records, scope)
  }

  claim result.heads == activities_in(records, scope).sum(activity => Int(activity.head_count))
  claim result.range.high == result.confirmed.size + result.unconfirmed.size + result.heads
  claim if scope.unit == :people and not scope.needs_details() {
    every identity: Identity { not result.unconfirmed.has(identity) }
  }

  claim if result.heads == 0 and result.unconfirmed.is_empty() {
    result.range == Range { low: result.confirmed.size, high: result.confirmed.size }
  }

  activities = activities_in(records, scope)
  attendees = attendees_in(records, scope)
  fitting = identities(records, scope, attendees, :yes)
  confirmed = fitting.filter(identity => identity is not :unknown_household(_))
  unconfirmed = identities(records, scope, attendees, :maybe).union(fitting).difference(confirmed)

  heads = activities.sum(activity => Int(activity.head_count))
  crowd = largest_crowd(scope, activities)
  floor = match scope.unit {
    :people => crowd
    // However many people there were, they could all share one home.
    :households => min(1, crowd + fitting.size)
  }

  low = max(confirmed.size, floor)
  high = confirmed.size + unconfirmed.size + heads
  Tally { confirmed, unconfirmed, heads, range: Range { low, high } }
}

// The people at one activity are all different people, even if they gave no codes. But nothing
// says that they're of the right age, or from the right area.
fn largest_crowd(scope: Scope, activities: [Activity]) -> Int {
  claim result == 0 or any activity in activities { activity.turnout() == result }
  claim if scope.needs_details() {
    result == 0
  } else {
    every activity in activities { activity.turnout() <= result }
  }

  if scope.needs_details() { return 0 }
  activities.map(activity => activity.turnout()).max() else 0
}
