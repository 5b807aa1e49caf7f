// Narrows a count to those who came often enough, or who are new or returning.
import ./count { Identity, Tally, attendees_in, came, fits_are_known, identify, plain_tally }
import ./range { Range }
import ./records { Activity, Records }
import ./register { Code }
import ./scope { Fit, Scope }

part proofs/limits

// Whether someone who is counted as `identity` signed in, and fits the scope no worse than `worst`.
pub spec fn visited(
  records: Records,
  scope: Scope,
  worst: Fit,
  activity: Activity,
  identity: Identity,
) -> Bool {
  scope.covers(activity) and any code, participant in records.participants.entries {
    activity.attendees.has(code)
      and (scope.fit(records, participant) == :yes or scope.fit(records, participant) == worst)
      and identify(scope.unit, code, participant) == identity
  }
}

pub spec fn visits_of(records: Records, scope: Scope, worst: Fit, identity: Identity) -> Int {
  records.activities.entry_list().count(it => visited(records, scope, worst, it.value, identity))
}

pub spec fn signed_in_earlier(records: Records, scope: Scope, identity: Identity) -> Bool {
  any code, participant in records.participants.entries {
    identify(scope.unit, code, participant) == identity and any _, activity in records.activities {
      scope.is_earlier(activity) and activity.attendees.has(code)
    }
  }
}

pub spec fn meets_limits(records: Records, scope: Scope, worst: Fit, identity: Identity) -> Bool {
  visits_of(records, scope, worst, identity) >= scope.min_visits and match scope.newness {
    :either => true
    :new => not signed_in_earlier(records, scope, identity)
    :returning => signed_in_earlier(records, scope, identity)
  }
}

// What a view counts, with all of its limits.
pub fn tally(records: Records, scope: Scope) -> Tally {
  spec all = plain_tally(records, scope)
  spec is_limited = scope.min_visits > 1 or scope.newness != :either
  claim plain_tally(records, scope) returns _
  claim if not is_limited { identical(result, all) }
  claim result.range.high <= all.range.high

  // The certain ones are just those whose sign-ins show that they meet the limits.
  claim if is_limited {
    every identity: Identity {
      result.confirmed.has(identity)
        == (all.confirmed.has(identity) and meets_limits(records, scope, :yes, identity))
    }
  }

  // The rest are the strangers who may fit, and those whom only a missing detail leaves in doubt.
  claim if is_limited {
    every identity: Identity {
      result.unconfirmed.has(identity)
        == ((all.confirmed.has(identity) or all.unconfirmed.has(identity))
          and not result.confirmed.has(identity)
          and (identity.is_stranger() or meets_limits(records, scope, :maybe, identity)))
    }
  }

  claim if is_limited {
    result.range.low == max(
      0,
      result.confirmed.size - if scope.newness == :new { result.earlier_strangers } else { 0 },
    )
  }

  claim if is_limited {
    result.range.high == min(
      all.range.high,
      result.confirmed.size
        + result.unconfirmed.size
        + all.heads
        + if scope.newness == :returning { result.earlier_strangers } else { 0 },
    )
  }

  claim if is_limited {
    sieve = Sieve(records, scope)
    result.earlier_strangers
      == if scope.newness == :either {
        0
      } else {
        sieve.earlier_heads + sieve.came_earlier.count(it => it.is_stranger())
      }
  }

  claim if all.heads == 0 and result.unconfirmed.is_empty() and result.earlier_strangers == 0 {
    result.range == Range { low: result.confirmed.size, high: result.confirmed.size }
  }

  plain = plain_tally(records, scope)
  if not scope.limits_visits_or_newness() { return plain }
  counted = Sieve(records, scope).sift(plain, plain)
  proof keeps_strangers(plain.unconfirmed, counted.unconfirmed)
  counted
}

// Nobody who is counted by code is both new and returning, and nobody is neither.
pub proof fn new_and_returning_add_up(records: Records, scope: Scope) {
  require scope.newness == :either
  claim if tally(records, scope) returns all
      and tally(records, Scope { ..scope, newness: :new }) returns new
      and tally(records, Scope { ..scope, newness: :returning }) returns returning {
    (every it: Identity {
      all.confirmed.has(it) == (new.confirmed.has(it) or returning.confirmed.has(it))
        and not (new.confirmed.has(it) and returning.confirmed.has(it))
    }) and all.confirmed.size == new.confirmed.size + returning.confirmed.size
  }

  new_scope = Scope { ..scope, newness: :new }
  returning_scope = Scope { ..scope, newness: :returning }
  if tally(records, scope) returns all
      and tally(records, new_scope) returns new
      and tally(records, returning_scope) returns returning {
    prove every it: Identity {
      new.confirmed.has(it) == (all.confirmed.has(it) and not signed_in_earlier(records, scope, it))
        and returning.confirmed.has(it)
          == (all.confirmed.has(it) and signed_in_earlier(records, scope, it))
    } by {
      newness_only_splits(records, scope, new_scope, it)
      newness_only_splits(records, scope, returning_scope, it)
    }

    parts_add_up(all.confirmed, new.confirmed, returning.confirmed)
  }
}

// What the sign-ins show of everyone's visits to a view's activities, and to earlier ones.
pub type Sieve {
  pub readonly scope: Scope,
  pub readonly sure_visits: Map<Identity, Int>,
  // These add the visits that only a missing age or area leaves in doubt.
  pub readonly possible_visits: Map<Identity, Int>,
  pub readonly came_earlier: Set<Identity>,
  pub readonly earlier_heads: Int,
}

pub spec fn Sieve.is_of(self, records: Records, scope: Scope) -> Bool {
  identical(@scope, scope)
    and (every identity: Identity {
      (@sure_visits.get(identity) else 0) == visits_of(records, scope, :yes, identity)
        and (@possible_visits.get(identity) else 0) == visits_of(records, scope, :maybe, identity)
        and @came_earlier.has(identity) == signed_in_earlier(records, scope, identity)
    })
    and @earlier_heads == records.activities.values()
      .filter(it => scope.is_earlier(it))
      .sum(it => Int(it.head_count))
}

pub fn Sieve.new(records: Records, scope: Scope) -> Sieve {
  claim result.is_of(records, scope)

  Sieve {
    scope,
    sure_visits: count_visits(records, scope, :yes),
    possible_visits: count_visits(records, scope, :maybe),
    came_earlier: earlier_identities(records, scope),
    earlier_heads: records.activities.values()
      .filter(activity => scope.is_earlier(activity))
      .sum(activity => Int(activity.head_count)),
  }
}

pub fn Sieve.visits(self, identity: Identity) -> Range {
  Range { low: @sure_visits.get(identity) else 0, high: @possible_visits.get(identity) else 0 }
}

pub fn Sieve.has_enough_visits(self, identity: Identity) -> Bool {
  (@sure_visits.get(identity) else 0) >= @scope.min_visits
}

fn Sieve.may_have_enough_visits(self, identity: Identity) -> Bool {
  (@possible_visits.get(identity) else 0) >= @scope.min_visits
}

fn Sieve.has_newness(self, identity: Identity) -> Bool {
  @scope.newness == :either or @came_earlier.has(identity) == (@scope.newness == :returning)
}

fn Sieve.earlier_strangers(self) -> Int {
  if @scope.newness == :either { return 0 }
  @earlier_heads + @came_earlier.count(it => it.is_stranger())
}

// Keeps those of a group whom the view counts. Both tallies are plain ones, and the group may be
// all of the view.
pub fn Sieve.sift(self, group: Tally, whole_view: Tally) -> Tally {
  claim every it: Identity {
    result.confirmed.has(it)
      == (group.confirmed.has(it) and @has_enough_visits(it) and @has_newness(it))
  }

  claim every it: Identity {
    result.unconfirmed.has(it)
      == ((group.confirmed.has(it) or group.unconfirmed.has(it))
        and not result.confirmed.has(it)
        and (it.is_stranger() or @may_have_enough_visits(it) and @has_newness(it)))
  }

  confirmed = group.confirmed.filter(it => @has_enough_visits(it) and @has_newness(it))
  unconfirmed = group.confirmed.union(group.unconfirmed)
    .difference(confirmed)
    .filter(it => it.is_stranger() or @may_have_enough_visits(it) and @has_newness(it))

  // A stranger anywhere in the view may be the visit that someone in this group is short of.
  strangers = if @scope.min_visits > 1 { whole_view.strangers() } else { group.strangers() }
  earlier_strangers = @earlier_strangers()
  most = confirmed.size + unconfirmed.count(it => not it.is_stranger()) + strangers
  low = if @scope.newness == :new {
    max(0, confirmed.size - earlier_strangers)
  } else {
    confirmed.size
  }

  high = min(
    group.range.high,
    if @scope.newness == :returning { most + earlier_strangers } else { most },
  )
  Tally {
    confirmed,
    unconfirmed,
    heads: group.heads,
    earlier_strangers,
    range: Range { low, high },
  }
}

// Counts the visits by those who fit the scope, and with `worst` as :maybe, by those who may.
fn count_visits(records: Records, scope: Scope, worst: Fit) -> Map<Identity, Int> {
  claim every identity: Identity {
    (result.get(identity) else 0) == visits_of(records, scope, worst, identity)
  }

  fitting = fitting_attendees(records, scope, worst)
  var visits = Map<Identity, Int>()
  for at, held in records.activities.entry_list() {
    invariant every identity: Identity {
      (visits.get(identity) else 0) == records.activities.entry_list()[..at]
        .count(it => visited(records, scope, worst, it.value, identity))
    }

    if scope.covers(held.value) {
      came_today = visitors_to(held.value, fitting)
      prove every identity: Identity {
        came_today.has(identity) == visited(records, scope, worst, held.value, identity)
      }

      add_visits(edit visits, came_today)
    }
  }

  visits
}

fn add_visits(edit visits: Map<Identity, Int>, visitors: Set<Identity>) {
  claim every it: Identity {
    (visits.get(it) else 0) == ((old visits).get(it) else 0) + Int(visitors.has(it))
  }

  for identity in visitors {
    invariant every it: Identity {
      (visits.get(it) else 0)
        == ((old visits).get(it) else 0) + Int(visitors.has(it) and not _rest.has(it))
    }

    visits.get_or_insert(identity, 0) += 1
  }
}

// Returns what each attendee who fits is counted as. Comparing areas is too slow to do at each
// sign-in.
fn fitting_attendees(records: Records, scope: Scope, worst: Fit) -> Map<Code, Identity> {
  claim every code: Code {
    result.get(code)
      == if records.participants.entries.get(code) is some(participant)
          and came(records, scope, code)
          and (scope.fit(records, participant) == :yes
            or scope.fit(records, participant) == worst) {
              some(identify(scope.unit, code, participant))
            } else {
              none
            }
  }

  attendees = attendees_in(records, scope)
  var fitting = Map<Code, Identity>()
  for code, participant in records.participants.entries {
    if attendees.has(code) {
      fit = scope.fit(records, participant)
      if fit == :yes or fit == worst { fitting[code] = identify(scope.unit, code, participant) }
    }
  }

  fitting
}

// A household is here once, however many of its members came.
fn visitors_to(activity: Activity, fitting: Map<Code, Identity>) -> Set<Identity> {
  claim every identity: Identity {
    result.has(identity) == any code in activity.attendees { fitting.get(code) == identity }
  }

  var found = Set<Identity>()
  for code in activity.attendees {
    invariant every it: Identity {
      found.has(it)
        == any done in activity.attendees { not _rest.has(done) and fitting.get(done) == it }
    }

    if fitting.get(code) is some(identity) { found.add(identity) }
  }

  found
}

// Any member's earlier visit counts, whether or not they fit the scope.
fn earlier_identities(records: Records, scope: Scope) -> Set<Identity> {
  claim every identity: Identity {
    result.has(identity) == signed_in_earlier(records, scope, identity)
  }

  attendees = earlier_attendees(records, scope)
  var found = Set<Identity>()
  for code, participant in records.participants.entries {
    invariant every it: Identity {
      found.has(it) == any done, member in records.participants.entries {
        not _rest.has(done) and attendees.has(done) and identify(scope.unit, done, member) == it
      }
    }

    if attendees.has(code) { found.add(identify(scope.unit, code, participant)) }
  }

  found
}

fn earlier_attendees(records: Records, scope: Scope) -> Set<Code> {
  claim every code: Code {
    result.has(code) == any _, activity in records.activities {
      scope.is_earlier(activity) and activity.attendees.has(code)
    }
  }

  var attendees = Set<Code>()
  for _, activity in records.activities {
    if scope.is_earlier(activity) { attendees.add_all(activity.attendees) }
  }

  attendees
}
