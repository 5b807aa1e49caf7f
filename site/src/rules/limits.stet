// Narrows a count to those who came often enough, or who are new or returning.
import ./count { Identity, Tally, attendees_in, identify, plain_tally }
import ./range { Range }
import ./records { Activity, Records }
import ./register { Code }
import ./scope { Fit, Scope }

// What a view counts, with all of its limits.
pub fn tally(records: Records, scope: Scope) -> Tally {
  plain = plain_tally(records, scope)
  if not scope.limits_visits_or_newness() { return plain }
  Sieve(records, scope).sift(plain, plain)
}

// What the sign-ins show of everyone's visits to a view's activities, and to earlier ones.
pub type Sieve {
  scope: Scope,
  sure_visits: Map<Identity, Int>,
  // These add the visits that only a missing age or area leaves in doubt.
  possible_visits: Map<Identity, Int>,
  came_earlier: Set<Identity>,
  earlier_heads: Int,
}

pub fn Sieve.new(records: Records, scope: Scope) -> Sieve {
  Sieve {
    scope,
    sure_visits: count_visits(records, scope, :yes),
    possible_visits: count_visits(records, scope, :maybe),
    came_earlier: earlier_identities(records, scope),
    earlier_heads: records.activities.values()
      .filter(activity => scope.is_earlier(activity))
      .sum(activity => Int(activity.head_count)),
  }
}

pub fn Sieve.visits(self, identity: Identity) -> Range {
  Range { low: @sure_visits.get(identity) else 0, high: @possible_visits.get(identity) else 0 }
}

pub fn Sieve.has_enough_visits(self, identity: Identity) -> Bool {
  (@sure_visits.get(identity) else 0) >= @scope.min_visits
}

fn Sieve.may_have_enough_visits(self, identity: Identity) -> Bool {
  (@possible_visits.get(identity) else 0) >= @scope.min_visits
}

fn Sieve.has_newness(self, identity: Identity) -> Bool {
  @scope.newness == :either or @came_earlier.has(identity) == (@scope.newness == :returning)
}

fn Sieve.earlier_strangers(self) -> Int {
  if @scope.newness == :either { return 0 }
  @earlier_heads + @came_earlier.count(it => it.is_stranger())
}

// Keeps those of a group whom the view counts. Both tallies are plain ones, and the group may be
// all of the view.
pub fn Sieve.sift(self, group: Tally, whole_view: Tally) -> Tally {
  confirmed = group.confirmed.filter(it => @has_enough_visits(it) and @has_newness(it))
  unconfirmed = group.confirmed.union(group.unconfirmed)
    .difference(confirmed)
    .filter(it => it.is_stranger() or @may_have_enough_visits(it) and @has_newness(it))

  // A stranger anywhere in the view may be the visit that someone in this group is short of.
  strangers = if @scope.min_visits > 1 { whole_view.strangers() } else { group.strangers() }
  earlier_strangers = @earlier_strangers()
  most = confirmed.size + unconfirmed.count(it => not it.is_stranger()) + strangers
  low = if @scope.newness == :new {
    max(0, confirmed.size - earlier_strangers)
  } else {
    confirmed.size
  }

  high = min(
    group.range.high,
    if @scope.newness == :returning { most + earlier_strangers } else { most },
  )
  Tally {
    confirmed,
    unconfirmed,
    heads: group.heads,
    earlier_strangers,
    range: Range { low, high },
  }
}

// Counts the visits by those who fit the scope, and with `worst` as :maybe, by those who may.
fn count_visits(records: Records, scope: Scope, worst: Fit) -> Map<Identity, Int> {
  fitting = fitting_attendees(records, scope, worst)
  var visits = Map<Identity, Int>()
  for _, activity in records.activities {
    if scope.covers(activity) {
      for identity in visitors(activity, fitting) { visits.increment(identity) }
    }
  }

  visits
}

// Returns what each attendee who fits is counted as. Comparing areas is too slow to do at each
// sign-in.
fn fitting_attendees(records: Records, scope: Scope, worst: Fit) -> Map<Code, Identity> {
  attendees = attendees_in(records, scope)
  var fitting = Map<Code, Identity>()
  for code, participant in records.participants.entries {
    if attendees.has(code) {
      fit = scope.fit(records, participant)
      if fit == :yes or fit == worst { fitting[code] = identify(scope.unit, code, participant) }
    }
  }

  fitting
}

// A household is here once, however many of its members came.
fn visitors(activity: Activity, fitting: Map<Code, Identity>) -> Set<Identity> {
  var found = Set<Identity>()
  for code in activity.attendees {
    if fitting.get(code) is some(identity) { found.add(identity) }
  }

  found
}

// Any member's earlier visit counts, whether or not they fit the scope.
fn earlier_identities(records: Records, scope: Scope) -> Set<Identity> {
  var attendees = Set<Code>()
  for _, activity in records.activities {
    if scope.is_earlier(activity) { attendees.add_all(activity.attendees) }
  }

  var found = Set<Identity>()
  for code, participant in records.participants.entries {
    if attendees.has(code) { found.add(identify(scope.unit, code, participant)) }
  }

  found
}
