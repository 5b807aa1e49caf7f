// The working behind a count: who is in it, and how many sign-ins came down to that number.
import time { Date }
import ./count { Identity, Tally, activities_in, identify, plain_tally }
import ./limits { Sieve }
import ./records { Id, Records }
import ./register { Code }
import ./scope { Scope }

pub data Trail { sign_ins: Int = 0, programs: Set<Id> = Set() }

// Returns where each of the `wanted` signed in. A household's trail has only those of its members
// who may be in the scope.
pub fn trails(records: Records, scope: Scope, wanted: Set<Identity>) -> Map<Identity, Trail> {
  var found = Map<Identity, Trail>()
  for activity in activities_in(records, scope) {
    for code in activity.attendees {
      participant = records.participants.entries[code]
      identity = identify(scope.unit, code, participant)
      if not wanted.has(identity) or scope.fit(records, participant) == :no { continue }
      edit trail = found.get_or_insert(identity, Trail {})
      trail.sign_ins += 1
      trail.programs.add(activity.program)
    }
  }

  found
}

// Returns the day that each first signed in to the scope's programs, which may be before its dates.
// A household goes by any of its members, as it does for being new.
pub fn first_dates(records: Records, scope: Scope) -> Map<Identity, Date> {
  var dates = Map<Identity, Date>()
  for activity in activities_in(records, Scope { ..scope, from: none }) {
    for code in activity.attendees {
      identity = identify(scope.unit, code, records.participants.entries[code])
      edit first = dates.get_or_insert(identity, activity.date)
      first = min(first, activity.date)
    }
  }

  dates
}

// Take the return visits, and those counted in another program, from the sign-ins, and the distinct
// ones are left. Take away those whom each limit leaves out, and that's the confirmed count.
pub data Working {
  sign_ins: Int,
  return_visits: Int,
  counted_elsewhere: Int,
  distinct: Int,
  too_few_visits: Int,
  other_newness: Int,  // Anyone whom both limits leave out is only in `too_few_visits`.
  in_several_programs: Int,
}

pub fn working(records: Records, scope: Scope, tally: Tally) -> Working {
  var distinct = copy tally.confirmed, too_few_visits = 0
  if scope.limits_visits_or_newness() {
    sieve = Sieve(records, scope)
    distinct = plain_tally(records, scope).confirmed
    too_few_visits = distinct.count(identity => not sieve.has_enough_visits(identity))
  }

  found = trails(records, scope, distinct)
  all = found.values()
  Working {
    sign_ins: all.sum(trail => trail.sign_ins),
    return_visits: all.sum(trail => trail.sign_ins - trail.programs.size),
    counted_elsewhere: all.sum(trail => trail.programs.size - 1),
    distinct: distinct.size,
    too_few_visits,
    other_newness: distinct.size - too_few_visits - tally.confirmed.size,
    in_several_programs: tally.confirmed.count(identity => found[identity].programs.size > 1),
  }
}

pub fn sign_ins_by_code(records: Records) -> Map<Code, Int> {
  var counts = Map<Code, Int>()
  for _, activity in records.activities {
    for code in activity.attendees { counts.increment(code) }
  }

  counts
}
