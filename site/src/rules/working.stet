// The working behind a count: who is in it, and how many sign-ins came down to that number.
import ./count { Identity, Tally, activities_in, identify }
import ./records { Id, Records }
import ./register { Code }
import ./scope { Scope }

pub data Trail { sign_ins: Int = 0, programs: Set<Id> = Set() }

// Returns where each of the `wanted` signed in. A household's trail has only those of its members
// who may be in the scope.
pub fn trails(records: Records, scope: Scope, wanted: Set<Identity>) -> Map<Identity, Trail> {
  var found = Map<Identity, Trail>()
  for activity in activities_in(records, scope) {
    for code in activity.attendees {
      participant = records.participants.entries[code]
      identity = identify(scope.unit, code, participant)
      if not wanted.has(identity) or scope.fit(records, participant) == :no { continue }
      edit trail = found.get_or_insert(identity, Trail {})
      trail.sign_ins += 1
      trail.programs.add(activity.program)
    }
  }

  found
}

// Take the return visits and the overlap from the sign-ins, and the confirmed count is left.
pub data Working { sign_ins: Int, return_visits: Int, overlap: Int, in_several_programs: Int }

pub fn working(records: Records, scope: Scope, tally: Tally) -> Working {
  all = trails(records, scope, tally.confirmed).values()
  Working {
    sign_ins: all.sum(trail => trail.sign_ins),
    return_visits: all.sum(trail => trail.sign_ins - trail.programs.size),
    overlap: all.sum(trail => trail.programs.size - 1),
    in_several_programs: all.count(trail => trail.programs.size > 1),
  }
}

pub fn sign_ins_by_code(records: Records) -> Map<Code, Int> {
  var counts = Map<Code, Int>()
  for _, activity in records.activities {
    for code in activity.attendees { counts.increment(code) }
  }

  counts
}
