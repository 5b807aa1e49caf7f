// Counts the people or households who are in both of two views.
import ./count { Identity, Tally }
import ./limits { tally }
import ./range { Range }
import ./records { Records }
import ./scope { Newness, Scope }

// A count of those who are in both, with its working.
pub data Overlap {
  // Each view counts these by code.
  confirmed: Set<Identity>,
  // A missing detail leaves it open whether these add to the count.
  unconfirmed: Set<Identity>,
  // The sum of the head counts in either view. Any of them may be someone who is in the other.
  heads: Int,
  // The earlier strangers of a view of the new, and those of a view of the returning.
  may_not_be_new: Int,
  may_be_returning: Int,
  range: Range,
  whole: Range,
}

pub fn overlap(records: Records, part: Scope, whole: Scope) -> Overlap {
  spec ours = tally(records, part)
  spec theirs = tally(records, whole)
  claim tally(records, part) returns _ and tally(records, whole) returns _
  claim result.whole == theirs.range
  claim every it: Identity {
    result.confirmed.has(it) == (ours.confirmed.has(it) and theirs.confirmed.has(it))
  }

  // Nobody who may be in both is left off the list.
  claim every it: Identity {
    if ours.lists(it) and theirs.lists(it)
        or it.is_stranger() and (ours.lists(it) or theirs.lists(it)) {
      result.confirmed.has(it) or result.unconfirmed.has(it)
    }
  }

  claim result.heads
    == records.activities.values()
      .filter(it => part.covers(it) or whole.covers(it))
      .sum(it => Int(it.head_count))

  // With no stranger, and nobody in doubt, it's one number.
  claim identical(result.unconfirmed, in_doubt(ours, theirs))
  claim result.may_not_be_new + result.may_be_returning
    <= ours.earlier_strangers + theirs.earlier_strangers
  claim if result.unconfirmed.is_empty()
      and result.heads + result.may_not_be_new + result.may_be_returning == 0 {
    result.range.low >= result.confirmed.size >= result.range.high
  }

  (own, all) = (tally(records, part), tally(records, whole))
  confirmed = own.confirmed.intersection(all.confirmed)
  unconfirmed = in_doubt(own, all)
  heads = records.activities.values()
    .filter(activity => part.covers(activity) or whole.covers(activity))
    .sum(activity => Int(activity.head_count))
  may_not_be_new = earlier_if(:new, part, own) + earlier_if(:new, whole, all)
  may_be_returning = earlier_if(:returning, part, own) + earlier_if(:returning, whole, all)

  low = max(confirmed.size - may_not_be_new, shared_crowd(records, part, whole))
  most = confirmed.size + unconfirmed.size + heads + may_be_returning
  high = min(most, min(own.range.high, all.range.high))
  Overlap {
    confirmed,
    unconfirmed,
    heads,
    may_not_be_new,
    may_be_returning,
    range: Range { low, high },
    whole: all.range,
  }
}

// A household that wasn't recorded may be any that the other view has.
fn in_doubt(own: Tally, all: Tally) -> Set<Identity> {
  claim every it: Identity {
    result.has(it)
      == (not (own.confirmed.has(it) and all.confirmed.has(it))
        and if it.is_stranger() {
          own.lists(it) or all.lists(it)
        } else {
          own.lists(it) and all.lists(it)
        })
  }

  (ours, theirs) = (own.listed(), all.listed())
  strangers = ours.union(theirs).filter(it => it.is_stranger())
  prove every it: Identity {
    strangers.has(it) == (it.is_stranger() and (ours.has(it) or theirs.has(it)))
  }

  possible = ours.intersection(theirs).union(strangers)
  prove every it: Identity {
    possible.has(it) == (strangers.has(it) or ours.has(it) and theirs.has(it))
  }

  possible.difference(own.confirmed.intersection(all.confirmed))
}

fn earlier_if(newness: Newness, scope: Scope, counted: Tally) -> Int {
  if scope.newness == newness { counted.earlier_strangers } else { 0 }
}

// Everyone at an activity that both views cover is in both, unless one of them asks for more.
fn shared_crowd(records: Records, part: Scope, whole: Scope) -> Int {
  claim result == 0
    or not asks_more(part) and not asks_more(whole) and any _, activity in records.activities {
      part.covers(activity)
        and whole.covers(activity)
        and result
          == if part.unit == :people { activity.turnout() } else { min(1, activity.turnout()) }
    }

  if asks_more(part) or asks_more(whole) { return 0 }
  var crowd = 0
  for _, activity in records.activities {
    if part.covers(activity) and whole.covers(activity) { crowd = max(crowd, activity.turnout()) }
  }

  // However many people there were, they could all share one home.
  if part.unit == :people { crowd } else { min(1, crowd) }
}

pub fn asks_more(scope: Scope) -> Bool { scope.needs_details() or scope.limits_visits_or_newness() }
