// A sheet may give an activity only one head count, since it can't show whether two repeat or add
// up. Reading a sheet checks that by the names on it. Entering it checks by where its rows go,
// since only the book knows when two names are one activity's.
import ./refusal { Refusal }

data Given { line: Int, is_new: Bool }

// The first head count that a sheet gave each activity.
pub type HeadCounts<K: Owned + Copy + Key> { firsts: Map<K, Given> = Map() }

pub fn HeadCounts.new<K: Owned + Copy + Key>() -> HeadCounts<K> { HeadCounts {} }

// Two that have both been imported before are let through, since neither will be entered.
pub fn HeadCounts.add(edit self, activity: K, line: Int, is_new: Bool = true) {
  first = @firsts.get(activity) else {
    @firsts[activity] = Given { line, is_new }
    return
  }

  if is_new or first.is_new { fail Refusal.second_head_count(line, first.line) }
}
