// Splits a view into groups. Each group is just a narrower view, and is counted in the same way,
// except that visits and newness are judged on the whole view.
import time { Date }
import ./count { activities_in, plain_tally }
import ./limits { Sieve }
import ./range { Range }
import ./records { AgeBand, Records }
import ./scope { Scope }

pub table Dimension | label: Str {
  program           | "Program"
  area              | "Area"
  age               | "Age band"
  quarter           | "Quarter"
}

pub data Group { label: Text, range: Range }

// Empty groups are kept. If they were left out, a withheld row would show that someone is in it.
pub fn break_down(records: Records, scope: Scope, dimension: Dimension) -> List<Group> {
  parts = narrowed(records, scope, dimension)
  if not scope.limits_visits_or_newness() {
    return parts.map(((label, part)) => Group { label, range: plain_tally(records, part).range })
  }

  (sieve, whole_view) = (Sieve(records, scope), plain_tally(records, scope))
  parts.map(((label, part)) => Group {
    label,
    range: sieve.sift(plain_tally(records, part), whole_view).range,
  })
}

fn narrowed(records: Records, scope: Scope, dimension: Dimension) -> List<(Text, Scope)> {
  match dimension {
    :program => allowed(records.programs.keys(), scope.programs)
      .map(id => (records.programs[id], Scope { ..scope, programs: [id] }))
    :area => records.areas()
      .filter(area => scope.areas.is_empty() or scope.has_area(area))
      .map(area => (area, Scope { ..scope, areas: [area] }))
    :age =>
      allowed(AgeBand.all, scope.ages).map(age => (Text(age.label), Scope { ..scope, ages: [age] }))
    :quarter => {
      starts = Set.of(activities_in(records, scope).map(activity => quarter_start(activity.date)))
      starts.into_list().sorted().map(start => quarter_of(scope, start))
    }
  }
}

fn allowed<T: Equal + Copy + Owned>(all: [T], limit: [T]) -> List<T> {
  all.filter(it => limit.is_empty() or limit.has(it))
}

fn quarter_start(date: Date) -> Date {
  Date { year: date.year, month: (date.month - 1) / 3 * 3 + 1, day: 1 }
}

// Returns the quarter's name, and the part of the scope that falls in it.
fn quarter_of(scope: Scope, start: Date) -> (Text, Scope) {
  month = start.month + 2
  end = Date { year: start.year, month, day: if month is 6 | 9 { 30 } else { 31 } }
  part = Scope { ..scope, from: max(start, scope.from else start), to: min(end, scope.to else end) }
  ("{start.year} Q{month / 3}", part)
}
