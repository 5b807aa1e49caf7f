// What may leave the charity: a breakdown with its small groups withheld.
import csv
import ./breakdown { Group }
import ./range { Range }
import ./scope { Unit }

pub type GroupSize = Int where it >= 1, "Enter a whole number, from 1 up."

// A count of none is withheld.
pub data Row { label: Text, count: Range? }

// The file is written from a Release alone, and a Release can't hold a small count.
pub type Release {
  pub readonly min_size: GroupSize,
  pub readonly rows: List<Row>,
  pub readonly total: Range?,
}
  claim every row in @rows {
    if row.count is some(range) { range.low >= @min_size }
  }
  claim if @total is some(range) {
    range.low >= @min_size and not gives_away(range, @rows, @min_size)
  }

// Whether taking the figures that are shown from the total would leave a small number, which has to
// belong to the withheld rows. A reader can do that with the low ends, the high ends, or the gaps
// between them, which are the head counts.
fn gives_away(total: Range, rows: [Row], min_size: GroupSize) -> Bool {
  low = total.low - rows.sum(row => row.count?.low else 0)
  high = total.high - rows.sum(row => row.count?.high else 0)
  rows.any(row => row.count is none) and [low, high, high - low].any(left => 0 < left < min_size)
}

// The sum of the low ends that the rows don't show.
pub spec fn withheld(groups: [Group], rows: [Row]) -> Int {
  range_list(0, min(groups.size, rows.size))
    .sum(i => if rows[i].count is none { groups[i].range.low } else { 0 })
}

// The small groups may have someone in them, and they're small even together.
pub spec fn needs_cover(groups: [Group], min_size: Int) -> Bool {
  small = groups.filter(group => group.range.low < min_size)
  (any group in small { group.range.high > 0 }) and small.sum(group => group.range.low) < min_size
}

// A group goes by its low end, since it may really be that small.
pub fn Release.new(groups: [Group], total: Range, min_size: GroupSize) -> Release {
  claim result.min_size == min_size and result.rows.size == groups.size
  claim result.total
    == if total.low >= min_size and not gives_away(total, result.rows, min_size) {
      some(total)
    } else {
      none
    }

  claim every i, row in result.rows {
    row.label == groups[i].label and (row.count is none or row.count == groups[i].range)
  }

  // A group that's large enough is withheld only to cover for small ones, and it's the smallest
  // that could.
  claim every i, row in result.rows {
    if row.count is none and groups[i].range.low >= min_size {
      needs_cover(groups, min_size) and every other in groups {
        other.range.low < min_size or other.range.low >= groups[i].range.low
      }
    }
  }

  // Of the groups that are large enough, at most one is withheld.
  claim every i, row in result.rows {
    every j, other in result.rows {
      if row.count is none
          and other.count is none
          and groups[i].range.low >= min_size
          and groups[j].range.low >= min_size {
        i == j
      }
    }
  }

  // A lone blank could be filled in from the total, so a group that may have someone in it is never
  // the only one that's withheld.
  claim every i, row in result.rows {
    if row.count is none and groups[i].range.high > 0 and groups.size > 1 {
      any j, other in result.rows { j != i and other.count is none }
    }
  }

  // Anyone can take the figures that are shown from the total. So if any are shown, those that are
  // withheld add up to the chosen size, unless their groups are certainly empty.
  claim if (any row in result.rows { row.count is not none })
      and any i, row in result.rows { row.count is none and groups[i].range.high > 0 } {
    withheld(groups, result.rows) >= min_size
  }

  cover = cover_for(groups, min_size)
  rows = List.filled_by(groups.size, i => {
    Group { label, range } = groups[i]
    Row { label, count: if range.low < min_size or cover == i { none } else { range } }
  })

  is_total_telling = total.low < min_size or gives_away(total, rows, min_size)
  Release { min_size, rows, total: if is_total_telling { none } else { total } }
}

// If the small groups are small even together, taking the others from the total would give them
// away. So this picks the next smallest to withhold with them.
fn cover_for(groups: [Group], min_size: GroupSize) -> Int? {
  claim (result is not none)
    == (needs_cover(groups, min_size) and any group in groups { group.range.low >= min_size })
  claim if result is some(next) {
    0 <= next < groups.size and groups[next].range.low >= min_size and every other in groups {
      other.range.low < min_size or other.range.low >= groups[next].range.low
    }
  }

  may_hold_anyone = groups.any(group => group.range.low < min_size and group.range.high > 0)
  hidden = groups.sum(group => if group.range.low < min_size { group.range.low } else { 0 })
  if not may_hold_anyone or hidden >= min_size { return none }
  next = try groups.find_min_by(group => (group.range.low < min_size, group.range.low))
  if groups[next].range.low < min_size { none } else { next }
}

pub fn Release.to_csv(self, heading: Str, unit: Unit, about: Str) -> Text {
  var sheet = csv.Writer.for_people(',')
  sheet.write_row([heading, "At least ({unit.many})", "At most ({unit.many})"])
  for row in @rows + [Row { label: "Total, counting each once", count: @total }] {
    match row.count {
      some(range) => sheet.write_row([row.label, "{range.low}", "{range.high}"])
      none => sheet.write_row([row.label, "withheld", "withheld"])
    }
  }

  sheet.write_row([about, "", ""])
  sheet.write_row([
    "Groups that may be smaller than {@min_size} are withheld. One more, or the total, may be too.",
    "",
    "",
  ])
  "\u{feff}{sheet.take_text()}"  // Without this mark, Excel misreads anything outside ASCII.
}
