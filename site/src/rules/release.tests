fn exact(count: Int) -> Range { Range { low: count, high: count } }

fn released(counts: [Int]) -> List<Int?> {
  groups = counts.map(count => Group { label: "Group", range: exact(count) })
  Release(groups, exact(counts.sum()), 5).rows.map(row => row.count?.low)
}

test "a group of the chosen size is shown, and a smaller one isn't" {
  expect released([5, 9]) == [5, 9]
  expect released([4, 1, 5, 9]) == [none, none, 5, 9]
  expect released([1, 2]) == [none, none]
  expect released([]) == []
}

test "the next smallest group covers for one that the total would give away" {
  expect released([30, 4, 9, 9]) == [30, none, none, 9]
  expect released([30, 2, 2, 9]) == [30, none, none, none]
  expect released([30, 0, 9]) == [30, none, 9]
}

test "a range is withheld if its low end is small, and so is a total" {
  unsure = Range { low: 4, high: 400 }
  release = Release([Group { label: "Fair", range: unsure }], unsure, 5)
  expect release.rows[0].count is none and release.total is none
}

test "a label can't run as a formula" {
  release = Release([Group { label: "=1+1", range: exact(7) }], exact(7), 5)
  expect release.to_csv("Area", :people, "About").lines()[1] == `"'=1+1","7","7"`
}

test "small groups need no cover once they add up to the chosen size" {
  expect released([30, 2, 3, 9]) == [30, none, none, 9]
}

test "a group that only may have someone in it is covered too" {
  groups = [
    Group { label: "Docks", range: Range { low: 0, high: 2 } },
    Group { label: "Town", range: exact(8) },
    Group { label: "Farms", range: exact(6) },
  ]
  release = Release(groups, Range { low: 14, high: 16 }, 5)
  expect release.rows.map(row => row.count?.low) == [none, 8, none]
}

type Few = Int where 0 <= it < 12

test "the file has each figure that's released, and no other" (
  ends: List<(Few, Few)>,
  below_size: Few,
) {
  groups =
    ends.map(((low, more)) => Group { label: "A, \"B\"", range: Range { low, high: low + more } })
  total = Range { low: groups.sum(it => it.range.low), high: groups.sum(it => it.range.high) }
  release = Release(groups, total, below_size + 1)
  lines = csv.rows(release.to_csv("Area", :people, "About"), ',')

  expect lines.size == groups.size + 4
  counts = release.rows.map(row => row.count) + [release.total]
  for i, count in counts {
    cells = lines[i + 1].join("|")
    label = groups.get(i)?.label else "Total, counting each once"
    match count {
      some(range) => expect cells == "{label}|{range.low}|{range.high}"
      none => expect cells == "{label}|withheld|withheld"
    }
  }
}

test "the total is withheld if taking the shown groups from it would leave a few people" {
  food = Group { label: "Food", range: exact(50) }

  // The same three people are in both small programs, and 53 less 50 is those three.
  refuge = Group { label: "Refuge", range: exact(3) }
  expect Release([food, refuge, Group { ..refuge, label: "Advice" }], exact(53), 5).total is none

  // The walk took a head count of 3, and nothing else makes the total a range.
  groups = [food, Group { label: "Advice", range: exact(6) }, Group { ..refuge, label: "Walk" }]
  expect Release(groups, Range { low: 56, high: 59 }, 5).total is none
}

// This reads the file as an outsider would. The total is drawn apart from the groups, which
// overlap.
test "no subtraction in a file leaves a few people, and the total is given when none would" (
  ends: List<(Few, Few)>,
  beyond: (Few, Few),
) {
  groups = ends.first_items(4)
    .map(((low, more)) => Group { label: "A", range: Range { low, high: low + more } })
  least = (groups.map(it => it.range.low).max() else 0) + beyond.0
  total = Range { low: least, high: least + beyond.1 }
  lines = csv.rows(Release(groups, total, 5).to_csv("Program", :people, "About"), ',')

  var low = total.low, high = total.high, has_blank = false
  for cells in lines[1..=groups.size] {
    low -= cells[1].to_int() else 0
    high -= cells[2].to_int() else 0
    if cells[1] == "withheld" { has_blank = true }
  }

  is_telling = has_blank and (low is 1..=4 or high is 1..=4 or high - low is 1..=4)
  expect (lines[groups.size + 1][1] == "withheld") == (is_telling or total.low < 5)
}
