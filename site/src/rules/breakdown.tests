import ./fixtures { day, small_records, support }

fn groups(scope: Scope, dimension: Dimension) -> List<Text> {
  break_down(small_records(), scope, dimension).map(it => "{it.label}: {it.range.label()}")
}

test "each group is counted on its own, within the view's limits" {
  expect groups(Scope {}, :program) == ["Food: 3", "Advice: 2", "Events: 10–17"]
  expect groups(Scope { programs: ["advice"], ages: [:older] }, :program) == ["Advice: 1"]
  expect groups(Scope { programs: ["food"] }, :area) == ["North: 2", "South: 1"]
  expect groups(Scope { areas: ["South"] }, :area) == ["South: 2–19"]
  expect groups(Scope { programs: ["food"] }, :age) == ["0–11: 1", "12–17: 0", "18–64: 2", "65+: 0"]
}

test "a quarter has its first and last days, unless the view leaves them out" {
  expect groups(Scope {}, :quarter) == ["2026 Q1: 4", "2026 Q2: 2", "2026 Q3: 10", "2026 Q4: 7"]
  expect groups(Scope { from: day("2026-02-01"), to: day("2026-03-31") }, :quarter)
    == ["2026 Q1: 2"]
  expect groups(Scope { to: day("2026-02-01") }, :quarter) == ["2026 Q1: 3"]
}

test "visits and newness are judged on the whole view, and never within a group" {
  regulars = Scope { ..support, min_visits: 2 }
  expect groups(regulars, :program) == ["Food: 2", "Advice: 1"]
  expect groups(regulars, :quarter) == ["2026 Q1: 2", "2026 Q2: 2"]
  expect groups(Scope { ..regulars, unit: :households }, :age)
    == ["0–11: 1", "12–17: 0", "18–64: 2", "65+: 0"]
  expect groups(Scope { ..support, from: day("2026-01-01"), newness: :new }, :quarter)
    == ["2026 Q1: 4", "2026 Q2: 2"]
}

test "a head at the fair may be a second visit for someone in another group, but not a first" {
  expect groups(Scope { min_visits: 2 }, :program) == ["Food: 2–3", "Advice: 1–2", "Events: 0–16"]
  expect groups(Scope { from: day("2026-03-01"), newness: :new }, :program)
    == ["Food: 0", "Advice: 1", "Events: 1–17"]
}
