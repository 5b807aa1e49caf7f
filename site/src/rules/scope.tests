import ./fixtures { day, support }

fn newcomers() -> Scope {
  Scope {
    ..support,
    from: day("2026-03-01"),
    to: day("2026-06-30"),
    areas: ["North", "South"],
    ages: [:child, :youth],
    min_visits: 2,
    newness: :new,
  }
}

test "a view is a part of itself, and of one that's wider in any limit" {
  part = newcomers()
  either = Scope { ..part, newness: :either }
  for whole in [
    part,
    part.everyone_who_came(),
    Scope {},
    Scope { ..part, programs: ["advice", "food"], areas: ["SOUTH", "East", "north"] },
    Scope { ..part, to: day("2026-07-01"), ages: [:child, :youth, :older], min_visits: 1 },
    Scope { ..either, programs: ["food", "advice", "events"], from: day("2026-02-28") },
  ] {
    expect part.is_part_of(whole)
  }
}

test "it isn't once it's wider in any limit, or has another idea of who is new" {
  whole = newcomers()
  for part in [
    Scope { ..whole, unit: :households },
    Scope { ..whole, programs: [] },
    Scope { ..whole, programs: ["food"] },
    Scope { ..whole, from: day("2026-03-02") },
    Scope { ..whole, to: none },
    Scope { ..whole, to: day("2026-07-01") },
    Scope { ..whole, areas: [] },
    Scope { ..whole, areas: ["North", "East"] },
    Scope { ..whole, ages: [] },
    Scope { ..whole, ages: [:child, :adult] },
    Scope { ..whole, min_visits: 1 },
    Scope { ..whole, newness: :either },
    Scope { ..whole, newness: :returning },
  ] {
    expect not part.is_part_of(whole)
  }

  either = Scope { ..whole, newness: :either }
  expect not Scope { ..either, from: each(none, some(day("2026-02-28"))) }.is_part_of(either)
}
