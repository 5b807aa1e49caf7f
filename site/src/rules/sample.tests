import ./limits { tally }

test "the sample shows every verdict" {
  sample = contents()
  expect sample.statements.keys().filter_map(id => sample.standing(id)?.verdict) == [
    :supported, :uncertain, :contradicted, :supported, :supported, :supported, :supported,
    :supported,
  ]
  expect sample.statements.keys().all(id => sample.standing(id)?.warning() is none)
}

test "its first six views count what they did before it had newcomers, regulars and a share" {
  sample = contents()
  expect sample.views.map((_, it) => tally(sample.records, it.scope).range.label())
    == ["501", "681–1,436", "340–755", "139", "365", "105", "79", "52", "418"]
}

test "merging the sample's duplicate household makes its headline untrue" {
  var sample = contents()
  sample.change_records(it => it.merge_households(duplicate_household, original_household))
  expect sample.standing("families")?.verdict == :contradicted
}
