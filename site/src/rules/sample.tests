test "the sample shows every verdict" {
  sample = contents()
  expect sample.statements.keys().filter_map(id => sample.standing(id)?.verdict)
    == [:supported, :uncertain, :contradicted, :supported, :supported]
}

test "merging the sample's duplicate household makes its headline untrue" {
  var sample = contents()
  sample.change_records(it => it.merge_households(duplicate_household, original_household))
  expect sample.standing("families")?.verdict == :contradicted
}
