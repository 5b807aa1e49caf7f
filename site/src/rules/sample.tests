import ./breakdown { break_down }
import ./change { Change }
import ./fixtures { percent, statement }
import ./limits { tally }
import ./sheet { read_sheet }
import ./words { measure }

test "the sample shows every verdict" {
  sample = contents()
  expect sample.statements.keys().filter_map(id => sample.standing(id)?.verdict) == [
    :supported, :uncertain, :contradicted, :supported, :supported, :supported, :supported,
    :supported, :supported,
  ]
  expect sample.statements.keys().all(id => sample.standing(id)?.warning() is none)
}

test "its first six views count what they did before it had newcomers, regulars and a share" {
  sample = contents()
  expect sample.views.map((_, it) => tally(sample.records, it.scope).range.label())
    == ["501", "681–1,436", "340–755", "139", "365", "105", "79", "52", "418", "180"]
}

test "merging the sample's duplicate household makes its headline untrue" {
  var sample = contents()
  sample.change_records(it => it.merge_households(duplicate_household, original_household))
  expect sample.standing("families")?.verdict == :contradicted
}

fn outcome(sample: Contents, tried_out: Statement) -> Text? {
  var tried = sample
  tried.put_statement("tried", tried_out)
  standing = try tried.standing("tried")
  if standing.warning() is some(warning) { return warning }
  "{standing.verdict.name}: {measure(standing)}"
}

test "its regular children are over a quarter of its children, but under a tenth of everyone" {
  sample = contents()
  over = sample.statements["regular-share"]
  fewer = Statement {
    ..over,
    sentence: "Fewer than 10% of children came three times",
    assertion: percent(:fewer_than, 10),
  }

  expect outcome(sample, over) == "supported: 28.9% (52 of 180 people)"
  expect outcome(sample, fewer) == "contradicted: 28.9% (52 of 180 people)"
  expect outcome(sample, Statement { ..over, out_of: none })
    == "contradicted: 7.6% (52 of 681 people)"
  expect outcome(sample, Statement { ..fewer, out_of: none })
    == "supported: 7.6% (52 of 681 people)"
}

test "none of its children are older neighbors" {
  older = Statement {
    sentence: "Over 50% of our children are older neighbors",
    view_id: "older",
    assertion: percent(:more_than, 50),
    out_of: "children",
  }

  expect outcome(contents(), older) == "contradicted: 0.0% (0 of 180 people)"
}

fn with_family(sample: Contents, code: Str, space: Str) -> Contents {
  row = "2026-01-04,Food Pantry,Pantry day,{code},H{code},Old Town".replace(" ", space)
  rows = read_sheet("date,program,activity,participant,household,area\n{row}")
  Change.import_sheet("Sheet", rows, code, :pass_over).applied_to(sample)
}

test "an unseen space makes no second area, program or activity" {
  var sample = contents()
  families = copy sample.views["families"].scope
  sample.put_view("town", SavedView {
    name: "Town",
    scope: Scope { ..families, areas: ["Old Town"] },
  })

  at_most = statement("At most 171 families came from Old Town", "town", :at_most, 171)
  expect outcome(sample, at_most) == "supported: 171 households"

  doubled = with_family(sample, "X1", "  ")
  expect outcome(doubled, at_most) == "contradicted: 172 households"
  records = with_family(doubled, "X2", "\u{a0}").records
  expect records.programs == sample.records.programs
  expect records.activities.keys() == sample.records.activities.keys()
  expect break_down(records, families, :area).map(it => "{it.label} {it.range.label()}")
    == ["Gull Island 3", "Northfield 120", "Old Town 173", "Saltmarsh 57", "The Docks 150"]
}
