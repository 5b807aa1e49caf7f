// The records, the saved views of them, and the published claims that rest on those views.
import json { Json }
import ./limits { tally }
import ./imported { Imported, OldRows }
import ./overlap { overlap }
import ./range { Range }
import ./records { Id, Records, forgets_no_name }
import ./refusal { Refusal }
import ./scope { Scope, Unit }
import ./sentence { mismatch }
import ./share { judge_share, share_of }
import ./sheet { SheetRow }
import ./sheet_entry { enter_sheet }
import ./sheet_entry_spec { overwrites_nothing }
import ./text { is_same_name }
import ./verdict { Assertion, Verdict, judge }

pub data SavedView { name: Text, scope: Scope }

// The page calls this a claim, but that word is Stet's own. `source` says where it's published.
pub data Statement {
  sentence: Text,
  source: Text = "",
  view_id: Id,
  assertion: Assertion,
  out_of: Id? = none,  // A share is out of this view, or else of everyone who came.
} where out_of is none or assertion.is_share

pub fn Statement.rests_on(self, view_id: Id) -> Bool { @view_id == view_id or @out_of == view_id }

// What a share is out of.
pub data Whole {
  scope: Scope,
  view_id: Id? = none,
  name: Text = "everyone who came",
  // Its limits may leave out some of the claim's own view, so the share's part is their overlap.
  // Otherwise the part is all of that view.
  needs_overlap: Bool = false,
}

pub fn Whole.view_name(self) -> Str? {
  if @view_id is none { none } else { @name }
}

// What may be wrong with the view that a share is out of.
pub data WholeDoubts {
  // This is only in a log's older entries, whose shares counted all of their own view.
  may_leave_some_out: Bool = false,
  has_nothing_earlier: Bool = false,
}

// How a claim stands against the records at one time.
pub data Standing {
  sentence: Text,
  assertion: Assertion,
  unit: Unit,
  range: Range,
  verdict: Verdict,
  has_nothing_earlier: Bool = false,
  whole: Range? = none,  // If the claim is a share, `range` is out of this.
  whole_doubts: WholeDoubts = WholeDoubts {},
}

pub fn Standing.warning(self) -> Text? {
  claim if @has_nothing_earlier { result is not none }
  claim if @whole_doubts.may_leave_some_out or @whole_doubts.has_nothing_earlier {
    result is not none
  }

  warning_for(@sentence, @assertion, @unit, @has_nothing_earlier, @whole_doubts)
}

// If there are several warnings, this gives them all.
pub fn warning_for(
  sentence: Str,
  checked: Assertion,
  unit: Unit,
  has_nothing_earlier: Bool,
  whole_doubts: WholeDoubts,
) -> Text? {
  var warnings = List<Text>()
  if mismatch(sentence, checked, unit) is some(text) { warnings.push(text) }
  if has_nothing_earlier {
    warnings.push("The book has nothing earlier in this view's programs, so everyone looks new.")
  }

  if whole_doubts.has_nothing_earlier {
    warnings.push("The view that it's out of has nothing earlier, so everyone there looks new.")
  }

  if whole_doubts.may_leave_some_out {
    warnings.push(
      "This may not be a true share, since it could count some who aren't in the view that it's out of."
    )
  }

  if warnings.is_empty() { none } else { warnings.join(" ") }
}

pub type Contents {
  pub readonly records: Records = Records(),
  pub readonly views: Map<Id, SavedView> = Map(),
  pub readonly statements: Map<Id, Statement> = Map(),
  pub readonly imported: Imported = Imported(),
}
  // Every claim has evidence to open.
  claim every _, statement in @statements { @views.has(statement.view_id) }
  // So has a share's whole, and people are never taken out of households, or the reverse.
  claim every _, statement in @statements {
    if statement.out_of is some(whole) {
      @views.has(whole) and @views[whole].scope.unit == @views[statement.view_id].scope.unit
    }
  }

pub Contents is Json

pub fn Contents.new(records: Records = Records()) -> Contents { Contents { records } }

// The saved view that a claim is a share of, if one was chosen.
pub fn Contents.whole_view(self, statement: Statement) -> read SavedView? {
  @views.get(try statement.out_of)
}

// Returns none for a claim that's a count.
pub fn Contents.whole_of(self, statement: Statement) -> Whole? {
  require @views.has(statement.view_id)

  if not statement.assertion.is_share { return none }
  own = @views[statement.view_id].scope
  SavedView { name, scope } = @whole_view(statement)
    else return Whole { scope: own.everyone_who_came() }
  Whole { scope, view_id: statement.out_of, name, needs_overlap: not own.is_part_of(scope) }
}

pub fn Contents.whole_doubts(self, statement: Statement) -> WholeDoubts {
  whole = @whole_view(statement) else return WholeDoubts {}
  WholeDoubts { has_nothing_earlier: whole.scope.has_nothing_earlier(@records) }
}

// A verdict is always worked out afresh, so it can't fall behind the records.
pub fn Contents.standing(self, id: Id) -> Standing? {
  claim (result is none) == not @statements.has(id)
  claim if result is some(standing) {
    own = @views[@statements[id].view_id].scope
    standing.range
      == if @statements[id].out_of is some(chosen) and not own.is_part_of(@views[chosen].scope) {
        overlap(@records, own, @views[chosen].scope).range
      } else {
        tally(@records, own).range
      }
  }

  claim if result is some(standing) {
    standing.sentence == @statements[id].sentence
      and standing.assertion == @statements[id].assertion
      and standing.unit == @views[@statements[id].view_id].scope.unit
      and standing.has_nothing_earlier
        == @views[@statements[id].view_id].scope.has_nothing_earlier(@records)
  }

  claim if result is some(standing) and not standing.assertion.is_share {
    standing.whole is none and standing.verdict == judge(standing.assertion, standing.range)
  }

  claim if result is some(standing) and standing.assertion.is_share {
    standing.whole is some(whole)
      and standing.verdict == judge_share(standing.assertion, share_of(standing.range, whole))
  }

  claim if result is some(standing)
      and standing.assertion.is_share
      and @statements[id].out_of is none {
    standing.whole
      == tally(@records, Scope {
        ..@views[@statements[id].view_id].scope,
        ages: [],
        areas: [],
        min_visits: 1,
        newness: :either,
      }).range
  }

  claim if result is some(standing) and @statements[id].out_of is some(chosen) {
    standing.whole == tally(@records, @views[chosen].scope).range
      and not standing.whole_doubts.may_leave_some_out
      and standing.whole_doubts.has_nothing_earlier
        == @views[chosen].scope.has_nothing_earlier(@records)
  }

  claim if result is some(standing) and @statements[id].out_of is none {
    standing.whole_doubts == WholeDoubts {}
  }

  statement = try @statements.get(id)
  Statement { sentence, view_id, assertion, .. } = statement
  scope = @views[view_id].scope
  (range, whole): (Range, Range?) = match @whole_of(statement) {
    none => (tally(@records, scope).range, none)
    some(all) if all.needs_overlap => {
      found = overlap(@records, scope, all.scope)
      (found.range, found.whole)
    }
    some(all) => (tally(@records, scope).range, tally(@records, all.scope).range)
  }

  verdict = match whole {
    some(all) => judge_share(assertion, share_of(range, all))
    none => judge(assertion, range)
  }

  Standing {
    sentence,
    assertion,
    unit: scope.unit,
    range,
    verdict,
    has_nothing_earlier: scope.has_nothing_earlier(@records),
    whole,
    whole_doubts: @whole_doubts(statement),
  }
}

pub fn Contents.standings(self) -> Map<Id, Standing> {
  claim every id: Id { result.get(id) == @standing(id) }

  var found = Map<Id, Standing>()
  for id, _ in @statements {
    if @standing(id) is some(standing) { found[id] = standing }
  }

  found
}

pub fn Contents.change_records(edit self, change: fn(edit Records) fails Refusal) {
  change(edit @records)
}

pub fn Contents.import_sheet(edit self, rows: [SheetRow], batch: Id, old_rows: OldRows) {
  claim overwrites_nothing(old @records, @records)
  claim forgets_no_name(old @records, @records)
  claim identical(@views, old @views) and identical(@statements, old @statements)
  claim if succeeds {
    every row in rows { @imported.has(row) }
  }

  claim every row: SheetRow {
    if (old @imported).has(row) { @imported.has(row) }
  }

  enter_sheet(
    edit @records,
    rows,
    batch,
    earlier: if old_rows == :enter_again { Imported() } else { @imported },
  )
  for at, row in rows {
    // These spare the prover a long search.
    invariant every done in rows[..at] { @imported.has(done) }
    invariant every other: SheetRow {
      if (old @imported).has(other) { @imported.has(other) }
    }

    @imported.add(row)
  }
}

pub fn Contents.remove_program(edit self, id: Id) {
  if @views.any((_, saved) => saved.scope.programs.has(id)) { fail Refusal.program_has_views }
  @records.remove_program(id)
}

pub fn Contents.put_view(edit self, id: Id, saved: SavedView) {
  claim if saved.scope.newness != :either and saved.scope.from is none { fails }

  if saved.scope.from is some(first) and saved.scope.to is some(last) and last < first {
    fail Refusal.dates_reversed
  }

  if saved.scope.lacks_from_date() { fail Refusal.newness_needs_date }
  if not saved.scope.programs.all(program => @records.programs.has(program)) { fail Refusal.gone }
  if @views.any((other, it) => other != id and is_same_name(it.name, saved.name)) {
    fail Refusal.name_taken(saved.name)
  }

  // A share of its own view has no other to disagree with.
  if @views.get(id)?.scope.unit != saved.scope.unit
      and @statements.any(
        (_, it) => it.rests_on(id) and (it.out_of else it.view_id) != it.view_id
      ) {
    fail Refusal.unit_is_shared
  }

  @views[id] = saved
}

pub fn Contents.remove_view(edit self, id: Id) {
  if @statements.any((_, statement) => statement.rests_on(id)) { fail Refusal.view_has_claims }
  @views.retain((other, _) => other != id)
}

pub fn Contents.put_statement(edit self, id: Id, statement: Statement) {
  claim succeeds
    == (@views.has(statement.view_id)
      and if statement.out_of is some(whole) {
        @views.has(whole) and @views[whole].scope.unit == @views[statement.view_id].scope.unit
      })

  claim if succeeds { @statements.get(id) == statement }

  part = @views.get(statement.view_id) else fail Refusal.gone
  if statement.out_of is some(chosen) {
    whole = @views.get(chosen) else fail Refusal.gone
    if whole.scope.unit != part.scope.unit { fail Refusal.units_differ }
  }

  @statements[id] = statement
}

// This doesn't use swap_remove, since the claims are shown in the order that they were added.
pub fn Contents.remove_statement(edit self, id: Id) {
  @statements.retain((other, _) => other != id)
}
