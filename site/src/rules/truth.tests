// These tests make up what really happened, and write some of it down as staff would: on a sheet
// with gaps and duplicates, which is imported, merged and imported again.
import ./breakdown { Dimension, break_down }
import ./change { Change }
import ./contents { SavedView, Statement }
import ./fixtures { day, percent }
import ./limits { tally }
import ./records { Household, Participant }
import ./scope { Newness, Unit }
import ./sheet { read_sheet }

type Home = Int where 0 <= it < 4
type Presence = absent | signed_in | signed_in_as_duplicate | only_counted
type Given = nothing | usual_code | duplicate_code
type Visitor { home: Home, age: AgeBand, gave_home: Given, gave_age: Bool, at: [Presence; 4] }
type Visitors = List<Visitor> where it.size <= 12

type Session = Int where 0 <= it < 4
const dates: List<Text> = ["2026-03-31", "2026-04-01", "2026-06-30", "2027-01-01"]
const quarters: List<Text> = ["2026 Q1", "2026 Q2", "2026 Q2", "2027 Q1"]
const programs: List<Text> = ["Food", "Advice", "Food", "Events"]
const areas: List<Text> = ["North", "South", "North", "South"]
const years: List<Int> = [11, 12, 64, 65]

// A row for each sign-in and head count. The last home's area is never written down.
fn sheet_for(visitors: [Visitor]) -> Text {
  var text = "date,program,activity,participant,household,area,age,head count\n"
  for session in 0..4 {
    start = "{dates[session]},{programs[session]},Session"
    text.add("{start},,,,,{visitors.count(it => it.at[session] == :only_counted)}\n")
    for i, visitor in visitors {
      code = match visitor.at[session] {
        :signed_in => "P{i}"
        :signed_in_as_duplicate => "Q{i}"
        :absent | :only_counted => continue
      }

      home = match visitor.gave_home {
        :nothing => ""
        :usual_code => "H{visitor.home}"
        :duplicate_code => "G{visitor.home}"
      }

      area = if visitor.home < 3 { areas[visitor.home] } else { "" }
      age = if visitor.gave_age { "{years[Int(visitor.age)]}" } else { "" }
      text.add("{start},{code},{home},{area},{age},\n")
    }
  }

  text
}

fn written_down(visitors: [Visitor]) -> Records {
  rows = read_sheet(sheet_for(visitors))
  var contents = Change.import_sheet("Sheet", rows, "first", :pass_over).applied_to(Contents())
  var changes = List<Change>()
  for home in 0..4 {
    (kept, duplicate): (Code, Code) = ("H{home}", "G{home}")
    known = contents.records.households
    if not known.has(kept) { changes.push(:add_household(kept, Household {})) }
    if known.has(duplicate) { changes.push(:merge_households(duplicate, kept)) }
  }

  for i in 0..visitors.size {
    (kept, duplicate): (Code, Code) = ("P{i}", "Q{i}")
    known = contents.records.participants
    if not known.has(kept) { changes.push(:add_participant(kept, Participant {})) }
    if known.has(duplicate) { changes.push(:merge_participants(duplicate, kept)) }
  }

  changes.push(:import_sheet("Sheet", rows, "second", :enter_again))
  for change in changes { contents = change.applied_to(contents) }
  contents.records
}

type Question {
  unit: Unit,
  skipped: Session?,  // The view leaves out this session's program.
  from: Session?,
  to: Session?,
  ages: List<AgeBand>,
  area: Home?,
  is_in_capitals: Bool,  // The view spells its area otherwise than the records do.
}

fn Question.scope(self, records: Records) -> Scope {
  var scope = Scope { unit: @unit, ages: @ages }
  if @skipped is some(session) {
    scope.programs = records.programs.filter((_, name) => name != programs[session]).keys()
  }

  if @from is some(session) { scope.from = day(dates[session]) }
  if @to is some(session) { scope.to = day(dates[session]) }
  if @area is some(home) {
    scope.areas = [if @is_in_capitals { areas[home].upper_ascii() } else { areas[home] }]
  }

  scope
}

// A group's label is a program, a quarter, an area or an age band, and "" stands for everyone.
fn Question.true_answer(self, visitors: [Visitor], label: Str = "") -> Set<Code> {
  var reached = Set<Code>()
  for i, visitor in visitors {
    area = areas[visitor.home]
    if @area is some(home) and areas[home] != area { continue }
    if not @ages.is_empty() and not @ages.has(visitor.age) { continue }
    for session in (@from else 0)..=(@to else 3) {
      if visitor.at[session] == :absent { continue }
      if @skipped is some(other) and programs[other] == programs[session] { continue }
      labels: List<Text> = ["", programs[session], quarters[session], area, visitor.age.label]
      code: Code = if @unit == :people { "P{i}" } else { "H{visitor.home}" }
      if labels.has(label) { reached.add(code) }
    }
  }

  reached
}

test "the range holds the true count, after imports and merges" (
  visitors: Visitors,
  question: Question,
) {
  records = written_down(visitors)
  range = tally(records, question.scope(records)).range
  expect range.low <= question.true_answer(visitors).size <= range.high
}

test "so does the range of each group in a breakdown" (
  visitors: Visitors,
  question: Question,
  dimension: Dimension,
) {
  records = written_down(visitors)
  for group in break_down(records, question.scope(records), dimension) {
    expect group.range.low <= question.true_answer(visitors, group.label).size <= group.range.high
  }
}

fn with_nothing_missing(visitor: Visitor) -> Visitor {
  var full = Visitor { ..visitor, home: visitor.home % 3, gave_age: true }
  if full.gave_home == :nothing { full.gave_home = :usual_code }
  for edit presence in full.at {
    if presence == :only_counted { presence = :signed_in }
  }

  full
}

test "with nothing missing, every count is exact and the groups leave nobody out" (
  some_visitors: Visitors,
  question: Question,
  dimension: Dimension,
) {
  visitors = some_visitors.map(with_nothing_missing)
  records = written_down(visitors)
  scope = question.scope(records)
  everyone = question.true_answer(visitors)
  expect tally(records, scope).range.label() == "{everyone.size}"

  var grouped = Set<Code>()
  for group in break_down(records, scope, dimension) {
    members = question.true_answer(visitors, group.label)
    expect group.range.label() == "{members.size}"
    grouped.add_all(members)
  }

  expect grouped == everyone
}

// If no truth could meet the proof's conditions, it would prove nothing.
test "these populations meet the conditions of the proof" (
  visitors: Visitors,
  question: Question,
  limits: Limits,
) {
  records = written_down(visitors)
  var truth = Truth { people: Map(), crowds: Map() }
  for i, it in visitors {
    truth.people["P{i}"] = Person { home: "H{it.home}", age: it.age, area: areas[it.home] }
  }

  for id, activity in records.activities {
    session = dates.find("{activity.date}") else panic("each activity is one of the sessions")
    edit crowd = truth.crowds.get_or_insert(id, Set())
    for i, it in visitors {
      if it.at[session] == :only_counted { crowd.add("P{i}") }
    }
  }

  claim truth.agrees_with(records)
  claim truth.answers(records, question.scope(records), question.true_answer(visitors))
  claim truth.keeps(
    records,
    limits.scope(question, records),
    question.true_answer(visitors),
    limits.true_answer(question, visitors),
  )
}

type FewVisits = Int where 1 <= it <= 3
type Limits { min_visits: FewVisits, newness: Newness }

fn Limits.scope(self, question: Question, records: Records) -> Scope {
  Scope { ..question.scope(records), min_visits: @min_visits, newness: @newness }
}

// Those of the true answer who really came often enough, and really were new or returning.
fn Limits.true_answer(self, question: Question, visitors: [Visitor], label: Str = "") -> Set<Code> {
  var visits = Map<Code, Int>(), returning = Set<Code>()
  for session in 0..=(question.to else 3) {
    that_day = Question { ..question, from: session, to: session }
    if session < (question.from else 0) {
      returning.add_all(Question { ..that_day, ages: [], area: none }.true_answer(visitors))
    } else {
      for code in that_day.true_answer(visitors) { visits.increment(code) }
    }
  }

  question.true_answer(visitors, label).filter(
    code => visits[code] >= @min_visits
      and (@newness == :either or returning.has(code) == (@newness == :returning))
  )
}

test "with limits on visits and newness, the range holds the true count, in every group too" (
  visitors: Visitors,
  question: Question,
  limits: Limits,
) {
  records = written_down(visitors)
  scope = limits.scope(question, records)
  range = tally(records, scope).range
  expect range.low <= limits.true_answer(question, visitors).size <= range.high
  expect range.high <= tally(records, question.scope(records)).range.high
  for dimension in Dimension.all {
    for group in break_down(records, scope, dimension) {
      members = limits.true_answer(question, visitors, group.label)
      expect group.range.low <= members.size <= group.range.high
    }
  }
}

test "with nothing missing, those counts are exact, and the new and the returning add up" (
  some_visitors: Visitors,
  question: Question,
  limits: Limits,
) {
  visitors = some_visitors.map(with_nothing_missing)
  records = written_down(visitors)
  scope = limits.scope(question, records)
  expect tally(records, scope).range.label() == "{limits.true_answer(question, visitors).size}"
  for dimension in Dimension.all {
    for group in break_down(records, scope, dimension) {
      expect group.range.label() == "{limits.true_answer(question, visitors, group.label).size}"
    }
  }

  counts = Newness.all.map(newness => tally(records, Scope { ..scope, newness }).range.low)
  expect counts[0] == counts[1] + counts[2]
}

test "the true share is in its range, which is one number if nothing is missing" (
  some_visitors: Visitors,
  question: Question,
  limits: Limits,
  is_complete: Bool,
) {
  visitors = if is_complete { some_visitors.map(with_nothing_missing) } else { some_visitors }
  records = written_down(visitors)
  scope = limits.scope(question, records)
  part = limits.true_answer(question, visitors).size
  whole = Question { ..question, ages: [], area: none }.true_answer(visitors).size
  found = share_of(tally(records, scope).range, tally(records, scope.everyone_who_came()).range)
  expect (found is none) == (whole == 0)
  share = found else return
  expect share.low.count * whole <= part * share.low.out_of
  expect part * share.high.out_of <= share.high.count * whole
  expect share.low == share.high or not is_complete
}

// Takes some of a part's limits away, or puts others in their place.
type Widening { ages: Bool, area: Bool, programs: Bool, from: Session?, limits: Limits? }

test "a view that's taken for a part is truly in its whole, and the true share is in its range" (
  visitors: Visitors,
  question: Question,
  limits: Limits,
  widening: Widening,
) {
  wider = Question {
    ..question,
    ages: if widening.ages { [] } else { question.ages },
    area: if widening.area { none } else { question.area },
    skipped: if widening.programs { none } else { question.skipped },
    from: if widening.from is none { question.from } else { widening.from },
  }

  wider_limits = widening.limits else limits
  records = written_down(visitors)
  (scope, whole_scope) = (limits.scope(question, records), wider_limits.scope(wider, records))
  if not scope.is_part_of(whole_scope) { return }
  (part, whole) =
    (limits.true_answer(question, visitors), wider_limits.true_answer(wider, visitors))
  expect part.difference(whole).is_empty()
  if whole.is_empty() { return }
  share = share_of(tally(records, scope).range, tally(records, whole_scope).range)
    else panic("somebody is in the whole")
  expect share.low.count * whole.size <= part.size * share.low.out_of
  expect part.size * share.high.out_of <= share.high.count * whole.size
}

// A view of the new or the returning can't be saved without a first day, nor can any end before it
// begins.
fn Question.as_saved(self, limits: Limits) -> Question {
  from = if limits.newness == :either { @from } else { @from else 0 }
  Question { ..self, from, to: @to.map(it => max(it, from else 0)) }
}

test "between any two views, the true share is in its range, and is it if nothing is missing" (
  some_visitors: Visitors,
  views: [(Question, Limits); 2],
  unit: Unit,
  is_complete: Bool,
) {
  visitors = if is_complete { some_visitors.map(with_nothing_missing) } else { some_visitors }
  var contents = Contents(written_down(visitors)), answers = List<Set<Code>>()
  for i, (drawn, limits) in views {
    question = Question { ..drawn.as_saved(limits), unit }
    scope = limits.scope(question, contents.records)
    contents.put_view("{i}", SavedView { name: "View {i}", scope })
    answers.push(limits.true_answer(question, visitors))
  }

  assertion = percent(:at_least, 50)
  contents.put_statement("it", Statement { sentence: "Half", view_id: "0", assertion, out_of: "1" })
  standing = contents.standing("it") else panic("the claim was just added")
  (both, whole) = (answers[0].intersection(answers[1]).size, answers[1].size)
  expect standing.range.low <= both <= standing.range.high
  expect standing.range.is_exact() or not is_complete
  if whole == 0 { return }
  share = share_of(standing.range, standing.whole else panic("it's a share"))
    else panic("somebody is in the whole")
  expect share.low.count * whole <= both * share.low.out_of
  expect both * share.high.out_of <= share.high.count * whole
}
