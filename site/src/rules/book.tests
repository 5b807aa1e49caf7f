import ./contents { SavedView, Statement }
import ./fixtures {
  activity, day, half_came_back, percent, share_between, support, new_families, small_contents,
  south_families, statement,
}
import ./log { history_of, setback_of }
import ./records { Household, Participant }
import ./refusal { Refusal }
import ./register { Code }
import ./scope { Scope }
import ./sheet { read_sheet, template }
import ./verdict { Verdict }

fn Book.make(edit self, change: Change) { @apply(change, "A test", Moment.epoch()) }

fn signed_book() -> Book {
  var book = Book(small_contents())
  book.sign_off("families", "Ruth", Moment.epoch())
  book
}

test "a correction is logged with what it did to each claim" {
  var book = Book(small_contents())
  book.make(:merge_households("H3", "H2"))
  expect book.log.map(it => it.summary) == ["Merged household H3 into H2"]
  [shift] = book.log[0].shifts else panic("only one claim counts households")
  expect shift.before?.range.low == 3 and shift.after.range.low == 2
  expect shift.before?.verdict == :supported and shift.after.verdict == :contradicted
}

test "a setback is blamed on the change that turned the verdict, until it's mended" {
  var book = Book(small_contents())
  book.make(:merge_households("H3", "H2"))
  book.make(:merge_households("H2", "H1"))
  expect setback_of(book.log, "families")?.summary == "Merged household H3 into H2"
  expect setback_of(book.log, "crowd") is none

  book.make(:undo(small_contents(), "both merges"))
  expect setback_of(book.log, "families") is none
  expect history_of(book.log, "families").size == 3
}

test "a change that's refused, or changes nothing, leaves no trace" {
  var book = signed_book()
  expect book.make(:remove_household("H1")) fails Refusal.household_has_members
  book.make(:correct_participant("E", Participant {}))
  expect book == signed_book()
}

test "only a supported claim can be signed off" {
  var book = Book(small_contents())
  expect book.sign_off("crowd", "Ruth", Moment.epoch()) fails Refusal.not_supported
}

test "a claim with a warning is signed only by someone who has checked it" {
  var book = Book(small_contents())
  book.make(
    :save_statement(
      "crowd",
      each(
        statement("We helped over five families.", "everyone", :more_than, 5),
        statement("We met over fifty people.", "everyone", :more_than, 5),
        statement("We met over two dozen people.", "everyone", :more_than, 2),
      ),
    )
  )
  expect book.sign_off("crowd", "Ruth", Moment.epoch()) fails Refusal.warning_unchecked
  book.sign_off("crowd", "Ruth", Moment.epoch(), is_warning_checked: true)
  book.sign_off("families", "Ruth", Moment.epoch(), is_warning_checked: true)
  expect book.sign_offs.values().map(it => it.has_checked_warning) == [true, false]
}

fn is_still_signed_after(change: Change) -> Bool {
  var book = signed_book()
  book.make(change)
  book.sign_offs.has("families")
}

test "a sign-off lapses when the claim loses support, is reworded, or has its view changed" {
  expect is_still_signed_after(:save_activity("new", activity("food", "Pantry", "2026-05-01", [
    "E",
  ])))
  expect not is_still_signed_after(:merge_households("H3", "H2"))
  expect not is_still_signed_after(
    :save_statement("families", statement("Three families.", "helped", :exactly, 3))
  )
  wider = SavedView { name: "Families helped", scope: Scope { unit: :households } }
  expect not is_still_signed_after(:save_view("helped", wider))
}

test "a name that another takes the place of is in the log" {
  var book = signed_book()
  book.sign_off("families", "Amir", Moment.epoch())
  expect book.log.flat_map(it => it.lapses)
    == [Lapse { statement_id: "families", name: "Ruth", sentence: "We helped over two families." }]
}

test "a share's name comes off if its whole is changed, even to the same count, but not renamed" {
  var book = Book(half_came_back())
  book.sign_off("extra", "Ruth", Moment.epoch())
  book.make(:save_view("whole", SavedView { name: "Renamed", scope: south_families }))
  expect book.sign_offs.has("extra") and book.log[0].shifts.is_empty()

  wider = Scope { ..south_families, areas: ["South", "East"] }
  book.make(:save_view("wider", SavedView { name: "Wider", scope: wider }))
  book.make(
    each(
      Change.save_view("whole", SavedView { name: "Renamed", scope: wider }),
      :save_statement("extra", Statement { ..book.contents.statements["extra"], out_of: "wider" }),
    )
  )
  expect book.contents.standing("extra")?.verdict == :supported and book.sign_offs.is_empty()
}

test "an import of an earlier visit contradicts a claim of newcomers, and is blamed for it" {
  var book = Book(new_families("2026-03-01", "One family came for the first time", 1))
  book.sign_off("extra", "Ruth", Moment.epoch())
  rows = read_sheet("date,program,activity,participant\n2025-11-01,Food,Pantry,F")
  book.make(:import_sheet("old.csv", rows, "batch", :pass_over))
  expect book.contents.standing("extra")?.verdict == :contradicted and book.sign_offs.is_empty()
  expect setback_of(book.log, "extra")?.summary.starts_with("Imported old.csv") == true
}

test "a name comes off each time that the warning of nothing earlier appears, and only then" {
  var book = Book(new_families("2026-01-01", "Three families came for the first time", 3))
  add_earlier = Change.save_activity("old", activity("food", "Pantry", "2025-11-01", []))
  book.sign_off("extra", "Ruth", Moment.epoch(), is_warning_checked: true)
  book.make(:add_participant("G", Participant {}))
  book.make(add_earlier)
  expect book.sign_offs.has("extra") and book.contents.standing("extra")?.warning() is none

  book.make(
    each(
      Change.remove_activity("old"),
      :save_activity("old", activity("events", "Pantry", "2025-11-01", [])),
    )
  )
  [shift] = book.log[2].shifts else panic("only one claim is about newcomers")
  expect shift.after.verdict == :supported and shift.after.warning() is not none
  expect book.sign_offs.is_empty()
}

test "so it does when the view that a share is out of loses its last earlier activity" {
  march = Scope { programs: ["food"], from: day("2026-03-01") }
  newcomers = Scope { programs: ["advice"], from: day("2026-04-01"), newness: :new }
  var book = Book(share_between(march, newcomers, "100% came.", percent(:exactly, 100)))
  book.make(:save_activity("late", activity("advice", "Clinic", "2026-05-01", ["C"])))
  book.sign_off("extra", "Ruth", Moment.epoch(), is_warning_checked: true)
  book.make(:remove_activity("clinic"))
  standing = book.contents.standing("extra") else panic("the claim is still there")
  expect standing.verdict == :supported and book.sign_offs.is_empty()
  expect standing.warning()?.starts_with("The view that it's out of has nothing earlier") == true
}

test "a book reads back as it was saved, but not if it's been made to break a rule" {
  var book = signed_book()
  book.make(:merge_participants("B", "A"))
  text = json.encode(book)
  expect json.try_decode<Book>(text) == book
  expect json.try_decode<Book>(text.replace(`"view_id":"helped"`, `"view_id":"lost"`)) is none
  expect json.try_decode<Book>(text.replace(`["A","D"]`, `["A","Z"]`)) is none
}

test "so does a share's whole, unless it's missing, of the other unit, or on a count" {
  book = Book(half_came_back())
  text = json.encode(book)
  expect json.try_decode<Book>(text) == book
  for whole in ["lost", "everyone"] {
    expect json.try_decode<Book>(text.replace(`"out_of":"whole"`, "\"out_of\":\"{whole}\"")) is none
  }

  expect json.try_decode<Book>(text.replace(`"is_share":true`, `"is_share":false`)) is none
}

test "a 0 in an older book may have been a correction, so it isn't read as a blank" {
  older = json.encode(Book(small_contents())).replace(`,"is_head_count_blank":false`, "")
  expect not older.contains("is_head_count_blank")
  expect json.decode<Book>(older).contents.records.activities["clinic"].recorded_head_count() == 0
}

test "a book reads back with the sheets that it was given, and an older one has none" {
  var book = Book(small_contents())
  rows = read_sheet(template)
  book.make(:import_sheet("Sheet", rows, "batch", :pass_over))
  expect json.decode<Book>(json.encode(book)) == book

  empty = `,"imported":{"sessions":[],"households":[],"ages":[],"areas":[]}`
  text = json.encode(Book(small_contents()))
  expect text.contains(empty)
  expect json.decode<Book>(text.replace(empty, "")) == Book(small_contents())
}

test "a change that moves no claim is logged without any" {
  var book = Book(small_contents())
  book.make(:add_participant("G", Participant {}))
  expect book.log.map(entry => (entry.reason, entry.shifts.size)) == [("A test", 0)]
}

type Heads = Int where 0 <= it < 18
type Step = count_fair(Heads) | publish(figure: Heads) | withdraw | reword

// "crowd" is contradicted, uncertain or supported, by the fair's head count and its own figure.
fn change_for(step: Step, contents: Contents) -> Change {
  figure = contents.statements.get("crowd")?.assertion.figure else 15
  match step {
    :count_fair(heads) =>
      :save_activity("fair", activity("events", "Fair", "2026-07-04", [], head_count: heads))
    :publish(other) =>
      :save_statement("crowd", statement("Many came.", "everyone", :at_least, other))
    :reword => :save_statement("crowd", statement("Lots came.", "everyone", :at_least, figure))
    :withdraw => :remove_statement("crowd")
  }
}

test "the change that's blamed is the one that brought a claim down to its verdict" (
  steps: List<Step>,
) {
  var book = Book(small_contents()), verdict = Verdict.uncertain, blamed: Text? = none
  for i, step in steps {
    was_published = book.contents.statements.has("crowd")
    book.apply(change_for(step, book.contents), "Step {i}", Moment.epoch())
    now = book.contents.standing("crowd")?.verdict else continue
    if now != verdict {
      is_worse = verdict == :supported or now == :contradicted
      blamed = if was_published and is_worse { "Step {i}" } else { none }
      verdict = now
    }

    expect setback_of(book.log, "crowd")?.reason == blamed
    expect not book.needs_recount(book.contents.standings())
  }
}

test "a claim that comes back supported isn't shown with its old setback" {
  var book = Book(small_contents())
  book.make(:merge_households("H3", "H2"))
  book.make(:remove_statement("families"))
  book.make(:save_statement("families", statement("Two families.", "helped", :exactly, 2)))
  expect setback_of(book.log, "families") is none
}

test "a claim that has partly recovered isn't blamed on an earlier setback" {
  var book = Book(small_contents())
  steps: List<Step> = [:count_fair(15), :count_fair(10), :count_fair(0), :count_fair(10)]
  for step in steps { book.make(change_for(step, book.contents)) }
  expect history_of(book.log, "crowd").map(entry => entry.shifts[0].after.verdict)
    == [:uncertain, :contradicted, :uncertain, :supported]
  expect setback_of(book.log, "crowd") is none
}

test "the log names the household that someone was moved to, and not a merged code for it" {
  var book = Book(small_contents())
  book.make(:merge_households("H3", "H2"))
  book.make(:correct_participant("A", Participant { household: "H3", age: :adult }))
  expect book.log[1].summary == "Corrected participant A: household H1 → H2"
}

type Pick = Int where 0 <= it < 3
type Typed = area(Pick) | household(Pick) | sheet(List<Pick>)

// B and H3 have been merged, and two of the areas are spelled otherwise in the book.
fn as_typed(typed: Typed) -> Change {
  areas: List<Text> = ["SOUTH", "south", "East"]
  homes: List<Code> = ["H2", "H3", "H4"]
  codes: List<Code> = ["A", "B", "NEW"]
  match typed {
    :area(pick) => :correct_household("H1", Household { area: areas[pick] })
    :household(pick) => :correct_participant("A", Participant { household: homes[pick] })
    :sheet(picks) =>
      :save_activity("clinic", activity("food", "Clinic", "2026-03-31", picks.map(it => codes[it])))
  }
}

test "a correction is logged as it was saved, however it was typed" (typed: Typed) {
  var book = Book(small_contents())
  book.make(:merge_participants("B", "A"))
  book.make(:merge_households("H3", "H2"))
  var plainly = copy book
  book.make(as_typed(typed))

  saved = book.contents.records
  plainly.make(match typed {
    :area(_) => :correct_household("H1", saved.households.entries["H1"])
    :household(_) => :correct_participant("A", saved.participants.entries["A"])
    :sheet(_) => :save_activity("clinic", saved.activities["clinic"])
  })

  expect book.log[2].summary == plainly.log[2].summary
}
