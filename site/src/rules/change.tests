import ./limits { tally }
import ./fixtures { activity, small_contents }
import ./records { Records }
import ./register { read_code }
import ./scope { Scope, Unit }
import ./sheet { read_sheet }
import ./summary { summarize }

fn records_after(changes: [Change]) -> Records {
  var contents = small_contents()
  for change in changes { contents = change.applied_to(contents) }
  contents.records
}

test "adding a code that's in use doesn't overwrite its record" {
  expect records_after([:add_household("H1", Household {})]) fails Refusal.code_taken("H1")
  expect records_after([:add_participant("A", Participant {})]) fails Refusal.code_taken("A")
}

test "a sign-in sheet registers its new codes, and doesn't bring back a duplicate" {
  sheet = activity("food", "Pantry", "2026-05-01", ["B", "A", "NEW"])
  records = records_after([:merge_participants("B", "A"), :save_activity("new", sheet)])
  expect records.activities["new"].attendees == Set.of(["A", "NEW"])
  expect records.participants.has("NEW") and not records.participants.has("B")
}

test "a participant can name a new household, or one that has been merged" {
  records = records_after([
    :merge_households("H3", "H2"),
    :add_participant("G", Participant { household: "H3" }),
    :add_participant("H", Participant { household: "H4" }),
  ])
  expect records.participants.entries["G"].household == "H2"
  expect records.households.entries.keys().sorted() == ["H1", "H2", "H4"]
}

test "an area has one spelling, which its only household can correct" {
  added = records_after([:add_household("H4", Household { area: "SOUTH" })])
  expect added.areas() == ["North", "South"]
  respelled = records_after([:correct_household("H1", Household { area: "NORTH" })])
  expect respelled.areas() == ["NORTH", "South"]
}

fn summary_of(change: Change) -> Text {
  summarize(change, small_contents(), change.applied_to(small_contents()))
}

test "a summary says what each corrected value was" {
  moved = Change.correct_participant("A", Participant { age: :adult })
  expect summary_of(moved) == "Corrected participant A: household H1 → not recorded"

  supper = activity("events", "Supper", "2026-12-31", ["A"], head_count: 4)
  expect summary_of(:save_activity("supper", supper))
    == "Corrected “Supper” of 2026-12-31: head count 6 → 4; added A; removed E"
}

type Slot = Int where 0 <= it < 3
type Step = add(Slot) | sign_in(Slot) | merge(duplicate: Slot, kept: Slot) | remove(Slot)

fn code_at(slot: Slot) -> Code { "X-00{slot + 1}" }

// To count a household, each gets a member of its own.
fn sign_ins(unit: Unit, slots: [Slot], batch: Id) -> Change {
  rows = slots.map(slot => match unit {
    :people => "2026-05-01,Food,{batch},{code_at(slot)},"
    :households => "2026-05-01,Food,{batch},{batch}-{slot},{code_at(slot)}"
  })

  sheet = read_sheet("date,program,activity,participant,household\n{rows.join("\n")}")
  :import_sheet("Sheet", sheet, batch, :pass_over)
}

fn change_for(step: Step, unit: Unit, batch: Id) -> Change {
  match (step, unit) {
    (:add(slot), :people) => :add_participant(code_at(slot), Participant {})
    (:add(slot), :households) => :add_household(code_at(slot), Household {})
    (:sign_in(slot), _) => sign_ins(unit, [slot], batch)
    (:merge(duplicate, kept), :people) => :merge_participants(code_at(duplicate), code_at(kept))
    (:merge(duplicate, kept), :households) => :merge_households(code_at(duplicate), code_at(kept))
    (:remove(slot), :people) => :remove_participant(code_at(slot))
    (:remove(slot), :households) => :remove_household(code_at(slot))
  }
}

test "codes that were merged count once, under the kept code, whatever comes after" (
  steps: List<Step>,
  unit: Unit,
) {
  var contents = Contents(), kept_as: List<Slot> = [0, 1, 2]
  for i, step in [Step.add(0), :add(1), :add(2)].list() + steps {
    change = change_for(step, unit, "S{i}")
    contents = change.applied_to(contents) catch _ { continue }  // Its form would refuse it too.
    if step is :merge(duplicate, kept) {
      kept_as = kept_as.map(it => if it == duplicate { kept } else { it })
    }
  }

  records = sign_ins(unit, [0, 1, 2], "LAST").applied_to(contents).records
  codes = if unit == :people { records.participants.codes() } else { records.households.codes() }
  expect Set.of(codes) == Set.of(kept_as.map(it => Text(code_at(it))))
  expect tally(records, Scope { unit }).range.label() == "{Set.of(kept_as).size}"
}

test "a code that has ever been in the register isn't suggested" (steps: List<Step>, unit: Unit) {
  var contents = Contents(), used = Set<Text>()
  for i, step in steps {
    contents = change_for(step, unit, "S{i}").applied_to(contents) catch _ { continue }
    (people, homes) = (contents.records.participants, contents.records.households)
    used.extend(if unit == :people { people.codes() } else { homes.codes() })
    expect not used.has(if unit == :people { people.next_code("X") } else { homes.next_code("X") })
  }
}

table Word   | letters: Str  | is_mark: Bool {
  nothing    | ""            | true
  na         | "NA"          | true
  null       | "NULL"        | true
  no_value   | "NONE"        | true
  unknown    | "UNKNOWN"     | true
  not_known  | "NOTKNOWN"    | true
  unrecorded | "NOTRECORDED" | true
  numbered   | "NA1"         | false
  town       | "NANTWICH"    | false
  accented   | "NÀ"          | false
  foreign    | "東京"        | false
}

table Filler | text: Str {
  slash      | "/"
  dot        | "."
  dash       | "-"
  line       | "_"
  hash       | "#"
  space      | " "
  hard_space | "\u{a0}"
  long_dash  | "—"
  bracket    | "<"
}

type Place = Int where 0 <= it < 12

// Something is always put after the word, so that no cell is empty.
fn dressed(word: Word, fillers: [(Place, Filler)], is_lower: Bool) -> Text {
  var text = "", place = 0
  for letter in word.letters.chars {
    for (at, filler) in fillers.first_items(4) {
      if at == place { text.add(filler.text) }
    }

    text.push_char(letter)
    place += 1
  }

  if is_lower { "{text.lower_ascii()}." } else { "{text}." }
}

// These are all the ways for a code or an area to get into the book.
fn ways_in(text: Str) -> List<Change?> {
  var changes: List<Change?> = [
    Change.add_household("H9", Household { area: text }),
    Change.correct_household("H1", Household { area: text }),
    sheet_with("P1,H9,{text}"),
  ]

  code = read_code(text) else return changes
  changes + [
    Change.add_household(code, Household {}),
    Change.add_participant(code, Participant {}),
    Change.add_participant("P1", Participant { household: code }),
    Change.correct_participant("A", Participant { household: code }),
    Change.save_activity("fair", activity("events", "Fair", "2026-07-04", ["A", code])),
    sheet_with("{text},,"),
    sheet_with("P1,{text},"),
  ]
}

fn sheet_with(cells: Str) -> Change? {
  text = "date,program,activity,participant,household,area\n2026-05-01,Food,Pantry,{cells}"
  :import_sheet("Sheet", read_sheet(text) catch _ { return none }, "batch", :pass_over)
}

fn is_taken(change: Change?) -> Bool {
  _ = (change else return false).applied_to(small_contents()) catch _ { return false }
  true
}

test "no way in takes a mark for “not known”, however it's written, and each takes anything else" (
  word: Word,
  fillers: List<(Place, Filler)>,
  is_lower: Bool,
) {
  for change in ways_in(dressed(word, fillers, is_lower)) {
    expect is_taken(change) != word.is_mark
  }
}
