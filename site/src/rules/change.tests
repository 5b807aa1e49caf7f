import ./limits { tally }
import ./fixtures { activity, small_contents }
import ./records { Records }
import ./scope { Scope, Unit }
import ./sheet { read_sheet }
import ./summary { summarize }

fn records_after(changes: [Change]) -> Records {
  var contents = small_contents()
  for change in changes { contents = change.applied_to(contents) }
  contents.records
}

test "adding a code that's in use doesn't overwrite its record" {
  expect records_after([:add_household("H1", Household {})]) fails Refusal.code_taken("H1")
  expect records_after([:add_participant("A", Participant {})]) fails Refusal.code_taken("A")
}

test "a sign-in sheet registers its new codes, and doesn't bring back a duplicate" {
  sheet = activity("food", "Pantry", "2026-05-01", ["B", "A", "NEW"])
  records = records_after([:merge_participants("B", "A"), :save_activity("new", sheet)])
  expect records.activities["new"].attendees == Set.of(["A", "NEW"])
  expect records.participants.has("NEW") and not records.participants.has("B")
}

test "a participant can name a new household, or one that has been merged" {
  records = records_after([
    :merge_households("H3", "H2"),
    :add_participant("G", Participant { household: "H3" }),
    :add_participant("H", Participant { household: "H4" }),
  ])
  expect records.participants.entries["G"].household == "H2"
  expect records.households.entries.keys().sorted() == ["H1", "H2", "H4"]
}

test "an area has one spelling, which its only household can correct" {
  added = records_after([:add_household("H4", Household { area: "SOUTH" })])
  expect added.areas() == ["North", "South"]
  respelled = records_after([:correct_household("H1", Household { area: "NORTH" })])
  expect respelled.areas() == ["NORTH", "South"]
}

fn summary_of(change: Change) -> Text {
  summarize(change, small_contents(), change.applied_to(small_contents()))
}

test "a summary says what each corrected value was" {
  moved = Change.correct_participant("A", Participant { age: :adult })
  expect summary_of(moved) == "Corrected participant A: household H1 → not recorded"

  supper = activity("events", "Supper", "2026-12-31", ["A"], head_count: 4)
  expect summary_of(:save_activity("supper", supper))
    == "Corrected “Supper” of 2026-12-31: head count 6 → 4; added A; removed E"
}

type Slot = Int where 0 <= it < 3
type Step = add(Slot) | sign_in(Slot) | merge(duplicate: Slot, kept: Slot) | remove(Slot)

fn code_at(slot: Slot) -> Code { "X-00{slot + 1}" }

// To count a household, each gets a member of its own.
fn sign_ins(unit: Unit, slots: [Slot], batch: Id) -> Change {
  rows = slots.map(slot => match unit {
    :people => "2026-05-01,Food,{batch},{code_at(slot)},"
    :households => "2026-05-01,Food,{batch},{batch}-{slot},{code_at(slot)}"
  })

  sheet = read_sheet("date,program,activity,participant,household\n{rows.join("\n")}")
  :import_sheet("Sheet", sheet, batch, false)
}

fn change_for(step: Step, unit: Unit, batch: Id) -> Change {
  match (step, unit) {
    (:add(slot), :people) => :add_participant(code_at(slot), Participant {})
    (:add(slot), :households) => :add_household(code_at(slot), Household {})
    (:sign_in(slot), _) => sign_ins(unit, [slot], batch)
    (:merge(duplicate, kept), :people) => :merge_participants(code_at(duplicate), code_at(kept))
    (:merge(duplicate, kept), :households) => :merge_households(code_at(duplicate), code_at(kept))
    (:remove(slot), :people) => :remove_participant(code_at(slot))
    (:remove(slot), :households) => :remove_household(code_at(slot))
  }
}

test "codes that were merged count once, under the kept code, whatever comes after" (
  steps: List<Step>,
  unit: Unit,
) {
  var contents = Contents(), kept_as: List<Slot> = [0, 1, 2]
  for i, step in [Step.add(0), :add(1), :add(2)].list() + steps {
    change = change_for(step, unit, "S{i}")
    contents = change.applied_to(contents) catch _ { continue }  // Its form would refuse it too.
    if step is :merge(duplicate, kept) {
      kept_as = kept_as.map(it => if it == duplicate { kept } else { it })
    }
  }

  records = sign_ins(unit, [0, 1, 2], "LAST").applied_to(contents).records
  codes = if unit == :people { records.participants.codes() } else { records.households.codes() }
  expect Set.of(codes) == Set.of(kept_as.map(it => Text(code_at(it))))
  expect tally(records, Scope { unit }).range.label() == "{Set.of(kept_as).size}"
}

test "a code that has ever been in the register isn't suggested" (steps: List<Step>, unit: Unit) {
  var contents = Contents(), used = Set<Text>()
  for i, step in steps {
    contents = change_for(step, unit, "S{i}").applied_to(contents) catch _ { continue }
    (people, homes) = (contents.records.participants, contents.records.households)
    used.extend(if unit == :people { people.codes() } else { homes.codes() })
    expect not used.has(if unit == :people { people.next_code("X") } else { homes.next_code("X") })
  }
}
