import ./breakdown { break_down }
import ./change { Change }
import ./contents { Contents }
import ./fixtures { day, small_records }
import ./records { AgeBand }
import ./scope { Scope }

// There are few choices for each cell, so that rows often meet each other and the small records.
type Pick = Int where 0 <= it < 4
type Session = Int where 0 <= it < 5

type Cells {
  session: Session,
  code: Pick,
  home: Pick?,
  area: Pick?,
  age: AgeBand?,
  has_heads: Bool,
}

const sessions: List<(Text, Text, Text)> = [
  ("FOOD", "winter pantry", "2026-01-10"),
  ("Food", "Winter pantry", "2026-01-11"),
  ("Sport", "Winter pantry", "2026-01-11"),
  ("Sport", "Match", "2026-01-11"),
  ("Events", "Fair", "2026-07-04"),
]

const codes: List<Code> = ["A", "B", "E", "NEW"]
const homes: List<Code> = ["H1", "H3", "H4", "H5"]
const areas: List<Text> = ["north", "South", "East", "EAST"]

fn row_of(cells: Cells) -> SheetRow {
  (program, title, date) = sessions[cells.session]
  SheetRow {
    date: day(date),
    program,
    title,
    code: codes[cells.code],
    participant: Participant { household: cells.home.map(it => homes[it]), age: cells.age },
    area: cells.area.map(it => areas[it]),
    head_count: if cells.has_heads { 20 + cells.session } else { 0 },
  }
}

fn merged_records() -> Records {
  var records = small_records()
  records.merge_participants("B", "A")
  records.merge_households("H3", "H2")
  records
}

// A line for each sign-in, and for each head count that isn't blank.
fn attendance(records: Records) -> List<Text> {
  var lines = List<Text>()
  for _, activity in records.activities {
    name = "{records.programs[activity.program]} {activity.title} {activity.date}".lower_ascii()
    for code in activity.attendees { lines.push("{name}: {code}") }
    if not activity.is_head_count_blank { lines.push("{name}: {activity.head_count} heads") }
  }

  lines.sorted()
}

test "each row goes to its own activity, and nothing else is entered" (sheet: List<Cells>) {
  var records = merged_records(), expected = Set.of(attendance(records))
  for cells in sheet {
    (program, title, date) = sessions[cells.session]
    name = "{program} {title} {date}".lower_ascii()
    code = codes[cells.code]
    expected.add("{name}: {if code == "B" { "A" } else { code }}")

    // The first and last sessions are in the records already, with head counts.
    if cells.has_heads and cells.session is 1..=3 {
      expected.add("{name}: {20 + cells.session} heads")
    }
  }

  enter_sheet(edit records, sheet.map(row_of), "batch")
  expect attendance(records) == expected.into_list().sorted()
}

test "a blank detail is filled from the first row that has it" (sheet: List<Cells>) {
  rows = sheet.map(row_of)
  var records = merged_records()
  enter_sheet(edit records, rows, "batch")

  theirs = rows.filter(row => row.code == "E").map(row => row.participant)
  home = theirs.filter_map(it => it.household).first()
  expect records.participants.entries["E"] == Participant {
    household: if home == "H3" { "H2" } else { home },
    age: theirs.filter_map(it => it.age).first(),
  }

  area = rows.filter(row => row.participant.household == "H4").filter_map(row => row.area).first()
  if records.households.find("H4") is some(added) {
    expect added.area?.lower_ascii() == area?.lower_ascii()
  }
}

test "entering a sheet again changes nothing" (sheet: List<Cells>) {
  var records = merged_records()
  enter_sheet(edit records, sheet.map(row_of), "first")
  var again = copy records
  enter_sheet(edit again, sheet.map(row_of), "second")
  expect again == records
}

test "a batch that's used twice can't rename the program that it added" {
  match_day =
    row_of(Cells { session: 2, code: 0, home: none, area: none, age: none, has_heads: false })
  var records = small_records()
  enter_sheet(edit records, [match_day], "batch")
  expect enter_sheet(
    edit records,
    [SheetRow { ..match_day, program: "Chess" }],
    "batch",
  ) fails Refusal.already_imported
}

type Correction =
  | remove_activity
  | retitle
  | redate
  | move_to_advice
  | rename_program
  | remove_sign_in
  | remove_participant
  | clear_details
  | clear_area
  | merge_into_c

// `at` chooses among the records that the correction could be made to.
fn change_for(correction: Correction, at: u8, records: Records) -> Change? {
  id = try pick(records.activities.keys(), at)
  was = records.activities[id]
  code = try pick(records.participants.entries.keys(), at)
  match correction {
    :remove_activity => :remove_activity(id)
    :retitle => :save_activity(id, Activity { ..was, title: "Title {at}" })
    :redate => :save_activity(id, Activity { ..was, date: try was.date.plus_days(-100) })
    :move_to_advice => :save_activity(id, Activity { ..was, program: "advice" })
    :rename_program => :save_program(was.program, "Program {at}")
    :remove_sign_in => {
      struck = try pick(was.attendees.keys(), at)
      :save_activity(id, Activity { ..was, attendees: was.attendees.filter(it => it != struck) })
    }
    :remove_participant => :remove_participant(code)
    :clear_details => :correct_participant(code, Participant {})
    :clear_area => :correct_household(try pick(records.households.entries.keys(), at), Household {})
    :merge_into_c => :merge_participants(code, "C")
  }
}

fn pick<T: Copy + Owned>(items: [T], at: u8) -> T? {
  if items.is_empty() { none } else { items[at % items.size] }
}

fn corrected(take contents: Contents, corrections: [(Correction, u8)]) -> Contents {
  for (correction, at) in corrections {
    change = change_for(correction, at, contents.records) else continue
    contents = change.applied_to(contents) catch _ { continue }  // Its form would refuse it too.
  }

  contents
}

fn imported(contents: Contents, sheet: [Cells], batch: Id) -> Contents {
  Change.import_sheet("Sheet", sheet.map(row_of), batch, :pass_over).applied_to(contents)
}

test "no correction is undone by importing a sheet again" (
  sheet: List<Cells>,
  corrections: List<(Correction, u8)>,
) {
  contents = corrected(imported(Contents(merged_records()), sheet, "first"), corrections)
  expect imported(contents, sheet, "second") == contents
}

test "nor is one undone by a new row in that sheet" (
  sheet: List<Cells>,
  corrections: List<(Correction, u8)>,
) {
  contents = corrected(imported(Contents(merged_records()), sheet, "first"), corrections)
  late = SheetRow {
    ..row_of(Cells { session: 3, code: 0, home: none, area: none, age: none, has_heads: false }),
    title: "Replay",
    code: "LATE",
  }

  whole = Change.import_sheet("Sheet", sheet.map(row_of) + [late], "second", :pass_over)
    .applied_to(contents).records
  alone = Change.import_sheet("Sheet", [late], "second", :pass_over).applied_to(contents).records
  expect whole == alone
}

test "a sheet that has grown gives just what importing it whole would have" (
  start: List<Cells>,
  more: List<Cells>,
) {
  before = Contents(merged_records())
  in_two = imported(imported(before, start, "first"), start + more, "second").records
  in_one = imported(before, start + more, "first").records
  expect attendance(in_two) == attendance(in_one)
  expect in_two.participants == in_one.participants
  expect in_two.households.entries
      .map((code, it) => "{code} {it.area?.lower_ascii() else ""}")
      .sorted()
    == in_one.households.entries
      .map((code, it) => "{code} {it.area?.lower_ascii() else ""}")
      .sorted()
}

test "a sheet is refused just when one of its rows could be for two activities" (
  sheet: List<Cells>,
  twins: List<Session>,
) {
  var records = merged_records()
  records.put_program("sport", "Sport")
  for i, session in twins.first_items(4) {
    (program, title, date) = sessions[session]
    records.put_activity("twin-{i}", Activity {
      program: program.lower_ascii(),
      title,
      date: day(date),
    })
  }

  // The first and last sessions are in the records already.
  is_unclear = sheet.any(
    cells => twins.first_items(4).count(it => it == cells.session)
      >= if cells.session is 0 | 4 { 1 } else { 2 }
  )
  if is_unclear {
    expect enter_sheet(edit records, sheet.map(row_of), "batch") fails Refusal.two_activities(_, _)
  } else {
    expect enter_sheet(edit records, sheet.map(row_of), "batch") succeeds
  }
}

table Gap | text: Str {
  single  | " "
  double  | "  "
  tab     | "\t"
  hard    | "\u{a0}"
  mixed   | " \u{202f}\u{200b} "
}

// Each name gets a second word. H1's and H2's areas are saved as they're spaced, as they once were.
fn spaced_book(
  gaps: [Gap; 2],
  sheets: [[(Cells, Gap)]],
  corrections: [(Correction, u8)],
) -> Records {
  var records = merged_records()
  records.put_household("H1", Household { area: "North{gaps[0].text}Side" })
  records.put_household("H2", Household { area: "North{gaps[1].text}Side" })
  var contents = Contents(records)
  for i, sheet in sheets {
    rows = sheet.map(((cells, gap)) => {
      row = row_of(cells)
      SheetRow {
        ..row,
        program: "{row.program}{gap.text}Club",
        title: row.title.replace(" ", gap.text),
        area: row.area.map(it => "{it}{gap.text}Side"),
      }
    })

    change = Change.import_sheet("Sheet", rows, "{i}", :pass_over)
    contents = change.applied_to(contents) catch _ { continue }  // Its form would refuse it too.
    if i == 0 { contents = corrected(contents, corrections) }
  }

  contents.records
}

// All that's counted, with no spaces in it.
fn counts_in(records: Records) -> List<Text> {
  groups = break_down(records, Scope {}, :area) + break_down(records, Scope {}, :program)
  lines = attendance(records) + groups.map(it => "{it.label}: {it.range.label()}")
  lines
    .map(
      line => line
        .replace(Gap.mixed.text, "")
        .replace(Gap.hard.text, "")
        .replace("\t", "")
        .replace(" ", "")
    )
    .sorted()
}

test "how names are spaced makes no difference to what's counted" (
  gaps: [Gap; 2],
  first: List<(Cells, Gap)>,
  corrections: List<(Correction, u8)>,
  second: List<(Cells, Gap)>,
) {
  (plain_first, plain_second) =
    (first.map(it => (it.0, Gap.single)), second.map(it => (it.0, Gap.single)))
  expect counts_in(spaced_book(gaps, [first, second], corrections))
    == counts_in(spaced_book([:single, :single], [plain_first, plain_second], corrections))
}
