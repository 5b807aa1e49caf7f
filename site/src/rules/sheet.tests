import ./fixtures { activity, small_records }
import ./refusal { Refusal }
import ./sheet_entry { enter_sheet, unused_head_counts }

const header = "Date,Program,Activity,Participant,Household,Area,Age,Head count\n"

fn complaint(rows: Str) -> Text {
  _ = read_sheet(header + rows) catch bad { return bad.message }
  "none"
}

expect read_sheet(template).map(row => (row.participant.age, row.head_count))
  == [(:adult, 0), (none, 340)]

expect read_sheet("date;program;activity;participant\n2026-01-01;Food;Pantry;a")[0].code == "A"
expect [11, 12, 17, 18, 64, 65].map(band_for) == [:child, :youth, :youth, :adult, :adult, :older]

test "a bad row is named by its line" {
  expect complaint("") == "This file has no rows."
  expect complaint("3/4/26,Food,Pantry,A,,,,") == "Line 2: Write the date as 2026-03-04."
  expect complaint(",,,,,,,\n2026-03-04,,Pantry,A,,,,")
    == "Line 3: There's nothing under “program”."
  expect complaint("2026-03-04,Food,Pantry,,,,,").contains("a participant or a head count")
  expect complaint("2026-03-04,Food,Pantry,Ann Lee,,,,").contains("isn't a code")
  expect complaint("2026-03-04,Food,Pantry,A,,,old,").contains("Write an age")
  expect complaint("2026-03-04,Food,Pantry,,,,,-3").contains("whole number")
  expect complaint("2026-03-04,Food,Pantry,,,,,3\n2026-03-04,Food,Pantry,,,,,4")
    .contains("has a head count on line 2 too")
}

test "a sheet adds to the records, overwrites nothing, and can be entered twice" {
  rows = read_sheet(
    header + """
      2026-01-10,FOOD,winter pantry,D,H9,East,5,
      2026-01-10,Food,Winter pantry,E,H4,south,12-17,
      2026-07-04,Events,Fair,,,,,99
      2026-08-01,Sport,Match,B,,,,7
      2026-08-01,Sport,Match,A,,,,
      """
  )
  var records = small_records()
  records.merge_participants("B", "A")
  enter_sheet(edit records, rows, "first")

  expect records.activities["pantry-1"].attendees == Set.of(["A", "C", "D", "E"])
  expect records.participants.entries["D"] == Participant { household: "H3", age: :older }
  expect records.participants.entries["E"] == Participant { household: "H4", age: :youth }
  expect records.areas() == ["North", "South"] and not records.households.has("H9")
  expect records.activities["fair"].head_count == 10
  expect records.activities.value_at(5).turnout() == 8

  var again = copy records
  enter_sheet(edit again, rows, "second")
  expect again == records
}

test "a head count that isn't used is reported" {
  rows = read_sheet(
    header + """
      2026-07-04,EVENTS,fair,A,,,,99
      2026-07-04,Events,Fair,B,,,,
      2026-12-31,Events,Supper,,,,,6
      2026-03-31,Advice,Debt clinic,,,,,2
      2026-08-01,Sport,Match,,,,,7
      """
  )
  var records = small_records()
  enter_sheet(edit records, rows, "batch")
  expect unused_head_counts(records, rows) == 2
}

test "a household gets its area from a row that comes before its first member's" {
  rows = read_sheet(
    header + """
      2026-01-10,Food,Winter pantry,A,H4,East,,
      2026-01-10,Food,Winter pantry,E,H4,,,
      """
  )
  var records = small_records()
  enter_sheet(edit records, rows, "batch")
  expect records.households.find("H4")?.area == "East"
}

test "a row isn't put into one of two activities that have its name and date" {
  var records = small_records()
  records.put_activity(
    "evening",
    activity("food", "Winter pantry", "2026-01-10", [], head_count: 20),
  )
  rows = read_sheet(header + "2026-01-10,Food,Winter pantry,A,,,,")
  expect enter_sheet(edit records, rows, "batch") fails Refusal.two_activities("Winter pantry", _)
}

test "a cell that can't mean what it would be taken for stops the sheet" {
  expect complaint("2026-03-04,Food,Pantry,A,{each("-", "n/a")},,,") != "none"
  expect complaint("2026-03-04,Food,Pantry,A,,,2019,") != "none"
  expect complaint("2026-03-04,Food,Pantry,,H1,,,1") != "none"
}

type Heading = proper | misnamed
type Cell { heading: Heading, is_filled: Bool }

const optional_columns: List<(Text, Text, Text)> = [
  ("Participant", "code", "A"),
  ("Household", "family", "H1"),
  ("Area", "town", "North"),
  ("Age", "age band", "40"),
  (" Head count", "", "7"),
]

test "each cell that's filled in is read, or else the user is told" (cells: [Cell; 5]) {
  var headings = "date,program,activity", line = "2026-03-04,Food,Pantry", unread = List<Text>()
  for i, (proper, misnamed, value) in optional_columns {
    headings.add(",{if cells[i].heading == :proper { proper } else { misnamed }}")
    line.add(",{if cells[i].is_filled { value } else { "" }}")
    if cells[i].is_filled and cells[i].heading == :misnamed { unread.push(misnamed) }
  }

  text = "{headings}\n{line}"
  expect unread_columns(text) == unread

  // Only a participant can be counted in a household.
  given = cells.map(it => it.is_filled and it.heading == :proper)
  if not given[0] and (given[1] or not given[4]) {
    expect read_sheet(text) fails BadSheet { .. }
    return
  }

  row = read_sheet(text)[0]
  expect given == [
    row.code == "A",
    row.participant.household == "H1",
    row.area == "North",
    row.participant.age == :adult,
    row.head_count == 7,
  ]
}

test "an age is taken just if someone could be that old" (years: u16) {
  expect (complaint("2026-03-04,Food,Pantry,A,,,{years},") == "none") == (years <= 125)
}

test "a mark for “not known” is never taken for a code or an area" {
  mark = each("-", "--", ".", "/", "_", "n/a", "N/A", "None", "unknown")
  expect complaint("2026-03-04,Food,Pantry,{each("{mark},,", "A,{mark},", "A,H1,{mark}")},,")
    .contains("Leave the cell empty")
}
