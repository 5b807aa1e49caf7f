// Reads attendance from a spreadsheet, which has a row for each sign-in or head count.
import csv
import time { Date }
import ./head_counts { HeadCounts }
import ./marks { is_mark }
import ./records { AgeBand, HeadCount, Participant, read_head_count }
import ./register { Code, code_rule, read_code }
import ./text { filled, name_key }

pub const template = """
  date,program,activity,participant,household,area,age,head count
  2026-03-04,Food Pantry,Pantry day,P-001,H-001,Old Town,34,
  2026-07-11,Community Events,Summer fair,,,,,340
  """

// A larger number is likely to be a year of birth.
const max_age = 125

pub data SheetRow {
  date: Date,
  program: Text,
  title: Text,
  code: Code?,
  participant: Participant,
  area: Text?,
  head_count: HeadCount,
  line: Int = 0,
}

// A sheet names an activity by its program, date and title, however those are capitalized or
// spaced.
pub type Session = (Text, Date, Text)

pub fn SheetRow.session(self) -> Session { (name_key(@program), @date, name_key(@title)) }

// An area is that of the participant's household, so it needs both.
pub fn SheetRow.home_and_area(self) -> (Code, Text)? {
  if @code is none { return none }
  (try @participant.household, try @area)
}

pub data BadSheet { message: Text }

// One bad row fails the whole sheet, since skipping it would leave a total quietly short.
pub fn read_sheet(text: Str) -> List<SheetRow> fails BadSheet {
  read_rows(text) catch csv.ParseError(error) {
    fail BadSheet { message: "This isn't a CSV file that can be read: {error}" }
  }
}

// Returns the headings that aren't the template's, and have something under them. They may be
// notes, or they may be misspelled and hold part of a count.
pub fn unread_columns(text: Str) -> List<Text> {
  known = template.lines()[0].split(',').list()
  var reader = reader_for(text), unread = Set<Text>()
  while reader.next() {
    for i, name in reader.names {
      if not known.has(name) and not reader.row[i].is_blank() { unread.add(name) }
    }
  }

  unread.into_list()
}

fn reader_for(text: Str) -> csv.Reader {
  var reader = csv.named_reader(text, csv.guess_separator(text))
  reader.rename_columns(name => name.trim().lower_ascii())
  reader
}

fn read_rows(text: Str) -> List<SheetRow> {
  var reader = reader_for(text)
  var rows = List<SheetRow>(), head_counts = HeadCounts<Session>()
  while reader.next() {
    if reader.row.all(it => it.is_blank()) { continue }
    row = read_row(reader)
    if row.head_count > 0 {
      head_counts.add(row.session(), row.line) catch refusal {
        fail BadSheet { message: refusal.message() }
      }
    }

    rows.push(row)
  }

  if rows.is_empty() { fail BadSheet { message: "This file has no rows." } }
  rows
}

fn read_row(reader: csv.Reader) -> SheetRow {
  date =
    Date.parse(required(reader, "date")) else fail problem(reader, "Write the date as 2026-03-04.")
  code = code_in(reader, "participant")
  heads = cell(reader, "head count")
  if code is none and heads is none {
    fail problem(reader, "It needs a participant or a head count.")
  }

  household = code_in(reader, "household")
  if code is none and household is not none {
    fail problem(reader, "A household is counted by its members, so it needs a participant.")
  }

  SheetRow {
    date,
    program: required(reader, "program"),
    title: required(reader, "activity"),
    code,
    participant: Participant { household, age: age_in(reader) },
    area: detail_in(reader, "area"),
    head_count: read_head_count(heads else "")
      else fail problem(reader, "A head count is a whole number, up to a million."),
    line: reader.line,
  }
}

fn problem(reader: csv.Reader, why: Str) -> BadSheet {
  BadSheet { message: "Line {reader.line}: {why}" }
}

fn cell(reader: csv.Reader, column: Str) -> Text? { filled(try reader.get(column)) }

fn required(reader: csv.Reader, column: Str) -> Text {
  cell(reader, column) else fail problem(reader, "There's nothing under “{column}”.")
}

fn detail_in(reader: csv.Reader, column: Str) -> Text? {
  typed = try cell(reader, column)
  if is_mark(typed) {
    fail problem(
      reader,
      "There's “{typed}” under “{column}”. Leave the cell empty if it isn't known.",
    )
  }

  typed
}

fn code_in(reader: csv.Reader, column: Str) -> Code? {
  typed = try detail_in(reader, column)
  read_code(typed) else fail problem(reader, "“{typed}” isn't a code. {code_rule}")
}

fn age_in(reader: csv.Reader) -> AgeBand? {
  typed = try cell(reader, "age")
  if typed.parse_digits(10) is some(years) and years <= max_age { return band_for(years) }
  AgeBand.all.first_where(band => band.label == typed.replace("-", "–"))
    else fail problem(reader, "Write an age in years, or as 0-11, 12-17, 18-64 or 65+.")
}

table band_for(years: Int) -> AgeBand {
  0..=11  => :child
  12..=17 => :youth
  18..=64 => :adult
  else    => :older
}
