// A year at a made-up charity, for a first visit. Its headline claim is true by one household, and
// one household has been registered twice.
import random
import time { Date }
import ./contents { Contents, SavedView, Statement }
import ./records { Activity, AgeBand, HeadCount, Household, Id, Participant, Records }
import ./register { Code }
import ./scope { Scope }
import ./verdict { Assertion, Figure, Wording }

const household_count = 501

pub const title = "Harborside Family Trust, 2026"
pub const duplicate_household: Code = "H-417"
pub const original_household: Code = "H-093"

// A program's members are some percent of those who are of its ages.
table Program | title: Str      | session: Str      | percent: Int | ages: [AgeBand] {
  pantry      | "Food Pantry"   | "Pantry day"      | 62           | [:adult, :older]
  advice      | "Money Advice"  | "Advice clinic"   | 34           | [:adult, :older]
  homework    | "Homework Club" | "Study afternoon" | 70           | [:child, :youth]
  lunch       | "Friday Lunch"  | "Shared lunch"    | 18           | [:child, :adult, :older]
}

pub fn contents() -> Contents {
  build() catch _ { panic("the sample keeps the book's rules") }
}

fn build() -> Contents {
  var rng = random.new(2026), records = Records()
  add_households(edit records, edit rng)
  for program in Program.all { add_sessions(edit records, edit rng, program) }
  add_events(edit records)

  var contents = Contents(records)
  add_views(edit contents)
  add_statements(edit contents)
  contents
}

table area_of(number: Int) -> Str {
  1..=3           => "Gull Island"
  4..=60          => "Saltmarsh"
  61..=230 or 417 => "Old Town"
  231..=380       => "The Docks"
  else            => "Northfield"
}

fn add_households(edit records: Records, edit rng: random.Rng) {
  for number in 1..=household_count {
    household: Code = "H-{number.zero_pad(3)}"
    records.put_household(household, Household { area: area_of(number) })

    var ages: List<AgeBand> = [if rng.below(5) == 0 { :older } else { :adult }]
    if ages[0] == :adult and rng.below(3) == 0 { ages.push(:child) }
    if ages[0] == :adult and rng.below(5) == 0 { ages.push(:youth) }
    for age in ages {
      code: Code = "P-{(records.participants.entries.size + 1).zero_pad(3)}"
      records.put_participant(code, Participant { household, age })
    }
  }
}

fn add_sessions(edit records: Records, edit rng: random.Rng, program: Program) {
  var sessions = List.filled_by(12, month => Activity {
    program: program.name,
    title: program.session,
    date: date(month + 1, 4 + 6 * Int(program)),
    is_head_count_blank: true,
  })

  for code, participant in records.participants.entries {
    if not program.ages.any(age => participant.age == age) { continue }

    // The last program takes anyone who's left, so that every household has been helped.
    is_left = program == :lunch and not records.activities.any((_, it) => it.attendees.has(code))
    if is_left or rng.below(100) < program.percent {
      for _ in 0..=rng.below(3) { sessions[rng.below(12)].attendees.add(code) }
    }
  }

  records.put_program(program.name, program.title)
  for i, session in sessions { records.put_activity("{program.name}-{i}", session) }
}

fn add_events(edit records: Records) {
  events: List<(Text, Date, HeadCount)> = [
    ("Spring beach clean", date(4, 18), 85),
    ("Summer fair", date(7, 11), 340),
    ("Harvest supper", date(9, 26), 120),
    ("Lantern walk", date(12, 12), 210),
  ]
  records.put_program("events", "Community Events")
  for i, (name, day, head_count) in events {
    records.put_activity("event-{i}", Activity {
      program: "events",
      title: name,
      date: day,
      head_count,
    })
  }
}

fn add_views(edit contents: Contents) {
  year = Scope { from: date(1, 1), to: date(12, 31) }
  support: List<Id> = Program.all.map(program => Text(program.name))
  families = Scope { ..year, unit: :households, programs: support }
  children = Scope { ..year, programs: support, ages: [:child, :youth] }
  views: List<(Id, Text, Scope)> = [
    ("families", "Families helped", families),
    ("everyone", "Everyone we met", year),
    ("events", "Event visitors", Scope { ..year, programs: ["events"] }),
    ("homework", "Homework Club members", Scope { ..year, programs: ["homework"] }),
    ("hardship", "Food or money help", Scope { ..year, programs: ["pantry", "advice"] }),
    ("older", "Older neighbors", Scope { ..year, programs: support, ages: [:older] }),
    ("newcomers", "New families since July", Scope { ..families, from: date(7, 1), newness: :new }),
    ("regulars", "Children who came often", Scope { ..children, min_visits: 3 }),
    ("back", "Families who came back", Scope { ..families, min_visits: 2 }),
    ("children", "Children helped", children),
  ]
  for (id, name, scope) in views { contents.put_view(id, SavedView { name, scope }) }
}

fn add_statements(edit contents: Contents) {
  statements: List<(Id, Wording, Figure, Text)> = [
    ("families", :more_than, 500, "This year we helped over five hundred families."),
    ("everyone", :at_least, 1000, "At least 1,000 people took part in something that we ran."),
    ("hardship", :more_than, 450, "More than 450 people came to us for food or money advice."),
    ("homework", :about, 150, "About 150 children found a quiet desk at Homework Club."),
    ("events", :at_least, 300, "Our community events drew at least 300 people."),
    ("newcomers", :about, 80, "From July onward, about 80 families came for the first time."),
    ("regulars", :more_than, 50, "More than 50 children came at least three times."),
    ("back", :more_than, 80, "Over 80 per cent of families came back."),
  ]
  for i, (id, wording, figure, sentence) in statements {
    source = "Annual report, page {2 + i}"
    assertion = Assertion { wording, figure, is_share: id == "back" }
    contents.put_statement(id, Statement { sentence, source, view_id: id, assertion })
  }

  contents.put_statement("regular-share", Statement {
    sentence: "Over 25% of children came at least three times.",
    source: "Annual report, page 10",
    view_id: "regulars",
    assertion: Assertion { wording: :more_than, figure: 25, is_share: true },
    out_of: "children",
  })
}

fn date(month: Int, day: Int) -> Date {
  Date.of(2026, month, day) else panic("the sample's dates are valid")
}
