// A register that's small enough to count by hand.
import time { Date }
import ./contents { Contents, SavedView, Statement }
import ./records { Activity, HeadCount, Household, Id, Participant, Records }
import ./register { Code }
import ./scope { Scope, Unit }
import ./verdict { Assertion, Figure, Wording }

pub fn day(text: Str) -> Date { Date.parse(text) else panic("a test's date is valid") }

pub fn activity(
  program: Id,
  title: Str,
  date: Str,
  codes: [Code],
  head_count: HeadCount = 0,
) -> Activity {
  Activity { program, title, date: day(date), attendees: Set.of(codes), head_count }
}

// A and B share a household. E has no details, and F never came.
pub fn small_records() -> Records {
  var records = Records()
  records.put_household("H1", Household { area: "North" })
  records.put_household("H2", Household { area: "South" })
  records.put_household("H3", Household { area: "South" })
  records.put_participant("A", Participant { household: "H1", age: :adult })
  records.put_participant("B", Participant { household: "H1", age: :child })
  records.put_participant("C", Participant { household: "H2", age: :adult })
  records.put_participant("D", Participant { household: "H3", age: :older })
  records.put_participant("E", Participant {})
  records.put_participant("F", Participant { household: "H3", age: :child })
  records.put_program("food", "Food")
  records.put_program("advice", "Advice")
  records.put_program("events", "Events")
  records.put_activity("pantry-1", activity("food", "Winter pantry", "2026-01-10", ["A", "B", "C"]))
  records.put_activity("pantry-2", activity("food", "Spring pantry", "2026-04-01", ["A", "C"]))
  records.put_activity("clinic", activity("advice", "Debt clinic", "2026-03-31", ["A", "D"]))
  records.put_activity("fair", activity("events", "Fair", "2026-07-04", [], head_count: 10))
  records.put_activity("supper", activity("events", "Supper", "2026-12-31", ["E"], head_count: 6))
  records
}

pub const support = Scope { programs: ["food", "advice"] }

pub fn statement(sentence: Str, view_id: Id, wording: Wording, figure: Figure) -> Statement {
  Statement { sentence, view_id, assertion: Assertion { wording, figure } }
}

// "Families helped" counts 3 households, and "Everyone" counts 10 to 21 people.
pub fn small_contents() -> Contents {
  var contents = Contents(small_records())
  helped = Scope { unit: :households, programs: ["food", "advice"] }
  contents.put_view("helped", SavedView { name: "Families helped", scope: helped })
  contents.put_view("everyone", SavedView { name: "Everyone", scope: Scope {} })
  contents.put_statement(
    "families",
    statement("We helped over two families.", "helped", :more_than, 2),
  )
  contents.put_statement(
    "crowd",
    statement("We met at least 15 people.", "everyone", :at_least, 15),
  )
  contents
}

// Adds a view and a claim on it, both with the id "extra".
pub fn contents_with(scope: Scope, sentence: Str, assertion: Assertion) -> Contents {
  var contents = small_contents()
  contents.put_view("extra", SavedView { name: "Extra", scope })
  contents.put_statement("extra", Statement { sentence, view_id: "extra", assertion })
  contents
}

pub fn new_families(from: Str, sentence: Str, figure: Figure) -> Contents {
  scope = Scope { ..support, unit: :households, from: day(from), newness: :new }
  contents_with(scope, sentence, Assertion { wording: :exactly, figure })
}

pub fn percent(wording: Wording, figure: Figure) -> Assertion {
  Assertion { wording, figure, is_share: true }
}

// Adds the claim "extra", as a share of the view "extra" out of the view "whole".
pub fn share_between(part: Scope, whole: Scope, sentence: Str, assertion: Assertion) -> Contents {
  var contents = contents_with(part, sentence, assertion)
  contents.put_view("whole", SavedView { name: "Whole", scope: whole })
  contents.put_statement("extra", Statement { ..contents.statements["extra"], out_of: "whole" })
  contents
}

// Those of a view who made at least 2 visits, out of that view.
pub fn came_back(whole: Scope, sentence: Str, assertion: Assertion) -> Contents {
  share_between(Scope { ..whole, min_visits: 2 }, whole, sentence, assertion)
}

pub const south_families = Scope { ..support, unit: :households, areas: ["South"] }

// H2 came twice, and H3 once.
pub fn half_came_back() -> Contents {
  came_back(south_families, "50% of South families came back", percent(:exactly, 50))
}

// A, B and C came to Food, and A and D to Advice.
pub fn food_out_of(program: Id, unit: Unit, sentence: Str, assertion: Assertion) -> Contents {
  share_between(
    Scope { unit, programs: ["food"] },
    Scope { unit, programs: [program] },
    sentence,
    assertion,
  )
}
