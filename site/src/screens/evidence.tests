import test_tabs { BrowserTab, css }
import ../rules/fixtures {
  activity, came_back, contents_with, day, food_out_of, half_came_back, percent, share_between,
  small_contents, support,
}
import ../rules/scope { Newness, Scope, Unit }
import ../rules/verdict { Figure }
import ../visit { open_book, open_small_book }

with test_tabs

test "a claim opens onto the households behind it, each listed once" {
  tab = open_small_book("/")
  tab.click("We helped over two families.")
  expect tab.texts(css(".explanation")) == ["The records show 3 households, which is more than 2."]
  expect tab.texts(css(".ledger dd")) == ["7", "−3", "−1", "3"]
  expect tab.texts(css("figcaption span")) == ["1 in several programs", "2 in one program"]
  expect tab.texts(css("tbody tr")) == [
    "H1 Advice, Food Once 4 3 2026-01-10",
    "H2 Food Once 2 2 2026-01-10",
    "H3 Advice Once 1 1 2026-03-31",
  ]

  tab.click("Activities")
  expect tab.texts(css("tbody tr")) == [
    "Spring pantry 2026-04-01 Food 2",
    "Debt clinic 2026-03-31 Advice 2",
    "Winter pantry 2026-01-10 Food 3",
  ]
}

test "an uncertain claim shows where both ends of its range come from" {
  tab = open_small_book("/claims/crowd")
  expect tab.texts(css(".explanation")) == [
    "The records allow 10–21 people. Only part of that range is at least 15, so they can't "
      + "settle it. You could say “at least 10 people”.",
  ]
  expect tab.texts(css(".ledger dd")) == ["8", "−2", "−1", "5", "10", "21"]
  expect tab.texts(css(".ledger small"))
    == ["This many were at one activity together.", "If each of the 16 in head counts adds one."]
  expect tab.count(css(".dots i")) == 21 and tab.count(css(".dots .dot-possible")) == 11
}

test "a link to a claim that has gone says so" {
  expect open_small_book("/claims/gone").is_visible("This claim isn't in the book.")
}

// Opens the claim of "at least 15" with its view changed.
fn open_crowd_claim(scope: Scope) -> BrowserTab {
  var contents = small_contents()
  contents.put_view("everyone", SavedView { name: "Everyone", scope })
  open_book(contents, "/claims/crowd")
}

test "someone with no age is listed as a perhaps, and those of other ages aren't listed" {
  tab = open_crowd_claim(Scope { ages: [:child] })
  expect tab.texts(css("tbody tr"))
    == ["B Food Once 1 1 2026-01-10", "E Events Perhaps: no age or area 1 0–1 2026-12-31"]
  expect tab.is_visible("If each of the 16 in head counts and the 1 with missing details adds one.")
}

test "a household's sign-ins are only those of its members who are in the view" {
  tab = open_crowd_claim(Scope { unit: :households, ages: [:child] })
  expect tab.texts(css("tbody tr"))
    == ["E Events Perhaps: no household 1 0–1 2026-12-31", "H1 Food Once 1 1 2026-01-10"]
  expect tab.texts(css(".ledger dd")) == ["1", "0", "0", "1", "1", "18"]
}

test "a very large count is drawn to a scale that's stated" {
  var contents = small_contents()
  festival = activity("events", "Festival", "2026-07-04", [], head_count: 14_989)
  contents.change_records(it => it.put_activity("fair", festival))
  tab = open_book(contents, "/claims/crowd")
  expect tab.is_visible("Each dot is about 10 people.")
  expect tab.count(css(".dots .dot-implied")) == 1499
}

test "someone in three programs is taken off twice, and drawn once" {
  var contents = small_contents()
  contents.change_records(it => it.put_activity("walk", activity("events", "Walk", "2026-05-01", [
    "A",
  ])))
  tab = open_book(contents, "/claims/crowd")
  expect tab.texts(css(".ledger dd"))[..4] == ["9", "−2", "−2", "5"]
  expect tab.count(css(".dots .dot-several")) == 1
}

test "the sum shows how many each limit leaves out, and the list has visits and first dates" {
  scope = Scope { ..support, from: day("2026-03-01"), min_visits: 2, newness: :returning }
  tab = open_crowd_claim(scope)
  expect tab.texts(css(".ledger dt"))[3..] == [
    "Distinct people, by code",
    "Not shown to have made 2 visits",
    "Didn't sign in before 2026-03-01",
    "Left in this view",
  ]
  expect tab.texts(css(".ledger dd")) == ["4", "0", "−1", "3", "−2", "0", "1"]
  expect tab.texts(css("figcaption span")) == ["1 in several programs"]
  expect tab.texts(css("tbody tr")) == ["A Advice, Food Once 2 2 2026-01-10"]
}

test "earlier strangers leave no telling which of those who look new really are" {
  var contents = small_contents()
  walk = activity("events", "Walk", "2026-01-01", ["A"], head_count: 1)
  contents.change_records(it => it.put_activity("walk", walk))
  scope = Scope { from: day("2026-01-10"), to: day("2026-06-30"), newness: :new }
  contents.put_view("everyone", SavedView { name: "Everyone", scope })
  tab = open_book(contents, "/claims/crowd")
  expect tab.texts(css(".ledger dd"))[3..] == ["4", "−1", "3", "2", "3"]
  expect tab.texts(css(".ledger small")) == [
    "If each of the 1 who came earlier with no code was one of these.",
    "If none of these came earlier.",
  ]
  expect tab.texts(css("figcaption span"))
    == ["2 certain, but there's no telling which", "1 possible, but not certain"]
}

test "the high end of those who returned says what raised it, or what stopped it" {
  late = Scope { from: day("2026-08-01"), newness: :returning }
  tab = open_crowd_claim(late)
  expect tab.texts(css(".ledger dd"))[3..] == ["1", "−1", "0", "0", "7"]
  expect tab.is_visible("No more than this came at all.")

  var contents = small_contents()
  pantry = activity("food", "Pantry", "2026-01-10", ["E"])
  contents.change_records(it => it.put_activity("pantry-1", pantry))
  scope = Scope { ..support, unit: :households, from: day("2026-03-01"), newness: :returning }
  contents.put_view("everyone", SavedView { name: "Everyone", scope })
  expect open_book(contents, "/claims/crowd")
    .is_visible("If each of the 1 who came earlier with no code or household adds one.")
}

fn open_share(scope: Scope, at_least: Figure) -> BrowserTab {
  contents = contents_with(scope, "At least {at_least}% came.", percent(:at_least, at_least))
  open_book(contents, "/claims/extra")
}

test "a share is shown beside both of its counts, and each has its sum" {
  tab = open_share(Scope { ..support, unit: :households, min_visits: 2 }, 67)
  expect tab.texts(css(".explanation")) == [
    "The records show 66.7% (2 of 3 households), which isn't at least 67%. "
      + "You could say “at least 66%”.",
  ]
  expect tab.texts(css(".ledger dd")) == ["7", "−3", "−1", "3", "−1", "2", "7", "−3", "−1", "3"]
  expect tab.attribute(css(".bar"), "style") == "left: 66.7%; width: 0%;"
  expect tab.attribute(css(".band"), "style") == "left: 67%; width: 33%;"
}

test "a share of counts that are ranges is a range" {
  tab = open_share(Scope { min_visits: 2 }, 9)
  expect tab.texts(css(".explanation")) == [
    "The records allow 9.5–100.0% (2–18 of 10–21 people). Every share in that range is at least 9%.",
  ]
  expect tab.attribute(css(".bar"), "style") == "left: 9.5%; width: 90.5%;"
}

test "there's no share of nobody" {
  tab = open_share(Scope { from: day("2030-01-01") }, 0)
  expect tab.texts(css(".finding .verdict")) == ["Contradicted"] and tab.count(css(".bar")) == 0
  expect tab.texts(css(".explanation")) == ["Nobody came, so there's no share to give."]
  expect tab.texts(css(".found b")) == ["no share (0 of 0 people)"]
}

test "a share out of a view links to that view, and has its description and its sum" {
  tab = open_book(half_came_back(), "/claims/extra")
  expect tab.texts(css(".explanation"))
    == ["The records show 50.0% (1 of 2 households), which is exactly 50%."]
  expect tab.has_text(
    css(".basis"),
    "Out of Whole: Distinct households · Food, Advice · all dates · living in South. The share",
  )
  expect tab.texts(css("section h2")) == ["How it's counted", "Out of Whole"]
  expect tab.texts(css(".ledger dd")) == ["3", "−1", "0", "2", "−1", "1", "3", "−1", "0", "2"]
  expect not tab.screen().contains("everyone who came")

  tab.click("Whole")
  expect tab.address() == "/views/whole"
  expect tab.texts(css(".resting a")) == ["50% of South families came back"]
  tab.click("Views")
  expect tab.texts(css(".cards .badge")) == ["1 claim", "1 claim", "1 claim", "1 claim"]
}

test "a share of a view that counts nobody doesn't say that nobody came" {
  teenagers = Scope { ..support, ages: [:youth] }
  contents = came_back(teenagers, "At most 10% came back.", percent(:at_most, 10))
  tab = open_book(contents, "/claims/extra")
  expect tab.texts(css(".finding .verdict")) == ["Contradicted"] and tab.count(css(".bar")) == 0
  expect tab.texts(css(".explanation")) == ["“Whole” counts nobody, so there's no share to give."]
}

test "a share shows who is in both of its views, and a name alone signs it" {
  sentence = "50% of advice clients also used the food bank"
  (unit, one) = each((Unit.people, "A"), (Unit.households, "H1"))
  tab = open_book(food_out_of("advice", unit, sentence, percent(:exactly, 50)), "/claims/extra")
  expect tab.texts(css(".found b")) == ["50.0% (1 of 2 {unit.many})"]
  expect tab.texts(css("section h2")) == ["Who is in both", "All of Extra", "Out of Whole"]
  expect tab.texts(css(".overlap dd")) == ["1"]
  expect tab.texts(css(".overlap tbody tr")) == ["{one} Once"]
  tab.type("Your name", "Ruth")
  tab.click("Stand behind this")
  expect tab.texts(css(".signature b")) == ["Ruth"] and tab.count(css(".caveat")) == 0
}

test "it says where both ends come from, if there's doubt about who is in both" {
  sentence = "At least 10% of event visitors used the food bank"
  contents = food_out_of("events", :households, sentence, percent(:at_least, 10))
  tab = open_book(contents, "/claims/extra")
  expect tab.texts(css(".found b")) == ["0.0–100.0% (0–2 of 1–17 households)"]
  expect tab.texts(css(".overlap dd")) == ["0", "0", "2"]
  expect tab.texts(css(".overlap dt small")) == [
    "Only those who are certain.",
    "Any of the 16 in head counts and the 1 with missing details may add one, but one of the views has no more than this.",
  ]
  expect tab.texts(css(".overlap tbody tr")) == ["E Perhaps: no household"]
}

test "a crowd that's in both views raises the low end, and each head may add one" {
  (part, whole) = (Scope { programs: ["food", "events"] }, Scope { programs: ["advice", "events"] })
  tab = open_book(share_between(part, whole, "Half came.", percent(:at_least, 50)), "/claims/extra")
  expect tab.texts(css(".overlap dd")) == ["2", "10", "18"]
  expect tab.texts(css(".overlap dt small")) == [
    "At least this many were at one activity that's in both views.",
    "If each of the 16 in head counts adds one.",
  ]
}

// A is in both views, and one person came to Advice earlier with no code.
fn open_food_out_of_advice(newness: Newness) -> BrowserTab {
  whole = Scope { programs: ["advice"], from: day("2026-01-01"), newness }
  var contents =
    share_between(Scope { programs: ["food"] }, whole, "Half came.", percent(:at_least, 50))
  earlier = activity("advice", "Clinic", "2025-12-01", [], head_count: 1)
  contents.change_records(it => it.put_activity("earlier", earlier))
  open_book(contents, "/claims/extra")
}

test "an earlier stranger lowers the low end of who is in both, if a view is of the new" {
  tab = open_food_out_of_advice(:new)
  expect tab.texts(css(".found b")) == ["0.0–100.0% (0–1 of 1–2 people)"]
  expect tab.texts(css(".overlap dd")) == ["1", "0", "1"]
  expect tab.texts(css(".overlap dt small")) == [
    "Any who came earlier with no code or household may be among these, and so not be new.",
    "If none of these came earlier.",
  ]
}

test "and raises the high end, if a view is of the returning" {
  tab = open_food_out_of_advice(:returning)
  expect tab.texts(css(".found b")) == ["0.0–100.0% (0–1 of 0–1 people)"]
  expect tab.texts(css(".overlap dd")) == ["0", "0", "1"]
  expect tab.texts(css(".overlap dt small"))
    == ["Only those who are certain.", "If each of the 1 who may be returning adds one."]
}

test "a row of who is in both opens its household, or the participant who has none" {
  (program, code, form) = each(("events", "E", "Participant E"), ("advice", "H1", "Household H1"))
  contents = food_out_of(program, :households, "Some came.", percent(:at_least, 10))
  tab = open_book(contents, "/claims/extra")
  expect tab.texts(css("[role=tab]")) == ["Who is in its own view", "Activities", "History"]
  tab.click(css(".overlap .row-link", text: code))
  expect tab.texts(css("dialog h2")) == [form]
}
