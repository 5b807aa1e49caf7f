// Counts, scopes and verdicts, in words.
import time { Date }
import ./contents { Standing }
import ./range { Range }
import ./records { Records }
import ./scope { Scope, Unit }
import ./share { share_of }

pub fn amount(range: Range, unit: Unit) -> Text {
  "{range.label()} {if range.low == 1 and range.is_exact() { unit.one } else { unit.many }}"
}

fn exact_amount(count: Int, unit: Unit) -> Text { amount(Range { low: count, high: count }, unit) }

// Gives "3 households" for a count, and "66.7% (2 of 3 households)" for a share.
pub fn measure(standing: Standing) -> Text {
  Standing { range, unit, .. } = standing
  whole = standing.whole else return amount(range, unit)
  "{share_of(range, whole)?.label() else "no share"} ({range.label()} of {amount(whole, unit)})"
}

// Says why a claim has its verdict, and what could be said if it isn't supported. `out_of` is the
// name of the view that it's a share of.
pub fn explain(standing: Standing, out_of: Str?) -> Text {
  Standing { range, whole, verdict, .. } = standing
  if whole?.high == 0 {
    why = if out_of is some(name) { "“{name}” counts nobody" } else { "Nobody came" }
    return "{why}, so there's no share to give."
  }

  asserted = standing.assertion.label()
  advice = if verdict != :supported and safe_figure(standing) is some(figure) {
    " You could say “at least {figure}”."
  } else {
    ""
  }

  if range.is_exact() and (whole else range).is_exact() {
    verb = if verdict == :supported { "is" } else { "isn't" }
    return "The records show {measure(standing)}, which {verb} {asserted}.{advice}"
  }

  noun = if whole is none { "count" } else { "share" }
  finding = match verdict {
    :supported => "Every {noun} in that range is {asserted}."
    :uncertain => "Only part of that range is {asserted}, so they can't settle it."
    :contradicted => "No {noun} in that range is {asserted}."
  }

  "The records allow {measure(standing)}. {finding}{advice}"
}

// The most that "at least" could be said of, unless that's 0.
fn safe_figure(standing: Standing) -> Text? {
  Standing { range, unit, .. } = standing
  if range.low == 0 { return none }
  whole = standing.whole else return exact_amount(range.low, unit)
  low = try share_of(range, whole)?.low
  percent = low.count * 100 / low.out_of
  if percent == 0 { none } else { "{percent}%" }
}

pub fn describe(scope: Scope, records: Records) -> Text {
  programs = scope.programs.filter_map(id => records.programs.get(id)).join(", ")
  var parts: List<Text> = [
    "Distinct {scope.unit.many}",
    if scope.programs.is_empty() { "all programs" } else { programs },
    describe_dates(scope),
  ]
  if not scope.ages.is_empty() {
    parts.push("aged {scope.ages.map(age => Text(age.label)).join(" or ")}")
  }

  if not scope.areas.is_empty() { parts.push("living in {scope.areas.join(" or ")}") }
  if scope.min_visits > 1 {
    parts.push("with at least {scope.min_visits.with_commas()} visits")
  }

  if scope.newness != :either { parts.push("{scope.newness.name} only") }
  parts.join(" · ")
}

fn describe_dates(scope: Scope) -> Text {
  match (scope.from, scope.to) {
    (some(first), some(last)) if is_whole_year(first, last) => "all of {first.year}"
    (some(first), some(last)) => "{first} to {last}"
    (some(first), none) => "from {first}"
    (none, some(last)) => "up to {last}"
    (none, none) => "all dates"
  }
}

fn is_whole_year(first: Date, last: Date) -> Bool {
  first.day_of_year() == 1 and last == Date { year: first.year, month: 12, day: 31 }
}
