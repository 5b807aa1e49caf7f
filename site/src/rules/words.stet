// Counts, scopes and verdicts, in words.
import time { Date }
import ./contents { Standing }
import ./range { Range }
import ./records { Records }
import ./scope { Scope, Unit }

pub fn amount(range: Range, unit: Unit) -> Text {
  "{range.label()} {if range.low == 1 and range.is_exact() { unit.one } else { unit.many }}"
}

fn exact_amount(count: Int, unit: Unit) -> Text { amount(Range { low: count, high: count }, unit) }

// Says why a claim has its verdict, and what could be said if it isn't supported.
pub fn explain(standing: Standing) -> Text {
  Standing { range, unit, verdict, .. } = standing
  asserted = standing.assertion.label()
  safe = "You could say “at least {exact_amount(range.low, unit)}”."
  advice = if verdict == :supported or range.low == 0 { "" } else { " {safe}" }
  if range.is_exact() {
    verb = if verdict == :supported { "is" } else { "isn't" }
    return "The records show {amount(range, unit)}, which {verb} {asserted}.{advice}"
  }

  finding = match verdict {
    :supported => "Every count in that range is {asserted}."
    :uncertain => "Only part of that range is {asserted}, so they can't settle it."
    :contradicted => "No count in that range is {asserted}."
  }

  "The records allow {amount(range, unit)}. {finding}{advice}"
}

pub fn describe(scope: Scope, records: Records) -> Text {
  programs = scope.programs.filter_map(id => records.programs.get(id)).join(", ")
  var parts: List<Text> = [
    "Distinct {scope.unit.many}",
    if scope.programs.is_empty() { "all programs" } else { programs },
    describe_dates(scope),
  ]
  if not scope.ages.is_empty() {
    parts.push("aged {scope.ages.map(age => Text(age.label)).join(" or ")}")
  }

  if not scope.areas.is_empty() { parts.push("living in {scope.areas.join(" or ")}") }
  if scope.min_visits > 1 {
    parts.push("with at least {scope.min_visits.with_commas()} visits")
  }

  if scope.newness != :either { parts.push("{scope.newness.name} only") }
  parts.join(" · ")
}

fn describe_dates(scope: Scope) -> Text {
  match (scope.from, scope.to) {
    (some(first), some(last)) if is_whole_year(first, last) => "all of {first.year}"
    (some(first), some(last)) => "{first} to {last}"
    (some(first), none) => "from {first}"
    (none, some(last)) => "up to {last}"
    (none, none) => "all dates"
  }
}

fn is_whole_year(first: Date, last: Date) -> Bool {
  first.day_of_year() == 1 and last == Date { year: first.year, month: 12, day: 31 }
}
