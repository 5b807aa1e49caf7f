// Counts and verdicts, in words.
import ./range { Range }
import ./scope { Unit }

pub fn amount(range: Range, unit: Unit) -> Text {
  "{range.label()} {if range.low == 1 and range.is_exact() { unit.one } else { unit.many }}"
}

expect amount(Range { low: 1, high: 1 }, :people) == "1 person"
expect amount(Range { low: 1, high: 4 }, :households) == "1–4 households"
