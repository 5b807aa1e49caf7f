// What the records can say about a count: it's no less than `low`, and no more than `high`.
import json { Json }

pub data Range { low: Int, high: Int } where 0 <= low <= high
pub Range is Json

pub fn Range.is_exact(self) -> Bool { @low == @high }

// Gives "1,204" for an exact count, and "480–655" for any other.
pub fn Range.label(self) -> Text {
  if @is_exact() { @low.with_commas() } else { "{@low.with_commas()}–{@high.with_commas()}" }
}

expect Range { low: 1204, high: 1204 }.label() == "1,204"
expect Range { low: 480, high: 1655 }.label() == "480–1,655"
