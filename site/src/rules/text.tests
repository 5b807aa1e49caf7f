test "any space between words is one space, but no space at all is another name" {
  gap = each(" ", "  ", "\t", "\n", "\u{a0}", "\u{2003}", "\u{3000}", "\u{200b}", "\u{feff}")
  expect name_key("{each("", gap)}Côte{gap}NORD{each("", gap)}") == "côte nord"
  expect not is_same_name("Côte{gap}Nord", "CôteNord")
}
