expect read_code(" p-017\u{a0}") == "P-017"
expect read_code("Ann Lee") is none
expect read_code("") is none

fn add(a: Int, b: Int) -> Int { a + b }

fn three_entries() -> Register<Int> {
  var register = Register<Int>()
  register.put("A", 1)
  register.put("B", 2)
  register.put("C", 3)
  register
}

test "a code that's merged twice over leads to the one that's left" {
  var register = three_entries()
  register.merge("A", "B", add)
  register.merge("B", "C", add)
  expect register.current_code("A") == "C" and register.entries.values() == [6]
  expect register.put("A", 4) fails Refusal.code_merged("A", "C")
}

test "a merge needs two entries" {
  var register = three_entries()
  expect register.merge("A", "A", add) fails Refusal.merged_with_itself
  expect register.merge("A", "Z", add) fails Refusal.unknown_code("Z")
  expect register.merge("Z", "A", add) fails Refusal.unknown_code("Z")
  expect register == three_entries()
}

test "a merged code stands for the kept one even after that's removed" {
  var register = three_entries()
  register.merge("A", "B", add)
  register.remove("B")
  expect register.current_code("A") == "B"
  expect register.put("A", 4) fails Refusal.code_merged("A", "B")
}

test "a suggested code comes after those that were merged away too" {
  var register = three_entries()
  register.put("P-007", 0)
  register.merge("P-007", "A", add)
  expect register.next_code("P") == "P-008"
}

test "a removed code isn't suggested, however large its number" {
  var register = Register<Int>()
  register.put("P-4294967295", 0)
  register.put("P-4294967296", 0)
  register.remove("P-4294967296")
  expect register.next_code("P") == "P-4294967297"
}
