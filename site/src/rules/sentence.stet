// Reads the figure in an English sentence, such as "over five hundred families". It's only a guess,
// which fills in a form and warns of a mismatch. No verdict depends on it.
import ./scope { Unit }
import ./verdict { Assertion, Figure, Wording }

pub data Reading { assertion: Assertion, unit: Unit? }

const ones = [
  "zero", "one", "two", "three", "four", "five", "six", "seven", "eight", "nine", "ten", "eleven",
  "twelve", "thirteen", "fourteen", "fifteen", "sixteen", "seventeen", "eighteen", "nineteen",
]

const tens = ["twenty", "thirty", "forty", "fifty", "sixty", "seventy", "eighty", "ninety"]

const household_nouns = ["household", "households", "family", "families", "homes"]

const people_nouns = [
  "person", "people", "children", "adults", "participants", "visitors", "residents", "women", "men",
]

// A phrase has to come before any that it ends with, as "no more than" does.
const lead_ins: [(Str, Wording)] = [
  ("no more than", :at_most), ("at most", :at_most), ("up to", :at_most),
  ("no fewer than", :at_least), ("no less than", :at_least), ("at least", :at_least),
  ("more than", :more_than), ("over", :more_than),
  ("fewer than", :fewer_than), ("less than", :fewer_than), ("under", :fewer_than),
  ("about", :about), ("around", :about), ("roughly", :about), ("approximately", :about),
  ("some", :about), ("nearly", :nearly), ("almost", :nearly),
]

// A noun may be this many words after its number, as in "40 local young people".
const noun_reach = 3

// These change the number beside them, in ways that aren't worked out here.
const other_amounts = ["dozen", "score", "half", "third", "quarter", "billion", "k", "m", "bn", "%"]

// Beside one of these, a percentage is a rise or a fall, and not a share.
const changes = ["by", "up", "down", "rose", "grew", "fell", "more", "fewer", "increase", "rise"]

// Returns each figure in the sentence. Those nearest to a noun for people or households come first,
// so that a year or an age isn't taken for the count. A share needs no noun, but gives way to a
// count that comes before it. If the likeliest can't be read whole, there are none, since a part of
// it could make an untrue sentence look supported.
pub fn readings(sentence: Str) -> List<Reading> {
  words = words_of(sentence)
  var found = List<(Int, Reading?)>(), start = 0
  while start < words.size {
    (number, length) = number_at(words[start..])
    if length == 0 and not is_amount(words[start]) {
      start += 1
      continue
    }

    end = start + max(1, length)
    (form, extra) = form_of(words[..start], number, words[end..])
    (before, after) = (words[..start], words[end + extra..])
    gap = after.first_items(noun_reach).find_where(word => unit_of(word) is not none)
    unit = if gap is some(at) { unit_of(after[at]) } else { none }
    is_first_share = form is :share | :ratio and found.all(it => it.0 == noun_reach)
    is_whole = length > 0 and match form {
      :count => stands_alone(before, after)
      :share => number <= 100 and stands_alone(before, [])
      :change | :ratio => false
    }

    figure = if is_whole { Figure.of(number) } else { none }
    wording = wording_between(before, after)
    found.push(
      (
        if is_first_share { 0 } else { gap else noun_reach },
        figure.map(it => Reading {
          assertion: Assertion { wording, figure: it, is_share: form == :share },
          unit,
        }),
      )
    )
    start = end + extra
  }

  ranked = found.sorted_by(it => it.0).map(it => it.1)
  if ranked is [none, ..] { [] } else { ranked.filter_map(it => it) }
}

// As in "60 families", "60% of families", "up by 60%" and "two in three families".
type Form = count | share | change | ratio

// Also returns how many of the words after the number belong to it.
fn form_of(before: [Text], number: Int, after: [Text]) -> (Form, Int) {
  match after {
    ["%", "of", ..] => (:share, 1)
    ["%", ..] => {
      is_change = [before.last(), after.get(1)].any(it => it is some(word) and changes.has(word))
      (if is_change { Form.change } else { :share }, 1)
    }
    ["in", ..] => {
      (out_of, length) = number_at(after[1..])
      if number < out_of <= 100 { (Form.ratio, 1 + length) } else { (:count, 0) }
    }
    else => (:count, 0)
  }
}

// Whether the number between these words is all of its figure, and isn't negated.
fn stands_alone(before: [Text], after: [Text]) -> Bool {
  neighbors = [before.last_where(it => not is_link(it)), after.first_where(it => not is_link(it))]
  not neighbors.any(it => it is some(word) and is_amount(word))
    and not before.any(it => is_negation(it))
}

fn is_link(word: Str) -> Bool { word is "a" | "and" | "of" }

fn is_negation(word: Str) -> Bool {
  word is "not" | "never" or word.ends_with("n't") or word.ends_with("n’t")
}

fn is_amount(word: Str) -> Bool {
  word.bytes.first() is some('0'..='9') or other_amounts.has(word) or number_at([word]).1 > 0
}

// Says how a sentence seems to differ from what's being checked, or that there's no telling.
pub fn mismatch(sentence: Str, checked: Assertion, unit: Unit) -> Text? {
  all = readings(sentence)
  likeliest = all.first()
    else return "The sentence's figure couldn't be read. It's checked as {checked.label()}."

  same = all.first_where(it => it.assertion == checked) else {
    meant = likeliest.assertion
    kind = if meant.is_share == checked.is_share {
      ""
    } else if checked.is_share {
      "a share of "
    } else {
      "a count of "
    }

    return "The sentence seems to say {meant.label()}, but it's checked as {kind}{checked.label()}."
  }

  said = try same.unit
  if said == unit { return none }
  "The sentence seems to count {said.many}, but its view counts {unit.many}."
}

fn words_of(sentence: Str) -> List<Text> {
  var plain = "{sentence.lower_ascii()} ".replace(", ", " , ").replace("+", " or more ")
  for mark in [". ", "-", "–", "—", "!", ":", ";", "(", ")", "\"", "“", "”", "\u{a0}"] {
    plain = plain.replace(mark, " ")
  }

  spaced = " {plain.replace("%", " % ").words().list().join(" ")} "
  spaced
    .replace(" per cent ", " % ")
    .replace(" percent ", " % ")
    .words()
    .list()
    .map(word => Text(word))
}

// Returns the number that the words begin with, and how many of them it takes up, which may be
// none.
fn number_at(words: [Text]) -> (Int, Int) {
  var total = 0, part = 0, length = 0
  for i, word in words {
    if part > 1_000_000_000 { break }
    if i == 0 and in_digits(word) is some(digits) {
      part = digits
    } else if i == 1
        and words[0].bytes.all(it => it.is_digit() or it == ',')
        and small_number(word) is not none {
      break  // "2020 five" is two numbers.
    } else if small_number(word) is some(small)
        and (part % 100 == 0 or small < 10 and part % 10 == 0) {
      part += small
    } else if word == "hundred" {
      part = max(part, 1) * 100
    } else if word is "thousand" | "million" {
      total += max(part, 1) * (if word == "thousand" { 1000 } else { 1_000_000 })
      part = 0
    } else if is_filler(words, i) {
      continue
    } else {
      break
    }

    length = i + 1
  }

  (total + part, length)
}

// A comma has to mark thousands, since "1,5" may be one and a half.
fn in_digits(word: Str) -> Int? {
  if word.split(',').list()[1..].any(group => group.size != 3) { return none }
  word.replace(",", "").parse_digits(10)
}

// These are the "a" of "a hundred", and the "and" of "a hundred and six".
fn is_filler(words: [Text], at: Int) -> Bool {
  if at == 0 {
    return words is ["a", "hundred" | "thousand" | "million", ..]
  }

  words[at] == "and" and words[at - 1] is "hundred" | "thousand"
}

fn small_number(word: Str) -> Int? { ones.find(word) else (20 + 10 * try tens.find(word)) }

fn unit_of(word: Str) -> Unit? {
  if household_nouns.has(word) { return :households }
  if people_nouns.has(word) { :people } else { none }
}

fn wording_between(before: [Text], after: [Text]) -> Wording {
  if after is ["or", "more", ..] { return :at_least }
  if after is ["or", "fewer", ..] { return :at_most }
  lead = " {before.join(" ")}"
  lead_ins.first_where(((phrase, _)) => lead.ends_with(" {phrase}"))?.1 else :exactly
}
