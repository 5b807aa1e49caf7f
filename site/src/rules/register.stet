// A register holds participants or households by their codes, so that the book needs no names.
import json { Json }
import unicode
import ./refusal { Refusal }

// A code has one spelling, so "p-1" and "P-1" can't be counted as two people.
pub type Code = Text where 1 <= it.size <= 24 and it.bytes.all(is_code_byte)

fn is_code_byte(byte: u8) -> Bool { byte is 'A'..='Z' | '0'..='9' | '-' | '_' | '/' | '.' }

pub const code_rule = "A code is up to 24 letters, digits or dashes, with no spaces."

pub fn read_code(typed: Str) -> Code? { Code.of(unicode.trim(typed).upper_ascii()) }

// `merged` leads from each duplicate's code to the one that was kept. Without it, an old sign-in
// sheet would bring the duplicate back. It outlasts the kept code's entry, which a sheet may bring
// back under either code.
pub type Register<T: Owned + Copy> {
  pub readonly entries: Map<Code, T> = Map(),
  pub readonly merged: Map<Code, Code> = Map(),
  pub readonly removed: Set<Code> = Set(),  // These have been removed, though some may be back.
}
  claim every duplicate, kept in @merged { not @entries.has(duplicate) and not @merged.has(kept) }

pub Register<T: Json> is Json

pub fn Register.new<T: Owned + Copy>() -> Register<T> { Register {} }

pub fn Register.has(self, code: Code) -> Bool { @entries.has(code) }

pub fn Register.codes(self) -> List<Text> { @entries.map((code, _) => Text(code)) }

pub fn Register.find(self, code: Code?) -> read T? { @entries.get(try code) }

pub fn Register.has_had(self, code: Code) -> Bool {
  @entries.has(code) or @merged.has(code) or @removed.has(code)
}

// Suggests a code such as "P-042", which comes after all that have been used with this prefix.
pub fn Register.next_code(self, prefix: Str) -> Text {
  claim if Code.of(result) is some(code) { not @has_had(code) }

  numbers = (@entries.keys() + @merged.keys() + @removed.keys()).filter_map(
    code => u32.of(try code.strip_prefix("{prefix}-")?.to_int())
  )

  // A number too large for a u32 was passed over above, so the next one may still be taken.
  var number = Int(numbers.max() else 0)
  loop {
    number += 1
    suggested = "{prefix}-{number.zero_pad(3)}"
    if not (Code.of(suggested) is some(code) and @has_had(code)) { return suggested }
  }
}

// Returns the code that this one was merged into, or else the code itself.
pub fn Register.current_code(self, code: Code) -> Code { @merged.get(code) else code }

// Codes that stood for one entry still do.
pub spec fn splits_nobody<T: Owned + Copy>(was: Register<T>, now: Register<T>) -> Bool {
  every code: Code {
    now.current_code(code) == now.current_code(was.current_code(code))
  }
}

pub spec fn forgets_no_code<T: Owned + Copy>(was: Register<T>, now: Register<T>) -> Bool {
  every code: Code {
    if was.has_had(code) { now.has_had(code) }
  }
}

pub fn Register.put(edit self, code: Code, take entry: T) {
  if @merged.get(code) is some(kept) { fail Refusal.code_merged(code, kept) }
  @entries[code] = entry
}

pub fn Register.remove(edit self, code: Code) {
  if not @has(code) { fail Refusal.unknown_code(code) }
  @entries.swap_remove(code)
  @removed.add(code)
}

pub fn Register.update_all(edit self, update: pure fn(T) -> T) {
  claim every code: Code { @has(code) == old @has(code) }
  claim every code, entry in @entries { identical(entry, update((old @entries)[code])) }

  for _, edit entry in @entries { entry = update(entry) }
}

// `combine` is given the entry that's kept and then the duplicate's, and makes one of the two.
pub fn Register.merge(edit self, duplicate: Code, kept: Code, combine: pure fn(T, T) -> T) {
  claim succeeds == (duplicate != kept and old @has(duplicate) and old @has(kept))
  claim if fails { identical(self, old self) }
  claim if succeeds { @current_code(duplicate) == kept and not @has(duplicate) }
  claim if succeeds {
    identical(@entries[kept], combine((old @entries)[kept], (old @entries)[duplicate]))
  }

  claim every code, entry in @entries { code == kept or identical(entry, (old @entries)[code]) }

  // Every code that stood for the duplicate now stands for the one that's kept.
  claim if succeeds {
    every code: Code {
      @current_code(code)
        == if old @current_code(code) == duplicate { kept } else { old @current_code(code) }
    }
  }

  claim every code: Code { code == duplicate or @has(code) == old @has(code) }

  if duplicate == kept { fail Refusal.merged_with_itself }
  if not @has(kept) { fail Refusal.unknown_code(kept) }
  entry = @entries.swap_remove(duplicate) else fail Refusal.unknown_code(duplicate)
  @entries[kept] = combine(@entries[kept], entry)
  for _, edit target in @merged {
    if target == duplicate { target = kept }
  }

  @merged[duplicate] = kept
}
