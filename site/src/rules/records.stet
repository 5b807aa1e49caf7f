// Who the charity knows of, what it ran, and who came.
import json { Json }
import time { Date }
import ./refusal { Refusal }
import ./register { Code, Register, forgets_no_code }
import ./text { is_same_name, name_key }

// Whoever adds a program, an activity, a view or a claim chooses its id, which is never shown.
pub type Id = Text

pub type HeadCount = Int where 0 <= it <= 1_000_000, "Enter a whole number, up to a million."

// A blank means nobody, but a typing mistake mustn't.
pub fn read_head_count(typed: Str) -> HeadCount? {
  if typed.is_blank() { 0 } else { HeadCount.of(try typed.trim().to_int()) }
}

pub table AgeBand | label: Str {
  child           | "0–11"
  youth           | "12–17"
  adult           | "18–64"
  older           | "65+"
}

// In these two, none means that the detail wasn't recorded.
pub data Household { area: Text? = none }
pub data Participant { household: Code? = none, age: AgeBand? = none }

pub fn Participant.filled_from(self, other: Participant) -> Participant {
  Participant { household: @household else other.household, age: @age else other.age }
}

// One session or event. `head_count` is how many people were there without giving a code, so it
// doesn't include the `attendees`.
pub data Activity {
  program: Id,
  title: Text,
  date: Date,
  attendees: Set<Code> = Set(),
  head_count: HeadCount = 0,
  // No head count has been recorded, so an import may fill one in. Any other 0 is a count of
  // nobody.
  is_head_count_blank: Bool = false,
} where not is_head_count_blank or head_count == 0

pub fn Activity.recorded_head_count(self) -> HeadCount? {
  if @is_head_count_blank { none } else { @head_count }
}

pub fn Activity.turnout(self) -> Int { @attendees.size + @head_count }

// What an activity was called at one time, and which program it was in. A key is a `name_key`.
pub data ActivityName { program: Id, program_key: Text, date: Date, title_key: Text }

fn ActivityName.keyed_again(self) -> ActivityName {
  ActivityName { ..self, program_key: name_key(@program_key), title_key: name_key(@title_key) }
}

// These two hold the old names of one program, and of one activity. Each is saved as a plain set,
// and is only here to key an older book's names again as they're read (see `name_key`).
pub data OldProgramNames { keys: Set<Text> = Set() }
pub data OldActivityNames { names: Set<ActivityName> = Set() }

pub OldProgramNames is StandIn {
  fn stand_in(self) -> Set<Text> { @keys }

  fn from_stand_in(take saved: Set<Text>) -> OldProgramNames? {
    OldProgramNames { keys: Set.of(saved.map(key => name_key(key))) }
  }
}

pub OldActivityNames is StandIn {
  fn stand_in(self) -> Set<ActivityName> { @names }

  fn from_stand_in(take saved: Set<ActivityName>) -> OldActivityNames? {
    OldActivityNames { names: Set.of(saved.map(name => name.keyed_again())) }
  }
}

pub type Records {
  pub readonly households: Register<Household> = Register(),
  pub readonly participants: Register<Participant> = Register(),
  pub readonly programs: Map<Id, Text> = Map(),
  pub readonly activities: Map<Id, Activity> = Map(),
  // Sheets may go on using these. A removed program's are kept for the activities that it once had.
  pub readonly old_program_keys: Map<Id, OldProgramNames> = Map(),
  pub readonly old_activity_names: Map<Id, OldActivityNames> = Map(),
}
  // No record refers to one that isn't there.
  claim every _, participant in @participants.entries {
    if participant.household is some(code) { @households.has(code) }
  }
  claim every _, activity in @activities { @programs.has(activity.program) }
  claim every _, activity in @activities {
    every code in activity.attendees { @participants.has(code) }
  }
  claim every id, _ in @old_activity_names { @activities.has(id) }

pub Records is Json

pub fn Records.new() -> Records { Records {} }

pub fn Records.area_of(self, participant: Participant) -> Text? {
  claim match participant.household {
    some(home) if @households.has(home) => result == @households.entries[home].area
    else => result is none
  }

  @households.entries.get(try participant.household)?.area
}

// Each area's spelling, by its key. An older book may have several, and the first is used.
pub fn Records.area_spellings(self) -> Map<Text, Text> {
  var spellings = Map<Text, Text>()
  for area in Set.of(@households.entries.filter_map((_, household) => household.area)) {
    _ = spellings.get_or_insert(name_key(area), area)
  }

  spellings
}

pub fn Records.areas(self) -> List<Text> { @area_spellings().values().sorted() }

pub fn Records.put_household(edit self, code: Code, household: Household) {
  @households.put(code, household)
}

pub fn Records.remove_household(edit self, code: Code) {
  if @participants.entries.any((_, participant) => participant.household == code) {
    fail Refusal.household_has_members
  }

  @households.remove(code)
}

// The duplicate's members move to the household that's kept, which takes its area if it had none.
pub fn Records.merge_households(edit self, duplicate: Code, kept: Code) {
  claim succeeds
    == (duplicate != kept and old @households.has(duplicate) and old @households.has(kept))
  claim if fails { identical(self, old self) }
  claim identical(@activities, old @activities) and identical(@programs, old @programs)

  // Nobody is lost or added, and nobody else moves.
  claim identical(@participants.merged, old @participants.merged)
  claim every code: Code { @participants.has(code) == old @participants.has(code) }
  claim if succeeds {
    every code, before in old @participants.entries {
      @participants.entries[code].age == before.age
        and @participants.entries[code].household
          == if before.household == duplicate { some(kept) } else { before.household }
    }
  }

  // Only the duplicate goes, and no area that was recorded for another household changes.
  claim if succeeds {
    every code: Code {
      @households.has(code) == (code != duplicate and old @households.has(code))
    }
  }

  claim if succeeds { @households.current_code(duplicate) == kept }
  claim if succeeds {
    every code, after in @households.entries {
      before = (old @households.entries)[code]
      after
        == if code == kept and before.area is none {
          (old @households.entries)[duplicate]
        } else {
          before
        }
    }
  }

  @households.merge(duplicate, kept, (it, other) => Household { area: it.area else other.area })
  @participants.update_all(it => if it.household == duplicate {
    Participant { ..it, household: kept }
  } else {
    it
  })
}

pub fn Records.put_participant(edit self, code: Code, participant: Participant) {
  if participant.household is some(household) and not @households.has(household) {
    fail Refusal.unknown_code(household)
  }

  @participants.put(code, participant)
}

pub fn Records.remove_participant(edit self, code: Code) {
  // Their sign-ins go, and nobody else's do.
  claim succeeds == old @participants.has(code)
  claim every other: Code {
    @participants.has(other) == (other != code and old @participants.has(other))
  }

  claim every id, before in old @activities {
    @activities.get(id) is some(after)
      and identical(after, Activity { ..before, attendees: after.attendees })
      and every other: Code {
        after.attendees.has(other) == (other != code and before.attendees.has(other))
      }
  }

  claim forgets_no_code(old @participants, @participants)

  @participants.remove(code)
  for _, edit activity in @activities { activity.attendees.swap_remove(code) }
}

// The participant who's kept takes the duplicate's attendance, and any detail that they lacked.
pub fn Records.merge_participants(edit self, duplicate: Code, kept: Code) {
  claim succeeds
    == (duplicate != kept and old @participants.has(duplicate) and old @participants.has(kept))
  claim if fails { identical(self, old self) }
  claim identical(@households, old @households) and identical(@programs, old @programs)

  // No attendance is lost or made up.
  claim every id: Id { @activities.has(id) == old @activities.has(id) }
  claim if succeeds {
    every id, before in old @activities {
      @activities.get(id) is some(after) and is_merged(before, after, duplicate, kept)
    }
  }

  // Only the duplicate goes, and no detail that was recorded for anyone else changes.
  claim if succeeds {
    every code: Code {
      @participants.has(code) == (code != duplicate and old @participants.has(code))
    }
  }

  claim if succeeds { @participants.current_code(duplicate) == kept }
  claim if succeeds {
    every code, after in @participants.entries {
      before = (old @participants.entries)[code]
      spare = if code == kept { (old @participants.entries)[duplicate] } else { before }
      after.household == (before.household else spare.household)
        and after.age == (before.age else spare.age)
    }
  }

  @participants.merge(duplicate, kept, (it, other) => it.filled_from(other))
  for _, edit activity in @activities { activity.move_sign_in(duplicate, kept) }
}

pub spec fn is_merged(before: Activity, after: Activity, duplicate: Code, kept: Code) -> Bool {
  identical(after, Activity { ..before, attendees: after.attendees }) and every code: Code {
    after.attendees.has(code)
      == (code != duplicate
        and (before.attendees.has(code) or code == kept and before.attendees.has(duplicate)))
  }
}

fn Activity.move_sign_in(edit self, duplicate: Code, kept: Code) {
  proved require duplicate != kept
  claim is_merged(old self, self, duplicate, kept)

  if @attendees.swap_remove(duplicate) { @attendees.add(kept) }
}

// Whether a program has a name with this key, or once had.
pub fn Records.has_had_name(self, program: Id, key: Str) -> Bool {
  @old_program_keys.get(program) is some(had) and had.keys.has(key)
    or @programs.get(program) is some(name) and name_key(name) == key
}

pub fn Records.name_of(self, activity: Activity) -> ActivityName {
  activity.name_in(@programs[activity.program])
}

fn Activity.name_in(self, program_name: Str) -> ActivityName {
  ActivityName {
    program: @program,
    program_key: name_key(program_name),
    date: @date,
    title_key: name_key(@title),
  }
}

pub spec fn Records.has_been_called(self, id: Id, name: ActivityName) -> Bool {
  opaque
  @old_activity_names.get(id) is some(had) and had.names.has(name)
    or @activities.get(id) is some(activity)
      and @programs.get(activity.program) is some(program)
      and (name.program, name.date) == (activity.program, activity.date)
      and (name.program_key, name.title_key) == (name_key(program), name_key(activity.title))
}

// Only an activity that has been removed loses a name that it had.
pub spec fn forgets_no_name(was: Records, now: Records) -> Bool {
  (every id: Id {
    every key: Text {
      if was.has_had_name(id, key) { now.has_had_name(id, key) }
    }
  })
    and every id, _ in was.activities {
      every name: ActivityName {
        if was.has_been_called(id, name) and now.activities.has(id) {
          now.has_been_called(id, name)
        }
      }
    }
}

pub fn Records.put_program(edit self, id: Id, name: Str) {
  claim forgets_no_name(old self, self)

  if @programs.any((other, taken) => other != id and is_same_name(taken, name)) {
    fail Refusal.name_taken(name)
  }

  // A rename changes what each of the program's activities is called, too.
  if @programs.get(id) is some(was) and not is_same_name(was, name) {
    @old_program_keys.get_or_insert(id, OldProgramNames {}).keys.add(name_key(was))
    for held, activity in @activities {
      invariant every other, _ in @old_activity_names { @activities.has(other) }
      invariant every other, before in old @old_activity_names {
        every kept in before.names {
          @old_activity_names.get(other) is some(now) and now.names.has(kept)
        }
      }

      invariant every other, done in @activities {
        every had: ActivityName {
          if not _rest.has(other)
              and done.program == id
              and (old self).has_been_called(other, had) {
            @old_activity_names.get(other) is some(now) and now.names.has(had)
          }
        }
      }

      if activity.program == id {
        called = activity.name_in(was)

        // This spares the prover a long search.
        prove every had: ActivityName {
          if (old self).has_been_called(held, had) {
            had == called
              or (old @old_activity_names).get(held) is some(before) and before.names.has(had)
          }
        }

        @old_activity_names.get_or_insert(held, OldActivityNames {}).names.add(called)
      }
    }
  }

  @programs[id] = name
}

pub fn Records.remove_program(edit self, id: Id) {
  claim forgets_no_name(old self, self)

  if @activities.any((_, activity) => activity.program == id) {
    fail Refusal.program_has_activities
  }

  name = @programs.swap_remove(id) else return
  @old_program_keys.get_or_insert(id, OldProgramNames {}).keys.add(name_key(name))
}

pub fn Records.put_activity(edit self, id: Id, activity: Activity) {
  claim forgets_no_name(old self, self)

  if not @programs.has(activity.program) { fail Refusal.gone }
  for code in activity.attendees {
    if not @participants.has(code) { fail Refusal.unknown_code(code) }
  }

  if @activities.get(id) is some(was) {
    name = @name_of(was)
    if name != @name_of(activity) {
      @old_activity_names.get_or_insert(id, OldActivityNames {}).names.add(name)
    }
  }

  @activities[id] = activity
}

pub fn Records.remove_activity(edit self, id: Id) {
  @activities.swap_remove(id)
  @old_activity_names.swap_remove(id)
}
