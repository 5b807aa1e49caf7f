// A scope is the question that a saved view asks: what to count, and in which records.
import json { Json }
import time { Date }
import ./records { Activity, AgeBand, Id, Participant, Records }
import ./text { is_same_name }

pub table Unit | one: Str    | many: Str {
  people       | "person"    | "people"
  households   | "household" | "households"
}

pub type MinVisits = Int where 1 <= it <= 1000, "Enter a whole number, from 1 to 1,000."

pub table Newness | label: Str {
  either          | "Either"
  new             | "Only new"
  returning       | "Only returning"
}

// An empty list or a missing date sets no limit. Both dates are included.
pub data Scope {
  unit: Unit = :people,
  programs: List<Id> = [],
  from: Date? = none,
  to: Date? = none,
  areas: List<Text> = [],
  ages: List<AgeBand> = [],
  min_visits: MinVisits = 1,
  newness: Newness = :either,
}

pub Scope is Json

pub fn Scope.covers(self, activity: Activity) -> Bool {
  claim result
    == ((@programs.is_empty() or @programs.has(activity.program))
      and (@from else activity.date) <= activity.date <= (@to else activity.date))

  if @from is some(first) and activity.date < first { return false }
  if @to is some(last) and last < activity.date { return false }
  @programs.is_empty() or @programs.has(activity.program)
}

// Whoever came to an earlier activity is returning.
pub fn Scope.is_earlier(self, activity: Activity) -> Bool {
  claim result
    == ((@programs.is_empty() or @programs.has(activity.program))
      and activity.date < (@from else activity.date))

  first = @from else return false
  activity.date < first and (@programs.is_empty() or @programs.has(activity.program))
}

pub fn Scope.limits_visits_or_newness(self) -> Bool { @min_visits > 1 or @newness != :either }

pub fn Scope.lacks_from_date(self) -> Bool { @newness != :either and @from is none }

// Whether it asks who is new or returning, of records in which everyone looks new.
pub fn Scope.has_nothing_earlier(self, records: Records) -> Bool {
  claim result
    == (@newness != :either
      and every _, activity in records.activities { not @is_earlier(activity) })

  @newness != :either and not records.activities.any((_, activity) => @is_earlier(activity))
}

// A share is out of these, unless it names a view.
pub fn Scope.everyone_who_came(self) -> Scope {
  Scope { unit: @unit, programs: @programs, from: @from, to: @to, min_visits: 1, newness: :either }
}

// Whether its limits alone show that the whole counts everyone whom it does, whatever the records.
pub fn Scope.is_part_of(self, whole: Scope) -> Bool {
  if whole.from is some(first) and not (@from is some(start) and first <= start) { return false }
  if whole.to is some(last) and not (@to is some(end) and end <= last) { return false }

  // Who is new depends on the programs and the first day.
  has_same_past = @from == whole.from and is_as_narrow(whole.programs, @programs)
  @unit == whole.unit
    and is_as_narrow(@programs, whole.programs)
    and is_as_narrow(@ages, whole.ages)
    and (whole.areas.is_empty() or not @areas.is_empty() and @areas.all(it => whole.has_area(it)))
    and @min_visits >= whole.min_visits
    and (whole.newness == :either or @newness == whole.newness and has_same_past)
}

fn is_as_narrow<T: Equal>(chosen: [T], allowed: [T]) -> Bool {
  allowed.is_empty() or not chosen.is_empty() and chosen.all(it => allowed.has(it))
}

// Whether it asks about details that a head count can't give.
pub fn Scope.needs_details(self) -> Bool {
  claim result == (@areas.size + @ages.size > 0)

  not @areas.is_empty() or not @ages.is_empty()
}

// A view keeps the spelling that an area had when it was saved, which may have been corrected
// since.
pub fn Scope.has_area(self, area: Str) -> Bool { @areas.any(it => is_same_name(it, area)) }

// A participant `maybe` fits if a detail that the scope asks about wasn't recorded.
pub type Fit = yes | maybe | no

pub fn Scope.fit(self, records: Records, participant: Participant) -> Fit {
  spec area = records.area_of(participant)

  // They're in only if each detail that's asked about was recorded, and is one that's wanted.
  claim (result == :yes)
    == ((@ages.is_empty() or participant.age is some(band) and @ages.has(band))
      and (@areas.is_empty() or area is some(name) and @has_area(name)))

  // They're out only if a detail that was recorded rules them out.
  claim (result == :no)
    == (not @ages.is_empty() and participant.age is some(band) and not @ages.has(band)
      or not @areas.is_empty() and area is some(name) and not @has_area(name))

  both(@age_fit(participant.age), @area_fit(records.area_of(participant)))
}

fn Scope.age_fit(self, age: AgeBand?) -> Fit {
  if @ages.is_empty() { return :yes }
  if @ages.has(age else return :maybe) { :yes } else { :no }
}

fn Scope.area_fit(self, area: Text?) -> Fit {
  if @areas.is_empty() { return :yes }
  if @has_area(area else return :maybe) { :yes } else { :no }
}

table both(age: Fit, area: Fit) -> Fit {
  :no  | _    => :no
  _    | :no  => :no
  :yes | :yes => :yes
  _    | _    => :maybe
}
