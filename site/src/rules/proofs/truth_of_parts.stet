// The lemmas behind `part_is_in_its_whole`.
part of truth

proof fn part_is_within(records: Records, truth: Truth, part: Scope, whole: Scope) {
  require part.is_part_of(whole)
  claim truth.is_within(records, part, whole) and part.min_visits >= whole.min_visits
  claim whole.newness == :either
    or part.newness == whole.newness
      and every activity: Activity { part.is_earlier(activity) == whole.is_earlier(activity) }
}

proof fn whole_has_its_visits(
  records: Records,
  truth: Truth,
  part: Scope,
  whole: Scope,
  counted: Code,
) {
  require truth.is_within(records, part, whole)
  claim truth.visits(records, part, counted) <= truth.visits(records, whole, counted)

  counts_no_more(
    records.activities.entry_list(),
    it => truth.made_visit(part, it.key, it.value, counted),
    it => truth.made_visit(whole, it.key, it.value, counted),
  )
}

proof fn whole_has_its_past(
  records: Records,
  truth: Truth,
  part: Scope,
  whole: Scope,
  counted: Code,
) {
  require part.unit == whole.unit
  require every activity: Activity { part.is_earlier(activity) == whole.is_earlier(activity) }
  claim truth.is_returning(records, part, counted) == truth.is_returning(records, whole, counted)
}
