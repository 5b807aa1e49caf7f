// What a newcomer sees first, in the sample and then in a book of their own.
import ../editors/editing
import ../rules/sample { duplicate_household, original_household }
import ../screens/keeping { start_empty_book }
import ../state

pub view SampleTour() {
  households = state.records.households
  can_merge = households.has(duplicate_household) and households.has(original_household)

  <aside class="tour">
    <p>
      <b>"This is a made-up charity. "</b>
      if can_merge {
        "A caseworker has just noticed that {duplicate_household} and {original_household} are "
        "the same family. Will the report still be true?"
      } else {
        "Open a sentence to see its evidence, or correct any record and see what moves."
      }
    </p>
    if can_merge {
      <button on.click={editing.open(:merge(:households, duplicate_household, original_household))}>
        "Try the correction"
      </button>
    }
    <button class="link" on.click={start_empty_book()}>"Start your own book"</button>
  </aside>
}

pub view FirstSteps() {
  <div class="paper">
    <h2>"There are no claims yet"</h2>
    <ol>
      <li class.done={not state.records.programs.is_empty()}>
        <a href="/records?kind=programs">"Add your programs"</a> ", such as a food pantry."
      </li>
      <li class.done={not state.records.activities.is_empty()}>
        <a href="/records">"Record who came"</a> ", by their codes or as a head count."
      </li>
      <li class.done={not state.contents.views.is_empty()}>
        <a href="/views">"Save a view"</a> ", such as the households that you helped last year."
      </li>
      <li>"Add a claim, and tie it to that view."</li>
    </ol>
  </div>
}
