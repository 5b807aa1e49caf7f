import browser
import icons { Icon }
import router
import widgets/dialog
import widgets/toasts
import ./editors/open_editor { OpenEditor }
import ./state

pub view Layout(children: view()) {
  <div class="shell side">
    <header class="dark spine">
      <a class="brand" href="/"><Icon name={icons.book_open_check}/>"Evidence Book"</a>
      <nav>
        <a href="/" aria-current={current("claims")}><Icon name={icons.quote}/>"Claims"</a>
        <a href="/views" aria-current={current("views")}><Icon name={icons.chart_bar}/>"Views"</a>
        <a href="/records" aria-current={current("records")}><Icon name={icons.users}/>"Records"</a>
        <a href="/log" aria-current={current("log")}><Icon name={icons.scroll_text}/>"Log"</a>
        <a href="/book" aria-current={current("book")}><Icon name={icons.archive}/>"Book"</a>
      </nav>
      <div class="row">
        <button class="ghost" disabled={not state.can_undo} on.click={state.undo_last()}>
          <Icon name={icons.undo_2}/>"Undo"
        </button>
      </div>
    </header>
    <main class="flow">
      if state.is_unreadable { <Unreadable/> }
      if state.is_unsaved {
        <p class="alert danger">
          "This browser couldn't save your latest changes. "
          <a href="/book">"Back them up"</a>
          " before you close the page."
        </p>
      }
      children()
    </main>
  </div>
  <OpenEditor/>
  <dialog.ConfirmDialog/>
  <toasts.ToastList/>
}

view Unreadable() {
  <p class="alert danger" role="alert">
    "The book that's saved in this browser can't be read, so you're seeing the sample. "
    <button
      class="link"
      on.click={Files.download(File([state.stored_text()], "unreadable-book.json"))}
    >
      "Download what was saved"
    </button>
  </p>
}

fn current(section: Str) -> Literal? {
  if (router.segments().first() else "claims") == section { "page" } else { none }
}
