import icons { Icon }
import router
import widgets/toasts
import ./editors/open_editor { OpenEditor }

pub view Layout(children: view()) {
  <div class="shell side">
    <header>
      <a class="brand" href="/"><Icon name={icons.book_open_check}/>"Evidence Book"</a>
      <nav>
        <a href="/" aria-current={current("claims")}><Icon name={icons.quote}/>"Claims"</a>
        <a href="/records" aria-current={current("records")}><Icon name={icons.users}/>"Records"</a>
      </nav>
    </header>
    <main class="flow">children()</main>
  </div>
  <OpenEditor/>
  <toasts.ToastList/>
}

fn current(section: Str) -> Literal? {
  if (router.segments().first() else "claims") == section { "page" } else { none }
}
