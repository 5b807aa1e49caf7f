// The book as a whole: its title, its backups, and starting another.
import browser
import icons { Icon }
import json
import router
import uploads { FileButton }
import widgets/dialog
import widgets/toasts
import ../layout { Layout }
import ../rules/book { Book }
import ../state { Saved }

view Keeping() at "/book" in Layout {
  <title>"This book · Evidence Book"</title>
  <header>
    <hgroup>
      <h1>"This book"</h1><p>"It's kept in this browser, and is never sent anywhere."</p>
    </hgroup>
  </header>
  <div class="paper">
    <label>"Title" <input value={state.saved.title} on.input={state.set_title(value)}/></label>
  </div>
  <div class="paper">
    <h2>"Backups"</h2>
    <p>
      "Clearing this browser's data erases the book, so download a backup often. A backup has "
      "every coded record, with nothing withheld. Keep it as safely as you would the register."
    </p>
    <div class="row">
      <button class="primary" on.click={download_backup()}>
        <Icon name={icons.download}/>"Download a backup"
      </button>
      <FileButton accept=".json" multiple={false} on.files={for file in value { restore(file) }}>
        <Icon name={icons.upload}/>"Restore a backup"
      </FileButton>
    </div>
  </div>
  <div class="paper">
    <h2>"Start over"</h2>
    <p>"Either of these takes the place of this book and its log."</p>
    <div class="row">
      <button on.click={start_empty_book()}>"Start an empty book"</button>
      <button on.click={replace_book(state.saved_sample(), "the sample")}>"Load the sample"</button>
    </div>
  </div>
}

fn download_backup() {
  Files.download(File([json.encode(state.saved)], "evidence-book.json"))
}

action restore(file: File) {
  queue if running

  text = await Files.read_text(file)
  if json.try_decode<Saved>(text else "") is some(backup) {
    replace_book(backup, "the backup of “{backup.title}”")
  } else {
    toasts.show("That file isn't a backup of an evidence book, or it's damaged.", kind: :error)
  }
}

pub fn start_empty_book() {
  replace_book(Saved { title: "Our evidence book", book: Book() }, "an empty one")
}

action replace_book(next: Saved, description: Text) {
  skip if running

  question = "Replace this book with {description}?"
  detail = "This can't be undone, so download a backup first if you may want it again."
  if state.has_work()
      and not await dialog.confirm(
        question,
        detail: detail,
        accept: "Replace",
        is_destructive: true,
      ) {
    return
  }

  state.replace_with(next)
  router.push("/")
}
