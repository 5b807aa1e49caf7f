import locale
import ../rules/log { Entry }
import ./lapses { Lapses }
import ./shifts { Shifts }

const page_size = 25

pub view Timeline(entries: [Entry]) {
  var shown = page_size

  <ol class="timeline">
    for i, entry in entries.first_items(@shown) key entries.size - i {
      <li>
        <time class="muted">{locale.date_time(entry.at)}</time>
        <div>
          <p class="summary">{entry.summary}</p>
          if not entry.reason.is_empty() { <p class="reason muted">{entry.reason}</p> }
          <Lapses lapses={entry.lapses} verb="came off"/>
          if not entry.shifts.is_empty() { <Shifts shifts={entry.shifts}/> }
        </div>
      </li>
    }
  </ol>
  if entries.size > @shown {
    <button on.click={@shown += page_size}>"Show earlier changes"</button>
  }
}
