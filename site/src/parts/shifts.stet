// What a change does to some claims, with those that it harms first.
import ../rules/log { Shift }
import ../rules/words { measure }
import ./caveat { Caveat }
import ./verdict_badge { VerdictBadge }

pub view Shifts(shifts: [Shift]) {
  <ul class="shifts">
    for shift in shifts.sorted_by(it => (not it.is_setback(), not it.changes_verdict())) {
      now = shift.after
      <li class="is-{now.verdict.name}">
        <q>{now.sentence}</q>
        <div class="movement">
          <span>
            if shift.before is some(was) and shift.changes_verdict() {
              <VerdictBadge verdict={was.verdict}/> " → "
            }
            <VerdictBadge verdict={now.verdict}/>
          </span>
          " "
          <span class="muted">
            if shift.before is some(was) and measure(was) != measure(now) { "{measure(was)} → " }
            {measure(now)}
          </span>
        </div>
        <Caveat standing={now}/>
      </li>
    }
  </ul>
}
