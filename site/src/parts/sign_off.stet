// Someone has to stand behind each sentence.
import icons { Icon }
import locale
import ../rules/contents { Standing }
import ../rules/records { Id }
import ../rules/text { filled }
import ../state

pub view Signature(id: Id) {
  signed = state.book.sign_offs.get(id) else return

  <p class="signature">
    <Icon name={icons.signature}/>
    <span>
      "Signed off by " <b>{signed.name}</b> " on {locale.moment_date(signed.at)}"
      if signed.has_checked_warning { ", with the warning checked" }
    </span>
  </p>
}

pub view SignOffForm(id: Id, standing: Standing) {
  var name = ""

  // A tick is for the claim as it stood, so it doesn't carry over to one that has been edited.
  var ticked_for: Standing? = none
  live is_ticked = @ticked_for == standing
  live has_warning = standing.warning() is not none

  fn sign() {
    state.sign_off(id, filled(@name) else return, @is_ticked)
    @ticked_for = none
  }

  if state.book.sign_offs.has(id) {
    <div class="row">
      <Signature id={id}/>
      <button class="ghost small" on.click={state.withdraw_sign_off(id)}>"Withdraw"</button>
    </div>
  } else {
    <form class="row" on.submit={sign()}>
      if @has_warning {
        <label>
          <input
            type="checkbox"
            checked={@is_ticked}
            on.change={@ticked_for = if checked { standing } else { none }}
          />
          "I have checked the warning"
        </label>
      }
      <input aria-label="Your name" placeholder="Your name" value={edit @name}/>
      <button disabled={filled(@name) is none or @has_warning and not @is_ticked}>
        "Stand behind this"
      </button>
      <small class="muted">
        "Your name comes off if the claim or a view that it rests on is changed, it loses support, or it gets a warning."
      </small>
    </form>
  }
}
