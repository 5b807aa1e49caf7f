// Someone has to stand behind each sentence.
import icons { Icon }
import locale
import ../rules/records { Id, filled }
import ../state

pub view Signature(id: Id) {
  signed = state.book.sign_offs.get(id) else return

  <p class="signature">
    <Icon name={icons.signature}/>
    <span>"Signed off by " <b>{signed.name}</b> " on {locale.moment_date(signed.at)}"</span>
  </p>
}

pub view SignOffForm(id: Id) {
  var name = ""

  if state.book.sign_offs.has(id) {
    <div class="row">
      <Signature id={id}/>
      <button class="ghost small" on.click={state.withdraw_sign_off(id)}>"Withdraw"</button>
    </div>
  } else {
    <form class="row" on.submit={state.sign_off(id, filled(@name) else return)}>
      <input aria-label="Your name" placeholder="Your name" value={edit @name}/>
      <button disabled={filled(@name) is none}>"Stand behind this"</button>
      <small class="muted">
        "Your name comes off if the claim or its view is changed, or it loses support."
      </small>
    </form>
  }
}
