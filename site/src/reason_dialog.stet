// Asks the head miller why, before a decision that others will want explained.
import widgets/dialog
import ../../share/texts { Reason }

// `children` says what the decision will do.
pub view ReasonDialog(title: Str, button: Str, children: view(), on.give: Reason, on.close) {
  fn give(reason: Reason) {
    await on.give(reason)
    await on.close()
  }

  <dialog.Dialog aria-label={title} on.close={on.close()}>
    <form on.submit={await give(form)}>
      <h2>{title}</h2>
      <p class="muted">children()</p>
      <div><label>"Reason" <textarea name="reason" required autofocus></textarea></label></div>
      <footer>
        <button class="primary">{button}</button>
        <button type="button" on.click={on.close()}>"Cancel"</button>
      </footer>
    </form>
  </dialog.Dialog>
}
