// What the screens share.
import avatar { Avatar }
import icons { Icon }
import page
import router
import widgets/dialog
import widgets/toasts
import ../../src/account
import ../../src/inbox
import ./sign_in { SignInAgain }

// Goes around every screen.
pub view Layout(children: view()) {
  <title>"How Full Is the Silo"</title>
  if Server.session_ended { <SignInAgain/> }

  // An invisible screen keeps its typing and its scroll position.
  <div class.signed-out={Server.session_ended}>children()</div>

  // The last title wins, and the screen's may be private.
  if Server.session_ended { <title>"Sign in again"</title> }
}

// Goes around the screens that a visitor may see.
pub view Bare(children: view()) in Layout { <main class="flow narrow">children()</main> }

// Goes around the screens that need an account.
pub view Shell(children: view()) in Layout {
  live me = await Server.account.me()
  live to_do = await Server.inbox.count()

  // Shows what the rest of the mill has done meanwhile.
  task live { await Server.follow_changes() }

  <div class="shell">
    <header>
      <a class="brand" href="/"><Icon name={icons.wheat}/>"How Full Is the Silo"</a>
      <nav>
        <a href="/" aria-current={current_in(["", "silos"])}>
          <Icon name={icons.cylinder}/>"Silos"
        </a>
        <a href="/inbox" aria-current={current_in(["inbox"])}>
          <Icon name={icons.inbox}/>"Inbox"
          if @to_do > 0 { <span class="badge primary">{@to_do}</span> }
        </a>
        <a href="/sheets" aria-current={current_in(["sheets"])}>
          <Icon name={icons.files}/>"Sheets"
        </a>
        if @me.is_head_miller {
          <a href="/people" aria-current={current_in(["people"])}>
            <Icon name={icons.users}/>
            "People"
          </a>
        }
      </nav>
      <div class="row">
        <a class="me" href="/account" aria-label="Your account">
          <Avatar name={@me.name}/>
          <span class="wide-only">{@me.name}</span>
        </a>
        <button
          class="ghost icon"
          aria-label="Sign out"
          title="Sign out"
          on.click={Server.sign_out("/")}
        >
          <Icon name={icons.log_out}/>
        </button>
      </div>
    </header>
    children()
  </div>
  <dialog.ConfirmDialog/>
  <toasts.ToastList/>
}

// A link's `aria-current`, given the first segments of the addresses that it stands for.
fn current_in(sections: [Str]) -> Literal? {
  if sections.has(router.segments().first() else "") { "page" } else { none }
}

// An input and its label. If what's typed is refused, Stet puts the reason after the label, inside
// the div.
pub view Field(label: Str, hint: Str = "", ...input) {
  var id = page.uuid()

  <div class="field">
    <label>{label} <input aria-describedby="hint-{@id}" .../></label>
    <small id="hint-{@id}" class="muted" hidden={hint.is_empty()}>{hint}</small>
  </div>
}
