// What the screens share.
import avatar { Avatar }
import icons { Icon }
import router
import widgets/dialog
import widgets/toasts
import widgets/tooltips
import ../../src/account
import ./sign_in { SignInAgain }

// Goes around every screen.
pub view Layout(children: view()) {
  <title>"What the Furnace Held"</title>
  if Server.session_ended { <SignInAgain/> }

  // An invisible screen keeps its typing and its scroll position.
  <div class.signed-out={Server.session_ended}>children()</div>
  <dialog.ConfirmDialog/>
  <toasts.ToastList/>
  <tooltips.Tooltips/>

  // The last title wins, and the screen's may be private.
  if Server.session_ended { <title>"Sign in again"</title> }
}

// Goes around the screens that need no account.
pub view Porch(children: view()) in Layout { <main class="flow narrow">children()</main> }

// Goes around the screens that need an account.
pub view Shell(children: view()) in Layout {
  live name = await Server.account.my_name()
  live is_manager = await Server.account.is_manager()

  task live { await Server.follow_changes() }

  <div class="shell">
    <header>
      <a class="brand" href="/"><Icon name={icons.flame}/>"What the Furnace Held"</a>
      <nav>
        <a href="/" aria-current={current("")}><Icon name={icons.calendar_range}/>"Schedule"</a>
        <a href="/reserve" aria-current={current("reserve")}>
          <Icon name={icons.circle_plus}/>"Reserve"
        </a>
        <a href="/runs" aria-current={current("runs")}>
          <Icon name={icons.flask_conical}/>"My runs"
        </a>
        <a href="/tubes" aria-current={current("tubes")}><Icon name={icons.cylinder}/>"Tubes"</a>
        if @is_manager {
          <a href="/people" aria-current={current("people")}><Icon name={icons.users}/>"People"</a>
        }
      </nav>
      <a class="row account-link" href="/account" aria-label="Your account">
        <Avatar name={@name}/>
        <span class="wide-only">{@name}</span>
      </a>
    </header>
    <main class="flow">children()</main>
  </div>
}

// A run's page may be anyone's, so it isn't under "My runs".
fn current(section: Str) -> Str? {
  if section == "runs" and router.segments().size > 1 { return none }
  if (router.segments().first() else "") == section { "page" } else { none }
}

// An input and its label. If what's typed is refused, Stet puts the reason after the label, inside
// the div.
pub view Field(label: Str, ...input) {<div><label>{label} <input .../></label></div>}
