// What the screens share.
import avatar { Avatar }
import icons { Icon }
import widgets/dialog
import widgets/toasts
import ../../share/names { isolated }
import ../../src/account
import ./sign_in { SignInAgain }

// Goes around every screen, including the sign-in form.
pub view Layout(children: view()) {
  <title>"One Ask Away"</title>
  if Server.session_ended { <SignInAgain/> }

  // An invisible screen keeps its typing and its scroll position.
  <div class.signed-out={Server.session_ended}>children()</div>

  // The last title wins, and the screen's may be private.
  if Server.session_ended { <title>"Sign in again"</title> }
}

// Goes around the screens that need an account.
pub view Shell(children: view()) in Layout {
  live name = await Server.account.my_name()

  task live { await Server.follow_changes() }

  <header class="top-bar">
    <Brand/>
    <a class="me" href="/account" aria-label="Your account">
      <Avatar name={@name}/>
      <span class="wide-only">{isolated(@name)}</span>
    </a>
    <button class="ghost small" on.click={Server.sign_out("/")}>"Sign out"</button>
  </header>
  <main class="flow">children()</main>
  <dialog.ConfirmDialog/>
  <toasts.ToastList/>
}

// Goes around the small screens that a visitor can open.
pub view VisitorShell(children: view()) in Layout {
  <header class="top-bar"><Brand/></header>
  <main class="flow narrow">children()</main>
}

pub view Brand() {
  <a class="wordmark" href="/"><Icon name={icons.calendar_heart}/>"One Ask Away"</a>
}

// An input and its label. If what's typed is refused, Stet puts the reason after the label, inside
// the div.
pub view Field(label: Str, ...input) {<div><label>{label} <input .../></label></div>}
