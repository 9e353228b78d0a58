// What the screens share.
import avatar { Avatar }
import icons { Icon }
import router
import widgets/dialog
import widgets/toasts
import ../../share/typed
import ../../src/account
import ../../src/traverses { Sheet }
import ./out_of_date { WithOutOfDateNotice }
import ./sign_in { SignInAgain }

// Goes around every screen.
pub view Layout(children: view()) {
  <title>"The Nearest Way Down"</title>
  if Server.session_ended { <SignInAgain/> }

  <WithOutOfDateNotice>
    // An invisible screen keeps its typing and its scroll position.
    <div class.signed-out={Server.session_ended}>children()</div>
    <dialog.ConfirmDialog/>
  </WithOutOfDateNotice>
  <toasts.ToastList/>

  // The last title wins, and the screen's may be private.
  if Server.session_ended { <title>"Sign in again"</title> }
}

// Goes around the screens that are for someone who can't sign in yet.
pub view Doorway(children: view()) in Layout { <main class="flow narrow">children()</main> }

// Goes around the screens that need an account.
pub view Shell(children: view()) in Layout {
  live me = await Server.account.me()
  live area = router.segments().first() else "traverses"

  // Another guide's closure shows without a reload.
  task live { await Server.follow_changes() }

  <div class="shell">
    <header>
      <a class="brand" href="/"><Icon name={icons.mountain_snow}/>"The Nearest Way Down"</a>
      <nav>
        <a href="/" aria-current={if @area == "traverses" { "page" }}>
          <Icon name={icons.route}/>"Traverses"
        </a>
        if @me.is_head_guide {
          <a href="/people" aria-current={if @area == "people" { "page" }}>
            <Icon name={icons.users}/>"People"
          </a>
        }
        <a href="/account" aria-current={if @area == "account" { "page" }}>
          <Icon name={icons.key_round}/>"Account"
        </a>
      </nav>
      <div class="row">
        <Avatar name={@me.name} class="wide-only"/>
        <span class="wide-only own-name">{typed.name(@me.name)}</span>
        <button class="ghost small" on.click={Server.sign_out("/")}>"Sign out"</button>
      </div>
    </header>
    children()
  </div>
}

// An input and its label. If what's typed is refused, Stet puts the reason after the label, inside
// the div.
pub view Field(label: Str, ...input) {<div><label>{label} <input .../></label></div>}

// A dialog around one form. A stray click outside doesn't close it.
pub view FormDialog(title: Str, on.close, children: view()) {
  <dialog.AlertDialog class="form-dialog" aria-label={title} on.close={on.close()}>
    <h2>{title}</h2>
    children()
  </dialog.AlertDialog>
}

// `children` is for a button that stands apart from the rest, such as Remove.
pub view FormButtons(submit: Str, on.cancel, children: view() = view() {}) {
  <footer>
    <span class="apart">children()</span>
    <button type="button" on.click={on.cancel()}>"Cancel"</button>
    <button class="primary">{submit}</button>
  </footer>
}

pub view ApprovalWarning(sheet: Sheet) {
  if sheet.approval is not none {
    <p class="alert warning">"This will remove the head guide's approval."</p>
  }
}
