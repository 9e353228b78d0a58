// What goes around the screens.
import avatar { Avatar }
import icons { Icon }
import router
import widgets/dialog
import widgets/toasts
import ../../share/shown
import ../../src/account
import ./out_of_date { WithOutOfDateNotice }
import ./sign_in { SignInAgain }

// Goes around every screen.
pub view Layout(children: view()) {
  <title>"The Nearest Way Down"</title>
  if Server.session_ended { <SignInAgain/> }

  <WithOutOfDateNotice>
    // An invisible screen keeps its typing and its scroll position.
    <div class.signed-out={Server.session_ended}>children()</div>
    <dialog.ConfirmDialog/>
  </WithOutOfDateNotice>
  <toasts.ToastList/>

  // The last title wins, and the screen's may be private.
  if Server.session_ended { <title>"Sign in again"</title> }
}

// Goes around the screens that are for someone who can't sign in yet.
pub view Doorway(children: view()) in Layout { <main class="flow narrow">children()</main> }

// Goes around the screens that need an account.
pub view Shell(children: view()) in Layout {
  live me = await Server.account.me()
  live area = router.segments().first() else "traverses"

  // Another guide's closure shows without a reload.
  task live { await Server.follow_changes() }

  <div class="shell">
    <header>
      <a class="brand" href="/"><Icon name={icons.mountain_snow}/>"The Nearest Way Down"</a>
      <nav>
        <a href="/" aria-current={if @area == "traverses" { "page" }}>
          <Icon name={icons.route}/>"Traverses"
        </a>
        if @me.is_head_guide {
          <a href="/people" aria-current={if @area == "people" { "page" }}>
            <Icon name={icons.users}/>"People"
          </a>
        }
        <a href="/account" aria-current={if @area == "account" { "page" }}>
          <Icon name={icons.key_round}/>"Account"
        </a>
      </nav>
      <div class="row">
        <Avatar name={@me.name} class="wide-only"/>
        <span class="wide-only own-name">{shown.name(@me.name)}</span>
        <button class="ghost small" on.click={Server.sign_out("/")}>"Sign out"</button>
      </div>
    </header>
    children()
  </div>
}
