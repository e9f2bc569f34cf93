// What the screens share.
import avatar { Avatar }
import drafts
import icons { Icon }
import router
import widgets/dialog
import widgets/menus
import widgets/toasts
import widgets/tooltips
import ../../src/account
import ../../src/progress
import ./sign_in { SignInAgain }

// Goes around every screen, including the sign-in form.
pub view Layout(children: view()) {
  <title>"Which Version Was Taught"</title>
  if Server.session_ended { <SignInAgain/> }

  // An invisible screen keeps its typing and its scroll position.
  <div class.signed-out={Server.session_ended}>children()</div>

  // The last title wins, and the screen's may be private.
  if Server.session_ended { <title>"Sign in again"</title> }
}

// Goes around the screens that need an account.
pub view Shell(children: view()) in Layout {
  live me = await Server.account.me()
  live outstanding = await Server.progress.my_outstanding()

  task live { await Server.follow_changes() }

  <div class="shell">
    <header>
      <a class="brand" href="/" aria-label="Which Version Was Taught">
        <Icon name={icons.pencil_ruler}/><span>"Which Version Was Taught"</span>
      </a>
      <nav>
        <NavLink section="" href="/"><Icon name={icons.clipboard_list}/>"Register"</NavLink>
        <NavLink section="lessons" href="/lessons"><Icon name={icons.book_open}/>"Manual"</NavLink>
        <NavLink section="corrections" href="/corrections">
          <Icon name={icons.flag}/>"Corrections"
          if @outstanding > 0 {
            <span class="tally" aria-label="{@outstanding} for you">"{@outstanding}"</span>
          }
        </NavLink>
        <NavLink section="classes" href="/classes"><Icon name={icons.users}/>"Classes"</NavLink>
      </nav>
      <div class="row">
        <menus.Menu class="ghost" aria-label="Account">
          view label() {
            <Avatar name={@me.name}/> <span class="wide-only">{@me.name}</span>
          }
          <menus.MenuLink href="/account">"Your account"</menus.MenuLink>
          if @me.is_head { <menus.MenuLink href="/people">"People"</menus.MenuLink> }
          <menus.MenuItem on.click={Server.sign_out("/")}>"Sign out"</menus.MenuItem>
        </menus.Menu>
      </div>
    </header>
    <main class="flow">
      children()
      <drafts.UnsavedDrafts/>
    </main>
  </div>
  <dialog.ConfirmDialog/>
  <toasts.ToastList/>
  <tooltips.Tooltips/>
}

// `section` is the first part of the addresses that the link stands for.
view NavLink(section: Str, children: view(), ...a) {
  live is_current = (router.segments().first() else "") == section

  <a aria-current={if @is_current { "page" }} ...>
    children()
  </a>
}

// The manual's cover, which is what a visitor's screens are drawn on.
pub view Cover(children: view()) {
  <main class="cover">
    <header>
      <p class="eyebrow">"Woodwork · Lesson register"</p>
      <p class="cover-title">"Which Version Was Taught"</p>
      <p>"One set of plans, every revision kept, and a record of which class learned which."</p>
    </header>
    <div class="stack">children()</div>
  </main>
}

pub view VisitorLayout(children: view()) in Layout { <Cover>children()</Cover> }

// An input and its label. If what's typed is refused, Stet puts the reason after the label, inside
// the div.
pub view Field(label: Str, ...input) {<div><label>{label} <input .../></label></div>}
