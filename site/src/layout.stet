// What the screens share.
import avatar { Avatar }
import drafts
import icons { Icon }
import router
import widgets/dialog
import widgets/menus
import widgets/toasts
import ../../src/account
import ./sign_in { SignInAgain }
import ./spare_drafts

pub const app_name = "The Painter Stays Silent"

// Goes around every screen.
pub view Layout(children: view()) {
  <title>{app_name}</title>
  if Server.session_ended { <SignInAgain/> }

  // An invisible screen keeps its typing and its scroll position.
  <div class.signed-out={Server.session_ended}>children()</div>
  <dialog.ConfirmDialog/>
  <toasts.ToastList/>

  // The last title wins, and the screen's may be private.
  if Server.session_ended { <title>"Sign in again"</title> }
}

// Goes around the screens that need no account.
pub view Doorway(children: view()) in Layout {
  <main class="flow narrow">children()</main>
}

// Goes around the screens that need an account.
pub view Shell(children: view()) in Layout {
  live me = await Server.account.me()
  live section: Text = router.segments().first() else ""

  task live { await Server.follow_changes() }

  <spare_drafts.SpareDrafts user_id={@me.id}/>
  <div class="shell">
    <header>
      <a class="brand" href="/"><span class="wax" aria-hidden="true"></span>{app_name}</a>
      <nav>
        <NavLink href="/" is_current={@section is "" | "threads" | "open" | "crits" | "set-up"}>
          <Icon name={icons.images}/>"Wall"
        </NavLink>
        if @me.role is :student {
          <NavLink href="/painters/{@me.id}" is_current={router.segments().last() == @me.id}>
            <Icon name={icons.palette}/>"My work"
          </NavLink>
        }
        <NavLink href="/words" is_current={@section == "words"}>
          <Icon name={icons.book_open}/>"Word list"
        </NavLink>
        if @me.is_tutor {
          <NavLink href="/people" is_current={@section == "people"}>
            <Icon name={icons.users}/>"People"
          </NavLink>
        }
      </nav>
      <AccountMenu name={@me.name}/>
    </header>
    <main class="flow"><drafts.UnsavedDrafts/> children()</main>
  </div>
}

view NavLink(is_current: Bool, children: view(), ...a) {
  <a aria-current={if is_current { "page" }} ...>
    children()
  </a>
}

view AccountMenu(name: Str) {
  <div class="row">
    <menus.Menu class="ghost" aria-label="Your menu">
      view label() {
        <Avatar name={name}/> <span class="wide-only">{name}</span>
      }
      <menus.MenuLink href="/account">"Your account"</menus.MenuLink>
      <menus.MenuItem on.click={spare_drafts.sign_out()}>"Sign out"</menus.MenuItem>
    </menus.Menu>
  </div>
}

// An input and its label. If what's typed is refused, Stet puts the reason after the label, inside
// the div.
pub view Field(label: Str, ...input) {<div><label>{label} <input .../></label></div>}
