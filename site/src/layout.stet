// What the screens share.
import avatar { Avatar }
import icons { Icon }
import router
import widgets/dialog
import widgets/menus
import widgets/toasts
import widgets/tooltips
import ../../src/account
import ./sign_in { SignInAgain }
import ./unsaved { UnsavedMessages }

// Goes around every screen, including the sign-in form.
pub view Layout(children: view()) {
  <title>"Usual Room"</title>
  if Server.session_ended { <SignInAgain/> }

  // An invisible screen keeps its typing and its scroll position.
  <div class.signed-out={Server.session_ended}>
    <UnsavedMessages/>
    children()
  </div>
  <dialog.ConfirmDialog/>
  <tooltips.Tooltips/>

  // A toast may name people, and would show above the sign-in form.
  if not Server.session_ended { <toasts.ToastList/> }

  // The last title wins, and the screen's may be private.
  if Server.session_ended { <title>"Sign in again"</title> }
}

// Goes around the screens that need an account.
pub view Shell(children: view()) in Layout {
  live name = await Server.account.my_name()
  live is_manager = await Server.account.is_staff()

  task live { await Server.follow_changes() }

  <div class="shell">
    <header>
      <a class="brand" href="/"><Icon name={icons.calendar_sync}/>"Usual Room"</a>
      <nav>
        <a href="/" aria-current={current_if("")}><Icon name={icons.repeat}/>"Meetings"</a>
        <a href="/plan" aria-current={current_if("plan")}>
          <Icon name={icons.calendar_plus}/>"Plan"
        </a>
        <a href="/schedule" aria-current={current_if("schedule")}>
          <Icon name={icons.calendar_range}/>"Schedule"
        </a>
        <a href="/rooms" aria-current={current_if("rooms")}>
          <Icon name={icons.door_open}/>"Rooms"
        </a>
        if @is_manager {
          <a href="/people" aria-current={current_if("people")}>
            <Icon name={icons.users}/>"People"
          </a>
        }
      </nav>
      <menus.Menu class="ghost end" aria-label="Account menu">
        view label() {
          <Avatar name={@name}/>
          <span class="wide-only own-name">{@name}</span>
        }
        <menus.MenuLink href="/account">"Your account"</menus.MenuLink>
        <menus.MenuItem on.click={Server.sign_out("/")}>"Sign out"</menus.MenuItem>
      </menus.Menu>
    </header>
    children()
  </div>
}

fn current_if(section: Str) -> Literal? {
  if (router.segments().first() else "") == section { "page" } else { none }
}

// An input and its label. If what's typed is refused, Stet puts the reason after the label, inside
// the div.
pub view Field(label: Str, ...input) {<div><label>{label} <input .../></label></div>}
