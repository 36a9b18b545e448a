// What the screens share.
import avatar { Avatar }
import icons { Icon }
import router
import widgets/dialog
import ../../src/account
import ./sign_in { SignInAgain }
import ../../src/board

// Goes around every screen.
pub view Layout(children: view()) {
  <title>"What Stays Switched On"</title>
  if Server.session_ended { <SignInAgain/> }

  // An invisible screen keeps its typing and its scroll position.
  <div class.signed-out={Server.session_ended}>children()</div>

  // The last title wins, and the screen's may be private.
  if Server.session_ended { <title>"Sign in again"</title> }
}

// Goes around the screens that a visitor can see.
pub view VisitorLayout(children: view()) in Layout { <Porch>children()</Porch> }

pub view Porch(children: view()) {
  <div class="porch dark"><main class="flow narrow">children()</main></div>
}

// Goes around the screens that need an account.
pub view Shell(children: view()) in Layout {
  live name = await Server.account.my_name()
  live is_technician = await Server.account.is_technician()
  live is_my_turn = await Server.board.is_my_turn()

  task live { await Server.follow_changes() }

  <div class="shell">
    // This can be in front of the list's boxes, so tap_guard.stet looks for `.shell > header`.
    <header class="dark">
      <a class="brand" href="/"><Icon name={icons.lightbulb}/>"What Stays Switched On"</a>
      <nav>
        <NavLink section="">
          <Icon name={icons.hand}/> if @is_my_turn {
            <b class="lamplit">"Your turn"</b>
          } else {
            "Picking"
          }
        </NavLink>
        <NavLink section="switch-off"><Icon name={icons.power}/>"Switch off"</NavLink>
        <NavLink section="loads"><Icon name={icons.plug}/>"Loads"</NavLink>
        <NavLink section="history"><Icon name={icons.scroll_text}/>"History"</NavLink>
        if @is_technician {
          <NavLink section="crew"><Icon name={icons.users}/>"Crew"</NavLink>
        }
      </nav>
      <div class="row">
        <a class="own-account" href="/account" aria-label="Your account">
          <Avatar name={@name}/><span class="wide-only">{@name}</span>
        </a>
        <button
          class="ghost icon"
          aria-label="Sign out"
          title="Sign out"
          on.click={Server.sign_out("/")}
        >
          <Icon name={icons.log_out}/>
        </button>
      </div>
    </header>
    <main class="flow">children()</main>
    <dialog.ConfirmDialog/>
  </div>
}

view NavLink(section: Str, children: view()) {
  live is_current = (router.segments().first() else "") == section

  <a
    href={if section.is_empty() { "/" } else { "/{section}" }}
    aria-current={if @is_current { "page" }}
  >
    children()
  </a>
}

// An input and its label. If what's typed is refused, Stet puts the reason after the label, inside
// the div.
pub view Field(label: Str, ...input) {<div><label>{label} <input .../></label></div>}
