// What the screens share.
import avatar { Avatar }
import icons { Icon }
import router
import widgets/dialog
import widgets/toasts
import widgets/tooltips
import ../../share/road { Kind }
import ../../src/account
import ./hold_watch { HoldWatch }
import ./sign_in { SignInAgain }
import ./words

// Goes around every screen.
pub view Layout(children: view()) {
  <title>"Last Exit"</title>
  if Server.session_ended { <SignInAgain/> }

  // An invisible screen keeps its typing and its scroll position.
  <div class.signed-out={Server.session_ended}>
    children()
    <dialog.ConfirmDialog/>
    <toasts.ToastList/>
    <tooltips.Tooltips/>
  </div>

  // The last title wins, and the screen's may be private.
  if Server.session_ended { <title>"Sign in again"</title> }
}

// Goes around the screens that need an account.
pub view Shell(children: view()) in Layout {
  live me = await Server.account.me()

  task live { await Server.follow_changes() }

  <HoldWatch held_number={@me.held_number}/>
  <div class="shell">
    <header>
      <a class="brand" href="/"><Icon name={icons.signpost_big}/>"Last Exit"</a>
      <nav>
        <a href="/" aria-current={current_in("requests")}><Icon name={icons.siren}/>"Requests"</a>
        <a href="/history" aria-current={current_in("history")}>
          <Icon name={icons.history}/>"History"
        </a>
        <a href="/highways" aria-current={current_in("highways")}>
          <Icon name={icons.route}/>"Highways"
        </a>
        if @me.duties.has(:supervise) {
          <a href="/people" aria-current={current_in("people")}>
            <Icon name={icons.users}/>"People"
          </a>
        }
      </nav>
      <div class="row">
        <a class="me" href="/account" aria-label="Your account">
          <Avatar name={@me.name}/>
          <span class="wide-only">{@me.name}<small>{words.role_title(@me.role)}</small></span>
        </a>
        <button class="ghost small" on.click={Server.sign_out("/")}>"Sign out"</button>
      </div>
    </header>
    <main class="flow">children()</main>
  </div>
}

fn current_in(section: Str) -> Literal? {
  if (router.segments().first() else "requests") == section { "page" } else { none }
}

// Goes around the screens that a visitor may open.
pub view Entry(children: view()) in Layout { <Doorway>children()</Doorway> }

pub view Doorway(children: view()) {
  <main class="doorway">
    <div class="sign">
      <strong><Icon name={icons.signpost_big}/>"Somewhere Past the Last Exit"</strong>
      <span>"Roadside assistance desk"</span>
    </div>
    children()
  </main>
}

// An input and its label. If what's typed is refused, Stet puts the reason after the label, inside
// the div.
pub view Field(label: Str, ...input) {<div><label>{label} <input .../></label></div>}

// A highway's name, as it looks on a road sign.
pub view Shield(name: Str) { <span class="shield">{name}</span> }

pub view KindIcon(kind: Kind) {
  match kind {
    :exit => <Icon name={icons.split}/>
    :bridge => <Icon name={icons.rainbow}/>
    :service_area => <Icon name={icons.fuel}/>
  }
}
