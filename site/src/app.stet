// The page. Each screen is a view with an address. To add one, write it in a file of its own and
// import that file here.
import calls { CallError }
import site
import ../../src/interview
import ./layout { Doorway, Layout }
import ./account_screen
import ./board_screen
import ./highway_screen
import ./highways_screen
import ./history_screen
import ./new_request_screen
import ./people_screen
import ./presses { press_guard }
import ./request_screen
import ./reset_screens
import ./sign_in { SignInForm }

// Whichever button withdraws a clue, it first asks whether a colleague's change has just moved it.
claim before Server.interview.withdraw_clue(_) { press_guard.check returned _ }
claim before Server.interview.set_direction(_) { press_guard.check returned _ }

// The page's settings, which an ordinary app leaves as they are.
const config = site.Config {}

// This takes a screen's place if there's no such address, or if a query that the screen awaits is
// refused.
view ErrorPage(error: CallError) at else in Layout {
  // If a session has just ended, the layout is already offering a sign-in.
  if error.kind is :signed_out and not Server.session_ended {
    <Doorway><SignInForm/></Doorway>
  } else {
    <Refusal error={error}/>
  }
}

view Refusal(error: CallError) {
  // A newcomer waits here, and is let in as soon as they're given a role.
  task live { await Server.follow_changes() }

  <Doorway>
    <div class="card stack">
      <h1>{error.message}</h1>
      <div class="row">
        <a class="button" href="/">"Go to the requests"</a>
        <button class="ghost" on.click={Server.sign_out("/")}>"Sign out"</button>
      </div>
    </div>
  </Doorway>
}
