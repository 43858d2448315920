// The page. Each screen is a view with an address. To add one, write it in a file of its own and
// import that file here.
import calls { CallError }
import icons { Icon }
import site
import ./layout { Layout }
import ./account_screen
import ./calendar_screen
import ./labs_screen
import ./motion_screen
import ./motions_screen
import ./overview_screen
import ./people_screen
import ./plan_screen
import ./propose_screen
import ./reset_screens
import ./settings_screen
import ./sign_in { SignInForm }

// The page's settings, which an ordinary app leaves as they are.
const config = site.Config {}

// This takes a screen's place if there's no such address, or if a query that the screen awaits is
// refused.
view ErrorPage(error: CallError) at else in Layout {
  <main class="flow narrow">
    <div class="welcome">
      <Icon name={icons.magnet}/>
      <h1>"Magnet Seats"</h1>
      <p class="muted">"Where the labs that share a scanner take turns to vote on its policies."</p>
    </div>
    // If a session has just ended, the layout is already offering a sign-in.
    if error.kind is :signed_out and not Server.session_ended {
      <SignInForm/>
    } else if error.code == "waiting" {
      <Waiting/>
    } else {
      <div class="card stack sign-in">
        <h2>{error.message}</h2>
        <a href="/">"Go to the overview"</a>
      </div>
    }
  </main>
}

view Waiting() {
  task live { await Server.follow_changes() }

  <div class="card stack sign-in">
    <h2>"You're nearly in"</h2>
    <p>"Ask the facility manager to put you in your lab. This page opens as soon as they have."</p>
    <button on.click={Server.sign_out("/")}>"Sign out"</button>
  </div>
}
