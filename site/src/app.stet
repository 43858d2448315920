// The page. Each screen is a view with an address. To add one, write it in a file of its own and
// import that file here.
import calls { CallError }
import icons { Icon }
import site
import ./layout { Layout }
import ./account_screen
import ./amendment_screen
import ./calendar_screen
import ./labs_screen
import ./motion_screen
import ./motions_screen
import ./overview_screen
import ./people_screen
import ./plan_screen
import ./propose_screen
import ./reset_screens
import ./reword_screens
import ./settings_screen
import ./sign_in { SignInForm }
import ./version_screen

// The page's settings.
const config = site.Config {}

// This takes a screen's place if there's no such address, or if a query that the screen awaits is
// refused.
view ErrorPage(error: CallError) at else in Layout {
  // If a session has just ended, the layout is already offering a sign-in.
  if error.kind is :signed_out and not Server.session_ended {
    <Welcome/>
  } else if error.code == "waiting" {
    <div class="empty">
      <Icon name={icons.hourglass}/>
      <h1>"You're nearly in"</h1>
      <p>
        "Ask the facility manager to put you in your lab. This page opens as soon as they have."
      </p>
    </div>
  } else {
    <div class="empty">
      <Icon name={icons.circle_alert}/>
      <h1>{error.message}</h1>
      <a href="/">"Go to the overview"</a>
    </div>
  }
}

view Welcome() {
  <main class="flow narrow">
    <div class="welcome">
      <Icon name={icons.magnet}/>
      <h1>"Magnet Seats"</h1>
      <p class="muted">"Where the labs that share a scanner take turns to vote on its policies."</p>
    </div>
    <SignInForm/>
  </main>
}
