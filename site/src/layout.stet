// What the screens share.
import avatar { Avatar }
import icons { Icon }
import router
import widgets/dialog
import widgets/toasts
import ../../src/account
import ./sign_in { SignInAgain }

// Goes around every screen.
pub view Layout(children: view()) {
  <title>"Magnet Seats"</title>
  if Server.session_ended { <SignInAgain/> }

  // An invisible screen keeps its typing and its scroll position.
  <div class.signed-out={Server.session_ended}>children()</div>
  <dialog.ConfirmDialog/>
  <toasts.ToastList/>

  // The last title wins, and the screen's may be private.
  if Server.session_ended { <title>"Sign in again"</title> }
}

// Goes around the screens that need no account.
pub view Doorway(children: view()) in Layout { <main class="flow narrow">children()</main> }

// Goes around the screens that do.
pub view Shell(children: view()) in Layout {
  live me = await Server.account.me()

  // Shows what everyone else has done meanwhile.
  task live { await Server.follow_changes() }

  // Seats rotate and voting closes at midnight with nothing being saved, so that isn't a change
  // that the server would report. The least wait is for a device whose clock is ahead.
  task follow_the_date {
    restart on @me.day_ends_at

    loop {
      await sleep(max(30s, @me.day_ends_at - Clock.now()))
      Server.refresh()
    }
  }

  <div class="shell side">
    <header>
      <a class="brand" href="/"><Icon name={icons.magnet}/>"Magnet Seats"</a>
      <nav>
        <a href="/" aria-current={current_if("")}><Icon name={icons.circle_dot}/>"Overview"</a>
        <a href="/motions" aria-current={current_if("motions")}>
          <Icon name={icons.vote}/>"Motions"
        </a>
        <a href="/calendar" aria-current={current_if("calendar")}>
          <Icon name={icons.calendar_days}/>"Calendar"
        </a>
        <a href="/labs" aria-current={current_if("labs")}>
          <Icon name={icons.flask_conical}/>"Labs"
        </a>
        if @me.is_manager {
          <a href="/plan" aria-current={current_if("plan")}>
            <Icon name={icons.armchair}/>"Seat plan"
          </a>
          <a href="/people" aria-current={current_if("people")}>
            <Icon name={icons.users}/>"People"
          </a>
          <a href="/settings" aria-current={current_if("settings")}>
            <Icon name={icons.settings}/>"Settings"
          </a>
        }
      </nav>
      <div class="row me">
        <Avatar name={@me.name}/>
        <a class="two-lines" href="/account" aria-label="Your account">
          <strong>{@me.name}</strong>
          <small>
            {@me.lab else if @me.is_manager { "Facility manager" } else { "No lab yet" }}
          </small>
        </a>
        <button class="ghost icon end" aria-label="Sign out" on.click={Server.sign_out("/")}>
          <Icon name={icons.log_out}/>
        </button>
      </div>
    </header>
    <main class="flow">children()</main>
  </div>
}

// A link's `aria-current`, given the first part of its address.
fn current_if(section: Str) -> Literal? {
  if (router.segments().first() else "") == section { "page" } else { none }
}

// Stands in for whatever needs seats, until there are some.
pub view NoPlanYet() {
  <div class="empty">
    <Icon name={icons.armchair}/>
    <h2>"There's no seat plan yet"</h2>
    <p>"The seats start to rotate once the facility manager has put the labs in groups."</p>
  </div>
}

// Marks a seat that still counts, though nobody can act for it.
pub view RetiredBadge() { <span class="badge warning">"Retired"</span> }

// An input and its label. If what's typed is refused, Stet puts the reason after the label, inside
// the div.
pub view Field(label: Str, ...input) {<div><label>{label} <input .../></label></div>}

// Puts a hint under a field.
pub view Hinted(hint: Str, children: view()) {
  <div class="hinted">children() <small class="muted">{hint}</small></div>
}
