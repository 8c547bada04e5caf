// The page. Each screen is a view with an address, in one of the files that's imported here.
import calls { CallError }
import icons { Icon }
import site
import ./layout { Layout }
import ./account_screen
import ./my_runs_screen
import ./people_screen
import ./reserve_screens
import ./reset_screens
import ./run_screen
import ./schedule_screen
import ./sign_in { SignInForm }
import ./tube_screen
import ./tubes_screen

const config = site.Config {}

// This takes a screen's place if there's no such address, or if a query that the screen awaits is
// refused.
view ErrorPage(error: CallError) at else in Layout {
  // If a session has just ended, the layout is already offering a sign-in.
  if error.kind is :signed_out and not Server.session_ended {
    <Welcome/>
  } else {
    <main class="flow narrow">
      <h1>{error.message}</h1>
      <a href="/">"Back to the schedule"</a>
    </main>
  }
}

view Welcome() {
  <main class="welcome">
    <div class="stack">
      <Icon name={icons.flame}/>
      <h1>"What the Furnace Held"</h1>
      <p class="muted">
        "The lab's furnace book. It remembers which elements each tube has seen, and keeps your samples away from the ones that would spoil them."
      </p>
    </div>
    <SignInForm/>
  </main>
}
