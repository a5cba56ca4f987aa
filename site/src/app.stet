// The page's screens. A pilot bids and reads their schedule in pilot_screen.stet, and a planner
// runs a month in planning_screen.stet.
import calls { CallError }
import ./layout { Layout }
import ./account_screen
import ./months_screen
import ./people_screen
import ./pilot_screen
import ./planning_screen
import ./reset_screens
import ./seniority_screen
import ./sign_in { Welcome }

// This takes a screen's place if there's no such address, or if a query that the screen awaits is
// refused.
view ErrorPage(error: CallError) at else in Layout {
  // If a session has just ended, the layout is already offering a sign-in.
  if error.kind is :signed_out and not Server.session_ended {
    <Welcome/>
  } else {
    <main class="flow narrow">
      <h1>{error.message}</h1>
      <a href="/">"Back to the months"</a>
    </main>
  }
}
