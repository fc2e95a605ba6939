// The page. Each screen is a view with an address. Its file has to be imported here.
import calls { CallError }
import site
import widgets/dialog
import ../../src/people
import ../../src/pots
import ./layout { Layout }
import ./account_screen
import ./firings_screens
import ./kiln_screen
import ./my_pots_screen
import ./people_screen
import ./reset_screens
import ./shelf_screen
import ./welcome { Welcome }

// Disabling someone takes their pots off a held load for good, so no screen does it without asking.
claim before Server.people.set_disabled(_, is_disabled) {
  not is_disabled or dialog.confirm returned true
}

// A pot that stops fitting may lose its place for good, so no screen allows that without asking.
claim before Server.pots.update(_, _, must_still_fit) {
  must_still_fit or dialog.confirm returned true
}

// The page's settings, which an ordinary app leaves as they are.
const config = site.Config {}

// This takes a screen's place if there's no such address, or if a query that the screen awaits is
// refused.
view ErrorPage(error: CallError) at else in Layout {
  // If a session has just ended, the layout is already offering a sign-in.
  if error.kind is :signed_out and not Server.session_ended {
    <Welcome/>
  } else {
    <main class="flow narrow">
      <h1>{error.message}</h1>
      <a href="/">"Go to your pots"</a>
    </main>
  }
}
