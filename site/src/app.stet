// The page. Each screen is a view with an address. To add one, write it in a file of its own and
// import that file here.
import calls { CallError }
import site
import ./layout { Layout }
import ./account_screen
import ./catalogue_screen
import ./collection_screen
import ./collections_screen
import ./entries_screen
import ./entry_editor
import ./entry_screen
import ./finder_screen
import ./people_screen
import ./plans_screen
import ./queue_screen
import ./reset_screens
import ./run_screen
import ./sign_in { SignInForm }

// A browser lays out the paper at once, so whatever is drawn for it has to be there already.
claim before Window.print() { next_draw returned _ }

// The page's settings, which an ordinary app leaves as they are.
const config = site.Config {}

// This takes a screen's place if there's no such address, or if a query that the screen awaits is
// refused.
view ErrorPage(error: CallError) at else in Layout {
  // If a session has just ended, the layout is already offering a sign-in.
  if error.kind is :signed_out and not Server.session_ended {
    <main class="centered"><SignInForm/></main>
  } else {
    <div class="centered stack">
      <h1>{error.message}</h1>
      <a href="/">"Go to the first screen"</a>
    </div>
  }
}
