// The page. Each screen is a view with an address. To add one, write it in a file of its own and
// import that file here.
import calls { CallError }
import site
import ./layout { PublicLayout }
import ./account_screen
import ./case_screen
import ./details_forms
import ./example_screen
import ./home_screen
import ./reset_screens
import ./welcome { Welcome }

// Housemates may share a computer, so signing out leaves no typing behind.
const config = site.Config { erase_unsent_at_sign_out: true }

// This takes a screen's place if there's no such address, or if a query that the screen awaits is
// refused.
view ErrorPage(error: CallError) at else in PublicLayout {
  // If a session has just ended, the layout is already offering a sign-in.
  if error.kind is :signed_out and not Server.session_ended {
    <Welcome/>
  } else {
    <h1>{error.message}</h1>
    <a href="/">"Go to your cases"</a>
  }
}
