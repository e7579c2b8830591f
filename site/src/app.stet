// The page. Each screen is a view with an address. To add one, write it in a file of its own and
// import that file here.
import calls { CallError }
import router
import site
import ../../src/account
import ./layout { Layout }
import ./account_screen
import ./certificate_screen
import ./claim_form
import ./claim_screen
import ./class_screen
import ./desk_screen
import ./my_claims_screen
import ./people_screen
import ./recalls_screen
import ./records_screen
import ./reset_screens
import ./review_screen
import ./rules_screen
import ./sign_in { SignInForm }

// The page's settings, which an ordinary app leaves as they are.
const config = site.Config {}

// Signing in loads the page afresh at this address, and the person is then sent on.
view SignInScreen() at "/sign-in" in Layout {
  live me = await Server.account.me()

  task send_on {
    run while @me is not none

    router.replace(if @me?.is_secretary == true { "/desk" } else { "/claims" })
  }

  <title>"Sign in"</title>
  <SignInForm/>
}

// This takes a screen's place if there's no such address, or if a query that the screen awaits is
// refused.
view ErrorPage(error: CallError) at else in Layout {
  // If a session has just ended, the layout is already offering a sign-in.
  if error.kind is :signed_out and not Server.session_ended {
    <SignInForm/>
  } else {
    <h1>{error.message}</h1>
    <a href="/">"Go to the records"</a>
  }
}
