// The page. Each screen is a view with an address. To add one, write it in a file of its own and
// import that file here.
import calls { CallError }
import site
import ./layout { Cover, Layout }
import ./account_screen
import ./class_screen
import ./classes_screen
import ./contents_screen
import ./corrections_screen
import ./history_screen
import ./lesson_screen
import ./new_lesson_screen
import ./people_screen
import ./register_screen
import ./reset_screens
import ./revise_screen
import ./sign_in { SignInForm }

// The page's settings, which an ordinary app leaves as they are.
const config = site.Config {}

// This takes a screen's place if there's no such address, or if a query that the screen awaits is
// refused.
view ErrorPage(error: CallError) at else in Layout {
  // If a session has just ended, the layout is already offering a sign-in.
  if error.kind is :signed_out and not Server.session_ended {
    <Cover><SignInForm/></Cover>
  } else {
    <div class="empty">
      <h1>{error.message}</h1>
      <a class="button" href="/">"Go to the register"</a>
    </div>
  }
}
