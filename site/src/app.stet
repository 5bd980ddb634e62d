// The page. Each screen is a view with an address, in one of the files that's imported here.
import calls { CallError }
import site
import ./layout { Doorway, Layout }
import ./account_screen
import ./people_screen
import ./reset_screens
import ./show_screen
import ./shows_screen
import ./sign_in { SignInForm }
import ./studio_screen

const config = site.Config {}

// This takes a screen's place if there's no such address, or if a query that the screen awaits is
// refused.
view ErrorPage(error: CallError) at else in Layout {
  // If a session has just ended, the layout is already offering a sign-in.
  if error.kind is :signed_out and not Server.session_ended {
    <main><Doorway><SignInForm/></Doorway></main>
  } else {
    <Doorway>
      <div class="card stack sign-in">
        <p role="status">{error.message}</p>
        <a href="/">"Go to the shows"</a>
      </div>
    </Doorway>
  }
}
