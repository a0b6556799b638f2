// The page. Each screen is a view with an address, in one of the files that's imported here.
import calls { CallError }
import site
import ./layout { Layout, Lobby }
import ./account_screen
import ./booking_screen
import ./burial_screen
import ./diary_screen
import ./digging_order
import ./grave_screen
import ./home_screen
import ./people_screen
import ./reset_screens
import ./sign_in { SignInForm }

const config = site.Config {}

// This takes a screen's place if there's no such address, or if a query that the screen awaits is
// refused.
view ErrorPage(error: CallError) at else in Layout {
  <Lobby>
    // If a session has just ended, the layout is already offering a sign-in.
    if error.kind is :signed_out and not Server.session_ended {
      <SignInForm/>
      <p class="muted">
        "If you hold a grave here and have no account, ask the cemetery office for an invitation."
      </p>
    } else {
      <div class="card stack">
        <h2>{error.message}</h2>
        <a href="/">"Go to the first page"</a>
      </div>
    }
  </Lobby>
}
