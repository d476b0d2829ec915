// The page. Each screen is a view with an address. To add one, write it in a file of its own and
// import that file here.
import calls { CallError }
import site
import ./layout { Layout }
import ./account_screen
import ./all_requests_screen
import ./ask_screen
import ./board_screen
import ./companies_screen
import ./desk_screen
import ./hearing_screen
import ./home_screen
import ./how_it_works { HowItWorks }
import ./our_requests_screen
import ./people_screen
import ./request_screen
import ./reset_screens
import ./sign_in { SignInForm }

// The page has Stet's default settings.
const config = site.Config {}

// This takes a screen's place if there's no such address, or if a query that the screen awaits is
// refused.
view ErrorPage(error: CallError) at else in Layout {
  // If a session has just ended, the layout is already offering a sign-in.
  if error.kind is :signed_out and not Server.session_ended {
    <Welcome/>
  } else {
    <main class="flow narrow">
      <h1>{error.message}</h1>
      <a href="/">"Back to the start"</a>
    </main>
  }
}

view Welcome() {
  <main class="flow">
    <div class="two-columns welcome">
      <div class="stack">
        <hgroup>
          <h1>"Not Yet, " <em>"Unless"</em></h1>
          <p>"Tell us what you need. If it has to wait, we'll tell you what it's waiting for."</p>
        </hgroup>
        <div class="wide-only"><HowItWorks/></div>
      </div>
      <SignInForm/>
    </div>
  </main>
}
