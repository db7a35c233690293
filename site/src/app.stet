// The page. Each screen is a view with an address. To add one, write it in a file of its own and
// import that file here.
import calls { CallError }
import icons { Icon }
import router
import site
import widgets/dialog
import ../../src/account
import ../../src/bookings
import ./layout { Layout, Shell }
import ./account_screen
import ./client_screen
import ./clients_screen
import ./credentials_screen
import ./occupation_screen
import ./occupations_screen
import ./people_screen
import ./qualification_forms
import ./qualification_screen
import ./qualifications_screen
import ./reset_screens
import ./sign_in { SignInForm }

// A place may be impossible to get back, so no screen removes one until the coach has said yes.
claim before Server.bookings.cancel(_, _, _) { dialog.confirm returned true }

// Each screen depends on who is signed in, so none is drawn ahead of time.
const config = site.Config { render: :in_browser }

// Each person starts where their own work is.
view Start() at "/" in Shell {
  live me = await Server.account.me()

  task redirect {
    router.replace(if @me.has_caseload { "/clients" } else { "/occupations" })
  }
}

// This takes a screen's place if there's no such address, or if a query that the screen awaits is
// refused.
view ErrorPage(error: CallError) at else in Layout {
  <main class="flow narrow">
    // If a session has just ended, the layout is already offering a sign-in.
    if error.kind is :signed_out and not Server.session_ended {
      <hgroup class="welcome">
        <Icon name={icons.route}/>
        <h1>"Routes Back to Work"</h1>
        <p>"From what someone already holds to the job that they could do here."</p>
      </hgroup>
      <SignInForm/>
    } else {
      <h1>{error.message}</h1>
      <a href="/">"Back to the start"</a>
    }
  </main>
}
