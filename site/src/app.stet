// The page. Each screen is a view with an address. To add one, write it in a file of its own and
// import that file here.
import calls { CallError }
import router
import site
import ../../src/account
import ./layout { Layout, Shell }
import ./account_screen
import ./catalog_screen
import ./chapter_screen
import ./comparison_screen
import ./desk_screen
import ./people_screen
import ./project_screen
import ./projects_screen
import ./reset_screens
import ./sign_in { Welcome }
import ./statement_screen
import ./volume_form
import ./volume_screen

const config = site.Config {}

view Home() at "/" in Shell {
  live is_librarian = await Server.account.is_librarian()

  task go_on {
    router.replace(if @is_librarian { "/desk" } else { "/projects" })
  }
}

// This takes a screen's place if there's no such address, or if a query that the screen awaits is
// refused.
view ErrorPage(error: CallError) at else in Layout {
  // If a session has just ended, the layout is already offering a sign-in.
  if error.kind is :signed_out and not Server.session_ended {
    <Welcome/>
  } else {
    <main class="flow narrow">
      <h1>{error.message}</h1>
      <a href="/">"Back to the library"</a>
    </main>
  }
}
