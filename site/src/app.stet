// The page. Each screen is a view with an address. To add one, write it in a file of its own and
// import that file here.
import calls { CallError }
import site
import widgets/dialog
import ../../src/picking
import ./account_screen
import ./board_screen
import ./history_screens
import ./layout { Layout, Porch }
import ./loads_screen
import ./people_screen
import ./reset_screens
import ./sign_in { Welcome }
import ./start_screen
import ./switch_off_screen

// Without a question, the second half of a double click could pass the same person's next turn.
claim before Server.picking.pass(_, _) { dialog.confirm returned true }

// The page's settings, which an ordinary app leaves as they are.
const config = site.Config {}

// This takes a screen's place if there's no such address, or if a query that the screen awaits is
// refused.
view ErrorPage(error: CallError) at else in Layout {
  <Porch>
    // If a session has just ended, the layout is already showing a sign-in.
    if error.kind is :signed_out and not Server.session_ended {
      <Welcome/>
    } else {
      <h1>{error.message}</h1>
      <a href="/">"Back to the station"</a>
    }
  </Porch>
}
