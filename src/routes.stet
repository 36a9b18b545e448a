// The server's routes.
import server/backend
import server/http
import ./account
import ./account_mail
import ./board
import ./example
import ./generator
import ./history
import ./loads
import ./people
import ./picking
import ./reset
import ./shortfall
import ./shortlist
import ./state { database }
import ./step_offers
import ./switch_off
import ./ticks

// To keep one user from filling the server, add `calls_per_tenant` (`stet doc OVERLOAD`).
pub fn config() -> http.Config {
  http.Config {
    logged_params: ["id"],  // The log shows each mutation's id, so it mustn't be a secret.
  }
}

// A file's add_routes serves its queries and mutations.
pub fn add(edit router: backend.Router) {
  account.add_routes(edit router)
  board.add_routes(edit router)
  example.add_routes(edit router)
  generator.add_routes(edit router)
  history.add_routes(edit router)
  loads.add_routes(edit router)
  people.add_routes(edit router)
  picking.add_routes(edit router)
  reset.add_routes(edit router)
  shortfall.add_routes(edit router)
  shortlist.add_routes(edit router)
  step_offers.add_routes(edit router)
  switch_off.add_routes(edit router)
  ticks.add_routes(edit router)
  backend.add_sign_out(edit router, database)
  router.background(() => account_mail.send_links(database))
}

// Says who sent each request.
pub fn identify(request: backend.Credentials) -> backend.Identity {
  backend.identify(request, database.members())
}
