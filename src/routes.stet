// The server's routes.
import server/backend
import server/http
import ./account
import ./account_mail
import ./applications
import ./correcting
import ./landlord
import ./landlord_mail
import ./managing
import ./my_part
import ./notices
import ./opening
import ./people
import ./references
import ./reset
import ./reviewing
import ./search
import ./state { database }
import ./submitting

pub fn config() -> http.Config {
  http.Config {
    logged_params: ["id"],  // The log shows each mutation's id, so it mustn't be a secret.
  }
}

// A file's add_routes serves its queries and mutations.
pub fn add(edit router: backend.Router) {
  account.add_routes(edit router)
  applications.add_routes(edit router)
  correcting.add_routes(edit router)
  landlord.add_routes(edit router)
  managing.add_routes(edit router)
  my_part.add_routes(edit router)
  opening.add_routes(edit router)
  people.add_routes(edit router)
  references.add_routes(edit router)
  reset.add_routes(edit router)
  reviewing.add_routes(edit router)
  search.add_routes(edit router)
  submitting.add_routes(edit router)
  backend.add_sign_out(edit router, database)
  router.background(() => account_mail.send_links(database))
  router.background(() => landlord_mail.send_queued())
  router.background(() => landlord_mail.mark_given_up())
  router.background(() => notices.send_queued())
}

// Says who sent each request.
pub fn identify(request: backend.Credentials) -> backend.Identity {
  backend.identify(request, database.members())
}
