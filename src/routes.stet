// The server's routes.
import server/backend
import server/http
import ./account
import ./account_mail
import ./board
import ./closing
import ./news
import ./people
import ./pledging
import ./reset
import ./roll_news
import ./sending
import ./state { database }
import ./takedowns
import ./threads
import ./writing

// The log is given none of a call's arguments. It still has each write's caller, route and time,
// which is enough to tie someone to a letter, so README.md says who may run the server.
pub fn config() -> http.Config { http.Config {} }

// A file's add_routes serves its queries and mutations.
pub fn add(edit router: backend.Router) {
  account.add_routes(edit router)
  board.add_routes(edit router)
  people.add_routes(edit router)
  pledging.add_routes(edit router)
  reset.add_routes(edit router)
  sending.add_routes(edit router)
  takedowns.add_routes(edit router)
  threads.add_routes(edit router)
  writing.add_routes(edit router)
  backend.add_sign_out(edit router, database)
  router.background(() => account_mail.send_codes(database))
  router.background(() => account_mail.send_links(database))
  router.background(() => closing.erase_when_due())
  router.background(() => news.send_all())
  router.background(() => roll_news.send_all())
}

// Says who sent each request.
pub fn identify(request: backend.Credentials) -> backend.Identity {
  backend.identify(request, database.members())
}
