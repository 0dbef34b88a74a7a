import server/scenarios { served_routes }
import ./main { play }

// Only the tests in access.tests look for leaks in these. A query never belongs here.
const outside_the_proofs: List<Text> = [
  "account/change_password", "account/join", "account/sign_in",
  "reset/send_link", "reset/set_password",
  "people/invite", "people/cancel_invitation", "people/set_role", "people/set_removed",
  "people/let_in", "people/turn_away", "people/correct", "takedowns/take_down",
  "pledging/pledge", "pledging/take_back", "sending/send", "threads/write", "threads/settle",
  "writing/post", "writing/reword", "writing/withdraw",
  "live", "session", "sign_out",  // the library's
]

// If this fails for a new query, add it to `Query`.
test "the server has no route that the proofs have overlooked" with scenarios {
  play(() => {
    calls = Query.all.map(query => Text(query.route)) + outside_the_proofs
    known =
      calls.map(call => Text("POST /_calls/{call}")) + ["GET /*", "GET /assets/*", "GET /healthz"]
    served = served_routes().map(((method, path)) => Text("{method} {path}"))
    expect served.filter(route => not known.has(route)) == []
    expect known.filter(route => not served.has(route)) == []
  })
}
