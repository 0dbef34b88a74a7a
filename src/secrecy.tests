import server/scenarios { served_routes }
import ./main { play }

// Only access.tests looks for leaks in these. A query of ours never belongs here.
const outside_the_proofs: List<Text> = [
  "account/change_password", "account/join", "account/sign_in",
  "reset/send_link", "reset/set_password",
  "people/invite", "people/cancel_invitation", "people/set_role", "people/set_removed",
  "people/let_in", "people/turn_away", "people/turn_away_several", "people/correct",
  "takedowns/take_down",
  "live", "session", "sign_out",  // the library's
]

// If this fails for a new export, add it to `Query` or `Mutation`.
test "the server has no route that the proofs have overlooked" with scenarios {
  play(() => {
    calls = Query.all.map(query => Text(query.route))
      + Mutation.all.map(mutation => Text(mutation.route))
      + outside_the_proofs
    known =
      calls.map(call => Text("POST /_calls/{call}")) + ["GET /*", "GET /assets/*", "GET /healthz"]
    served = served_routes().map(((method, path)) => Text("{method} {path}"))
    expect served.filter(route => not known.has(route)) == []
    expect known.filter(route => not served.has(route)) == []
  })
}
