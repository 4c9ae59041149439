import server/scenarios { TestClient, checkpoint, served_routes, wait }
import ./account { signed_in }
import ./main { play }

// The server library's own routes, which read no contest except by way of a query.
const library_routes = [
  "GET /*",
  "GET /assets/*",
  "GET /healthz",
  "POST /_calls/live",
  "POST /_calls/session",
  "POST /_calls/sign_out",
]

// This one reads the accounts, which aren't in State, and no contest.
const people_list = "POST /_calls/people/list"

// A route's name doesn't say whether it's a mutation, but the server logs each attempt at one.
fn is_mutation(admin: TestClient, method: Str, path: Str) -> Bool {
  since = checkpoint()
  _ = admin.call(method, path, "\{}")
  wait(2s)
  since.log_lines().any(line => match line.replace("\"", "").words().list() {
    ["audit:", "attempt", _, _, logged, ..] | ["audit:", "public_write", _, logged, ..] =>
      logged == path
    else => false
  })
}

// If this fails for a new query, add that to `Query`, and `stet prove` then says whether it leaks.
test "every query that the server answers is in the secrecy proofs" with scenarios {
  play(() => {
    admin = signed_in("admin")
    var queries = List<Text>()
    for (method, path) in served_routes() {
      route = "{method} {path}"
      if not library_routes.has(route) and not is_mutation(admin, method, path) {
        queries.push(route)
      }
    }

    covered = Query.all.map(query => "POST /_calls/{query.path}")
    expect queries.filter(route => not covered.has(route)) == [people_list]
    expect covered.all(route => queries.has(route))
  })
}
