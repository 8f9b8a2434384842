import calls { Edit }
import server/access_test { Customer }
import server/scenarios
import ./account { joined }
import ./main { play }
import ./mediation { bakery, titled }
import ./cases { case_for, drafted }
import ./issues

// This fails if someone can see or change another's cases. It finds each export by itself.
test "each route keeps users apart" with scenarios {
  set_time_limit(5m)
  access_test.run(play, set_up_users, [:shared("/_calls/account/join"), :shared("/_calls/reset/*")])
}

// This is called for each of two users, on one server.
fn set_up_users(name: Str) -> Customer {
  (user, signed_out) = (joined(name), joined("old-{name}"))
  expect signed_out.post("/_calls/sign_out", "").status() == 204
  id = drafted(user, bakery("one-{name}", "two-{name}"))
  issue = copy case_for(user, id).issues[0]
  _ = user.send(Server.issues.reword(id, issue.id, Edit.of(issue.wording, titled("{name}'s cat"))))
  Customer { people: [user], refused: [(signed_out, "/_calls/account/me")] }
}
