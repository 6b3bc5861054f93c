import server/access_test { Customer }
import server/scenarios { anonymous }
import server/two_worlds
import ./account { joined, signed_in }
import ./main { play }
import ./people { invited }

// The desk works on shared data, so this tests the roles. It finds each export by itself, and fails
// if a role can use one that isn't listed for it below.
test "each role is refused what isn't theirs to do" with scenarios {
  set_time_limit(5m)
  access_test.run(play, set_up_users, [:shared("/*")])
}

// This plays a scene twice, changing only a secret, and fails if any route then sends an outsider
// something different.
test "only a supervisor can tell what someone's email address is" with scenarios {
  set_time_limit(5m)
  two_worlds.run(play, worlds => {
    (admin, (bo, _)) = (signed_in("admin"), invited("bo", :call_taker))
    _ = worlds.secretly_either(
      owner: admin,
      outsiders: [bo, anonymous()],
      () => admin.post_call(Server.people.invite("Ann", "ann@example.com", :patrol)),
      () => admin.post_call(Server.people.invite("Ann", "amy@example.com", :patrol)),
    )
  })
}

// Each list names what a role may use, so that a route that's added later is refused too.
const for_everyone = "/_calls/account/* /_calls/reset/* /_calls/session /_calls/sign_out"
const for_looking = "{for_everyone} /_calls/highways/list /_calls/highways/one /_calls/requests/*"

const for_taking_calls =
  "/_calls/desk/open /_calls/desk/correct /_calls/desk/cancel /_calls/interview/*"

// This is called for each of two sets of users, on one server.
fn set_up_users(name: Str) -> Customer {
  (newcomer, signed_out, supervisor) = (joined(name), joined("old-{name}"), signed_in("admin"))
  expect signed_out.post("/_calls/sign_out", "").status() == 204
  (call_taker, patrol) = (invited("desk-{name}", :call_taker).0, invited("van-{name}", :patrol).0)
  Customer {
    people: [copy supervisor, copy call_taker, copy patrol, copy newcomer],
    refused: [
      (signed_out, "/_calls/account/me"),
      (newcomer, "/_calls/* except {for_everyone}"),
      (patrol, "/_calls/* except {for_looking} /_calls/patrol/*"),
      (supervisor, "/_calls/patrol/*"),
      (call_taker, "/_calls/* except {for_looking} {for_taking_calls}"),
    ],
  }
}
