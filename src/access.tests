import server/access_test { Customer }
import server/scenarios { anonymous }
import server/two_worlds
import ./account { joined, signed_in }
import ./main { play }
import ./people { invited }

// The crew all work on the same shows, so every route is `:shared`, and this tests the roles. It
// finds each export by itself.
test "each route refuses the roles that it isn't for" with scenarios {
  set_time_limit(5m)
  access_test.run(play, set_up_crew, [:shared("/*")])
}

// This plays a scene twice, changing only a secret, and fails if any route then sends an outsider
// something different.
test "only those in charge can tell what someone's email address is" with scenarios {
  set_time_limit(5m)
  two_worlds.run(play, worlds => {
    (producer, (bo, _)) = (signed_in("producer"), invited("bo"))
    _ = worlds.secretly_either(
      owner: producer,
      outsiders: [bo, anonymous()],
      () => producer.post_call(Server.people.invite("Ann", "ann@example.com", :stagehand)),
      () => producer.post_call(Server.people.invite("Ann", "amy@example.com", :stagehand)),
    )
  })
}

// Each role lists what it may use, so that a route that's added later has to refuse it.
const for_accounts = "/_calls/account/* /_calls/reset/* /_calls/session /_calls/sign_out"
const for_crew = "{for_accounts} /_calls/areas/list /_calls/shows/board"
const for_managers = "{for_crew} /_calls/areas/* /_calls/people/*"

fn set_up_crew(name: Str) -> Customer {
  (producer, newcomer, signed_out) = (signed_in("producer"), joined(name), joined("old-{name}"))
  expect signed_out.post("/_calls/sign_out", "").status() == 204
  (manager, _) = invited("manager-{name}", :floor_manager)
  (stagehand, _) = invited("hand-{name}")
  (leaver, leaver_id) = invited("left-{name}", :producer)
  producer.send(Server.people.set_disabled(leaver_id, true))
  Customer {
    people: [copy producer, copy manager, copy stagehand],
    refused: [
      (signed_out, "/_calls/account/me"),
      (leaver, "/_calls/* except {for_accounts}"),
      (newcomer, "/_calls/* except {for_accounts}"),
      (stagehand, "/_calls/* except {for_crew}"),
      (manager, "/_calls/* except {for_managers}"),
    ],
  }
}
