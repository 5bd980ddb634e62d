import calls { Edit, Seen }
import server/access_test { Customer }
import server/request_search
import server/scenarios { TestClient, anonymous }
import server/two_worlds
import ../share/calling { Prompt }
import ../share/preview { Preview }
import ../share/studio { AreaName }
import ./account { joined, signed_in }
import ./helpers/sample { Sample, deleting_show }
import ./helpers/sample_shows { morning_of, tuesday_show }
import ./main { play }
import ./people { id_of, invited }
import ./shows
import ./areas
import ./jobs
import ./presses
import ./segments

// The crew all work on the same shows, so every route is `:shared`, and this tests the roles. It
// finds each export by itself.
test "each route refuses the roles that it isn't for" with scenarios {
  set_time_limit(5m)
  access_test.run(play, set_up_crew, [:shared("/*")])
}

test "no generated request breaks a rule or gets a 500" (seed: request_search.Seed) with scenarios {
  set_time_limit(10m)
  request_search.run(play, seed, set_up_crew)
}

// This plays a scene twice, changing only a secret, and fails if any route then sends an outsider
// something different.
test "only those in charge can tell what someone's email address is" with scenarios {
  set_time_limit(5m)
  two_worlds.run(play, worlds => {
    (show, newcomer) = (tuesday_show(), joined("new"))
    producer = copy show.producer
    _ = worlds.secretly_either(
      owner: producer,
      outsiders: [show.sam, newcomer, anonymous()],
      () => producer.post_call(Server.people.invite("Ann", "ann@example.com", :stagehand)),
      () => producer.post_call(Server.people.invite("Ann", "amy@example.com", :stagehand)),
    )
    try_awkward_calls([show.sam, newcomer, anonymous()], show.board())
  })
}

test "a newcomer can't tell anything about the shows, the studio or the crew" with scenarios {
  set_time_limit(5m)
  two_worlds.run(play, worlds => {
    (show, newcomer) = (tuesday_show(), joined("new"))
    known = show.board()
    _ = worlds.secretly(owner: show.producer, outsiders: [newcomer, anonymous()], () => {
      _ = show.producer.send(Server.areas.add("Garden"))
      _ = show.producer.send(Server.shows.copy_to(show.id, morning_of("2027-03-05")))
      show.producer.send(Server.people.invite("Ann", "ann@example.com", :stagehand))
      show.add_segment("Surprise guest", 5, "Garden")
      show.add_job("Surprise guest", "Hide them", 3, show.job("Clear the hob").details.stagehand_id)
      show.sam.post_call(show.ticking("Clear the hob", true))
    })

    try_awkward_calls([newcomer, anonymous()], known)
  })
}

// two_worlds can't make up the arguments for these calls, so they're made for it.
fn try_awkward_calls(outsiders: [TestClient], board: shows.Board) {
  (tuesday, friday) = (morning_of("2027-03-02"), morning_of("2027-03-05"))
  area = board.areas[0]
  for outsider in outsiders {
    _ = outsider.post_call(Server.areas.rename(area.id, Edit.of(area.name, "Roof")))
    _ = outsider.post_call(Server.areas.remove(Seen.of(area)))
    _ = outsider.post_call(Server.shows.create(friday))
    _ = outsider.post_call(Server.shows.copy_to(board.id, friday))
    _ = outsider.post_call(Server.shows.update(board.id, Edit.of(tuesday, friday)))
    _ = outsider.post_call(deleting_show(board))
    hand_id = board.jobs[0].details.stagehand_id
    _ = outsider.post_call(Server.jobs.hand_over(board.id, "gone", hand_id, Seen.of(board.jobs)))
    unchanged = Preview(board.show, board.show, board.jobs, 0)
    _ = outsider.post_call(Server.segments.publish(board.id, [], 0, Seen.of(unchanged)))
    _ = outsider.post_call(Server.presses.press(board.id, Seen.of(Prompt(board.show)), 420))
  }
}

// Each role lists what it may use, so that a route that's added later has to refuse it.
const for_accounts = "/_calls/account/* /_calls/reset/* /_calls/session /_calls/sign_out"

const for_reading_shows =
  "/_calls/shows/board /_calls/shows/list /_calls/shows/upcoming /_calls/jobs/count_repeatable"

const for_crew = "{for_accounts} /_calls/areas/list {for_reading_shows} /_calls/jobs/set_done /_calls/people/stagehands"
const for_managers = "{for_crew} /_calls/areas/* /_calls/jobs/* /_calls/people/* /_calls/presses/*"

fn set_up_crew(name: Str) -> Customer {
  (producer, newcomer, signed_out) = (signed_in("producer"), joined(name), joined("old-{name}"))
  expect signed_out.post("/_calls/sign_out", "").status() == 204
  (manager, _) = invited("manager-{name}", :floor_manager)
  (stagehand, stagehand_id) = invited("hand-{name}")
  (leaver, leaver_id) = invited("left-{name}", :producer)
  producer.send(Server.people.set_disabled(leaver_id, true))

  // Every crew is set up in the same studio, so each takes a month of its own.
  month: Text = "2027-0{3 + producer.send(Server.shows.list()).size}"
  id = producer.send(Server.shows.create(morning_of("{month}-02")))
  use_each_route(
    Sample { id, producer, manager, sam: stagehand, jo: stagehand },
    name,
    month,
    stagehand_id,
  )
  Customer {
    people: [copy producer, copy manager, copy stagehand],
    refused: [
      (signed_out, "/_calls/account/me"),
      (leaver, "/_calls/* except {for_accounts}"),
      (newcomer, "/_calls/* except {for_accounts}"),
      (stagehand, "/_calls/* except {for_crew}"),
      (manager, "/_calls/* except {for_managers}"),
    ],
  }
}

// The test copies these requests, which it can't make up by itself.
fn use_each_route(show: Sample, name: Str, month: Str, stagehand_id: Str) {
  _ = show.producer.send(Server.areas.add(name))
  for title in ["Pancakes", "Curry"] { show.add_segment(title, 5, name) }

  // A press names its show's day, so the search only gets one saved, and then a Back, if replaying
  // it doesn't depend on the show having been postponed.
  show.press_at(["07:00"])
  show.manager.send(show.taking_back())
  postponed = Edit.of(morning_of("{month}-02"), morning_of("{month}-03"))
  _ = show.producer.send(Server.shows.update(show.id, postponed))

  for title in ["Mop", "Wipe", "Dust"] { show.add_job("Curry", title, 2, stagehand_id) }
  show.edit_job("Wipe", it => { it.minutes = 3 })
  show.sam.send(show.ticking("Mop", true))
  spare = show.job("Dust")
  show.manager.send(Server.jobs.put_ahead(show.id, spare.id, show.job("Wipe").id))
  show.manager.send(Server.jobs.delete(show.id, spare.id, Seen.of(spare.details)))
  show.producer.send(show.publishing("Pancakes", :drop))
  show.producer.send(show.deleting("Pancakes"))
  copy_id = show.producer.send(Server.shows.copy_to(show.id, morning_of("{month}-04")))
  show.manager.send(Server.jobs.repeat(copy_id))
  show.producer.send(deleting_show(Sample { ..show, id: copy_id }.board()))

  (garden, roof) = (AreaName("{name} garden"), AreaName("{name} roof"))
  area_id = show.manager.send(Server.areas.add(garden))
  _ = show.manager.send(Server.areas.rename(area_id, Edit.of(garden, roof)))
  show.manager.send(Server.areas.remove(Seen.of(show.board().areas.last() else never)))

  // One invitation is withdrawn after it has been given a job, and the other is left open.
  for guest in ["gone-{name}", "due-{name}"] {
    show.manager.send(Server.people.invite("Guest", "{guest}@example.com", :stagehand))
    show.add_job("Curry", "Sweep", 1, id_of(show.manager, guest))
  }

  show.manager.send(Server.people.withdraw(id_of(show.manager, "gone-{name}")))
  show.manager.send(show.handing_over(id_of(show.manager, "due-{name}"), stagehand_id))
}
