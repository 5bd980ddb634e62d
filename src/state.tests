// These tests break each rule on purpose. The mutations never do, so nothing else would notice if a
// rule were weakened or removed.
import ../share/running_order { Presses, segment }
import ./helpers/sample_shows { morning_of, timed }

fn show_of(segments: List<Segment>) -> SavedShow {
  SavedShow { details: morning_of("2027-03-02"), segments }
}

fn curry() -> Segment { segment("curry", 7, "kitchen") }
fn tape() -> Segment { segment("tape", 3, none) }

fn sams_job(is_done: Bool = false) -> SavedJob {
  SavedJob {
    segment_id: "curry",
    details: JobDetails { title: "Clear the hob", minutes: 4, stagehand_id: "sam" },
    sort_key: "a",
    tick: if is_done { SavedTick { at: Moment.epoch() } } else { none },
  }
}

// Sam has two jobs for the curry, and has done one.
fn sample_state() -> State {
  var db = State {}
  db.areas.insert("kitchen", SavedArea { name: "Kitchen", hue: 1 })
  db.shows.insert("tuesday", show_of([curry(), tape()]))
  db.add_job("tuesday", "open", sams_job())
  db.add_job("tuesday", "done", sams_job(is_done: true))
  db
}

// These shows, whether or not they overlap. Their ids are their titles.
pub fn state_with(shows: [Show]) -> State {
  var db = State {}
  for Show { details, segments, .. } in shows {
    db.shows.put(details.title, SavedShow { details, segments })
  }

  db
}

// Returns whether the rules let a producer change Friday's show from `was` to `now`.
fn may_become(was: SavedShow?, now: SavedShow?) -> Bool {
  var before = sample_state()
  before.areas.insert("sofa", SavedArea { name: "Sofa", hue: 2 })
  var after = copy before, tx = saved_state.fake_tx("pat", Moment.epoch(), Role.producer.rank())
  if was is some(show) { before.shows.put("friday", show) }
  if now is some(show) { after.shows.put("friday", show) }
  saved_state.run_rules(before, after, edit tx)
  tx.broken_rule is none
}

// Returns whether the rules let this person make the edit to `sample_state`.
fn is_allowed(user_id: Str, role: Role, make_edit: fn(edit State)) -> Bool {
  before = sample_state()
  var after = copy before, tx = saved_state.fake_tx(user_id, Moment.epoch(), role.rank())
  make_edit(edit after)
  saved_state.run_rules(before, after, edit tx)
  tx.broken_rule is none
}

fn roles_allowed(make_edit: fn(edit State)) -> List<Role> {
  Role.all.filter(role => is_allowed("someone", role, make_edit))
}

test "only those in charge set someone else's name" {
  expect is_allowed("sam", :newcomer, db => db.names.put("sam", "Sam"))
  expect roles_allowed(db => db.names.put("sam", "Sam")) == [:floor_manager, :producer]
}

test "only those in charge open an invitation, and in their own name" {
  (own, others) = (SavedInvitation { sender_id: "someone" }, SavedInvitation { sender_id: "pat" })
  expect roles_allowed(db => db.invitations.put("lee", own)) == [:floor_manager, :producer]
  expect roles_allowed(db => db.invitations.put("lee", others)).is_empty()
}

test "only those in charge change the studio's areas" {
  roof = SavedArea { name: "Roof", hue: 2 }
  expect roles_allowed(db => db.areas.put("roof", roof)) == [:floor_manager, :producer]
}

test "only a producer changes a show or its running order" {
  reordered = show_of([tape(), curry()])
  expect roles_allowed(db => db.shows.put("tuesday", reordered)) == [:producer]
  expect roles_allowed(db => db.shows.put("friday", reordered)) == [:producer]
}

fn called(presses: Presses, segments: List<Segment> = [curry(), tape()]) -> SavedShow {
  SavedShow { ..show_of(segments), calling: Calling { presses } }
}

test "only those in charge call a show" {
  expect roles_allowed(db => db.shows.put("tuesday", called([420]))) == [:floor_manager, :producer]
}

test "the record only gains a press or loses its latest, and nothing else changes as it does" {
  on_tape = called([420, 427])
  expect may_become(on_tape, called([420])) and may_become(on_tape, called([420, 427, 427]))
  var sooner = called([420])
  sooner.calling.planned_end = 400
  rewritten: SavedShow? = each(
    none,
    called([]),
    called([421]),
    called([420, 428]),
    called([420, 428, 430]),
    called([420], [curry()]),
    sooner,
  )
  expect not may_become(on_tape, rewritten) and not may_become(none, called([420]))
}

test "what has gone out keeps its order, its areas and its day" {
  on_curry = called([420])
  expect may_become(on_curry, called([420], [Segment { ..curry(), title: "Dal", minutes: 1 }]))
  rewritten = each(
    called([420], [tape(), curry()]),
    called([420], [Segment { ..curry(), is_standby: true }, tape()]),
    called([420], [Segment { ..curry(), area_id: "sofa" }, tape()]),
    SavedShow { ..on_curry, details: morning_of("2027-03-05"), first_day: on_curry.details.date },
    SavedShow { ..on_curry, details: timed("Morning", "2027-03-02", "06:31", "07:00") },
    SavedShow { ..on_curry, details: timed("Morning", "2027-03-02", "06:30", "07:01") },
  )
  expect not may_become(on_curry, rewritten)
  expect not may_become(called([420, 427], [curry()]), called([420, 427]))
}

test "a show never forgets a change that was published" {
  once = SavedShow { ..show_of([curry()]), published_changes: ["a"] }
  expect may_become(once, SavedShow { ..once, published_changes: ["a", "b"] })
  expect not may_become(once, SavedShow {
    ..once,
    published_changes: each(List<ChangeId>(), ["b"]),
  })
}

test "a segment's area exists" {
  from_roof = show_of([segment("weather", 2, "roof")])
  expect roles_allowed(db => db.shows.put("friday", from_roof)).is_empty()
  expect roles_allowed(db => db.areas.remove("kitchen")).is_empty()
}

test "no segment is in a show twice, even on standby" {
  twice = show_of([curry(), tape(), Segment { ..curry(), is_standby: true }])
  expect roles_allowed(db => db.shows.put("tuesday", twice)).is_empty()
}

test "only a floor manager plans jobs" {
  var longer = sams_job()
  longer.details.minutes = 9
  expect roles_allowed(db => db.put_job("tuesday", "new", longer)) == [:floor_manager]
  expect roles_allowed(db => db.put_job("tuesday", "open", longer)) == [:floor_manager]
  expect roles_allowed(db => db.remove_job("tuesday", "open")) == [:floor_manager]
  expect not is_allowed("sam", :stagehand, db => db.put_job("tuesday", "open", longer))
}

test "only its own stagehand ticks a job, or takes the tick back" {
  (id, job) = each(("open", sams_job(is_done: true)), ("done", sams_job()))
  expect is_allowed("sam", :stagehand, db => db.put_job("tuesday", id, job))
  expect not is_allowed("sam", :newcomer, db => db.put_job("tuesday", id, job))
  expect roles_allowed(db => db.put_job("tuesday", id, job)).is_empty()
  expect roles_allowed(db => db.put_job("tuesday", "new", sams_job(is_done: true))).is_empty()
}

test "a tick that has no day always counts for the same one" {
  tuesday = show_of([curry(), tape()])
  friday = SavedShow { ..tuesday, details: morning_of("2027-03-05") }
  expect roles_allowed(db => db.shows.put("tuesday", friday)).is_empty()
  moved = SavedShow { ..friday, first_day: tuesday.details.date }
  expect roles_allowed(db => db.shows.put("tuesday", moved)) == [:producer]
}

test "a finished job isn't edited or deleted, even by a floor manager whose job it was" {
  var given_away = sams_job(is_done: true)
  given_away.details.stagehand_id = "jo"
  expect not is_allowed("sam", :floor_manager, db => db.put_job("tuesday", "done", given_away))
  expect not is_allowed("sam", :floor_manager, db => db.remove_job("tuesday", "done"))
}

test "a finished job isn't deleted along with its segment" {
  expect roles_allowed(db => {
    db.shows.put("tuesday", show_of([tape()]))
    for id in ["open", "done"] { db.remove_job("tuesday", id) }
  }).is_empty()
}

test "a job isn't moved to another segment, or within its setup, by its stagehand" {
  moved =
    each(SavedJob { ..sams_job(), segment_id: "tape" }, SavedJob { ..sams_job(), sort_key: "b" })
  expect not is_allowed("sam", :stagehand, db => db.put_job("tuesday", "open", moved))
  finished = SavedJob { ..sams_job(is_done: true), segment_id: "tape" }
  expect roles_allowed(db => db.put_job("tuesday", "done", finished)).is_empty()
}

test "a job's segment exists" {
  astray = SavedJob { ..sams_job(), segment_id: "quiz" }
  expect roles_allowed(db => db.put_job("tuesday", "new", astray)).is_empty()
  expect roles_allowed(db => db.shows.put("tuesday", show_of([tape()]))).is_empty()
  expect roles_allowed(db => db.shows.remove("tuesday")).is_empty()
}
