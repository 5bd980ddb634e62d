// These tests break each rule on purpose. The mutations never do, so nothing else would notice if a
// rule were weakened or removed.
import ../share/running_order { segment }
import ./sample { morning_of }

fn show_of(segments: List<Segment>) -> SavedShow {
  SavedShow { details: morning_of("2027-03-02"), segments }
}

fn curry() -> Segment { segment("curry", 7, "kitchen") }
fn tape() -> Segment { segment("tape", 3, none) }

fn sample_state() -> State {
  var db = State {}
  db.areas.insert("kitchen", SavedArea { name: "Kitchen", hue: 1 })
  db.shows.insert("tuesday", show_of([curry(), tape()]))
  db
}

// Returns whether the rules let this person make the edit to `sample_state`.
fn is_allowed(user_id: Str, role: Role, make_edit: fn(edit State)) -> Bool {
  before = sample_state()
  var after = copy before, tx = saved_state.fake_tx(user_id, Moment.epoch(), role.rank())
  make_edit(edit after)
  saved_state.run_rules(before, after, edit tx)
  tx.broken_rule is none
}

fn roles_allowed(make_edit: fn(edit State)) -> List<Role> {
  Role.all.filter(role => is_allowed("someone", role, make_edit))
}

test "only those in charge set someone else's name" {
  expect is_allowed("sam", :newcomer, db => db.names.put("sam", "Sam"))
  expect roles_allowed(db => db.names.put("sam", "Sam")) == [:floor_manager, :producer]
}

test "only those in charge change the studio's areas" {
  roof = SavedArea { name: "Roof", hue: 2 }
  expect roles_allowed(db => db.areas.put("roof", roof)) == [:floor_manager, :producer]
}

test "only a producer changes a show or its running order" {
  reordered = show_of([tape(), curry()])
  expect roles_allowed(db => db.shows.put("tuesday", reordered)) == [:producer]
  expect roles_allowed(db => db.shows.put("friday", reordered)) == [:producer]
}

test "a segment's area exists" {
  from_roof = show_of([segment("weather", 2, "roof")])
  expect roles_allowed(db => db.shows.put("friday", from_roof)).is_empty()
  expect roles_allowed(db => db.areas.remove("kitchen")).is_empty()
}
