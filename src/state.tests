// These tests break each rule on purpose. The mutations never do, so nothing else would notice if a
// rule were weakened or removed.

fn sample_state() -> State {
  var sample = State {}
  sample.areas.insert("kitchen", SavedArea { name: "Kitchen", hue: 1 })
  sample
}

// Returns whether the rules let this person make the edit to `sample_state`.
fn is_allowed(user_id: Str, role: Role, make_edit: fn(edit State)) -> Bool {
  before = sample_state()
  var after = copy before, tx = saved_state.fake_tx(user_id, Moment.epoch(), role.rank())
  make_edit(edit after)
  saved_state.run_rules(before, after, edit tx)
  tx.broken_rule is none
}

fn roles_allowed(make_edit: fn(edit State)) -> List<Role> {
  Role.all.filter(role => is_allowed("someone", role, make_edit))
}

test "only those in charge set someone else's name" {
  expect is_allowed("sam", :newcomer, db => db.names.put("sam", "Sam"))
  expect roles_allowed(db => db.names.put("sam", "Sam")) == [:floor_manager, :producer]
}

test "only those in charge change the studio's areas" {
  roof = SavedArea { name: "Roof", hue: 2 }
  expect roles_allowed(db => db.areas.put("roof", roof)) == [:floor_manager, :producer]
}
