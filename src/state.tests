// These tests break each rule in rules.stet on purpose. The mutations never do, so nothing else
// would notice if a rule were weakened or removed.

const now = Moment.epoch() + 12h

// Lia is a liaison, Olga is an organizer, and Edu used to be a liaison.
fn sample_state() -> State {
  var sample = State {}
  sample.lanes.insert("sol", Lane { name: "Beco do Sol" })
  for id in ["lia", "olga", "edu"] { sample.ever_staff.insert(id, now) }
  sample
}

table role_of(user_id: Str) -> Role {
  "lia"  => :liaison
  "olga" => :organizer
  else   => :resident
}

// Returns whether the rules let `user_id` make this edit to the sample.
fn is_allowed(user_id: Str, make_edit: fn(edit State)) -> Bool {
  before = sample_state()
  var after = copy before, tx = saved_state.fake_tx(user_id, now, role_of(user_id).rank())
  make_edit(edit after)
  saved_state.run_rules(before, after, edit tx)
  tx.broken_rule is none
}

test "only an organizer can set someone else's name" {
  expect is_allowed(each("ana", "olga"), db => db.names.put("ana", "Ana"))
  expect not is_allowed(each("bia", "lia"), db => db.names.put("ana", "Ana"))
}

test "whoever becomes staff is remembered for good" {
  expect is_allowed("olga", db => db.ever_staff.put("rui", now))
  expect not is_allowed(each("edu", "olga"), db => db.ever_staff.remove("edu"))
}

test "only an organizer names a lane, and none is removed" {
  (id, lane) = (each("sol", "new"), Lane { name: "Rua Nova" })
  expect is_allowed("olga", db => db.lanes.put(id, lane))
  expect not is_allowed(each("ana", "lia"), db => db.lanes.put(id, lane))
  expect not is_allowed("olga", db => db.lanes.remove("sol"))
}
