// These tests break each rule in `State.rules` on purpose. The mutations never do, so nothing else
// would notice if a rule were weakened or removed.
import ./route { Stop, StopDetails }
import ./supply

// Ann looks after the tape, Bo is crew too, and Max is the manager.
fn sample_state() -> State {
  var sample = State {}
  sample.supplies.insert("tape", tape_kept_by("ann"))
  sample
}

fn tape_kept_by(id: Str) -> Supply {
  Supply { details: supply.SupplyDetails { name: "Tape", per_show: 2, keeper_ids: [id] } }
}

fn is_allowed(user_id: Str, make_edit: fn(edit State)) -> Bool {
  before = sample_state()
  role = if user_id == "max" { Role.manager } else { Role.crew }
  var after = copy before, tx = saved_state.fake_tx(user_id, Moment.epoch(), role.rank())
  make_edit(edit after)
  saved_state.run_rules(before, after, edit tx)
  tx.broken_rule is none
}

test "only a manager sets someone else's name" {
  expect is_allowed(each("ann", "max"), db => db.names.put("ann", "Ann"))
  expect not is_allowed("bo", db => db.names.put("ann", "Ann"))
}

test "only a manager changes a supply" {
  id = each("tape", "new")
  expect is_allowed("max", db => db.supplies.put(id, tape_kept_by("bo")))
  expect not is_allowed(each("ann", "bo"), db => db.supplies.put(id, tape_kept_by("bo")))
  expect not is_allowed("ann", db => db.supplies.remove("tape"))
}

test "only a manager changes the route" {
  stop = Stop { id: "1", details: StopDetails { town: "Boulia" } }
  expect is_allowed("max", db => db.route.stops.push(stop))
  expect not is_allowed(each("ann", ""), db => db.route.stops.push(stop))
}
