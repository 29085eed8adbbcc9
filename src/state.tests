// These tests break each rule in `State.rules` on purpose. The mutations never do, so nothing else
// would notice if a rule were weakened or removed.
import ./route { ShowKey, StopDetails }
import ./stock { Count, ShowUse }

// Ann looks after the tape and has bought some. Bo is crew too, and Max is the manager.
fn sample_state() -> State {
  var sample = State {}
  sample.supplies.insert("tape", tape_kept_by("ann"))
  force_entry(edit sample, "ann", :purchase(5))
  sample
}

fn tape_kept_by(id: Str) -> Supply {
  Supply { details: SupplyDetails { name: "Tape", per_show: 2, keeper_ids: [id] } }
}

// Changes the tape's stock without any of `record`'s checks.
fn force_entry(edit db: State, by_id: Str, change: Change) {
  (saved, at) = (db.find_supply("tape"), Moment.epoch())
  stock = saved.stock.after(change, at)
  entry = Entry { change, was: saved.stock.aboard, now: stock.aboard, by_id, at, town: none }
  db.history.put(("tape", stock.version), entry)
  db.supplies.put("tape", Supply { ..saved, stock })
}

fn is_allowed(user_id: Str, make_edit: fn(edit State)) -> Bool {
  before = sample_state()
  role = if user_id == "max" { Role.manager } else { Role.crew }
  var after = copy before, tx = saved_state.fake_tx(user_id, Moment.epoch(), role.rank())
  make_edit(edit after)
  saved_state.run_rules(before, after, edit tx)
  tx.broken_rule is none
}

test "only a manager sets someone else's name" {
  expect is_allowed(each("ann", "max"), db => db.names.put("ann", "Ann"))
  expect not is_allowed("bo", db => db.names.put("ann", "Ann"))
}

test "only a manager changes a supply" {
  expect is_allowed("max", db => db.supplies.put("new", tape_kept_by("bo")))
  expect not is_allowed("bo", db => db.supplies.put("new", tape_kept_by("bo")))
  expect is_allowed("max", db => {
    _ = db.supplies.update("tape", it => { it.details.per_show = 3 })
  })

  expect not is_allowed("ann", db => {
    _ = db.supplies.update("tape", it => { it.details.per_show = 3 })
  })

  expect not is_allowed("ann", db => db.supplies.remove("tape"))
}

test "only a manager changes the route" {
  var route = Route()
  route.add("1", StopDetails { town: "Boulia" })
  expect is_allowed("max", db => { db.route = route })
  expect not is_allowed(each("ann", ""), db => { db.route = route })
  expect not is_allowed("ann", db => db.visited.put(0, route.stops[0]))
}

test "what's aboard changes only as a new line of its history says" {
  expect not is_allowed("max", db => {
    _ = db.supplies.update("tape", it => { it.stock.aboard = 9 })
  })

  expect not is_allowed("ann", db => {
    force_entry(edit db, "ann", :purchase(1))
    _ = db.supplies.update("tape", it => { it.stock.aboard = 9 })
  })
}

test "a supply's history is never rewritten" {
  expect not is_allowed("max", db => db.history.remove(("tape", 1)))
  expect not is_allowed("max", db => {
    _ = db.history.update(("tape", 1), it => { it.by_id = "max" })
  })

  expect is_allowed("max", db => {
    db.supplies.remove("tape")
    db.history.remove(("tape", 1))
  })
}

test "crew record only their own supplies, in their own name" {
  id = each("ann", "max")
  expect is_allowed(id, db => force_entry(edit db, id, :purchase(1)))
  expect not is_allowed(id, db => force_entry(edit db, "bo", :purchase(1)))
  expect not is_allowed("bo", db => force_entry(edit db, "bo", :purchase(1)))

  played = ShowUse { show: ShowKey { stop_id: "1", show_id: 1 }, title: "Matinee", amount: 2 }
  expect is_allowed(id, db => force_entry(edit db, id, :show(played))) == (id == "max")
}

test "every new line of history raises the version" {
  expect not is_allowed("ann", db => {
    saved = db.find_supply("tape")
    force_entry(edit db, "ann", :purchase(1))
    db.supplies.put("tape", saved)
  })
}

test "a count is refused if anything was recorded after its screen opened" {
  seen_version = each(0, 1, 2)
  count = Change.count(Count { amount: 3, seen_version })
  expect is_allowed("max", db => force_entry(edit db, "max", count)) == (seen_version == 1)
}
