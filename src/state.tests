// These tests break each rule in `State.rules` on purpose. The mutations never do, so nothing else
// would notice if a rule were weakened or removed. Each names the rule that has to refuse it, so
// that another can't cover for it.
import ./helpers/tour { show }
import ./route { Show, StopDetails }
import ./stock { Count, ShowUse }

const played = ShowKey { stop_id: "boulia", show_id: 114 }
const unplayed = ShowKey { stop_id: "boulia", show_id: 119 }

// Ann looks after the tape. The matinee took the 1 that there was, and then she bought 5. Bo is
// crew too, and Max is the manager.
fn sample_state() -> State {
  var sample = State {}
  sample.supplies.insert("tape", tape_kept_by("ann"))
  shows = [show("Matinee", 1, 14), show("Evening", 1, 19)]
  sample.route.add("boulia", StopDetails { town: "Boulia", shows })
  force_entry(edit sample, "ann", :purchase(1))
  mark(edit sample, "max", played, 2)
  force_entry(edit sample, "ann", :purchase(5))
  sample
}

fn tape_kept_by(id: Str) -> Supply {
  Supply { details: SupplyDetails { name: "Tape", per_show: 2, keeper_ids: [id] } }
}

// Changes the tape's stock without any of `record`'s checks.
fn force_entry(edit db: State, by_id: Str, change: Change) {
  (saved, at) = (db.find_supply("tape"), Moment.epoch())
  stock = saved.stock.after(change, at)
  entry = Entry { change, was: saved.stock.aboard, now: stock.aboard, by_id, at, town: none }
  db.history.put(("tape", stock.version), entry)
  db.supplies.put("tape", Supply { ..saved, stock })
}

fn use_of(key: ShowKey, amount: Size) -> ShowUse { ShowUse { show: key, title: "Show", amount } }

fn mark(edit db: State, by_id: Str, key: ShowKey, amount: Size) {
  _ = db.route.mark_played(key)
  force_entry(edit db, by_id, :show(use_of(key, amount)))
}

// The name of the first rule that the edit breaks, or "" if it's allowed.
fn refusal(user_id: Str, make_edit: fn(edit State)) -> Text {
  refusal_from(sample_state(), user_id, make_edit)
}

fn refusal_from(before: State, user_id: Str, make_edit: fn(edit State)) -> Text {
  role = if user_id == "max" { Role.manager } else { Role.crew }
  var after = copy before, tx = saved_state.fake_tx(user_id, Moment.epoch(), role.rank())
  make_edit(edit after)
  saved_state.run_rules(before, after, edit tx)
  tx.broken_rule?.text() else ""
}

fn is_allowed(user_id: Str, make_edit: fn(edit State)) -> Bool { refusal(user_id, make_edit) == "" }

test "only a manager sets someone else's name" {
  expect is_allowed(each("ann", "max"), db => db.names.put("ann", "Ann"))
  expect refusal("bo", db => db.names.put("ann", "Ann"))
    == "only a manager sets someone else's name"
}

test "only a manager changes a supply" {
  rule = "only a manager changes a supply"
  expect is_allowed("max", db => db.supplies.put("new", tape_kept_by("bo")))
  expect refusal("bo", db => db.supplies.put("new", tape_kept_by("bo"))) == rule
  expect is_allowed("max", db => {
    _ = db.supplies.update("tape", it => { it.details.per_show = 3 })
  })

  expect rule == refusal("ann", db => {
    _ = db.supplies.update("tape", it => { it.details.per_show = 3 })
  })

  expect refusal("ann", db => db.supplies.remove("tape")) == rule
}

test "only a manager changes the route" {
  (rule, winton) = ("only a manager changes the route", StopDetails { town: "Winton" })
  expect is_allowed("max", db => db.route.add("winton", winton))
  expect refusal(each("ann", ""), db => db.route.add("winton", winton)) == rule
  expect refusal("ann", db => db.visited.put(0, db.route.stops[0])) == rule
}

test "what's aboard changes only as a new line of its history says" {
  (has_new_line, field) = (each(false, true), each(0..4))
  expect "what's aboard changes only as a new line of its history says" == refusal("max", db => {
    if has_new_line { force_entry(edit db, "max", :purchase(1)) }
    _ = db.supplies.update("tape", it => match field {
      0 => it.stock.aboard = 9
      1 => it.stock.used.clear()
      2 => it.stock.counted_after.push(unplayed)
      else => it.stock.counted_at = Moment.epoch()
    })
  })
}

test "with no line of history, a count only stops allowing for a show that's put off" {
  var before = sample_state()
  count = Count { amount: 3, seen_version: 3, after_shows: [unplayed] }
  force_entry(edit before, "ann", :count(count))
  (hour, aboard) = (each(18, 19, 20), each(3, 4))
  shows = [show("Matinee", 1, 14), show("Evening", 1, hour, id: unplayed.show_id)]
  found = refusal_from(before, "max", db => {
    db.route.update("boulia", StopDetails { town: "Boulia", shows })
    _ = db.supplies.update("tape", it => {
      it.stock.counted_after.clear()
      it.stock.aboard = aboard
    })
  })

  rule = "what's aboard changes only as a new line of its history says"
  expect found == if hour == 20 and aboard == 3 { "" } else { rule }
}

test "a supply's history is never rewritten" {
  rule = "a supply's history is never rewritten"
  expect refusal("max", db => db.history.remove(("tape", 1))) == rule
  expect rule == refusal("max", db => {
    _ = db.history.update(("tape", 1), it => { it.by_id = "max" })
  })

  expect is_allowed("max", db => {
    db.supplies.remove("tape")
    for version in 1..=3 { db.history.remove(("tape", version)) }
  })
}

test "crew record only their own supplies, in their own name" {
  (rule, id) = ("crew record only their own supplies, in their own name", each("ann", "max"))
  expect is_allowed(id, db => force_entry(edit db, id, :purchase(1)))
  expect refusal(id, db => force_entry(edit db, "bo", :purchase(1))) == rule
  expect refusal("bo", db => force_entry(edit db, "bo", :purchase(1))) == rule
  expect refusal("ann", db => force_entry(edit db, "ann", :show(use_of(unplayed, 2)))) == rule
}

test "every new line of history raises the version" {
  expect "every new line of history raises the version" == refusal("ann", db => {
    saved = db.find_supply("tape")
    force_entry(edit db, "ann", :purchase(1))
    db.supplies.put("tape", saved)
  })
}

test "a count is refused if anything was recorded after its screen opened" {
  rule = "a count is refused if anything was recorded after its screen opened"
  seen_version = each(2, 3, 4)
  count = Change.count(Count { amount: 3, seen_version })
  expect refusal("max", db => force_entry(edit db, "max", count))
    == if seen_version == 3 { "" } else { rule }
}

test "only the latest purchase is taken back, and in full" {
  (rule, amount) = ("only the latest purchase is taken back, and in full", each(1, 4, 5, 6))
  expect refusal("ann", db => force_entry(edit db, "ann", :purchase_undone(amount)))
    == if amount == 5 { "" } else { rule }
}

test "a count only allows for unmarked shows on the route" {
  var before = sample_state()
  before.route.add("winton", StopDetails { town: "Winton", shows: [show("Matinee", 1, 14)] })
  (key, is_unmarked) = each(
    (unplayed, true),
    (ShowKey { ..played, stop_id: "winton" }, true),
    (played, false),
    (ShowKey { ..unplayed, show_id: 7 }, false),
    (ShowKey { ..unplayed, stop_id: "winton" }, false),
    (ShowKey { ..unplayed, stop_id: "quilpie" }, false),
  )
  count = Change.count(Count { amount: 3, seen_version: 3, after_shows: [key] })
  expect refusal_from(before, "ann", db => force_entry(edit db, "ann", count))
    == if is_unmarked { "" } else { "a count only allows for unmarked shows on the route" }
}

test "a show takes one share, and only as it's marked" {
  rule = "a show takes one share, and only as it's marked"
  expect is_allowed("max", db => mark(edit db, "max", unplayed, 2))
  (amount, key) = (each(0, 4), each(played, unplayed))
  expect refusal("max", db => mark(edit db, "max", unplayed, amount)) == rule
  expect refusal("max", db => force_entry(edit db, "max", :show(use_of(key, 2)))) == rule
}

test "a show puts back what it took, and only as it's unmarked" {
  rule = "a show puts back what it took, and only as it's unmarked"
  (amount, is_unmarked) = (each(0, 1, 2), each(false, true))
  found = refusal("max", db => {
    if is_unmarked { db.route.mark_unplayed(played) }
    force_entry(edit db, "max", :show_undone(ShowUse { ..use_of(played, amount), short: 1 }))
  })

  expect found == if amount == 1 and is_unmarked { "" } else { rule }
}

test "no supply is left out as a show is marked or unmarked" {
  (rule, has_other_line) =
    ("no supply is left out as a show is marked or unmarked", each(false, true))
  is_marking = each(false, true)
  expect rule == refusal("max", db => {
    if is_marking { _ = db.route.mark_played(unplayed) } else { db.route.mark_unplayed(played) }
    if has_other_line { force_entry(edit db, "max", :purchase(1)) }
  })
}

test "a stop is only left once its shows are marked" {
  expect refusal("max", db => db.visited.put(0, db.route.stops[0]))
    == "a stop is only left once its shows are marked"
  expect is_allowed("max", db => {
    mark(edit db, "max", unplayed, 2)
    db.visited.put(0, db.route.stops[0])
  })
}

test "a count never allows for a show that's added or put off after it" {
  (was_listed, is_marked) = each((false, false), (true, false), (true, true))
  (day, hour) = (each(1, 2), each(18, 19, 20))
  var before = sample_state()
  force_entry(edit before, "ann", :count(Count {
    amount: 3,
    seen_version: 3,
    after_shows: [unplayed],
  }))

  if is_marked { mark(edit before, "max", unplayed, 2) }
  matinee = show("Matinee", 1, 14)
  if not was_listed {
    before.route.update("boulia", StopDetails { town: "Boulia", shows: [copy matinee] })
  }

  shows = [matinee, show("Evening", day, hour, id: unplayed.show_id)]
  found = refusal_from(before, "max", db => db.route.update("boulia", StopDetails {
    town: "Boulia",
    shows,
  }))

  expect found
    == if is_marked or (was_listed and day == 1 and hour <= 19) {
      ""
    } else {
      "a count never allows for a show that's added or put off after it"
    }
}

test "a count never allows for a show that's undone after it" {
  var before = sample_state()
  force_entry(edit before, "ann", :count(Count {
    amount: 3,
    seen_version: 3,
    after_shows: [unplayed],
  }))

  mark(edit before, "max", unplayed, 2)
  expect "" == refusal_from(before, "max", db => {
    db.route.mark_unplayed(unplayed)
    force_entry(edit db, "max", :show_undone(use_of(unplayed, 0)))
  })

  // With no note of the marking, an undo writes no line, and the other rules are all kept.
  _ = before.supplies.update("tape", it => it.stock.used.clear())
  expect refusal_from(before, "max", db => db.route.mark_unplayed(unplayed))
    == "a count never allows for a show that's undone after it"
}
