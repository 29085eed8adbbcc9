// Who may see and do what. Reading takes a User, which only someone who was invited and is signed
// in can be. Each change tests the caller itself, so no mutation can forget to.
part of state

// ## People

pub fn State.name_of(self, _user: User, id: Str) -> UserName { @names.get(id) else "Someone" }

// `State.rules` says whose name the caller may change.
pub fn State.set_name(edit self, id: Str, name: UserName) { @names.put(id, name) }
pub fn State.remove_name(edit self, id: Str) { @names.remove(id) }

// ## Supplies

// By id, in the order that they were added.
pub fn State.all_supplies(self, _user: User) -> Map<Text, Supply> { @supplies.all().to_map() }

pub fn State.supply(self, _user: User, id: Str) -> Supply { @find_supply(id) }

fn State.find_supply(self, id: Str) -> Supply {
  @supplies.get(id) else fail calls.not_found("That supply is no longer on the list.")
}

pub fn check_may_edit_supplies(rank: Int) {
  if not roles.is_manager(rank) {
    fail calls.forbidden("Only a tour manager can change the list of supplies.")
  }
}

pub fn State.add_supply(edit self, tx: Tx, id: Str, details: SupplyDetails) {
  check_may_edit_supplies(tx.role)
  @supplies.insert(id, Supply { details })
}

pub fn State.put_supply(edit self, tx: Tx, id: Str, details: SupplyDetails) {
  check_may_edit_supplies(tx.role)
  @supplies.put(id, Supply { details, stock: @stock_of(id) })
}

pub fn State.remove_supply(edit self, tx: Tx, id: Str) {
  check_may_edit_supplies(tx.role)
  @supplies.remove(id)
  for key in @history.all().under(id).keys() { @history.remove(key) }
  @route.forget_supply(id)
}

// For claims, which can't call `get`.
pub spec fn State.saved_supply(self, id: Str) -> Supply? { @supplies.row(id) }
pub spec fn State.saved_entry(self, key: (Text, Int)) -> Entry? { @history.row(key) }

// ## Counts and purchases

// The lists ask this too, so the page offers only what the server would allow.
pub fn may_record(user_id: Str, rank: Int, saved: Supply) -> Bool {
  roles.is_manager(rank) or saved.details.keeper_ids.has(user_id)
}

fn check_may_record(user_id: Str, rank: Int, saved: Supply) {
  if not may_record(user_id, rank, saved) {
    fail calls.forbidden(
      "Only a tour manager, or someone who looks after {saved.details.name}, can record that."
    )
  }
}

pub fn State.supply_to_record(self, user: User, id: Str) -> Supply {
  saved = @find_supply(id)
  check_may_record(user.id, user.role, saved)
  saved
}

// A supply's history after the given version, by number, oldest first.
pub fn State.entries_after(self, _user: User, id: Str, version: Int) -> Map<Int, Entry> {
  var entries = Map<Int, Entry>()
  for row in @history.all().under(id).after((id, version)) { entries[row.key().1] = row.value() }
  entries
}

pub fn State.entry(self, _user: User, id: Str, number: Int) -> Entry? { @history.get((id, number)) }

pub fn State.last_change(self, _user: User, id: Str) -> Change? { @latest_change(id) }

pub fn State.latest_count(self, _user: User, id: Str) -> Entry? {
  for row in @history.all_with_key(it => it.counts, id).reversed() { return row.value() }
  none
}

// This is the only way to change what's aboard.
pub fn State.record(edit self, tx: Tx, id: Str, change: Change) {
  saved = @find_supply(id)
  check_may_record(tx.user_id, tx.role, saved)
  if change.is_about_a_show() { check_may_edit_route(tx.role) }
  if not saved.stock.accepts(change) { fail calls.invalid("That count is out of date.") }

  stock = saved.stock.after(change, tx.now)
  town = @route.stops.first()?.details.town
  entry = Entry {
    change,
    was: saved.stock.aboard,
    now: stock.aboard,
    by_id: tx.user_id,
    at: tx.now,
    town,
  }

  @history.insert((id, stock.version), entry)
  @supplies.put(id, Supply { ..saved, stock })
}

// Gives each supply at most one line of history. The rules' proof needs the test against the copy.
pub fn State.record_for_each(edit self, tx: Tx, change_for: fn(Supply) -> Change?) {
  claim if succeeds {
    every id: Text { @has_recorded(id, (old @supplies).row(id), change_for) }
  }

  original = copy @supplies
  ids = original.all().keys()
  for done, id in ids {
    invariant every other: Text {
      if ids[..done].has(other) {
        @has_recorded(other, original.row(other), change_for)
      } else {
        @supplies.row(other) == original.row(other)
      }
    }

    saved = @find_supply(id)
    if original.get(id) != some(saved) { panic("no id comes twice") }
    if change_for(saved) is some(change) { @record(tx, id, change) }
  }
}

spec fn State.has_recorded(self, id: Str, was: Supply?, change_for: fn(Supply) -> Change?) -> Bool {
  saved = was else return @supplies.row(id) is none
  change = change_for(saved) else return @supplies.row(id) == saved
  @supplies.row(id) is some(now)
    and now.stock.version == saved.stock.version + 1
    and @history.row((id, now.stock.version))?.change == change
    and if change is :show_undone(taken) { now.stock.taken_by(taken.show) is none }
}

// Puts these shows back on every list. Nothing aboard changes, so this writes no line of history,
// and spoils no open count.
pub fn State.stop_allowing_for(edit self, tx: Tx, shows: [ShowKey]) {
  claim if succeeds {
    every id: Text {
      is_same_but_for(shows, (old @supplies).row(id), @supplies.row(id))
    }
  }

  check_may_edit_route(tx.role)
  if shows.is_empty() { return }
  original = copy @supplies
  ids = original.all().keys()
  for done, id in ids {
    invariant every other: Text {
      if ids[..done].has(other) {
        is_same_but_for(shows, original.row(other), @supplies.row(other))
      } else {
        @supplies.row(other) == original.row(other)
      }
    }

    var saved = original.get(id) else panic("each id has a supply")
    if not saved.stock.counted_after.any(key => shows.has(key)) { continue }
    saved.stock.counted_after.retain(key => not shows.has(key))
    @supplies.put(id, saved)
  }
}

spec fn is_same_but_for(shows: [ShowKey], was: Supply?, now: Supply?) -> Bool {
  earlier = was else return now is none
  now is some(later)
    and later.details == earlier.details
    and later.stock == (Stock { ..earlier.stock, counted_after: later.stock.counted_after })
    and later.stock.counted_after == earlier.stock.counted_after.filter(key => not shows.has(key))
}

pub spec fn State.allows_for(self, id: Str, show: ShowKey) -> Bool {
  @supplies.row(id) is some(saved) and saved.stock.counted_after.has(show)
}

// ## The route

pub fn State.current_route(self, _user: User) -> Route { @route }

fn check_may_edit_route(rank: Int) {
  if not roles.is_manager(rank) {
    fail calls.forbidden("Only a tour manager can change the route.")
  }
}

pub fn State.route_to_edit(self, user: User) -> Route {
  check_may_edit_route(user.role)
  @route
}

pub fn State.set_route(edit self, tx: Tx, route: Route) {
  check_may_edit_route(tx.role)
  @route = route
}

pub fn State.clear_route(edit self, tx: Tx) {
  @set_route(tx, Route())
  for number in @visited.all().keys() { @visited.remove(number) }
}

// The stops that the troupe has left, the latest first.
pub fn State.stops_behind(self, _user: User, limit: Size) -> List<Stop> {
  @visited.all().reversed().limit(limit).values()
}

pub fn State.add_visited(edit self, tx: Tx, stop: Stop) {
  check_may_edit_route(tx.role)
  @visited.insert(@visited.size(), stop)
}

pub fn State.take_last_visited(edit self, tx: Tx) -> Stop {
  check_may_edit_route(tx.role)
  number = @visited.size() - 1
  stop = @visited.get(number) else fail calls.invalid("The troupe hasn't left any stop yet.")
  @visited.remove(number)
  stop
}
