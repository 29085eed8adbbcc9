// The rules that every change has to pass, in the groups that `State.rules` runs. state.tests
// breaks each one on purpose.
//
// `keeps_rule` checks a rule as each change is saved, and the `proved require` after it has the
// prover show that no mutation can break it.
part of state

// ## Who may act

fn check_who_may_act(before: State, after: State, edit tx: Tx) {
  is_manager = roles.is_manager(tx.role)

  changes_only_own_name = after.names.all_changes(before.names, (id, _, _) => id == tx.user_id)
  kept_names =
    tx.keeps_rule("only a manager sets someone else's name", is_manager or changes_only_own_name)
  proved require kept_names

  leaves_supplies_alone =
    after.supplies.all_changes(before.supplies, (_, was, now) => was?.details == now?.details)
  kept_supplies =
    tx.keeps_rule("only a manager changes a supply", is_manager or leaves_supplies_alone)
  proved require kept_supplies

  leaves_route_alone =
    after.route == before.route and after.visited.all_changes(before.visited, (_, _, _) => false)
  kept_route = tx.keeps_rule("only a manager changes the route", is_manager or leaves_route_alone)
  proved require kept_route

  is_by_keeper_or_manager = after.history.all_changes(before.history, (key, _, now) => {
    entry = now else return true
    is_keeper = before.supplies.get(key.0)?.details.keeper_ids.has(tx.user_id) == true
    entry.by_id == tx.user_id and (is_manager or (is_keeper and not entry.change.is_about_a_show()))
  })

  kept_keepers =
    tx.keeps_rule("crew record only their own supplies, in their own name", is_by_keeper_or_manager)
  proved require kept_keepers
}

// ## The history

fn check_history(before: State, after: State, edit tx: Tx) {
  stocks_match_history = after.supplies.all_changes(before.supplies, (id, _, now) => {
    now is not some(supply) or stock_matches_history(before, after, id, supply.stock)
  })

  kept_stocks = tx.keeps_rule(
    "what's aboard changes only as a new line of its history says",
    stocks_match_history,
  )
  proved require kept_stocks

  leaves_old_lines_alone = after.history.all_changes(before.history, (key, was, now) => {
    was is none or (now is none and not after.supplies.has(key.0))
  })

  kept_old_lines = tx.keeps_rule("a supply's history is never rewritten", leaves_old_lines_alone)
  proved require kept_old_lines

  // A count is known to be out of date by its version, so no purchase may leave that as it was.
  lines_raise_version = after.history.all_changes(before.history, (key, _, now) => {
    now is none or before.stock_of(key.0).version < key.1 == after.stock_of(key.0).version
  })

  kept_versions = tx.keeps_rule("every new line of history raises the version", lines_raise_version)
  proved require kept_versions
}

fn stock_matches_history(before: State, after: State, id: Str, stock: Stock) -> Bool {
  earlier = before.stock_of(id)
  if stock == earlier { return true }

  // With no new line, a count can only stop allowing for the shows that are new or put off.
  if stock.version == earlier.version {
    counted_after = earlier.counted_after.filter(
      key => not rule_says_new_or_put_off(before.route, after.route, key)
    )
    return stock == Stock { ..earlier, counted_after }
  }

  entry = after.history.get((id, stock.version)) else return false
  not before.history.has((id, stock.version))
    and stock == earlier.after(entry.change, entry.at)
    and (entry.was, entry.now) == (earlier.aboard, stock.aboard)
}

// ## Counts and purchases

fn check_counts_and_purchases(before: State, after: State, edit tx: Tx) {
  counts_are_up_to_date = after.history.all_changes(before.history, (key, _, now) => {
    now?.change is not some(:count(count)) or count.seen_version == before.stock_of(key.0).version
  })

  kept_up_to_date = tx.keeps_rule(
    "a count is refused if anything was recorded after its screen opened",
    counts_are_up_to_date,
  )
  proved require kept_up_to_date

  takes_back_latest_purchase = after.history.all_changes(before.history, (key, _, now) => {
    some(:purchase_undone(amount)) = now?.change else return true
    before.latest_change(key.0) == Change.purchase(amount)
  })

  kept_take_backs =
    tx.keeps_rule("only the latest purchase is taken back, and in full", takes_back_latest_purchase)
  proved require kept_take_backs

  allows_only_for_unmarked = after.history.all_changes(before.history, (_, _, now) => {
    some(:count(count)) = now?.change else return true
    count.after_shows.all(it => after.route.is_unmarked(it))
  })

  kept_allowances =
    tx.keeps_rule("a count only allows for unmarked shows on the route", allows_only_for_unmarked)
  proved require kept_allowances
}

// ## Marking and undoing shows

fn check_marking(before: State, after: State, edit tx: Tx) {
  takes_share_on_marking = after.history.all_changes(before.history, (key, _, now) => {
    some(:show(wanted)) = now?.change else return true
    before.route.has_unplayed(wanted.show)
      and after.route.has_played(wanted.show)
      and before.supplies.get(key.0)?.details.per_show == wanted.amount
  })

  kept_marking =
    tx.keeps_rule("a show takes one share, and only as it's marked", takes_share_on_marking)
  proved require kept_marking

  puts_back_on_undoing = after.history.all_changes(before.history, (key, _, now) => {
    some(:show_undone(taken)) = now?.change else return true
    before.route.has_played(taken.show)
      and not after.route.has_played(taken.show)
      and before.stock_of(key.0).taken_by(taken.show) == taken
  })

  kept_undoing =
    tx.keeps_rule("a show puts back what it took, and only as it's unmarked", puts_back_on_undoing)
  proved require kept_undoing

  // A rule that tests new lines of history can't notice a supply that got none.
  marks_reach_every_supply = after.route == before.route
    or after.supplies.all().keys().all(id => marks_reach_supply(before, after, id))
  kept_every_supply =
    tx.keeps_rule("no supply is left out as a show is marked or unmarked", marks_reach_every_supply)
  proved require kept_every_supply

  leaves_no_show_unmarked =
    after.visited.all_new_values(before.visited, stop => stop.unplayed().size, left => left == 0)
  kept_leaving =
    tx.keeps_rule("a stop is only left once its shows are marked", leaves_no_show_unmarked)
  proved require kept_leaving
}

// Whether this supply has a new line for a show that's marked, and holds no share for one that's
// undone.
fn marks_reach_supply(before: State, after: State, id: Str) -> Bool {
  (was, now) = (before.stock_of(id), after.stock_of(id))
  here = after.route.stops.first() else return true
  here.details.shows.all(show => {
    key = ShowKey { stop_id: here.id, show_id: show.id }
    if before.route.has_unplayed(key) and after.route.has_played(key) {
      now.version > was.version
        and after.latest_change(id) is some(:show(wanted))
        and wanted.show == key
    } else if before.route.has_played(key) and after.route.has_unplayed(key) {
      now.taken_by(key) is none
    } else {
      true
    }
  })
}

// ## When a count stops allowing for a show

// The lists leave out a show that a count allows for, so that has to end if the show turns out to
// be still to come. These rules use `guard_rule`, which checks each save and proves nothing.
fn check_allowances_end(before: State, after: State, edit tx: Tx) {
  if after.route == before.route { return }

  // The prover finds no proof of this for `stops.update`, which has a claim of its own instead.
  ends_if_new_or_put_off = after.supplies.all().values().all(supply => {
    not supply.stock.counted_after.any(
      key => rule_says_new_or_put_off(before.route, after.route, key)
    )
  })

  tx.guard_rule(
    "a count never allows for a show that's added or put off after it",
    ends_if_new_or_put_off,
  )

  // This can't be proved, since a proof starts from any rows at all. An undo would break it if a
  // supply had no note of the marked show in `used`, though marking always leaves one.
  ends_if_undone = after.supplies.all().values().all(supply => {
    not supply.stock.counted_after.any(key => {
      before.route.has_played(key) and after.route.has_unplayed(key)
    })
  })

  tx.guard_rule("a count never allows for a show that's undone after it", ends_if_undone)
}

// This is the saved rule's own version. The code and the spec are in stops.stet, and have to stay
// separate from it. Correcting a marked show's date doesn't put it off.
pub fn rule_says_new_or_put_off(before: Route, after: Route, key: ShowKey) -> Bool {
  if before.has_played(key) { return false }
  was = before.stops.first_where(stop => stop.id == key.stop_id) else return false
  now = after.stops.first_where(stop => stop.id == key.stop_id) else return false
  show = now.details.shows.first_where(it => it.id == key.show_id) else return false
  not was.details.shows.any(it => {
    it.id == show.id and (it.date, it.starts) >= (show.date, show.starts)
  })
}
