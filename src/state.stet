// What the server saves, and the rules that every change has to follow. The tables are private to
// this module, so other code reaches them through access.stet.
part access

import calls
import server/backend { User }
import server/members
import server/saved_state { Tx }
import server/store
import ./roles
import ./roles { Role }
import ./route { Route, ShowKey, Stop }
import ./stock { Change, Entry, Stock }
import ./supply { Supply, SupplyDetails }

pub type UserName = Text
  where not it.is_blank() and it.char_count() <= 100, "Enter a name of up to 100 characters."

pub type State {
  names: store.Table<Text, UserName> = store.Table(),   // by user id
  supplies: store.Table<Text, Supply> = store.Table(),  // by id

  // by supply id and version
  history: store.Table<(Text, Int), Entry, store.InMemory, HistoryIndexes> = store.Table(),
  route: Route = Route(),
  visited: store.Table<Int, Stop> = store.Table(),  // the stops behind, numbered from 0
}

pub State is store.Tables

// Any number of shows and purchases can come after a supply's latest count.
data HistoryIndexes { counts: store.Index<Text> }  // by supply id

HistoryIndexes is store.Indexes<(Text, Int), Entry> {
  fn add_keys(edit self, key: (Text, Int), entry: Entry) {
    if entry.change is :count(_) { @counts.add(key.0) }
  }
}

pub const database = saved_state.Database<State>.new()

// Users sign in with an email address that they've shown is theirs. Their session is in a cookie.
pub const store_options: saved_state.Options = saved_state.Options {
  members: members.Options {
    token_transport: :cookie,
    names: :confirmed_emails,
    top_role: Role.manager.rank(),  // so that a manager who leaves can be removed by another
  },
}

pub State is saved_state.Stored {
  keeps_members = true
  keeps_jobs = true
  staff_role = Role.manager.rank()

  // This runs after every change, whichever mutation made it. If a rule is broken, nothing is
  // saved.
  fn rules(before: State, after: State, edit tx: Tx) {
    State { names, supplies, history, route, visited } = after
    is_manager = roles.is_manager(tx.role)

    only_own_name = names.all_changes(before.names, (id, _, _) => id == tx.user_id)
    kept_names =
      tx.keeps_rule("only a manager sets someone else's name", is_manager or only_own_name)
    proved require kept_names

    same_supplies =
      supplies.all_changes(before.supplies, (_, was, now) => was?.details == now?.details)
    kept_supplies = tx.keeps_rule("only a manager changes a supply", is_manager or same_supplies)
    proved require kept_supplies

    same_route = route == before.route and visited.all_changes(before.visited, (_, _, _) => false)
    kept_route = tx.keeps_rule("only a manager changes the route", is_manager or same_route)
    proved require kept_route

    is_recorded = supplies.all_changes(before.supplies, (id, _, now) => {
      now is not some(supply) or follows_history(before, after, id, supply.stock)
    })

    kept_recorded =
      tx.keeps_rule("what's aboard changes only as a new line of its history says", is_recorded)
    proved require kept_recorded

    is_fixed = history.all_changes(before.history, (key, was, now) => {
      was is none or (now is none and not supplies.has(key.0))
    })

    kept_fixed = tx.keeps_rule("a supply's history is never rewritten", is_fixed)
    proved require kept_fixed

    by_keeper = history.all_changes(before.history, (key, _, now) => {
      entry = now else return true
      is_keeper = before.supplies.get(key.0)?.details.keeper_ids.has(tx.user_id) == true
      entry.by_id == tx.user_id
        and (is_manager or (is_keeper and not entry.change.is_about_a_show()))
    })

    kept_keepers =
      tx.keeps_rule("crew record only their own supplies, in their own name", by_keeper)
    proved require kept_keepers

    // With the next rule, this means that no purchase can come between a count and its screen.
    is_numbered = history.all_changes(before.history, (key, _, now) => {
      now is none or before.stock_of(key.0).version < key.1 == after.stock_of(key.0).version
    })

    kept_numbered = tx.keeps_rule("every new line of history raises the version", is_numbered)
    proved require kept_numbered

    is_fresh = history.all_changes(before.history, (key, _, now) => {
      now?.change is not some(:count(count)) or count.seen_version == before.stock_of(key.0).version
    })

    kept_fresh =
      tx.keeps_rule("a count is refused if anything was recorded after its screen opened", is_fresh)
    proved require kept_fresh

    is_latest = history.all_changes(before.history, (key, _, now) => {
      some(:purchase_undone(amount)) = now?.change else return true
      before.latest_change(key.0) == Change.purchase(amount)
    })

    kept_latest = tx.keeps_rule("only the latest purchase is taken back, and in full", is_latest)
    proved require kept_latest

    is_unmarked = history.all_changes(before.history, (_, _, now) => {
      now?.change is not some(:count(count)) or count.after_shows.all(it => route.is_unmarked(it))
    })

    kept_unmarked = tx.keeps_rule("a count only follows unmarked shows on the route", is_unmarked)
    proved require kept_unmarked

    is_marking = history.all_changes(before.history, (key, _, now) => {
      some(:show(wanted)) = now?.change else return true
      before.route.has_unplayed(wanted.show)
        and route.has_played(wanted.show)
        and before.supplies.get(key.0)?.details.per_show == wanted.amount
    })

    kept_marking = tx.keeps_rule("a show takes one share, and only as it's marked", is_marking)
    proved require kept_marking

    is_unmarking = history.all_changes(before.history, (key, _, now) => {
      some(:show_undone(taken)) = now?.change else return true
      before.route.has_played(taken.show)
        and not route.has_played(taken.show)
        and before.stock_of(key.0).taken_by(taken.show) == taken
    })

    kept_unmarking =
      tx.keeps_rule("a show puts back what it took, and only as it's unmarked", is_unmarking)
    proved require kept_unmarking

    // The two rules above would let a show be marked, or unmarked, with nothing else changing.
    is_in_step =
      route == before.route or supplies.all().keys().all(id => follows_marks(before, after, id))
    kept_in_step =
      tx.keeps_rule("no supply is left out as a show is marked or unmarked", is_in_step)
    proved require kept_in_step

    all_played =
      visited.all_new_values(before.visited, stop => stop.unplayed().size, left => left == 0)
    kept_played = tx.keeps_rule("a stop is only left once its shows are marked", all_played)
    proved require kept_played

    // The lists leave out a show that a count has allowed for, so its id mustn't come to mean one
    // that's still to be played.
    is_as_counted = route == before.route or supplies.all().values().all(supply => {
      not supply.stock.counted_after.any(key => is_new_or_put_off(before.route, route, key))
    })

    tx.guard_rule("a count never covers a show that's added or put off after it", is_as_counted)

    is_due_again = route == before.route or supplies.all().values().all(supply => {
      not supply.stock.counted_after.any(key => {
        before.route.has_played(key) and route.has_unplayed(key)
      })
    })

    tx.guard_rule("a count never covers a show that's undone after it", is_due_again)
  }
}

// A supply that isn't on the list yet has nothing aboard.
fn State.stock_of(self, id: Str) -> Stock { @supplies.get(id)?.stock else Stock {} }

fn State.latest_change(self, id: Str) -> Change? {
  @history.get((id, @stock_of(id).version))?.change
}

fn follows_marks(before: State, after: State, id: Str) -> Bool {
  (was, now) = (before.stock_of(id), after.stock_of(id))
  here = after.route.stops.first() else return true
  here.details.shows.all(show => {
    key = ShowKey { stop_id: here.id, show_id: show.id }
    if before.route.has_unplayed(key) and after.route.has_played(key) {
      now.version > was.version
        and after.latest_change(id) is some(:show(wanted))
        and wanted.show == key
    } else if before.route.has_played(key) and after.route.has_unplayed(key) {
      now.taken_by(key) is none
    } else {
      true
    }
  })
}

// Correcting a marked show's date doesn't put it off.
pub fn is_new_or_put_off(before: Route, after: Route, key: ShowKey) -> Bool {
  if before.has_played(key) { return false }
  was = before.stops.first_where(stop => stop.id == key.stop_id) else return false
  now = after.stops.first_where(stop => stop.id == key.stop_id) else return false
  show = now.details.shows.first_where(it => it.id == key.show_id) else return false
  not was.details.shows.any(it => {
    it.id == show.id and (it.date, it.starts) >= (show.date, show.starts)
  })
}

fn follows_history(before: State, after: State, id: Str, stock: Stock) -> Bool {
  earlier = before.stock_of(id)
  if stock == earlier { return true }

  // With no new line, a count can only stop allowing for the shows that are new or put off.
  if stock.version == earlier.version {
    counted_after =
      earlier.counted_after.filter(key => not is_new_or_put_off(before.route, after.route, key))
    return stock == Stock { ..earlier, counted_after }
  }

  entry = after.history.get((id, stock.version)) else return false
  not before.history.has((id, stock.version))
    and stock == earlier.after(entry.change, entry.at)
    and (entry.was, entry.now) == (earlier.aboard, stock.aboard)
}
