// What the server saves, and the rules that every change has to follow. The tables are private to
// this module, so other code reaches them through access.stet.
part access

import calls
import server/backend { User }
import server/members
import server/saved_state { Tx }
import server/store
import ./roles
import ./roles { Role }
import ./route { Route, Stop }
import ./stock { Change, Entry, Stock }
import ./supply { Supply, SupplyDetails }

pub type UserName = Text
  where not it.is_blank() and it.char_count() <= 100, "Enter a name of up to 100 characters."

pub type State {
  names: store.Table<Text, UserName> = store.Table(),        // by user id
  supplies: store.Table<Text, Supply> = store.Table(),       // by id
  history: store.Table<(Text, Int), Entry> = store.Table(),  // by supply id and version
  route: Route = Route(),
  visited: store.Table<Int, Stop> = store.Table(),  // the stops behind, numbered from 0
}

pub State is store.Tables

pub const database = saved_state.Database<State>.new()

// Users sign in with an email address that they've shown is theirs. Their session is in a cookie.
pub const store_options: saved_state.Options = saved_state.Options {
  members: members.Options {
    token_transport: :cookie,
    names: :confirmed_emails,
    top_role: Role.manager.rank(),  // so that a manager who leaves can be removed by another
  },
}

pub State is saved_state.Stored {
  keeps_members = true
  keeps_jobs = true
  staff_role = Role.manager.rank()

  // This runs after every change, whichever mutation made it. If a rule is broken, nothing is
  // saved.
  fn rules(before: State, after: State, edit tx: Tx) {
    State { names, supplies, history, route, visited } = after
    is_manager = roles.is_manager(tx.role)

    only_own_name = names.all_changes(before.names, (id, _, _) => id == tx.user_id)
    tx.guard_rule("only a manager sets someone else's name", is_manager or only_own_name)

    same_supplies =
      supplies.all_changes(before.supplies, (_, was, now) => was?.details == now?.details)
    kept_supplies = tx.keeps_rule("only a manager changes a supply", is_manager or same_supplies)
    proved require kept_supplies

    same_route = route == before.route and visited.all_changes(before.visited, (_, _, _) => false)
    kept_route = tx.keeps_rule("only a manager changes the route", is_manager or same_route)
    proved require kept_route

    is_recorded = supplies.all_changes(before.supplies, (id, _, now) => {
      now is not some(supply) or follows_history(before, after, id, supply.stock)
    })

    kept_recorded =
      tx.keeps_rule("what's aboard changes only as a new line of its history says", is_recorded)
    proved require kept_recorded

    is_fixed = history.all_changes(before.history, (key, was, now) => {
      was is none or (now is none and not supplies.has(key.0))
    })

    kept_fixed = tx.keeps_rule("a supply's history is never rewritten", is_fixed)
    proved require kept_fixed

    by_keeper = history.all_changes(before.history, (key, _, now) => {
      entry = now else return true
      is_keeper = before.supplies.get(key.0)?.details.keeper_ids.has(tx.user_id) == true
      entry.by_id == tx.user_id
        and (is_manager or (is_keeper and not entry.change.is_about_a_show()))
    })

    kept_keepers =
      tx.keeps_rule("crew record only their own supplies, in their own name", by_keeper)
    proved require kept_keepers

    // With the next rule, this means that no purchase can come between a count and its screen.
    is_numbered = history.all_changes(before.history, (key, _, now) => {
      now is none or before.stock_of(key.0).version < key.1 == after.stock_of(key.0).version
    })

    kept_numbered = tx.keeps_rule("every new line of history raises the version", is_numbered)
    proved require kept_numbered

    is_fresh = history.all_changes(before.history, (key, _, now) => {
      now?.change is not some(:count(count)) or count.seen_version == before.stock_of(key.0).version
    })

    kept_fresh =
      tx.keeps_rule("a count is refused if anything was recorded after its screen opened", is_fresh)
    proved require kept_fresh
  }
}

// A supply that isn't on the list yet has nothing aboard.
fn State.stock_of(self, id: Str) -> Stock { @supplies.get(id)?.stock else Stock {} }

fn follows_history(before: State, after: State, id: Str, stock: Stock) -> Bool {
  earlier = before.stock_of(id)
  if (stock.aboard, stock.version) == (earlier.aboard, earlier.version) { return true }
  entry = after.history.get((id, stock.version)) else return false
  not before.history.has((id, stock.version))
    and stock.aboard == earlier.aboard_after(entry.change)
    and (entry.was, entry.now) == (earlier.aboard, stock.aboard)
}
