// What the server saves. The tables are private to this module, so other code reaches them through
// access.stet, and every change has to pass the rules in rules.stet.
part access
part rules

import calls
import server/backend { User }
import server/members
import server/saved_state { Tx }
import server/store
import ./roles
import ./roles { Role }
import ./route { Route, ShowKey, Stop }
import ./stock { Change, Entry, Stock }
import ./supply { Supply, SupplyDetails }

pub type UserName = Text
  where not it.is_blank() and it.char_count() <= 100, "Enter a name of up to 100 characters."

pub type State {
  names: store.Table<Text, UserName> = store.Table(),   // by user id
  supplies: store.Table<Text, Supply> = store.Table(),  // by id

  // by supply id and version
  history: store.Table<(Text, Int), Entry, store.InMemory, HistoryIndexes> = store.Table(),
  route: Route = Route(),
  visited: store.Table<Int, Stop> = store.Table(),  // the stops behind, numbered from 0
}

pub State is store.Tables

// Any number of shows and purchases can come after a supply's latest count.
data HistoryIndexes { counts: store.Index<Text> }  // by supply id

HistoryIndexes is store.Indexes<(Text, Int), Entry> {
  fn add_keys(edit self, key: (Text, Int), entry: Entry) {
    if entry.change is :count(_) { @counts.add(key.0) }
  }
}

pub const database = saved_state.Database<State>.new()

// Users sign in with an email address that they've shown is theirs. Their session is in a cookie.
pub const store_options: saved_state.Options = saved_state.Options {
  members: members.Options {
    token_transport: :cookie,
    names: :confirmed_emails,
    top_role: Role.manager.rank(),  // so that a manager who leaves can be removed by another
  },
}

pub State is saved_state.Stored {
  keeps_members = true
  keeps_jobs = true
  staff_role = Role.manager.rank()

  // This runs after every change, whichever mutation made it. If a rule is broken, nothing is
  // saved.
  fn rules(before: State, after: State, edit tx: Tx) {
    // A new table won't compile until it's listed here, as a reminder to give it rules.
    State { names: _, supplies: _, history: _, route: _, visited: _ } = after

    check_who_may_act(before, after, edit tx)
    check_history(before, after, edit tx)
    check_counts_and_purchases(before, after, edit tx)
    check_marking(before, after, edit tx)
    check_allowances_end(before, after, edit tx)

    // Stet only passes those functions' `proved require` lines on to each mutation if this one has
    // such a line too (stet doc SPEC.18.2).
    proved require true
  }
}

// A supply that isn't on the list yet has nothing aboard.
fn State.stock_of(self, id: Str) -> Stock { @supplies.get(id)?.stock else Stock {} }

fn State.latest_change(self, id: Str) -> Change? {
  @history.get((id, @stock_of(id).version))?.change
}
