// What the server saves, and the rules that every change has to follow. The tables are private to
// this module, so other code reaches them through access.stet.
part access

import calls
import server/backend { User }
import server/members
import server/saved_state { Tx }
import server/store
import ./roles
import ./roles { Role }
import ./route { Route }
import ./supply { Supply }

pub type UserName = Text
  where not it.is_blank() and it.char_count() <= 100, "Enter a name of up to 100 characters."

pub type State {
  names: store.Table<Text, UserName> = store.Table(),   // by user id
  supplies: store.Table<Text, Supply> = store.Table(),  // by id
  route: Route = Route {},
}

pub State is store.Tables

pub const database = saved_state.Database<State>.new()

// Users sign in with an email address that they've shown is theirs. Their session is in a cookie.
pub const store_options: saved_state.Options = saved_state.Options {
  members: members.Options {
    token_transport: :cookie,
    names: :confirmed_emails,
    top_role: Role.manager.rank(),  // so that a manager who leaves can be removed by another
  },
}

pub State is saved_state.Stored {
  keeps_members = true
  keeps_jobs = true
  staff_role = Role.manager.rank()

  // This runs after every change, whichever mutation made it. If a rule is broken, nothing is
  // saved.
  fn rules(before: State, after: State, edit tx: Tx) {
    State { names, supplies, route } = after
    is_manager = roles.is_manager(tx.role)

    only_own_name = names.all_changes(before.names, (id, _, _) => id == tx.user_id)
    tx.guard_rule("only a manager sets someone else's name", is_manager or only_own_name)

    same_supplies = supplies.all_changes(before.supplies, (_, was, now) => was == now)
    kept_supplies = tx.keeps_rule("only a manager changes a supply", is_manager or same_supplies)
    proved require kept_supplies

    kept_route =
      tx.keeps_rule("only a manager changes the route", is_manager or route == before.route)
    proved require kept_route
  }
}
