// Who may see and do what. Reading takes a User, which only someone who was invited and is signed
// in can be. Each change tests the caller itself, so no mutation can forget to.
part of state

// ## People

pub fn State.name_of(self, _user: User, id: Str) -> Text { @names.get(id) else "Someone" }

// `State.rules` says whose name the caller may change.
pub fn State.set_name(edit self, id: Str, name: UserName) { @names.put(id, name) }
pub fn State.remove_name(edit self, id: Str) { @names.remove(id) }

// ## Supplies

// By id, in the order that they were added.
pub fn State.all_supplies(self, _user: User) -> Map<Text, Supply> { @supplies.all().to_map() }

pub fn State.supply(self, _user: User, id: Str) -> Supply {
  @supplies.get(id) else fail calls.not_found("That supply is no longer on the list.")
}

pub fn check_may_edit_supplies(rank: Int) {
  if not roles.is_manager(rank) {
    fail calls.forbidden("Only a tour manager can change the list of supplies.")
  }
}

pub fn State.put_supply(edit self, tx: Tx, id: Str, supply: Supply) {
  check_may_edit_supplies(tx.role)
  @supplies.put(id, supply)
}

pub fn State.remove_supply(edit self, tx: Tx, id: Str) {
  check_may_edit_supplies(tx.role)
  @supplies.remove(id)
  @route.forget_supply(id)
}

// ## The route

pub fn State.current_route(self, _user: User) -> Route { @route }

fn check_may_edit_route(rank: Int) {
  if not roles.is_manager(rank) {
    fail calls.forbidden("Only a tour manager can change the route.")
  }
}

pub fn State.route_to_edit(self, user: User) -> Route {
  check_may_edit_route(user.role)
  @route
}

pub fn State.set_route(edit self, tx: Tx, route: Route) {
  check_may_edit_route(tx.role)
  @route = route
}
