// The route, which everyone reads and a manager keeps.
import calls { Edit, Seen }
import server/backend { Tx, User }
import ./route { Show, StopDetails }
import ./state { State }

pub data ListedStop { key id: Text, details: StopDetails, supply_names: List<Text> }

export query list(user: User, db: State) -> List<ListedStop> { listed(user, db) }

fn listed(user: User, db: State) -> List<ListedStop> {
  supplies = db.all_supplies(user)
  db.current_route(user).stops.map(stop => ListedStop {
    id: stop.id,
    details: stop.details,
    supply_names: stop.details.sells.filter_map(id => supplies.get(id)?.details.name),
  })
}

export query to_edit(user: User, db: State, id: Text) -> StopDetails {
  db.route_to_edit(user).stop(id).details
}

// A new stop's first show is suggested from this.
export query last_show(user: User, db: State) -> Show? {
  db.route_to_edit(user).stops.flat_map(stop => stop.details.shows).last()
}

export mutation add(user: User, edit db: State, edit tx: Tx, details: StopDetails) -> Text {
  var route = db.route_to_edit(user)
  id = tx.new_id()
  route.add(id, with_known_supplies(user, db, details))
  db.set_route(tx, route)
  id
}

export mutation update(
  user: User,
  edit db: State,
  edit tx: Tx,
  id: Text,
  change: Edit<StopDetails>,
) -> StopDetails {
  var route = db.route_to_edit(user)
  details = change.over(route.stop(id).details)
  route.update(id, with_known_supplies(user, db, details))
  db.set_route(tx, route)
  route.stop(id).details
}

export mutation remove(user: User, edit db: State, edit tx: Tx, id: Text, seen: Seen<StopDetails>) {
  var route = db.route_to_edit(user)
  seen.check_unchanged(route.stop(id).details)
  route.remove(id)
  db.set_route(tx, route)
}

export mutation move(user: User, edit db: State, edit tx: Tx, id: Text, before_id: Text?) {
  var route = db.route_to_edit(user)
  route.move(id, before_id)
  db.set_route(tx, route)
}

export mutation set_sold(
  user: User,
  edit db: State,
  edit tx: Tx,
  id: Text,
  supply_id: Text,
  is_sold: Bool,
) {
  var route = db.route_to_edit(user)
  var details = route.stop(id).details
  details.sells.retain(other => other != supply_id)
  if is_sold { details.sells.push(supply_id) }
  route.update(id, with_known_supplies(user, db, details))
  db.set_route(tx, route)
}

// Makes way for a new tour. The supplies and their histories stay.
export mutation clear(user: User, edit db: State, edit tx: Tx, seen: Seen<List<ListedStop>>) {
  _ = db.route_to_edit(user)
  seen.check_unchanged(listed(user, db))
  db.clear_route(tx)
}

// Drops any supply that has been removed, as while a form was open, and puts the rest in the list's
// order.
pub fn with_known_supplies(user: User, db: State, details: StopDetails) -> StopDetails {
  StopDetails { ..details, sells: db.all_supplies(user).keys().filter(id => details.sells.has(id)) }
}
