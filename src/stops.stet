// The route, which everyone reads and a manager keeps.
import calls { Edit, Seen }
import server/backend { Tx, User }
import ./route { Route, Show, ShowKey, Stop, StopDetails }
import ./state { State }

pub data ListedStop { key id: Text, details: StopDetails, supply_names: List<Text> }

export query list(user: User, db: State) -> List<ListedStop> { listed(user, db) }

fn listed(user: User, db: State) -> List<ListedStop> {
  supplies = db.all_supplies(user)
  db.current_route(user).stops.map(stop => ListedStop {
    id: stop.id,
    details: stop.details,
    supply_names: stop.details.sells.filter_map(id => supplies.get(id)?.details.name),
  })
}

export query to_edit(user: User, db: State, id: Text) -> StopDetails {
  db.route_to_edit(user).stop(id).details
}

// A new stop's first show is suggested from this.
export query last_show(user: User, db: State) -> Show? {
  db.route_to_edit(user).stops.flat_map(stop => stop.details.shows).last()
}

export mutation add(user: User, edit db: State, edit tx: Tx, details: StopDetails) -> Text {
  var route = db.route_to_edit(user)
  id = tx.new_id()
  route.add(id, with_known_supplies(user, db, details))
  db.set_route(tx, route)
  id
}

export mutation update(
  user: User,
  edit db: State,
  edit tx: Tx,
  id: Text,
  change: Edit<StopDetails>,
) -> StopDetails {
  // The stop has just the shows that were sent, ids and all, whatever has been counted. Another
  // manager's form matches its shows to these by their ids.
  claim if succeeds and change.over((old db).current_route(user).stop(id).details) returns sent {
    is_permutation(db.current_route(user).stop(id).details.shows, sent.shows)
  }

  // No count allows for a show that's new or put off, and no other allowance changes.
  claim if succeeds {
    spec (was, now) = ((old db).current_route(user).stop(id), db.current_route(user).stop(id))
    every supply_id: Text {
      every key: ShowKey {
        db.allows_for(supply_id, key)
          == ((old db).allows_for(supply_id, key)
            and not spec_says_new_or_put_off(key, was, now.details.shows))
      }
    }
  }

  var route = db.route_to_edit(user)
  stop = route.stop(id)
  route.update(id, with_known_supplies(user, db, change.over(stop.details)))
  details = route.stop(id).details
  proof rule_agrees_with_spec(db.current_route(user), route, route.position(id))
  db.set_route(tx, route)
  db.stop_allowing_for(tx, new_or_put_off(stop, details.shows))
  details
}

export mutation remove(user: User, edit db: State, edit tx: Tx, id: Text, seen: Seen<StopDetails>) {
  var route = db.route_to_edit(user)
  seen.check_unchanged(route.stop(id).details)
  route.remove(id)
  db.set_route(tx, route)
}

export mutation move(user: User, edit db: State, edit tx: Tx, id: Text, before_id: Text?) {
  var route = db.route_to_edit(user)
  route.move(id, before_id)
  db.set_route(tx, route)
}

export mutation set_sold(
  user: User,
  edit db: State,
  edit tx: Tx,
  id: Text,
  supply_id: Text,
  is_sold: Bool,
) {
  var route = db.route_to_edit(user)
  var details = route.stop(id).details
  details.sells.retain(other => other != supply_id)
  if is_sold { details.sells.push(supply_id) }
  route.update(id, with_known_supplies(user, db, details))
  db.set_route(tx, route)
}

// Makes way for a new tour. The supplies and their histories stay.
export mutation clear(user: User, edit db: State, edit tx: Tx, seen: Seen<List<ListedStop>>) {
  _ = db.route_to_edit(user)
  seen.check_unchanged(listed(user, db))
  db.clear_route(tx)
}

// Drops any supply that has been removed, as while a form was open, and puts the rest in the list's
// order.
pub fn with_known_supplies(user: User, db: State, details: StopDetails) -> StopDetails {
  StopDetails { ..details, sells: db.all_supplies(user).keys().filter(id => details.sells.has(id)) }
}

// ## Shows that are new or put off
// A count allows for a show by its id. It has to stop if that show is put off to a later date or
// time, or if a new one has that id. A marked show has been played, so a new date only corrects it.
//
// These shows are found in three ways, which share no helper, so that one slip can't change them
// all:
// - The code is `new_or_put_off`, which `update` acts on.
// - The saved rule is `rule_says_new_or_put_off` in rules.stet, which checks each save.
// - The spec is `spec_says_new_or_put_off`, which never runs. The other two are proved to match it.

// The code.
fn new_or_put_off(stop: Stop, edited: [Show]) -> List<ShowKey> {
  claim every key: ShowKey {
    result.has(key) == spec_says_new_or_put_off(key, stop, edited)
  }

  edited
    .filter(
      show => not stop.played.has(show.id) and not stop.details.shows.any(was => {
        was.id == show.id and (show.date, show.starts) <= (was.date, was.starts)
      })
    )
    .map(show => ShowKey { stop_id: stop.id, show_id: show.id })
}

// The saved rule finds the same shows as the spec, though it compares two whole routes.
proof fn rule_agrees_with_spec(before: Route, after: Route, at: Size) {
  require at < before.stops.size == after.stops.size
  require after.stops[at].id == before.stops[at].id
  require every other, stop in before.stops { other == at or after.stops[other] == stop }
  claim every key: ShowKey {
    state.rule_says_new_or_put_off(before, after, key)
      == spec_says_new_or_put_off(key, before.stops[at], after.stops[at].details.shows)
  }
}

// The spec.
spec fn spec_says_new_or_put_off(key: ShowKey, stop: Stop, edited: [Show]) -> Bool {
  key.stop_id == stop.id
    and any show in edited { show.id == key.show_id and is_new_or_put_off(stop, show) }
}

spec fn is_new_or_put_off(stop: Stop, edited: Show) -> Bool {
  not stop.played.has(edited.id) and every was in stop.details.shows {
    was.id != edited.id
      or was.date < edited.date
      or (was.date == edited.date and was.starts < edited.starts)
  }
}
