// The route, which everyone reads and a manager keeps.
import calls { Edit, Seen }
import server/backend { Tx, User }
import ./route { Show, ShowKey, Stop, StopDetails }
import ./state { State }

pub data ListedStop { key id: Text, details: StopDetails, supply_names: List<Text> }

export query list(user: User, db: State) -> List<ListedStop> { listed(user, db) }

fn listed(user: User, db: State) -> List<ListedStop> {
  supplies = db.all_supplies(user)
  db.current_route(user).stops.map(stop => ListedStop {
    id: stop.id,
    details: stop.details,
    supply_names: stop.details.sells.filter_map(id => supplies.get(id)?.details.name),
  })
}

export query to_edit(user: User, db: State, id: Text) -> StopDetails {
  db.route_to_edit(user).stop(id).details
}

// A new stop's first show is suggested from this.
export query last_show(user: User, db: State) -> Show? {
  db.route_to_edit(user).stops.flat_map(stop => stop.details.shows).last()
}

export mutation add(user: User, edit db: State, edit tx: Tx, details: StopDetails) -> Text {
  var route = db.route_to_edit(user)
  id = tx.new_id()
  route.add(id, with_known_supplies(user, db, details))
  db.set_route(tx, route)
  id
}

export mutation update(
  user: User,
  edit db: State,
  edit tx: Tx,
  id: Text,
  change: Edit<StopDetails>,
) -> StopDetails {
  // The stop has just the shows that were sent, ids and all, whatever has been counted. Another
  // manager's form matches its shows to these by their ids.
  claim if succeeds and change.over((old db).current_route(user).stop(id).details) returns sent {
    is_permutation(db.current_route(user).stop(id).details.shows, sent.shows)
  }

  var route = db.route_to_edit(user)
  stop = route.stop(id)
  details = with_uncounted_ids(user, db, stop, change.over(stop.details))
  route.update(id, with_known_supplies(user, db, details))
  db.set_route(tx, route)
  route.stop(id).details
}

export mutation remove(user: User, edit db: State, edit tx: Tx, id: Text, seen: Seen<StopDetails>) {
  var route = db.route_to_edit(user)
  seen.check_unchanged(route.stop(id).details)
  route.remove(id)
  db.set_route(tx, route)
}

export mutation move(user: User, edit db: State, edit tx: Tx, id: Text, before_id: Text?) {
  var route = db.route_to_edit(user)
  route.move(id, before_id)
  db.set_route(tx, route)
}

export mutation set_sold(
  user: User,
  edit db: State,
  edit tx: Tx,
  id: Text,
  supply_id: Text,
  is_sold: Bool,
) {
  var route = db.route_to_edit(user)
  var details = route.stop(id).details
  details.sells.retain(other => other != supply_id)
  if is_sold { details.sells.push(supply_id) }
  route.update(id, with_known_supplies(user, db, details))
  db.set_route(tx, route)
}

// Makes way for a new tour. The supplies and their histories stay.
export mutation clear(user: User, edit db: State, edit tx: Tx, seen: Seen<List<ListedStop>>) {
  _ = db.route_to_edit(user)
  seen.check_unchanged(listed(user, db))
  db.clear_route(tx)
}

// Drops any supply that has been removed, as while a form was open, and puts the rest in the list's
// order.
pub fn with_known_supplies(user: User, db: State, details: StopDetails) -> StopDetails {
  StopDetails { ..details, sells: db.all_supplies(user).keys().filter(id => details.sells.has(id)) }
}

// A count that came after a show allows for it by its id. A show that's then put off to a later
// date or time, or a new one with that id, is still to be supplied, so it gets an id that no count
// has named. A marked show has been played, so a new date only corrects it.
fn with_uncounted_ids(user: User, db: State, stop: Stop, take details: StopDetails) -> StopDetails {
  // No count covers a show that's new or put off, and every other keeps the counts that it had.
  claim result.shows.size == (old details).shows.size
  claim every i, show in (old details).shows {
    if is_still_to_supply(stop, show) {
      spec key = ShowKey { stop_id: stop.id, show_id: result.shows[i].id }
      every saved in db.all_supplies(user).values() { not saved.stock.counted_after.has(key) }
    } else {
      result.shows[i] == show
    }
  }

  counted = db.all_supplies(user)
    .values()
    .flat_map(saved => saved.stock.counted_after)
    .filter(key => key.stop_id == stop.id)
    .map(key => key.show_id)

  var in_use = Set.of(counted + (stop.details.shows + details.shows).map(show => show.id))
  var shows = List<Show>()
  for at, show in details.shows {
    invariant shows.size == at
    invariant every id in counted { in_use.has(id) }
    invariant every i in 0..at {
      if is_still_to_supply(stop, details.shows[i]) {
        not counted.has(shows[i].id)
      } else {
        shows[i] == details.shows[i]
      }
    }

    is_as_counted = stop.details.shows.any(was => {
      was.id == show.id and (show.date, show.starts) <= (was.date, was.starts)
    })

    if is_as_counted or stop.played.has(show.id) or not counted.has(show.id) {
      shows.push(show)
      continue
    }

    var id = 0
    while in_use.has(id) { id += 1 }
    in_use.add(id)
    shows.push(Show { ..show, id })
  }

  StopDetails { ..details, shows }
}

spec fn is_still_to_supply(stop: Stop, edited: Show) -> Bool {
  not stop.played.has(edited.id) and every was in stop.details.shows {
    was.id != edited.id
      or was.date < edited.date
      or (was.date == edited.date and was.starts < edited.starts)
  }
}
