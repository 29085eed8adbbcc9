// How far the troupe has got. Only a manager moves this on, and dates never do, since shows get
// postponed and roads get closed.
import calls
import server/backend { Tx, User }
import ./roles
import ./route { Show, ShowKey }
import ./state { State }
import ./stock { ShowUse }
import ./stops

const stops_behind_shown = 100

pub data PastStop { key id: Text, town: Text, shows: List<Show> }

// The latest comes first.
export query behind(user: User, db: State) -> List<PastStop> {
  db.stops_behind(user, stops_behind_shown)
    .map(stop => PastStop { id: stop.id, town: stop.details.town, shows: stop.details.shows })
}

// Takes one show's worth of every supply off what's aboard.
export mutation mark_played(user: User, edit db: State, edit tx: Tx, show: ShowKey) {
  claim succeeds == (are_manager(user, tx) and (old db).current_route(user).has_unplayed(show))
  claim if succeeds { db.current_route(user).has_played(show) }

  var route = db.route_to_edit(user)
  title = route.mark_played(show).title
  db.set_route(tx, route)
  db.record_for_each(tx, supply => some(:show(ShowUse {
    show,
    title,
    amount: supply.details.per_show,
  })))
}

// Puts back what the show took of each supply that hasn't been counted since. The show is then
// due again, even for a supply whose count had allowed for it.
export mutation mark_unplayed(user: User, edit db: State, edit tx: Tx, show: ShowKey) {
  claim succeeds == (are_manager(user, tx) and (old db).current_route(user).has_played(show))
  claim if succeeds { db.current_route(user).has_unplayed(show) }

  var route = db.route_to_edit(user)
  route.mark_unplayed(show)
  db.set_route(tx, route)
  db.record_for_each(tx, supply => some(:show_undone(try supply.stock.taken_by(show))))
}

// The ids are the ones that the manager was shown, so two presses can't skip a town.
export mutation drive_on(user: User, edit db: State, edit tx: Tx, from_id: Text, to_id: Text?) {
  var route = db.route_to_edit(user)
  left = route.leave(from_id)
  if route.stops.first()?.id != to_id {
    fail calls.invalid("The next stop has changed. Check the route, and try again.")
  }

  db.add_visited(tx, left)
  db.set_route(tx, route)
}

export mutation go_back(user: User, edit db: State, edit tx: Tx, to_id: Text) {
  var route = db.route_to_edit(user)
  previous = db.take_last_visited(tx)
  if previous.id != to_id {
    fail calls.invalid("That's no longer the last stop that the troupe left.")
  }

  route.return_to(previous)
  route.update(to_id, stops.with_known_supplies(user, db, previous.details))

  db.set_route(tx, route)
}

// A proof doesn't know that these are the same person.
spec fn are_manager(user: User, tx: Tx) -> Bool {
  roles.is_manager(user.role) and roles.is_manager(tx.role)
}
