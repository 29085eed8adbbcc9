// The shopping list for each stop.
import server/backend { User }
import ./forecast { Outlook }
import ./roles
import ./route { Route, StopDetails }
import ./state { State }
import ./supplies { ListedSupply }
import ./supply { Supply }

pub data Line { supply: ListedSupply, outlook: Outlook }

// A stop in the strip that leads to the other lists. It counts supplies, and `short` has those
// that a show at this stop goes without.
pub data Waypoint { key id: Text, town: Text, to_buy: Int = 0, short: Int = 0 }

pub data ShoppingList {
  stop_id: Text,
  details: StopDetails,
  played: List<Int>,
  is_here: Bool,
  may_edit: Bool,
  lines: List<Line>,
  waypoints: List<Waypoint>,
}

// The list for where the troupe is, or none if there are no stops ahead.
export query here(user: User, db: State) -> ShoppingList? {
  route = db.current_route(user)
  stop = try route.stops.first()
  at_stop(user, db, stop.id)
}

// This is none if the stop isn't ahead. A refusal would close the screen, with any count that's
// open.
export query at_stop(user: User, db: State, id: Text) -> ShoppingList? {
  spec tour = db.current_route(user)
  claim succeeds and (result is not none) == any stop in tour.stops { stop.id == id }

  // Every supply has one line, with the outlook for this stop and no other.
  claim if succeeds and result is some(list) {
    spec (at, stocked) = (tour.position(id), db.all_supplies(user))
    list.details == tour.stops[at].details
      and is_permutation(list.lines.map(line => line.supply.id), stocked.keys())
      and every line in list.lines { is_line_for(line, tour, at, stocked) }
  }

  (route, all_supplies) = (db.current_route(user), db.all_supplies(user))
  position = try route.stops.find_where(stop => stop.id == id)
  var lines = List<Line>()
  var waypoints = route.stops.map(stop => Waypoint { id: stop.id, town: stop.details.town })
  ids = all_supplies.keys()
  for done, supply_id in ids {
    invariant lines.map(line => line.supply.id) == ids[..done]
    invariant every line in lines { is_line_for(line, route, position, all_supplies) }

    saved = all_supplies[supply_id]
    outlooks = forecast.outlooks(route, supply_id, saved)
    lines.push(Line {
      supply: supplies.listed(user, db, route, supply_id, saved),
      outlook: outlooks[position],
    })

    for at, outlook in outlooks {
      if outlook.verdict is :buy { waypoints[at].to_buy += 1 }
      if outlook.missing > 0 { waypoints[at].short += 1 }
    }
  }

  // Each person's own supplies come first.
  lines.sort_by(line => not line.supply.is_mine)
  ShoppingList {
    stop_id: id,
    details: route.stops[position].details,
    played: route.stops[position].played,
    is_here: position == 0,
    may_edit: roles.is_manager(user.role),
    lines,
    waypoints,
  }
}

spec fn is_line_for(line: Line, route: Route, at: Size, stocked: Map<Text, Supply>) -> Bool {
  stocked.get(line.supply.id) is some(saved)
    and if forecast.outlooks(route, line.supply.id, saved) returns outlooks {
      line.outlook == outlooks[at]
    }
}
