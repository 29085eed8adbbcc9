// Applies plan.stet's arithmetic to the route, and puts names to its answers.
import ./plan { Leg, ShowPosition }
import ./route { Route, Show, ShowKey, Stop }
import ./supply { Supply }

pub data TownShow { town: Text, show: Show }

// `short` means that it runs out before the next source, and can't be bought at this stop.
pub type Verdict = buy | short | enough

// How one supply stands at one stop, if the lists for the earlier stops are followed.
pub data Outlook {
  verdict: Verdict,
  is_sold: Bool,
  aboard: Int,  // on arrival, or right now at the first stop
  to_buy: Int,
  shows: Int,    // from here until the next source
  needed: Int,   // by those shows
  missing: Int,  // at this stop's own shows
  next_source: Text?,
  runs_out: TownShow?,  // if nothing is bought from here on
}

// Has an item for each stop.
pub fn outlooks(route: Route, id: Str, supply: Supply) -> List<Outlook> {
  (legs, per_show) = (legs_of(route, id, supply), supply.details.per_show)
  var found = List<Outlook>()
  for at, visit in plan.visits(legs, per_show, supply.stock.aboard) {
    shows = plan.shows_to_cover(legs, at)
    needed = Int(shows) * per_show
    found.push(Outlook {
      verdict: verdict_for(is_sold: legs[at].sells, has_enough: visit.aboard >= needed),
      is_sold: legs[at].sells,
      aboard: visit.aboard,
      to_buy: visit.to_buy,
      shows,
      needed,
      missing: max(0, Int(legs[at].shows) * per_show - visit.aboard - visit.to_buy),
      next_source: route.stops.get(plan.first_source(legs, at + 1))?.details.town,
      runs_out: plan.run_out(legs, at, per_show, visit.aboard)
        .map(position => named(route, supply, position)),
    })
  }

  found
}

// The first show that what's aboard now isn't enough for.
pub fn runs_out(route: Route, id: Str, supply: Supply) -> TownShow? {
  position =
    try plan.run_out(legs_of(route, id, supply), 0, supply.details.per_show, supply.stock.aboard)
  named(route, supply, position)
}

table verdict_for(is_sold: Bool, has_enough: Bool) -> Verdict {
  _     | true  => :enough
  true  | false => :buy
  false | false => :short
}

// A show that a count has already allowed for needs nothing more, though it isn't marked as played.
fn shows_to_supply(stop: Stop, supply: Supply) -> List<Show> {
  stop.unplayed().filter(show => not supply.stock.counted_after.has(ShowKey {
    stop_id: stop.id,
    show_id: show.id,
  }))
}

fn legs_of(route: Route, id: Str, supply: Supply) -> List<Leg> {
  route.stops.map(stop => Leg {
    shows: shows_to_supply(stop, supply).size,
    sells: stop.details.sells.has(id),
  })
}

fn named(route: Route, supply: Supply, position: ShowPosition) -> TownShow {
  stop = route.stops[position.stop]
  TownShow { town: stop.details.town, show: shows_to_supply(stop, supply)[position.show] }
}
