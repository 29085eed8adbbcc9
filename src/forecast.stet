// Applies plan.stet's arithmetic to the route, and puts names to its answers.
import ./plan { Leg, Visit }
import ./route { Route, Show, ShowKey, Stop }
import ./supply { Supply }

pub data TownShow { town: Text, show: Show }

// `short` means that it runs out before the next source, and `dips` that it only dips into the
// reserve. Both mean that it can't be bought at this stop.
pub type Verdict = buy | short | dips | enough

// How one supply stands at one stop, if the lists for the earlier stops are followed.
pub data Outlook {
  verdict: Verdict,
  is_sold: Bool,
  aboard: Int,  // on arrival, or right now at the first stop
  to_buy: Int,
  packs: Int,    // that hold `to_buy`
  shows: Int,    // from here until the next source
  needed: Int,   // by those shows
  missing: Int,  // at this stop's own shows
  under: Int,    // the reserve after those, unless one goes without
  next_source: Text?,
  runs_out: TownShow?,  // if nothing is bought from here on
  dips_at: TownShow?,   // if nothing is bought here, and it does last until the next source
}

// Has an item for each stop.
pub fn outlooks(route: Route, id: Str, supply: Supply) -> List<Outlook> {
  claim result.size == route.stops.size
  claim every at, outlook in result { is_right(outlook, route.stops, at, id, supply) }

  // What's left after a stop's shows is carried to the next, and a shortfall isn't.
  claim result.is_empty() or result[0].aboard == supply.stock.aboard
  claim every at in 1..result.size {
    result[at].aboard == max(0, left_after(result[at - 1], route.stops[at - 1], supply))
  }

  // No show goes without once the troupe has reached a town that sells the supply.
  claim every at, outlook in result {
    outlook.missing == 0 or every earlier in 0..=at { not result[earlier].is_sold }
  }

  // Nor does any leave less than the reserve. A stop's last show is the one that leaves the least.
  claim every at, outlook in result {
    due_at(route.stops[at], supply).is_empty()
      or left_after(outlook, route.stops[at], supply) >= supply.details.reserve
      or every earlier in 0..=at { not result[earlier].is_sold }
  }

  legs = legs_of(route, id, supply)
  visits = plan.visits(legs, supply.details, supply.stock.aboard)
  List.filled_by(visits.size, at => outlook_at(route, id, supply, legs, at, visits[at]))
}

fn outlook_at(
  route: Route,
  id: Str,
  supply: Supply,
  legs: [Leg],
  at: Size,
  visit: Visit,
) -> Outlook {
  proved require are_legs_of(legs, route.stops, id, supply) and at < legs.size
  proved require plan.buys_just_enough(visit, legs, at, supply.details)
  claim result.aboard == visit.aboard and result.to_buy == visit.to_buy
  claim is_right(result, route.stops, at, id, supply)

  // A shortage is never a surprise: the list says that it's coming, and names a show.
  claim if result.missing > 0 { result.verdict is :short }
  claim if result.under > 0 { result.verdict is :short | :dips }
  claim result.verdict is :enough or result.runs_out is not none or result.dips_at is not none

  (per_show, shows) = (supply.details.per_show, plan.shows_to_cover(legs, at))
  (needed, source) = (Int(shows) * per_show, plan.first_source(legs, at + 1))
  prove source == next_source(route.stops, id, at)
  proof shows_add_up(legs, route.stops, id, supply, at, source)
  reserve = supply.details.reserve
  dips = shows > 0 and needed <= visit.aboard < needed + reserve
  left = Int(visit.aboard) + visit.to_buy - Int(legs[at].shows) * per_show

  // The first show to leave less than the reserve is the first that the rest isn't enough for.
  above_reserve = max(0, visit.aboard - reserve)
  Outlook {
    verdict: verdict_for(is_sold: legs[at].sells, has_enough: visit.aboard >= needed, dips: dips),
    is_sold: legs[at].sells,
    aboard: visit.aboard,
    to_buy: visit.to_buy,
    packs: visit.packs,
    shows,
    needed,
    missing: max(0, -left),
    under: if legs[at].shows > 0 and 0 <= left < reserve { reserve - left } else { 0 },
    next_source: route.stops.get(source)?.details.town,
    runs_out: first_short(route, id, supply, legs, at, visit.aboard),
    dips_at: if dips { first_short(route, id, supply, legs, at, above_reserve) } else { none },
  }
}

// The first show that what's aboard now isn't enough for.
pub fn runs_out(route: Route, id: Str, supply: Supply) -> TownShow? {
  claim is_first_short(result, route.stops, 0, supply, supply.stock.aboard)

  first_short(route, id, supply, legs_of(route, id, supply), 0, supply.stock.aboard)
}

fn first_short(
  route: Route,
  id: Str,
  supply: Supply,
  legs: [Leg],
  from: Size,
  aboard: Size,
) -> TownShow? {
  proved require are_legs_of(legs, route.stops, id, supply) and from <= legs.size
  claim is_first_short(result, route.stops, from, supply, aboard)

  proof shows_add_up(legs, route.stops, id, supply, from, legs.size)
  position = try plan.run_out(legs, from, supply.details.per_show, aboard)
  proof shows_add_up(legs, route.stops, id, supply, from, position.stop)
  stop = route.stops[position.stop]
  TownShow { town: stop.details.town, show: due_shows(stop, supply)[position.show] }
}

table verdict_for(is_sold: Bool, has_enough: Bool, dips: Bool) -> Verdict {
  _     | true  | false => :enough
  true  | _     | _     => :buy
  false | false | _     => :short
  false | true  | true  => :dips
}

// A show is due if it still needs its share of the supply. So it isn't marked, and the latest count
// doesn't allow for it. This is the code, and `due_at` is its spec.
fn due_shows(stop: Stop, supply: Supply) -> List<Show> {
  claim result == due_at(stop, supply)

  // A count can allow for every show of the tour, which is too many to search for each one.
  allowed_for =
    supply.stock.counted_after.filter(key => key.stop_id == stop.id).map(key => key.show_id)
  prove every id: Int {
    allowed_for.has(id) == supply.stock.counted_after.has(ShowKey { stop_id: stop.id, show_id: id })
  }

  stop.unplayed().filter(show => not allowed_for.has(show.id))
}

fn legs_of(route: Route, id: Str, supply: Supply) -> List<Leg> {
  claim are_legs_of(result, route.stops, id, supply)

  route.stops.map(stop => Leg {
    shows: due_shows(stop, supply).size,
    sells: stop.details.sells.has(id),
  })
}

// ## What the claims mean
// These are written from the rules, and share no helper with the code that they check.

// Whether an outlook is right for the stop `at`, given what the troupe has aboard there.
spec fn is_right(outlook: Outlook, stops: [Stop], at: Int, id: Str, supply: Supply) -> Bool {
  next = next_source(stops, id, at)
  (reserve, left) = (supply.details.reserve, left_after(outlook, stops[at], supply))
  dips = outlook.shows > 0 and 0 <= outlook.aboard - outlook.needed < reserve
  outlook.is_sold == stops[at].details.sells.has(id)
    and outlook.next_source == stops.get(next)?.details.town
    and outlook.shows == due_in(stops[at..next], supply)
    and outlook.needed == outlook.shows * supply.details.per_show
    and is_right_amount(outlook, supply)
    and outlook.missing == max(0, -left)
    and outlook.under
      == (if due_at(stops[at], supply).is_empty() or left < 0 { 0 } else { max(0, reserve - left) })
    and (outlook.verdict is :buy) == (outlook.to_buy > 0)
    and (outlook.verdict is :short) == (outlook.aboard + outlook.to_buy < outlook.needed)
    and (outlook.verdict is :dips) == (dips and not outlook.is_sold)
    and is_first_short(outlook.runs_out, stops, at, supply, outlook.aboard)
    and (outlook.dips_at is not none) == dips
    and if outlook.dips_at is some(found) { is_first_dip(found, stops, at, supply, outlook.aboard) }
}

// Whether it's the fewest whole packs that leave the reserve after the shows before the next
// source.
spec fn is_right_amount(outlook: Outlook, supply: Supply) -> Bool {
  (reserve, size) = (supply.details.reserve, supply.details.pack_size)
  left = outlook.aboard + outlook.to_buy - outlook.needed
  outlook.packs >= 0
    and outlook.to_buy == outlook.packs * size
    and if outlook.is_sold and outlook.shows > 0 {
      left >= reserve and (outlook.to_buy == 0 or left - size < reserve)
    } else {
      outlook.to_buy == 0
    }
}

// It's negative if the stop's shows go short.
spec fn left_after(outlook: Outlook, stop: Stop, supply: Supply) -> Int {
  outlook.aboard + outlook.to_buy - due_at(stop, supply).size * supply.details.per_show
}

// The shows that are due at a stop.
spec fn due_at(stop: Stop, supply: Supply) -> [Show] {
  stop.details.shows
    .filter(show => not stop.played.has(show.id))
    .filter(show => not supply.stock.counted_after.has(ShowKey {
      stop_id: stop.id,
      show_id: show.id,
    }))
}

spec fn due_in(stops: [Stop], supply: Supply) -> Int {
  stops.sum(stop => due_at(stop, supply).size)
}

// The position of the next stop that sells the supply, or `stops.size` if none does.
spec fn next_source(stops: [Stop], id: Str, after: Int) -> Int {
  later = stops[after + 1..]
  after + 1 + (later.find_where(stop => stop.details.sells.has(id)) else later.size)
}

// Whether `found` is the first show that `aboard` isn't enough for, from the stop `from` on.
spec fn is_first_short(
  found: TownShow?,
  stops: [Stop],
  from: Int,
  supply: Supply,
  aboard: Int,
) -> Bool {
  per_show = supply.details.per_show
  short = found else return per_show * due_in(stops[from..], supply) <= aboard
  any at in from..stops.size {
    any number, show in due_at(stops[at], supply) {
      earlier = due_in(stops[from..at], supply) + number
      short.town == stops[at].details.town
        and short.show == show
        and per_show * earlier <= aboard < per_show * (earlier + 1)
    }
  }
}

// Whether `found` is the first show that leaves less than the reserve, from the stop `from` on.
spec fn is_first_dip(
  found: TownShow,
  stops: [Stop],
  from: Int,
  supply: Supply,
  aboard: Int,
) -> Bool {
  (per_show, reserve) = (supply.details.per_show, supply.details.reserve)
  any at in from..stops.size {
    any number, show in due_at(stops[at], supply) {
      earlier = due_in(stops[from..at], supply) + number
      found.town == stops[at].details.town
        and found.show == show
        and aboard - per_show * (earlier + 1) < reserve
        and (earlier == 0 or aboard - per_show * earlier >= reserve)
    }
  }
}

// ## From stops to legs

spec fn are_legs_of(legs: [Leg], stops: [Stop], id: Str, supply: Supply) -> Bool {
  legs.size == stops.size and every at, leg in legs {
    leg.shows == due_at(stops[at], supply).size and leg.sells == stops[at].details.sells.has(id)
  }
}

proof fn shows_add_up(legs: [Leg], stops: [Stop], id: Str, supply: Supply, from: Int, to: Int) {
  require are_legs_of(legs, stops, id, supply) and 0 <= from <= to <= legs.size
  claim legs[from..to].sum(leg => leg.shows) == due_in(stops[from..to], supply)

  if from < to { shows_add_up(legs, stops, id, supply, from, to - 1) }
}
