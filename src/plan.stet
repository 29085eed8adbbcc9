// The arithmetic of the tour, for one supply at a time. A stop is known here by its position.
import ./supply { PerShow, SupplyDetails }

// A stop, as it concerns one supply. `shows` is how many are due there, and so need their share.
pub data Leg { shows: Size, sells: Bool }

// `aboard` is what the troupe arrives with, if it has bought what it was told to at earlier stops.
// `to_buy` is how many units are in its `packs`.
pub data Visit { aboard: Size, packs: Size, to_buy: Size }

// `show` counts from 0 among those that are due at the stop.
pub data ShowPosition { stop: Size, show: Size }

// The first stop from `from` on that sells the supply, or `legs.size` if none does.
pub fn first_source(legs: [Leg], from: Size) -> Size {
  require from <= legs.size
  claim from <= result <= legs.size
  claim result == legs.size or legs[result].sells
  claim every at in from..result { not legs[at].sells }

  for at in from..legs.size {
    if legs[at].sells { return at }
  }

  legs.size
}

// The shows that supplies have to last for from this stop: its own, and all those before the next
// stop that sells the supply.
pub fn shows_to_cover(legs: [Leg], at: Size) -> Size {
  require at < legs.size
  claim result == shows_in(legs[at..first_source(legs, at + 1)])

  legs[at..first_source(legs, at + 1)].sum(leg => leg.shows)
}

spec fn shows_in(legs: [Leg]) -> Int { legs.sum(leg => leg.shows) }

// What to buy at each stop, starting with `aboard` at the first.
pub fn visits(legs: [Leg], supply: SupplyDetails, aboard: Size) -> List<Visit> {
  claim result.size == legs.size
  claim every at, visit in result { buys_just_enough(visit, legs, at, supply) }

  // What's aboard is carried from each stop to the next, less what its shows use.
  claim result.is_empty() or result[0].aboard == aboard
  claim every at in 1..result.size {
    result[at].aboard == max(0, spare(result[at - 1], legs[at - 1], supply.per_show))
  }

  // Once the troupe has reached a town that sells the supply, every show leaves the reserve.
  claim every at in first_source(legs, 0)..legs.size {
    legs[at].shows == 0 or spare(result[at], legs[at], supply.per_show) >= supply.reserve
  }

  (per_show, reserve) = (supply.per_show, supply.reserve)
  var planned = List<Visit>(), left: Size = aboard
  for at, leg in legs {
    // After the first source, what's left always lasts until the next one.
    invariant if first_source(legs, 0) < at {
      spec shows = shows_in(legs[at..first_source(legs, at)])
      shows == 0 or left >= per_show * shows + reserve
    }

    invariant planned.size == at
    invariant every done in first_source(legs, 0)..at {
      legs[done].shows == 0 or spare(planned[done], legs[done], per_show) >= reserve
    }

    prove if not leg.sells { first_source(legs, at) == first_source(legs, at + 1) }
    needed = if leg.sells { per_show * shows_to_cover(legs, at) } else { 0 }
    lacking = if needed > 0 { max(0, needed + reserve - left) } else { 0 }
    packs = Int(lacking).ceil_div(supply.pack_size)
    to_buy = packs * supply.pack_size
    planned.push(Visit { aboard: left, packs, to_buy })
    left = max(0, left + to_buy - per_show * leg.shows)
  }

  planned
}

// Whether a visit buys the fewest whole packs that, with what's aboard, cover every show before the
// next stop that sells the supply and leave the reserve. That's none if no show needs it.
pub spec fn buys_just_enough(visit: Visit, legs: [Leg], at: Size, supply: SupplyDetails) -> Bool {
  shows = shows_to_cover(legs, at)
  left = visit.aboard + visit.to_buy - supply.per_show * shows
  visit.to_buy == visit.packs * supply.pack_size
    and if legs[at].sells and shows > 0 {
      left >= supply.reserve and (visit.to_buy == 0 or left - supply.pack_size < supply.reserve)
    } else {
      visit.to_buy == 0
    }
}

// What's left after a stop's shows. It's negative if they're short.
spec fn spare(visit: Visit, leg: Leg, per_show: Int) -> Int {
  visit.aboard + visit.to_buy - per_show * leg.shows
}

// The first show that `aboard` isn't enough for, if nothing is bought from the stop `from` on.
pub fn run_out(legs: [Leg], from: Size, per_show: PerShow, aboard: Size) -> ShowPosition? {
  require from <= legs.size
  claim if result is some(found) {
    spec earlier = shows_in(legs[from..found.stop]) + found.show
    from <= found.stop < legs.size
      and found.show < legs[found.stop].shows
      and per_show * earlier <= aboard < per_show * (earlier + 1)
  } else {
    per_show * shows_in(legs[from..]) <= aboard
  }

  var covered: Size = aboard / per_show
  for stop in from..legs.size {
    if covered < legs[stop].shows { return ShowPosition { stop, show: covered } }
    covered -= legs[stop].shows
  }

  none
}
