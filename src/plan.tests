fn town(shows: Size) -> Leg { Leg { shows, sells: true } }
fn bush(shows: Size) -> Leg { Leg { shows, sells: false } }

fn amounts(
  legs: [Leg],
  per_show: PerShow,
  aboard: Size,
  reserve: Int = 0,
  pack_size: Int = 1,
) -> List<Int> {
  supply = SupplyDetails { name: "Tape", per_show, reserve, pack_size }
  visits(legs, supply, aboard).map(visit => Int(visit.to_buy))
}

test "a purchase covers this stop's shows and the dry ones, but not the next source's" {
  expect amounts([town(2), bush(1), bush(3), town(1), bush(2)], 8, 20) == [28, 0, 0, 24, 0]
}

test "a surplus is carried on, and a shortfall isn't" {
  expect amounts([town(1), town(2), town(1)], 5, 12) == [0, 3, 5]
  expect amounts([bush(4), town(1)], 5, 3) == [0, 5]
}

test "a stop with no shows is still a place to buy" {
  expect amounts([town(1), town(0), bush(2), town(0)], 3, 0) == [3, 6, 0, 0]
  expect amounts([], 3, 0).is_empty()
}

test "a purchase leaves the reserve, even on the last stretch, unless no show needs the supply" {
  expect amounts([town(1), bush(1), town(2)], 5, 0, reserve: 3) == [13, 0, 10]
  expect amounts([town(0), bush(0), town(1), town(0)], 5, 1, reserve: 3) == [0, 0, 7, 0]
}

test "a purchase is rounded up to whole packs, and what's left of them is carried on" {
  expect amounts([town(1), town(1), town(1), town(2)], 5, 0, pack_size: 12) == [12, 0, 12, 12]
  expect amounts([town(2), town(1)], 5, 0, reserve: 2, pack_size: 12) == [12, 12]
}

test "exactly enough doesn't run out, and one less does at the last show" {
  legs = [town(2), bush(0), bush(2)]
  expect run_out(legs, 0, 5, 20) is none
  expect run_out(legs, 0, 5, 19) == ShowPosition { stop: 2, show: 1 }
  expect run_out(legs, 1, 5, 4) == ShowPosition { stop: 2, show: 0 }
}

type Few = Int where 0 <= it <= 4

// Plays the tour one show at a time, and returns whether any show from `from` on goes short, or
// leaves less than the reserve.
fn goes_short(
  legs: [Leg],
  from: Int,
  per_show: Int,
  aboard: Int,
  reserve: Int,
  purchases: [Int],
) -> Bool {
  var left = aboard
  for at, leg in legs {
    left += purchases[at]
    for _ in 0..leg.shows {
      if left < per_show + reserve and at >= from { return true }
      left = max(0, left - per_show)
    }
  }

  false
}

test "the lists are enough, and buying one pack less anywhere isn't" (
  stops: List<(Few, Bool)>,
  extra: Few,
  aboard: u8,
  reserve: Few,
  more_in_pack: Few,
) {
  (legs, per_show) = (stops.map(((shows, sells)) => Leg { shows, sells }), extra + 1)
  pack_size = more_in_pack + 1
  purchases = amounts(legs, per_show, aboard, reserve, pack_size)
  from = legs.find_where(leg => leg.sells) else legs.size
  expect not goes_short(legs, from, per_show, aboard, reserve, purchases)
  for at, amount in purchases {
    if amount == 0 { continue }
    expect amount % pack_size == 0
    var fewer = copy purchases
    fewer[at] -= pack_size
    expect goes_short(legs[..first_source(legs, at + 1)], at, per_show, aboard, reserve, fewer)
  }
}
