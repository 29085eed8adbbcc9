// Calls that arrive at the same time. A scene is too long for one simulation to try many orders, so
// each test draws when its calls are sent, and every draw is run in another order.
import calls { Edit }
import tasks
import server/scenarios { Reply }
import ./helpers/tour { Tour, show, tour_with_no_stops }
import ./main { play }
import ./progress
import ./records
import ./route { StopDetails }
import ./stops
import ./supplies
import ./supply { SupplyDetails }

with scenarios

type Lag = Int where 0 <= it <= 7  // in milliseconds
type Lags = (Lag, Lag, Lag)

// Returns each call's status.
fn at_once(lags: Lags, send: concurrent fn(Int) -> Reply) -> List<Int> {
  simulate(only: [], () => tasks.map_index(3, i => {
    _ = tasks.sleep(1ms * [lags.0, lags.1, lags.2][i])
    Int(send(i).status())
  }))
}

// 20 batteries are aboard, at version 1, and the one show takes 8.
fn one_show() -> Tour {
  tour = tour_with_no_stops()
  tour.buy("Batteries", 20, by: tour.ann)
  tour.add_stop("Boulia", [], [show("Matinee", 1, 14)])
  tour
}

test "when a count races two purchases, neither purchase is lost" (lags: Lags) {
  set_time_limit(3m)
  play(() => {
    tour = one_show()
    statuses = at_once(lags, i => match i {
      0 => tour.ann.post_call(Server.records.buy(tour.batteries, 1, :piece))
      1 => tour.ann.post_call(Server.records.count(tour.batteries, 1, 100, :piece))
      else => tour.manager.post_call(Server.records.buy(tour.batteries, 2, :piece))
    })

    if statuses[1] == 200 {
      expect statuses == [200, 200, 200] and tour.aboard() == [103]
    } else {
      expect statuses == [200, 400, 200] and tour.aboard() == [23]
    }
  })
}

test "a show that's marked from three screens at once is taken off once" (lags: Lags) {
  set_time_limit(3m)
  play(() => {
    tour = one_show()
    marking = Server.progress.mark_played(tour.show_key("Matinee"))
    expect at_once(lags, _ => tour.manager.post_call(marking)).sorted() == [200, 400, 400]
    expect tour.aboard() == [12]
  })
}

test "of three edits made at once from the same screen, one is saved" (lags: Lags) {
  set_time_limit(3m)
  play(() => {
    tour = one_show()
    id = copy tour.stop("Boulia").id
    seen = tour.manager.send(Server.stops.to_edit(id))
    statuses = at_once(lags, i => {
      change = Edit.of(seen, StopDetails { ..seen, note: "Note {i}" })
      tour.manager.post_call(Server.stops.update(id, change))
    })

    expect statuses.sorted() == [200, 400, 400]
    expect tour.manager.send(Server.stops.to_edit(id)).note == "Note {statuses.find(200) else -1}"
  })
}

test "a count after a show races its marking, and the show is taken off once" (lags: Lags) {
  set_time_limit(3m)
  play(() => {
    tour = one_show()
    matinee = tour.show_key("Matinee")
    statuses = at_once(lags, i => match i {
      0 => tour.ann.post_call(Server.records.count(tour.batteries, 1, 11, :piece, matinee))
      1 => tour.manager.post_call(Server.progress.mark_played(matinee))
      else => tour.ann.post_call(Server.records.buy(tour.batteries, 100, :piece))
    })

    if statuses[0] == 200 {
      expect statuses == [200, 200, 200] and tour.aboard() == [111]
    } else {
      expect statuses == [400, 200, 200] and tour.aboard() == [112]
    }
  })
}

test "a purchase is taken back at most once, and never in another's place" (lags: Lags) {
  set_time_limit(3m)
  play(() => {
    tour = one_show()
    statuses = at_once(lags, i => match i {
      0 => tour.ann.post_call(Server.records.take_back(tour.batteries, 1))
      1 => tour.manager.post_call(Server.records.take_back(tour.batteries, 1))
      else => tour.manager.post_call(Server.records.buy(tour.batteries, 3, :piece))
    })

    if statuses[..2].has(200) {
      expect statuses.sorted() == [200, 200, 400] and tour.aboard() == [3]
    } else {
      expect statuses == [400, 400, 200] and tour.aboard() == [23]
    }
  })
}

test "a new reserve and pack race a count and a purchase, and nothing is lost" (lags: Lags) {
  set_time_limit(3m)
  play(() => {
    tour = one_show()
    seen = tour.manager.send(Server.supplies.to_edit(tour.batteries))
    change = Edit.of(seen, SupplyDetails { ..seen, reserve: 8, pack_size: 24 })
    statuses = at_once(lags, i => match i {
      0 => tour.ann.post_call(Server.records.count(tour.batteries, 1, 11, :piece))
      1 => tour.manager.post_call(Server.supplies.update(tour.batteries, change))
      else => tour.ann.post_call(Server.records.buy(tour.batteries, 100, :piece))
    })

    if statuses[0] == 200 {
      expect statuses == [200, 200, 200] and tour.aboard() == [111]
    } else {
      expect statuses == [400, 200, 200] and tour.aboard() == [120]
    }

    listed = tour.supply("Batteries")
    expect (listed.reserve, listed.pack_size) == (8, 24)
  })
}
