// Calls that arrive at the same time. A scene is too long for one simulation to try many orders, so
// each test draws when its calls are sent, and every draw is run in another order.
import calls { Edit }
import tasks
import server/scenarios { Reply, TestClient }
import ./helpers/accounts { invited, signed_in }
import ./helpers/tour { show }
import ./main { play }
import ./progress
import ./records
import ./route { ShowKey, StopDetails }
import ./stops
import ./supplies
import ./supply { SupplyDetails }

with scenarios

type Lag = Int where 0 <= it <= 7  // in milliseconds
type Lags = (Lag, Lag, Lag)

// Returns each call's status.
fn at_once(lags: Lags, send: concurrent fn(Int) -> Reply) -> List<Int> {
  simulate(only: [], () => tasks.map_index(3, i => {
    _ = tasks.sleep(1ms * [lags.0, lags.1, lags.2][i])
    Int(send(i).status())
  }))
}

// Ann looks after the batteries. 20 are aboard, at version 1, and the one show takes 8.
data Town { manager: TestClient, ann: TestClient, batteries: Text, matinee: ShowKey }

fn in_town() -> Town {
  (manager, (ann, ann_id)) = (signed_in("manager"), invited("Ann"))
  details = SupplyDetails { name: "Batteries", per_show: 8, keeper_ids: [ann_id] }
  batteries = manager.send(Server.supplies.add(details))
  ann.send(Server.records.buy(batteries, 20, :piece))
  matinee = show("Matinee", 1, 14)
  stop_id = manager.send(Server.stops.add(StopDetails { town: "Boulia", shows: [copy matinee] }))
  Town { manager, ann, batteries, matinee: ShowKey { stop_id, show_id: matinee.id } }
}

fn Town.aboard(self) -> Int { @ann.send(Server.supplies.one(@batteries)).aboard }

test "when a count races two purchases, neither purchase is lost" (lags: Lags) {
  set_time_limit(3m)
  play(() => {
    town = in_town()
    statuses = at_once(lags, i => match i {
      0 => town.ann.post_call(Server.records.buy(town.batteries, 1, :piece))
      1 => town.ann.post_call(Server.records.count(town.batteries, 1, 100, :piece))
      else => town.manager.post_call(Server.records.buy(town.batteries, 2, :piece))
    })

    if statuses[1] == 200 {
      expect statuses == [200, 200, 200] and town.aboard() == 103
    } else {
      expect statuses == [200, 400, 200] and town.aboard() == 23
    }
  })
}

test "a show that's marked from three screens at once is taken off once" (lags: Lags) {
  set_time_limit(3m)
  play(() => {
    town = in_town()
    marking = Server.progress.mark_played(town.matinee)
    expect at_once(lags, _ => town.manager.post_call(marking)).sorted() == [200, 400, 400]
    expect town.aboard() == 12
  })
}

test "of three edits made at once from the same screen, one is saved" (lags: Lags) {
  set_time_limit(3m)
  play(() => {
    town = in_town()
    id = town.matinee.stop_id
    seen = town.manager.send(Server.stops.to_edit(id))
    statuses = at_once(lags, i => {
      change = Edit.of(seen, StopDetails { ..seen, note: "Note {i}" })
      town.manager.post_call(Server.stops.update(id, change))
    })

    expect statuses.sorted() == [200, 400, 400]
    expect town.manager.send(Server.stops.to_edit(id)).note == "Note {statuses.find(200) else -1}"
  })
}

test "a count after a show races its marking, and the show is taken off once" (lags: Lags) {
  set_time_limit(3m)
  play(() => {
    town = in_town()
    statuses = at_once(lags, i => match i {
      0 => town.ann.post_call(Server.records.count(town.batteries, 1, 11, :piece, town.matinee))
      1 => town.manager.post_call(Server.progress.mark_played(town.matinee))
      else => town.ann.post_call(Server.records.buy(town.batteries, 100, :piece))
    })

    if statuses[0] == 200 {
      expect statuses == [200, 200, 200] and town.aboard() == 111
    } else {
      expect statuses == [400, 200, 200] and town.aboard() == 112
    }
  })
}

test "a purchase is taken back at most once, and never in another's place" (lags: Lags) {
  set_time_limit(3m)
  play(() => {
    town = in_town()
    statuses = at_once(lags, i => match i {
      0 => town.ann.post_call(Server.records.take_back(town.batteries, 1))
      1 => town.manager.post_call(Server.records.take_back(town.batteries, 1))
      else => town.manager.post_call(Server.records.buy(town.batteries, 3, :piece))
    })

    if statuses[..2].has(200) {
      expect statuses.sorted() == [200, 200, 400] and town.aboard() == 3
    } else {
      expect statuses == [400, 400, 200] and town.aboard() == 23
    }
  })
}

test "a new reserve and pack race a count and a purchase, and nothing is lost" (lags: Lags) {
  set_time_limit(3m)
  play(() => {
    town = in_town()
    seen = town.manager.send(Server.supplies.to_edit(town.batteries))
    change = Edit.of(seen, SupplyDetails { ..seen, reserve: 8, pack_size: 24 })
    statuses = at_once(lags, i => match i {
      0 => town.ann.post_call(Server.records.count(town.batteries, 1, 11, :piece))
      1 => town.manager.post_call(Server.supplies.update(town.batteries, change))
      else => town.ann.post_call(Server.records.buy(town.batteries, 100, :piece))
    })

    if statuses[0] == 200 {
      expect statuses == [200, 200, 200] and town.aboard() == 111
    } else {
      expect statuses == [400, 200, 200] and town.aboard() == 120
    }

    listed = town.ann.send(Server.supplies.one(town.batteries))
    expect (listed.reserve, listed.pack_size) == (8, 24)
  })
}
