import calls { Seen }
import server/access_test { Customer }
import server/scenarios { anonymous }
import server/two_worlds
import ./account { joined, signed_in }
import ./main { play }
import ./people { invited }
import ./progress
import ./records
import ./route { ShowKey, StopDetails }
import ./stops
import ./supplies
import ./supply { SupplyDetails }
import ./troupe { show }

// This finds each export by itself. It fails if a visitor or someone who has left can use one, or
// if crew can use one that's for managers. The troupe shares all of its data.
test "each route refuses those whom it isn't for" with scenarios {
  set_time_limit(5m)
  access_test.run(play, set_up_users, [:shared("/*")])
}

// This plays a scene twice, changing only a secret, and fails if any route then sends an outsider
// something different.
test "only managers can tell what someone's email address is" with scenarios {
  set_time_limit(5m)
  two_worlds.run(play, worlds => {
    (manager, (bo, _)) = (signed_in("manager"), invited("bo"))
    _ = worlds.secretly_either(
      owner: manager,
      outsiders: [bo, anonymous()],
      () => manager.post_call(Server.people.invite("Ann", "ann@example.com", :crew)),
      () => manager.post_call(Server.people.invite("Ann", "amy@example.com", :crew)),
    )

    // The test can't make up arguments for these by itself.
    key = ShowKey { stop_id: "1", show_id: 1 }
    for call in [
      Server.stops.clear(Seen.of(bo.send(Server.stops.list()))),
      Server.progress.mark_played(key),
      Server.progress.mark_unplayed(key),
      Server.progress.go_back("1"),
    ] {
      _ = bo.post_call(call)
      _ = anonymous().post_call(call)
    }
  })
}

// This lists what crew may use, so that a route that's added later has to refuse them.
const only_for_managers = """
  /_calls/* except /_calls/account/* /_calls/reset/* /_calls/session /_calls/sign_out
  /_calls/supplies/list /_calls/supplies/one /_calls/stops/list /_calls/records/* /_calls/shopping/* /_calls/progress/behind
  /_calls/chart/*
  """

// This is called for each of two users, on one server.
fn set_up_users(name: Str) -> Customer {
  ((user, user_id), signed_out, manager) =
    (invited(name), joined("old-{name}"), signed_in("manager"))
  expect signed_out.post("/_calls/sign_out", "").status() == 204
  (leaver, leaver_id) = invited("left-{name}", :manager)
  tape = SupplyDetails { name: "Tape for {name}", per_show: 2, keeper_ids: [user_id] }
  tape_id = manager.send(Server.supplies.add(tape))
  stop = StopDetails { town: name, sells: [copy tape_id], shows: [show("Matinee", 1, 14)] }
  _ = manager.send(Server.stops.add(stop))
  user.send(Server.records.buy(tape_id, 3))
  Customer {
    people: [copy user],
    staff: [copy manager],
    staff_only: ["/_calls/people/*"],
    refused: [(signed_out, "/_calls/account/my_name"), (user, only_for_managers)],
    leavers: [(leaver, manager.new_call(Server.people.set_disabled(leaver_id, true)))],
  }
}
