import calls { Edit, Seen }
import test_tabs
import server/access_test { Customer }
import server/scenarios { Reply, TestClient, anonymous, checkpoint, wait }
import server/two_worlds
import ./account
import ./helpers/accounts { invited, mailed_code, signed_in }
import ./helpers/tour { show }
import ./helpers/tours { longreach_tour }
import ./main { play }
import ./people
import ./progress
import ./records
import ./reset
import ./route { ShowKey, StopDetails }
import ./sample
import ./stops
import ./supplies
import ./supply { SupplyDetails }

// This finds each export by itself. It fails if a visitor or someone who has left can use one, or
// if crew can use one that's for managers. The troupe shares all of its data.
test "each route refuses those whom it isn't for" with scenarios {
  set_time_limit(5m)
  access_test.run(play, set_up_users, [:shared("/*")])
}

// These name each route that may be used, so that one that's added later has to refuse.
const only_for_the_troupe = """
  /_calls/* except /_calls/account/join /_calls/account/sign_in /_calls/session /_calls/sign_out
  /_calls/reset/send_link /_calls/reset/set_password
  """

const only_for_managers = """
  {only_for_the_troupe}
  /_calls/account/my_name /_calls/account/rename /_calls/account/is_manager
  /_calls/account/change_password /_calls/chart/road_ahead /_calls/progress/behind
  /_calls/news/for_count /_calls/news/for_purchase
  /_calls/records/history /_calls/records/unmarked_shows
  /_calls/records/count /_calls/records/buy /_calls/records/take_back /_calls/records/was_counted
  /_calls/shopping/here /_calls/shopping/at_stop /_calls/stops/list
  /_calls/supplies/list /_calls/supplies/one
  """

// This is called for each of two users, on one server.
fn set_up_users(name: Str) -> Customer {
  ((user, user_id), signed_out, manager) =
    (invited(name), invited("old-{name}").0, signed_in("manager"))
  expect signed_out.post("/_calls/sign_out", "").status() == 204
  (leaver, leaver_id) = invited("left-{name}", :manager)
  (_, helper_id) = invited("helper-{name}")

  // The test can't make up a second keeper, a second show or a show's key, so it copies these
  // calls.
  tape = SupplyDetails { name: "Tape for {name}", per_show: 2, keeper_ids: [user_id, helper_id] }
  tape_id = manager.send(Server.supplies.add(tape))
  _ = manager.send(Server.supplies.update(tape_id, Edit.of(tape, SupplyDetails {
    ..tape,
    per_show: 3,
  })))

  shows = [show("Matinee", 1, 14), show("Evening", 1, 19)]
  stop = StopDetails { town: name, sells: [copy tape_id], shows }
  stop_id = manager.send(Server.stops.add(stop))
  _ = manager.send(Server.stops.update(stop_id, Edit.of(stop, StopDetails { ..stop, note: "Hot" })))
  user.send(Server.records.buy(tape_id, 3, :piece))
  here = user.send(Server.records.unmarked_shows())[0]
  matinee = ShowKey { stop_id: here.stop_id, show_id: here.show.id }
  user.send(Server.records.count(tape_id, 1, 3, :piece, matinee))

  // They're listed as refused, since `leavers` may go on using what's shared, which is everything.
  manager.send(Server.people.set_disabled(leaver_id, true))
  Customer {
    people: [copy user],
    staff: [copy manager],
    staff_only: ["/_calls/people/*"],
    refused: [
      (anonymous(), only_for_the_troupe),
      (signed_out, only_for_the_troupe),
      (leaver, only_for_the_troupe),
      (user, only_for_managers),
    ],
  }
}

test "a page that's still open hears nothing more once its owner has left"
    with scenarios, test_tabs {
  play(() => {
    (tour, (cy, cy_id)) = (longreach_tour(), invited("Cy"))
    (staying, leaving) = (tour.ann.open_tab("/supplies"), cy.open_tab("/supplies"))
    expect leaving.received_text().contains("Batteries")
    tour.manager.send(Server.people.set_disabled(cy_id, true))
    _ = tour.add_supply(SupplyDetails { name: "Fog fluid", per_show: 1 })
    wait(90s)
    expect staying.received_text().contains("Fog fluid")
    expect not leaving.received_text().contains("Fog fluid")
  })
}

// This plays a scene twice, changing only a secret, and fails if any route then sends an outsider
// something different.
test "only managers can tell what someone's email address is" with scenarios {
  set_time_limit(5m)
  two_worlds.run(play, worlds => {
    (manager, (bo, bo_id)) = (signed_in("manager"), invited("bo"))
    tape = SupplyDetails { name: "Tape", per_show: 2, keeper_ids: [bo_id] }
    tape_id = manager.send(Server.supplies.add(tape))
    _ = manager.send(Server.stops.add(StopDetails {
      town: "Boulia",
      shows: [show("Matinee", 1, 14)],
    }))

    glue_id = worlds
      .secretly_either(
        owner: manager,
        outsiders: [bo, anonymous()],
        () => bring_in_ann(manager, "ann", tape_id),
        () => bring_in_ann(manager, "amy", tape_id),
      )
      .text_at("")

    // The test can't make up arguments for these by itself, or doesn't aim them at Ann's work.
    key = ShowKey { stop_id: "1", show_id: 1 }
    for call in [
      Server.stops.clear(Seen.of(bo.send(Server.stops.list()))),
      Server.progress.mark_played(key),
      Server.progress.mark_unplayed(key),
      Server.progress.go_back("1"),
      Server.progress.drive_on("1", none),
      Server.sample.load(),
      Server.records.buy(glue_id, 1, :piece),
      Server.records.count(glue_id, 0, 1, :piece),
      Server.records.take_back(glue_id, 1),
      Server.records.count(tape_id, 0, 1, :piece),
    ] {
      expect bo.post_call(call).status() / 100 == 4
      _ = anonymous().post_call(call)
    }
  })
}

// Ann joins, buys some of Bo's tape, and is the only one who looks after the glue. So the lists, a
// history and several refusals all have cause to name her. The reply has the glue's id.
fn bring_in_ann(manager: TestClient, mailbox: Str, tape_id: Str) -> Reply {
  since = checkpoint()
  manager.send(Server.people.invite("Ann", "{mailbox}@example.com", :manager))
  anonymous().send(Server.reset.set_password(mailed_code(mailbox, since), "a-password"))
  ann = signed_in(mailbox)
  ann.send(Server.records.buy(tape_id, 3, :piece))

  // Outsiders repeat the scene's requests, and would otherwise sign in as her.
  ann.send(Server.account.change_password("a-password", "one-that-bo-lacks"))
  keeper_ids = manager.send(Server.people.list()).filter(it => it.name == "Ann").map(it => it.id)
  manager.post_call(Server.supplies.add(SupplyDetails { name: "Glue", per_show: 1, keeper_ids }))
}
