import calls { Edit }
import server/scenarios { anonymous, kill, start, wait }
import ./main { play }
import ./supplies
import ./supply { SupplyDetails }
import ./troupe { on_tour }

with scenarios

test "a count replaces what's aboard, and a purchase adds to it" {
  play(() => {
    tour = on_tour()
    tour.ann.send(Server.records.buy(tour.batteries, 12, :piece))
    expect tour.supply("Batteries").aboard == 32
    tour.count("Batteries", 0)
    history = tour.bo.send(Server.records.history(tour.batteries))
    expect history.map(line => (line.what, line.difference, line.aboard, line.by)) == [
      ("Counted", -32, 0, "Tour manager"), ("Bought", 12, 32, "Ann"),
      ("Counted", 20, 20, "Tour manager"),
    ]
  })
}

test "a count is refused if a purchase was saved after its screen opened, even across a restart" {
  play(() => {
    tour = on_tour()
    opened = tour.supply("Batteries").version
    tour.manager.send(Server.records.buy(tour.batteries, 12, :piece))
    if each(false, true) {
      kill()
      start([])
    }

    expect tour.ann.send(Server.records.count(tour.batteries, opened, 19, :piece)) fails e
      and e.message
        == "Your count wasn't saved. Tour manager bought 12 pieces after you opened this screen. Please count again."
    expect tour.supply("Batteries").aboard == 32
    tour.ann.send(
      Server.records.count(tour.batteries, tour.supply("Batteries").version, 31, :piece)
    )
    expect tour.supply("Batteries").aboard == 31
  })
}

test "a count isn't spoiled by a purchase of something else" {
  play(() => {
    tour = on_tour()
    opened = tour.supply("Batteries").version
    tour.bo.send(Server.records.buy(tour.tape, 3, :roll))
    tour.ann.send(Server.records.count(tour.batteries, opened, 19, :piece))
  })
}

test "a made-up version doesn't get a count through" {
  play(() => {
    tour = on_tour()
    version = each(Int.min_value(), -1, 0, 2, Int.max_value())
    expect tour.ann.send(Server.records.count(tour.batteries, version, 19, :piece)) fails e
      and e.code == "stale_count"
  })
}

test "a purchase is saved once, even if the server crashes or its disk fails" {
  set_time_limit(2m)
  play(() => {
    tour = on_tour()
    same_call = tour.ann.with_header("idempotency-key", "first-purchase")
    _ = simulate(() => same_call.post_call(Server.records.buy(tour.batteries, 12, :piece)))
    same_call.send(Server.records.buy(tour.batteries, 12, :piece))
    expect tour.supply("Batteries").aboard == 32
  })
}

test "crew record only the supplies that they look after" {
  play(() => {
    tour = on_tour()
    tour.ann.send(Server.records.buy(tour.batteries, 12, :piece))
    refusal = "Only a tour manager, or someone who looks after Batteries, can record that."
    expect tour.bo.send(Server.records.buy(tour.batteries, 1, :piece)) fails e
      and e.message == refusal
    expect tour.bo.send(Server.records.count(tour.batteries, 2, 1, :piece)) fails e
      and e.message == refusal
    expect tour.bo.send(Server.records.take_back(tour.batteries, 2)) fails e
      and e.message == refusal
    expect tour.bo.send(Server.records.buy(tour.makeup, 1, :tub)) fails e and e.kind is :forbidden
    expect anonymous().send(Server.records.history(tour.batteries)) fails e
      and e.kind is :signed_out
  })
}

test "a purchase can be taken back once, and only while it's the latest entry" {
  play(() => {
    tour = on_tour()
    for amount in [12, 240] {
      tour.ann.send(Server.records.buy(tour.batteries, amount, :piece))
    }

    expect tour.ann.send(Server.records.take_back(tour.batteries, 2)) fails e and e.kind is :invalid
    tour.ann.send(Server.records.take_back(tour.batteries, 3))
    expect tour.ann.send(Server.records.take_back(tour.batteries, each(3, 4))) fails e
      and e.kind is :invalid
    expect tour.supply("Batteries").aboard == 32
  })
}

test "a supply's unit can't change under its history" {
  play(() => {
    tour = on_tour()
    seen = tour.manager.send(Server.supplies.to_edit(tour.tape))
    in_meters = Edit.of(seen, SupplyDetails { ..seen, unit: :meter })
    expect tour.manager.send(Server.supplies.update(tour.tape, in_meters)) fails e
      and e.message.starts_with("Its history is in rolls")
  })
}

test "a count can only follow a show that has begun, and then follows the earlier ones too" {
  play(() => {
    tour = on_tour()
    (school, hall) = (tour.show_key("School show"), tour.show_key("Hall show"))
    expect tour.bo.send(Server.records.count(tour.tape, 1, 3, :roll, school)) fails e
      and e.message == "School show hasn't begun yet."
    wait(27h)
    expect tour.bo.send(Server.records.count(tour.tape, 1, 3, :roll, hall)) fails e
      and e.message == "Hall show hasn't begun yet."
    tour.bo.send(Server.records.count(tour.tape, 1, 3, :roll, school))
    tour.play_show("Opening night")
    tour.play_show("School show")
    expect tour.aboard() == [4, 3, 2]
  })
}

test "a count after a show moves where the supply runs out, until another count corrects it" {
  play(() => {
    tour = on_tour()
    wait(13h)
    tour.bo.send(Server.records.count(tour.tape, 1, 1, :roll, tour.show_key("Opening night")))
    expect tour.supply("Tape").runs_out?.show.title == "School show"
    tour.count("Tape", 1)
    expect tour.supply("Tape").runs_out?.show.title == "Opening night"
  })
}

test "the history says where a purchase was made, and only offers a keeper to take it back" {
  play(() => {
    tour = on_tour()
    tour.bo.send(Server.records.buy(tour.tape, 2, :roll))
    reading = Server.records.history(tour.tape)
    expect tour.bo.send(reading).map(line => line.may_take_back) == [true, false]
    expect tour.ann.send(reading).all(line => not line.may_take_back and line.town == "Longreach")
  })
}

test "a supply's screen shows its latest 500 lines" {
  play(() => {
    tour = on_tour()
    for _ in 0..501 { tour.bo.send(Server.records.buy(tour.tape, 1, :roll)) }
    lines = tour.bo.send(Server.records.history(tour.tape))
    expect (lines.size, lines[0].aboard, lines[499].aboard) == (500, 508, 9)
  })
}
