import server/scenarios { anonymous, kill, start }
import ./helpers/tours { longreach_tour }
import ./main { play }

with scenarios

test "a count replaces what's aboard, and a purchase adds to it" {
  play(() => {
    tour = longreach_tour()
    tour.buy("Batteries", 12, by: tour.ann)
    expect tour.supply("Batteries").aboard == 32
    tour.count("Batteries", 0)
    history = tour.bo.send(Server.records.history(tour.batteries))
    expect history.map(line => (line.what, line.difference, line.aboard, line.by)) == [
      ("Counted", -32, 0, "Tour manager"), ("Bought", 12, 32, "Ann"),
      ("Counted", 20, 20, "Tour manager"),
    ]
  })
}

test "a count is refused if a purchase was saved after its screen opened, even across a restart" {
  play(() => {
    tour = longreach_tour()
    opened = tour.supply("Batteries").version
    tour.buy("Batteries", 12)
    if each(false, true) {
      kill()
      start([])
    }

    expect tour.ann.send(Server.records.count(tour.batteries, opened, 19, :piece)) fails e
      and e.message
        == "Your count wasn't saved. Tour manager bought 12 pieces after you opened this screen. Please count again."
    expect tour.supply("Batteries").aboard == 32
    tour.count("Batteries", 31, by: tour.ann)
    expect tour.supply("Batteries").aboard == 31
  })
}

test "a count isn't spoiled by a purchase of something else" {
  play(() => {
    tour = longreach_tour()
    opened = tour.supply("Batteries").version
    tour.buy("Tape", 3, by: tour.bo)
    tour.ann.send(Server.records.count(tour.batteries, opened, 19, :piece))
  })
}

test "a made-up version doesn't get a count through" {
  play(() => {
    tour = longreach_tour()
    version = each(Int.min_value(), -1, 0, 2, Int.max_value())
    expect tour.ann.send(Server.records.count(tour.batteries, version, 19, :piece)) fails e
      and e.code == "stale_count"
  })
}

test "a purchase is saved once, even if the server crashes or its disk fails" {
  set_time_limit(2m)
  play(() => {
    tour = longreach_tour()
    same_call = tour.ann.with_header("idempotency-key", "first-purchase")
    _ = simulate(() => same_call.post_call(Server.records.buy(tour.batteries, 12, :piece)))
    same_call.send(Server.records.buy(tour.batteries, 12, :piece))
    expect tour.supply("Batteries").aboard == 32
  })
}

test "crew record only the supplies that they look after" {
  play(() => {
    tour = longreach_tour()
    tour.buy("Batteries", 12, by: tour.ann)
    refusal = "Only a tour manager, or someone who looks after Batteries, can record that."
    expect tour.buy("Batteries", 1, by: tour.bo) fails e and e.message == refusal
    expect tour.bo.send(Server.records.count(tour.batteries, 2, 1, :piece)) fails e
      and e.message == refusal
    expect tour.bo.send(Server.records.take_back(tour.batteries, 2)) fails e
      and e.message == refusal
    expect tour.buy("Makeup", 1, by: tour.bo) fails e and e.kind is :forbidden
    expect anonymous().send(Server.records.history(tour.batteries)) fails e
      and e.kind is :signed_out
  })
}

test "a purchase can be taken back once, and only while it's the latest entry" {
  play(() => {
    tour = longreach_tour()
    for amount in [12, 240] { tour.buy("Batteries", amount, by: tour.ann) }

    expect tour.ann.send(Server.records.take_back(tour.batteries, 2)) fails e and e.kind is :invalid
    tour.ann.send(Server.records.take_back(tour.batteries, 3))
    expect tour.ann.send(Server.records.take_back(tour.batteries, each(3, 4))) fails e
      and e.kind is :invalid
    expect tour.supply("Batteries").aboard == 32
  })
}

test "a supply's unit can't change under its history" {
  play(() => {
    tour = longreach_tour()
    expect tour.edit_supply("Tape", it => it.unit = :meter) fails e
      and e.message.starts_with("Its history is in rolls")
  })
}
