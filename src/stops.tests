import server/scenarios { anonymous }
import ./helpers/tour { show }
import ./helpers/tours { longreach_tour }
import ./main { play }

with scenarios

test "a stop moves to just before another, or to the end" {
  play(() => {
    tour = longreach_tour()
    (windorah, boulia) = (tour.stop("Windorah").id, tour.stop("Boulia").id)
    tour.manager.send(Server.stops.move(windorah, boulia))
    expect tour.towns() == ["Longreach", "Birdsville", "Windorah", "Boulia", "Winton"]
    tour.manager.send(Server.stops.move(boulia, windorah))
    expect tour.towns() == ["Longreach", "Birdsville", "Boulia", "Windorah", "Winton"]
    tour.manager.send(Server.stops.move(boulia, none))
    tour.manager.send(Server.stops.move(windorah, windorah))
    expect tour.towns() == ["Longreach", "Birdsville", "Windorah", "Winton", "Boulia"]
  })
}

test "a stop's shows are kept in the order that they're played" {
  play(() => {
    tour = longreach_tour()
    shows = [show("Third", 21, 11), show("Second", 20, 19), show("First", 20, 14)]
    tour.add_stop("Quilpie", [], shows)
    expect tour.stop("Quilpie").details.shows.map(it => it.title) == ["First", "Second", "Third"]

    repeated = StopDetails { town: "Eromanga", shows: [show("One", 20, 14), show("Two", 20, 14)] }
    expect tour.manager.send(Server.stops.add(repeated)) fails e
      and e.message.contains("listed twice")
  })
}

test "crew and visitors can't change the route" {
  play(() => {
    tour = longreach_tour()
    stop = tour.stop("Windorah")
    (id, seen, renamed) = (stop.id, stop.details, StopDetails { town: "Bondi" })
    refusal = "Only a tour manager can change the route."
    expect tour.ann.send(Server.stops.add(renamed)) fails e and e.message == refusal
    expect tour.ann.send(Server.stops.update(id, Edit.of(seen, renamed))) fails e
      and e.message == refusal
    expect tour.ann.send(Server.stops.remove(id, Seen.of(seen))) fails e and e.message == refusal
    expect tour.ann.send(Server.stops.move(id, none)) fails e and e.message == refusal
    clearing = Server.stops.clear(Seen.of(tour.ann.send(Server.stops.list())))
    expect tour.ann.send(clearing) fails e and e.message == refusal
    expect anonymous().send(Server.stops.add(renamed)) fails e and e.kind is :signed_out
    expect anonymous().send(Server.stops.list()) fails e and e.kind is :signed_out
    expect tour.towns() == ["Longreach", "Windorah", "Birdsville", "Boulia", "Winton"]
  })
}

test "a stop that has changed isn't removed unseen, and one that has gone can't be moved" {
  play(() => {
    tour = longreach_tour()
    (stop, winton) = (tour.stop("Windorah"), tour.stop("Winton").id)
    noted = StopDetails { ..stop.details, note: "Sold out" }
    _ = tour.manager.send(Server.stops.update(stop.id, Edit.of(stop.details, noted)))
    expect tour.manager.send(Server.stops.remove(stop.id, Seen.of(stop.details))) fails e
      and e.code == "changed_elsewhere"
    tour.manager.send(Server.stops.remove(stop.id, Seen.of(noted)))
    expect tour.manager.send(Server.stops.move(winton, stop.id)) fails e
      and e.message == "That stop is no longer on the route."
    expect tour.towns() == ["Longreach", "Birdsville", "Boulia", "Winton"]
  })
}

test "no town sells a supply that has been removed" {
  play(() => {
    tour = longreach_tour()
    tape = copy tour.supply("Tape").id
    tour.remove_supply("Tape")
    _ = tour.manager.send(Server.stops.add(StopDetails { town: "Quilpie", sells: [tape] }))
    expect tour.stop("Longreach").details.sells == [tour.batteries]
    expect tour.stop("Quilpie").details.sells.is_empty()
  })
}
