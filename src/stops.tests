import server/scenarios { anonymous, wait }
import ./helpers/tour { Tour, show }
import ./helpers/tours { longreach_tour }
import ./main { play }
import ./shopping

with scenarios

test "a stop moves to just before another, or to the end" {
  play(() => {
    tour = longreach_tour()
    (windorah, boulia) = (tour.stop("Windorah").id, tour.stop("Boulia").id)
    tour.manager.send(Server.stops.move(windorah, boulia))
    expect tour.towns() == ["Longreach", "Birdsville", "Windorah", "Boulia", "Winton"]
    tour.manager.send(Server.stops.move(boulia, windorah))
    expect tour.towns() == ["Longreach", "Birdsville", "Boulia", "Windorah", "Winton"]
    tour.manager.send(Server.stops.move(boulia, none))
    tour.manager.send(Server.stops.move(windorah, windorah))
    expect tour.towns() == ["Longreach", "Birdsville", "Windorah", "Winton", "Boulia"]
  })
}

test "a stop's shows are kept in the order that they're played" {
  play(() => {
    tour = longreach_tour()
    shows = [show("Third", 21, 11), show("Second", 20, 19), show("First", 20, 14)]
    tour.add_stop("Quilpie", [], shows)
    expect tour.stop("Quilpie").details.shows.map(it => it.title) == ["First", "Second", "Third"]

    repeated = StopDetails { town: "Eromanga", shows: [show("One", 20, 14), show("Two", 20, 14)] }
    expect tour.manager.send(Server.stops.add(repeated)) fails e
      and e.message.contains("listed twice")
  })
}

test "crew and visitors can't change the route" {
  play(() => {
    tour = longreach_tour()
    stop = tour.stop("Windorah")
    (id, seen, renamed) = (stop.id, stop.details, StopDetails { town: "Bondi" })
    refusal = "Only a tour manager can change the route."
    expect tour.ann.send(Server.stops.add(renamed)) fails e and e.message == refusal
    expect tour.ann.send(Server.stops.update(id, Edit.of(seen, renamed))) fails e
      and e.message == refusal
    expect tour.ann.send(Server.stops.remove(id, Seen.of(seen))) fails e and e.message == refusal
    expect tour.ann.send(Server.stops.move(id, none)) fails e and e.message == refusal
    clearing = Server.stops.clear(Seen.of(tour.ann.send(Server.stops.list())))
    expect tour.ann.send(clearing) fails e and e.message == refusal
    expect anonymous().send(Server.stops.add(renamed)) fails e and e.kind is :signed_out
    expect anonymous().send(Server.stops.list()) fails e and e.kind is :signed_out
    expect tour.towns() == ["Longreach", "Windorah", "Birdsville", "Boulia", "Winton"]
  })
}

test "a stop that has changed isn't removed unseen, and one that has gone can't be moved" {
  play(() => {
    tour = longreach_tour()
    (stop, winton) = (tour.stop("Windorah"), tour.stop("Winton").id)
    noted = StopDetails { ..stop.details, note: "Sold out" }
    _ = tour.manager.send(Server.stops.update(stop.id, Edit.of(stop.details, noted)))
    expect tour.manager.send(Server.stops.remove(stop.id, Seen.of(stop.details))) fails e
      and e.code == "changed_elsewhere"
    tour.manager.send(Server.stops.remove(stop.id, Seen.of(noted)))
    expect tour.manager.send(Server.stops.move(winton, stop.id)) fails e
      and e.message == "That stop is no longer on the route."
    expect tour.towns() == ["Longreach", "Birdsville", "Boulia", "Winton"]
  })
}

test "no town sells a supply that has been removed" {
  play(() => {
    tour = longreach_tour()
    tape = copy tour.supply("Tape").id
    tour.remove_supply("Tape")
    _ = tour.manager.send(Server.stops.add(StopDetails { town: "Quilpie", sells: [tape] }))
    expect tour.stop("Longreach").details.sells == [tour.batteries]
    expect tour.stop("Quilpie").details.sells.is_empty()
  })
}

// Bo's count after the school show also allows for opening night, which was in fact rained out.
test "a show that's put off to a later day needs its share, though a count had allowed for it" {
  play(() => {
    tour = longreach_tour()
    wait(27h)
    tour.count("Tape", 5, after: "School show", by: tour.bo)
    (is_put_off, day, hour) = each((true, 3, 19), (false, 1, 18))
    tour.move_show("Opening night", day, hour)
    expect tape_needed(tour) == if is_put_off { 4 } else { 2 }
    for title in ["School show", "Opening night"] { tour.mark(title) }
    expect tour.supply("Tape").aboard == if is_put_off { 3 } else { 5 }
  })
}

test "a show that's put off needs its share, even if it had been marked by mistake" {
  play(() => {
    tour = longreach_tour()
    wait(27h)
    tour.count("Tape", 5, after: "School show", by: tour.bo)
    tour.mark("Opening night")
    tour.move_show("Opening night", 3, 19)
    expect tape_needed(tour) == 2
    tour.undo("Opening night")
    expect tape_needed(tour) == 4
  })
}

test "a played show's date can be corrected, if no count has allowed for it" {
  play(() => {
    tour = longreach_tour()
    tour.mark("Opening night")
    opening = show("Opening night", 3, 19, id: tour.show_key("Opening night").show_id)
    tour.edit_stop("Longreach", it => it.shows = [copy opening])
    expect tour.stop("Longreach").details.shows == [opening] and tape_needed(tour) == 2
  })
}

test "a new show needs its share, even with the id of a canceled one that a count had allowed for" {
  play(() => {
    tour = longreach_tour()
    tour.count("Tape", 5, after: "Opening night", by: tour.bo)
    tour.edit_stop("Longreach", it => it.shows = [])
    tour.edit_stop("Longreach", it => it.shows = [show("Encore", 1, 19)])
    expect tape_needed(tour) == 4
    tour.mark("Encore")
    expect tour.supply("Tape").aboard == 3
  })
}

// For Longreach's shows and Windorah's one. Bo's own supply is the first on his list.
fn tape_needed(tour: Tour) -> Int? {
  tour.bo.send(Server.shopping.here())?.lines[0].outlook.needed
}
