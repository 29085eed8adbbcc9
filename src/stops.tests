import server/scenarios { anonymous, wait }
import ./main { play }
import ./progress
import ./records
import ./shopping
import ./supplies
import ./troupe { on_tour, show, Troupe }

with scenarios

test "a stop moves to just before another, or to the end" {
  play(() => {
    tour = on_tour()
    (windorah, boulia) = (tour.stop("Windorah").id, tour.stop("Boulia").id)
    tour.manager.send(Server.stops.move(windorah, boulia))
    expect tour.towns() == ["Longreach", "Birdsville", "Windorah", "Boulia", "Winton"]
    tour.manager.send(Server.stops.move(boulia, windorah))
    expect tour.towns() == ["Longreach", "Birdsville", "Boulia", "Windorah", "Winton"]
    tour.manager.send(Server.stops.move(boulia, none))
    tour.manager.send(Server.stops.move(windorah, windorah))
    expect tour.towns() == ["Longreach", "Birdsville", "Windorah", "Winton", "Boulia"]
  })
}

test "a stop's shows are kept in the order that they're played" {
  play(() => {
    tour = on_tour()
    shows = [show("Third", 21, 11), show("Second", 20, 19), show("First", 20, 14)]
    _ = tour.manager.send(Server.stops.add(StopDetails { town: "Quilpie", shows }))
    expect tour.stop("Quilpie").details.shows.map(it => it.title) == ["First", "Second", "Third"]

    repeated = StopDetails { town: "Eromanga", shows: [show("One", 20, 14), show("Two", 20, 14)] }
    expect tour.manager.send(Server.stops.add(repeated)) fails e
      and e.message.contains("listed twice")
  })
}

test "crew and visitors can't change the route" {
  play(() => {
    tour = on_tour()
    stop = tour.stop("Windorah")
    (id, seen, renamed) = (stop.id, stop.details, StopDetails { town: "Bondi" })
    refusal = "Only a tour manager can change the route."
    expect tour.ann.send(Server.stops.add(renamed)) fails e and e.message == refusal
    expect tour.ann.send(Server.stops.update(id, Edit.of(seen, renamed))) fails e
      and e.message == refusal
    expect tour.ann.send(Server.stops.remove(id, Seen.of(seen))) fails e and e.message == refusal
    expect tour.ann.send(Server.stops.move(id, none)) fails e and e.message == refusal
    clearing = Server.stops.clear(Seen.of(tour.ann.send(Server.stops.list())))
    expect tour.ann.send(clearing) fails e and e.message == refusal
    expect anonymous().send(Server.stops.add(renamed)) fails e and e.kind is :signed_out
    expect anonymous().send(Server.stops.list()) fails e and e.kind is :signed_out
    expect tour.towns() == ["Longreach", "Windorah", "Birdsville", "Boulia", "Winton"]
  })
}

test "a stop that has changed isn't removed unseen, and one that has gone can't be moved" {
  play(() => {
    tour = on_tour()
    (stop, winton) = (tour.stop("Windorah"), tour.stop("Winton").id)
    noted = StopDetails { ..stop.details, note: "Sold out" }
    _ = tour.manager.send(Server.stops.update(stop.id, Edit.of(stop.details, noted)))
    expect tour.manager.send(Server.stops.remove(stop.id, Seen.of(stop.details))) fails e
      and e.code == "changed_elsewhere"
    tour.manager.send(Server.stops.remove(stop.id, Seen.of(noted)))
    expect tour.manager.send(Server.stops.move(winton, stop.id)) fails e
      and e.message == "That stop is no longer on the route."
    expect tour.towns() == ["Longreach", "Birdsville", "Boulia", "Winton"]
  })
}

test "no town sells a supply that has been removed" {
  play(() => {
    tour = on_tour()
    seen = tour.manager.send(Server.supplies.to_edit(tour.tape))
    tour.manager.send(Server.supplies.remove(tour.tape, Seen.of(seen)))
    _ = tour.manager.send(Server.stops.add(StopDetails { town: "Quilpie", sells: [tour.tape] }))
    expect tour.stop("Longreach").details.sells == [tour.batteries]
    expect tour.stop("Quilpie").details.sells.is_empty()
  })
}

// Bo's count after the school show also allows for opening night, which was in fact rained out.
test "a show that's put off to a later day needs its share, though a count had allowed for it" {
  play(() => {
    tour = on_tour()
    wait(27h)
    tour.bo.send(Server.records.count(tour.tape, 1, 5, :roll, tour.show_key("School show")))
    (is_put_off, opening) = (each(true, false), show("Opening night", 1, 19))
    moved = if is_put_off { show("Opening night", 3, 19) } else { show("Opening night", 1, 18) }
    set_first_shows(tour, [Show { ..moved, id: opening.id }, show("School show", 2, 11)])
    expect tape_needed(tour) == if is_put_off { 4 } else { 2 }
    for title in ["School show", "Opening night"] { tour.play_show(title) }
    expect tour.supply("Tape").aboard == if is_put_off { 3 } else { 5 }
  })
}

test "a show that's put off needs its share, even if it had been marked by mistake" {
  play(() => {
    tour = on_tour()
    wait(27h)
    tour.bo.send(Server.records.count(tour.tape, 1, 5, :roll, tour.show_key("School show")))
    tour.play_show("Opening night")
    opening = tour.show_key("Opening night")
    moved = Show { ..show("Opening night", 3, 19), id: opening.show_id }
    set_first_shows(tour, [moved, show("School show", 2, 11)])
    expect tape_needed(tour) == 2
    tour.manager.send(Server.progress.mark_unplayed(opening))
    expect tape_needed(tour) == 4
  })
}

test "a played show's date can be corrected, if no count has allowed for it" {
  play(() => {
    tour = on_tour()
    tour.play_show("Opening night")
    opening = Show { ..show("Opening night", 3, 19), id: tour.show_key("Opening night").show_id }
    set_first_shows(tour, [copy opening])
    expect tour.stop("Longreach").details.shows == [opening] and tape_needed(tour) == 2
  })
}

test "a new show needs its share, even with the id of a canceled one that a count had allowed for" {
  play(() => {
    tour = on_tour()
    tour.bo.send(Server.records.count(tour.tape, 1, 5, :roll, tour.show_key("Opening night")))
    set_first_shows(tour, [])
    set_first_shows(tour, [show("Encore", 1, 19)])
    expect tape_needed(tour) == 4
    tour.play_show("Encore")
    expect tour.supply("Tape").aboard == 3
  })
}

fn set_first_shows(tour: Troupe, shows: List<Show>) {
  here = tour.stop("Longreach")
  change = Edit.of(here.details, StopDetails { ..here.details, shows })
  _ = tour.manager.send(Server.stops.update(here.id, change))
}

// For Longreach's shows and Windorah's one. Bo's own supply is the first on his list.
fn tape_needed(tour: Troupe) -> Int? {
  tour.bo.send(Server.shopping.here())?.lines[0].outlook.needed
}
