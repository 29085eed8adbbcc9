import calls { Edit, Seen }
import test_tabs { css }
import server/scenarios { move_clock, wait }
import ./helpers/screens { figures }
import ./helpers/tour { Tour, show }
import ./helpers/tours { alpha_tour, longreach_tour, two_towns }
import ./main { play }
import ./records
import ./route { StopDetails }
import ./shopping
import ./stops
import ./supplies

with scenarios

test "a show takes its share of every supply, but never more than there is" {
  play(() => {
    tour = longreach_tour()
    tour.count("Batteries", 5)
    tour.mark("Opening night")
    expect tour.aboard() == [0, 5, 3]

    // The three that were missing aren't owed by a later purchase, or given back by an undo.
    tour.buy("Batteries", 10, by: tour.ann)
    expect tour.aboard() == [10, 5, 3]
    tour.undo("Opening night")
    expect tour.aboard() == [15, 7, 4]
  })
}

test "undoing a show leaves a later count alone" {
  play(() => {
    tour = longreach_tour()
    tour.mark("Opening night")
    tour.count("Tape", 7)
    undoing = Server.progress.mark_unplayed(tour.show_key("Opening night"))
    tour.manager.send(undoing)
    expect tour.manager.send(undoing) fails e and e.kind is :invalid
    expect tour.aboard() == [20, 7, 4]
  })
}

test "undoing one show puts back just what that one took, each time" {
  play(() => {
    tour = longreach_tour()
    tour.count("Batteries", 11)
    for title in ["Opening night", "School show"] { tour.mark(title) }
    for title in ["School show", "Opening night"] {
      tour.undo(title)
      expect tour.aboard() == if title == "School show" { [3, 5, 3] } else { [11, 7, 4] }
    }
  })
}

test "undoing a show that was marked by mistake leaves the right one its whole share" {
  play(() => {
    tour = longreach_tour()
    tour.count("Batteries", 11)
    for title in ["School show", "Opening night"] { tour.mark(title) }
    tour.undo("School show")
    expect tour.aboard() == [3, 5, 3]
    expect tour.ann.send(Server.shopping.here())?.lines[0].outlook.to_buy == 37
    tour.undo("Opening night")
    expect tour.aboard() == [11, 7, 4]
  })
}

test "an undone show is back on the list and takes its share, though a count had allowed for it" {
  play(() => {
    tour = two_towns()
    tour.count("Batteries", 4, after: "Matinee")
    for title in ["Morning", "Matinee"] { tour.mark(title) }
    expect tour.aboard_and_to_buy() == (4, 4)
    tour.undo("Morning")
    expect tour.aboard_and_to_buy() == (4, 12)
      and tour.supply("Batteries").runs_out?.show.title == "Morning"
    tour.buy("Batteries", 12)
    tour.mark("Morning")
    expect tour.aboard_and_to_buy() == (8, 0)
  })
}

test "undoing one show leaves a count allowing for the others" {
  play(() => {
    tour = two_towns()
    tour.count("Batteries", 4, after: "Matinee")
    tour.mark("Morning")
    tour.undo("Morning")
    expect tour.aboard_and_to_buy() == (4, 12)
    tour.mark("Matinee")
    expect tour.aboard_and_to_buy() == (4, 12)
  })
}

test "a show that's marked, counted, undone and marked again takes a second share" {
  play(() => {
    tour = two_towns()
    tour.count("Batteries", 40)
    tour.mark("Morning")
    tour.count("Batteries", 32)
    tour.undo("Morning")
    tour.mark("Morning")
    expect tour.supply("Batteries").aboard == 24
  })
}

test "a count from before a show was marked is refused" {
  play(() => {
    tour = longreach_tour()
    opened = tour.supply("Tape")
    tour.mark("Opening night")
    expect tour.bo.send(Server.records.count(opened.id, opened.version, 7, :roll)) fails e
      and e.message.contains("Opening night was marked as played after you opened this screen.")
  })
}

test "the troupe leaves once its shows are played, and a second press doesn't skip a town" {
  play(() => {
    tour = longreach_tour()
    (longreach, windorah) = (tour.stop("Longreach").id, tour.stop("Windorah").id)
    leaving = Server.progress.drive_on(longreach, windorah)
    tour.mark("Opening night")
    expect tour.manager.send(leaving) fails e
      and e.message.starts_with("School show hasn't been marked")
    tour.mark("School show")
    expect tour.manager.send(Server.progress.drive_on(longreach, none)) fails e
      and e.message.starts_with("The next stop has changed.")
    tour.manager.send(leaving)
    expect tour.manager.send(leaving) fails e and e.message == "The troupe isn't at that stop."
    expect tour.towns() == ["Windorah", "Birdsville", "Boulia", "Winton"]

    tour.mark("Hall show")
    expect tour.manager.send(Server.progress.go_back(longreach)) fails e and e.kind is :invalid
    tour.undo("Hall show")
    tour.manager.send(Server.progress.go_back(longreach))
    expect tour.towns()[0] == "Longreach" and tour.aboard() == [4, 3, 2]
  })
}

test "a town that the troupe turns back to doesn't sell a supply that was removed meanwhile" {
  play(() => {
    tour = longreach_tour()
    longreach = leave_longreach(tour)
    tour.remove_supply("Tape")
    tour.manager.send(Server.progress.go_back(longreach))
    expect tour.stop("Longreach").details.sells == [tour.batteries]
  })
}

test "turning back doesn't take the route over 100 stops" {
  play(() => {
    tour = longreach_tour()
    longreach = leave_longreach(tour)
    for number in 5..=100 { tour.add_stop("Stop {number}") }

    expect tour.manager.send(Server.progress.go_back(longreach)) fails e
      and e.message == "The route is full at 100 stops. Remove one first."
    last = tour.stop("Stop 100")
    tour.manager.send(Server.stops.remove(last.id, Seen.of(last.details)))
    tour.manager.send(Server.progress.go_back(longreach))
    expect tour.towns().size == 100 and tour.towns()[0] == "Longreach"
  })
}

// Returns that stop's id.
fn leave_longreach(tour: Tour) -> Text {
  for title in ["Opening night", "School show"] { tour.mark(title) }
  longreach = tour.stop("Longreach").id
  tour.drive_on()
  longreach
}

test "a show that has been played holds its stop in place" {
  play(() => {
    tour = longreach_tour()
    tour.mark("Opening night")
    (here, winton) = (tour.stop("Longreach"), tour.stop("Winton").id)
    without_it = StopDetails { ..here.details, shows: [show("School show", 2, 11)] }
    manager = tour.manager
    expect manager.send(Server.stops.update(here.id, Edit.of(here.details, without_it))) fails e
      and e.message.starts_with("Opening night has been played")
    expect manager.send(Server.stops.remove(here.id, Seen.of(here.details))) fails e
      and e.kind is :invalid
    expect manager.send(Server.stops.move(here.id, none)) fails e and e.kind is :invalid
    expect manager.send(Server.stops.move(winton, here.id)) fails e and e.kind is :invalid
    expect manager.send(Server.progress.mark_played(tour.show_key("Hall show"))) fails e
      and e.message == "The troupe isn't at that stop."
  })
}

test "crew can't move the tour on" {
  play(() => {
    tour = longreach_tour()
    key = tour.show_key("Opening night")
    for call in [
      Server.progress.mark_played(key),
      Server.progress.mark_unplayed(key),
      Server.progress.drive_on(key.stop_id, tour.stop("Windorah").id),
      Server.progress.go_back(key.stop_id),
    ] {
      expect tour.ann.send(call) fails e
        and e.message == "Only a tour manager can change the route."
    }
  })
}

test "a troupe that buys what each list says finishes the tour with nothing over" {
  play(() => {
    tour = longreach_tour()
    tour.count("Makeup", 6)
    var bought = List<Int>()
    while tour.ann.send(Server.shopping.here()) is some(list) {
      for line in list.lines.filter(it => it.outlook.to_buy > 0) {
        tour.manager.send(Server.records.buy(line.supply.id, line.outlook.to_buy, line.supply.unit))
        bought.push(line.outlook.to_buy)
      }

      for each_show in list.details.shows {
        expect tour.ann.send(Server.supplies.list()).all(it => it.aboard >= it.per_show)
        tour.mark(each_show.title)
      }

      tour.manager.send(Server.progress.drive_on(list.stop_id, list.waypoints.get(1)?.id))
    }

    expect bought == [28, 7, 24, 3, 4] and tour.aboard() == [0, 0, 0]
    expect tour.ann.send(Server.progress.behind()).map(stop => stop.town)
      == ["Winton", "Boulia", "Birdsville", "Windorah", "Longreach"]
  })
}

// ## Through the page

test "a manager plays the shows, is warned before leaving short, and can turn back" with test_tabs {
  play(() => {
    tour = longreach_tour()
    tab = tour.manager.open_tab("/")
    tab.click("Mark played: Opening night, Mon Mar 1, 7:00 PM")
    expect tab.is_visible("40 pieces for 5 shows before Boulia, with 12 aboard.")
    expect figures(tab, "buy") == ["Batteries: 28 pieces"]
    expect tab.is_disabled("Drive on to Windorah")

    tab.click("Mark played: School show, Tue Mar 2, 11:00 AM")
    tab.click("Drive on to Windorah")
    expect tab.is_visible("Still to buy here: Batteries.")
    tab.click("Stay")
    expect tour.towns()[0] == "Longreach"
    tab.click("Drive on to Windorah")
    tab.click("Leave anyway")
    expect tab.texts(css("h1")) == ["Windorah"]
    expect figures(tab, "short") == ["Batteries: 28 short", "Makeup: 2 short"]

    tab.click("Route")
    tab.click("We're still in Longreach")
    tab.click("To buy")
    tab.click("Undo School show, Tue Mar 2, 11:00 AM")
    expect tour.aboard() == [12, 5, 3]
  })
}

test "a tour can end at a stop with no shows, and turn back to it" with test_tabs {
  play(() => {
    tour = alpha_tour(10)
    tour.clear_route()
    tour.add_stop("Eromanga", ["Batteries"])
    (tab, line) = (tour.manager.open_tab("/"), css(".lines p"))
    expect tab.is_visible("The troupe is only passing through.")
    expect tab.texts(line) == ["10 spare", "No shows before the tour ends, with 10 aboard."]
    tab.click("Finish the tour")
    expect tab.texts(css("h1")) == ["There are no stops ahead"] and tab.count(css("dialog")) == 0

    tab.click("Route")
    tab.click("We're still in Eromanga")
    tab.click("To buy")
    expect tab.texts(css("h1")) == ["Eromanga"] and tab.texts(line)[0] == "10 spare"
  })
}

test "the show where a supply runs out is named from among those still to be played"
    with test_tabs {
  play(() => {
    tour = longreach_tour()
    tour.count("Makeup", 1)
    tour.mark("Opening night")
    expect tour.ann.open_tab("/").is_visible("School show in Longreach, Tue Mar 2, 11:00 AM")
  })
}

test "a show whose date has passed is pointed out, and still counts" with test_tabs {
  play(() => {
    tour = longreach_tour()
    wait(24h)
    tab = tour.ann.open_tab("/")
    expect tab.count(css(".playbill .warning")) == 1 and tab.count(css(".playbill button")) == 0
    expect figures(tab, "buy") == ["Batteries: 28 pieces"]
  })
}

test "a double click doesn't undo the show that it has just marked" with test_tabs {
  play(() => {
    tour = longreach_tour()
    tour.manager.open_tab("/").double_click("Mark played: Opening night, Mon Mar 1, 7:00 PM")
    expect tour.aboard() == [12, 5, 3]
  })
}

test "a show is pointed out once its date passes, on a screen that was left open" with test_tabs {
  play(() => {
    tab = longreach_tour().ann.open_tab("/")
    expect not tab.is_visible("Past, and not marked")
    move_clock(24h)
    wait(1s)
    expect tab.is_visible("Past, and not marked")
  })
}
