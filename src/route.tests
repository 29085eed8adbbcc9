// Scenes on the route's screens. stops.tests calls the server directly.
import test_tabs { css }
import server/scenarios
import ./helpers/tours { longreach_tour }
import ./main { play }

with scenarios, test_tabs

test "crew read the route, but get no way to change it" {
  play(() => {
    tour = longreach_tour()
    tab = tour.ann.open_tab("/route")
    expect tab.texts(css(".stop h2")) == ["Longreach", "Windorah", "Birdsville", "Boulia", "Winton"]
    expect tab.texts(css(".stop-name p"))[..2] == ["2 shows, Mar 1 to Mar 2", "1 show, Mar 4"]
    expect tab.texts(css(".sells span"))
      == ["Batteries", "Tape", "Nothing is sold here", "Tape", "Batteries", "Makeup", "Tape"]
    expect not tab.is_visible("Add a stop") and not tab.is_visible("Edit Boulia")
    for address in ["/route/new", "/route/{tour.stop("Boulia").id}"] {
      tab.visit(address)
      expect tab.is_visible("Only a tour manager can change the route.")
    }
  })
}

test "a manager adds a stop, whose shows follow on from the last one" {
  play(() => {
    tour = longreach_tour()
    tab = tour.manager.open_tab("/route")
    tab.click("Add a stop")
    tab.type("Town", "Hughenden")
    tab.click("Add a show")
    tab.type("Name of show 1", "Encore")
    tab.click("Add a show")
    tab.click("Makeup")
    tab.click("Add to the route")
    saved = tour.stop("Hughenden")
    expect saved.supply_names == ["Makeup"]
    expect saved.details.shows.map(show => "{show.title} {show.date}")
      == ["Encore 2027-03-13", "Encore 2027-03-14"]
  })
}

test "a manager cancels a show, and then the whole stop" {
  play(() => {
    tour = longreach_tour()
    tab = tour.manager.open_tab("/route")
    tab.click("Edit Birdsville")
    tab.click("Remove show 2")
    tab.click("Save")
    expect tour.stop("Birdsville").details.shows.map(show => show.title)
      == ["Matinee", "Races show"]
    tab.click("Edit Birdsville")
    tab.click("Remove this stop")
    tab.click("Remove")
    expect tab.texts(css(".stop h2")) == ["Longreach", "Windorah", "Boulia", "Winton"]
  })
}

test "a manager moves a stop, and is warned that the dates are out of order" {
  play(() => {
    tour = longreach_tour()
    tab = tour.manager.open_tab("/route")
    expect tab.count(css(".stop .warning")) == 0
    tab.press_in("Move Windorah", "space")
    tab.press("down")
    tab.press("space")
    expect tour.towns() == ["Longreach", "Birdsville", "Windorah", "Boulia", "Winton"]
    expect tab.texts(css(".stop:has(.warning) h2")) == ["Windorah"]
  })
}

test "clearing the route removes the stops ahead and behind, and keeps what's aboard" {
  play(() => {
    tour = longreach_tour()
    for title in ["Opening night", "School show"] { tour.mark(title) }
    tour.drive_on()
    tab = tour.manager.open_tab("/route")
    expect tab.texts(css(".behind small")) == ["2 shows, Mar 1 to Mar 2"]
    tab.click("Clear the route for a new tour")
    tab.click("Clear it")
    expect tab.is_visible("There are no stops ahead.") and not tab.is_visible("Behind us")
    expect tour.aboard() == [4, 3, 2]
  })
}
