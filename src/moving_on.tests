// Counts and purchases that are open as the route changes, on the tour in packs.tests.
import calls { Seen }
import test_tabs { css }
import server/scenarios { wait }
import ./main { play }
import ./packs { Tour, fill_in, touring }
import ./progress
import ./records
import ./reload { boxes, counting, is_open }
import ./shopping { figures }
import ./stops

with scenarios, test_tabs

fn play_alpha(tour: Tour) {
  for key in tour.show_keys()[..2] { tour.manager.send(Server.progress.mark_played(key)) }
}

fn clear_route(tour: Tour) {
  tour.manager.send(Server.stops.clear(Seen.of(tour.manager.send(Server.stops.list()))))
  wait(2s)
}

test "a count stays open as the manager drives on, and is still refused after a purchase" {
  play(() => {
    tour = touring(10)
    play_alpha(tour)
    tab = tour.ann.open_tab("/route")
    tab.click("Alpha")
    tab.click("Count Batteries")
    fill_in(tab, "1", "5")
    tour.manager.send(Server.progress.drive_on(tour.stop_ids["Alpha"], tour.stop_ids["Boulia"]))
    wait(2s)
    expect is_open(tab) and boxes(tab) == ("1", "5")

    has_purchase = each(false, true)
    tab.reload()
    if has_purchase {
      tour.manager.send(Server.records.buy(tour.batteries, 24, :piece))
    }

    tab.reload()
    expect is_open(tab) and boxes(tab) == ("1", "5")
    if has_purchase {
      expect tab.texts(css("dialog button")) == ["Count again", "Cancel"]
      expect tour.listed().aboard == 24
      return
    }

    tab.click("Save the count")
    expect tour.listed().aboard == 29 and tab.is_visible("That stop is no longer on the route.")
    tab.click("Back to the tour")
    expect tab.texts(css("h1")) == ["Boulia"] and figures(tab, "enough") == ["Batteries: 13 spare"]
  })
}

test "a count on To buy stays open as the route is cleared, and comes back until it's saved" {
  play(() => {
    tour = touring(10)
    tab = counting(tour, "1", "5")
    clear_route(tour)
    expect is_open(tab) and boxes(tab) == ("1", "5")
    tab.reload()
    tab.click("Save the count")
    expect tour.listed().aboard == 29
    tab.reload()
    expect not is_open(tab) and tab.is_visible("There are no stops ahead")
  })
}

test "a purchase on To buy stays open as the route is cleared" {
  play(() => {
    tour = touring(10)
    tab = tour.ann.open_tab("/")
    tab.click("Bought Batteries")
    fill_in(tab, "1", "")
    clear_route(tour)
    expect is_open(tab)
    tab.click("Save the purchase")
    expect tour.listed().aboard == 34
  })
}
