// Counts and purchases that are open as the route changes, on `alpha_tour`.
import calls { Seen }
import test_tabs { css }
import server/scenarios { wait }
import ./helpers/screens { boxes, counting, figures, fill_in, is_open }
import ./helpers/tour { Tour }
import ./helpers/tours { alpha_tour }
import ./main { play }
import ./progress
import ./stops

with scenarios, test_tabs

test "a count stays open as the manager drives on, and is still refused after a purchase" {
  play(() => {
    tour = alpha_tour(10)
    for title in ["Show 1", "Show 2"] { tour.mark(title) }
    tab = tour.ann.open_tab("/route")
    tab.click("Alpha")
    tab.click("Count Batteries")
    fill_in(tab, "1", "5")
    tour.drive_on()
    wait(2s)
    expect is_open(tab) and boxes(tab) == ("1", "5")

    has_purchase = each(false, true)
    tab.reload()
    if has_purchase { tour.buy("Batteries", 24) }

    tab.reload()
    expect is_open(tab) and boxes(tab) == ("1", "5")
    if has_purchase {
      expect tab.texts(css("dialog button")) == ["Count again", "Cancel"]
      expect tour.supply("Batteries").aboard == 24
      return
    }

    tab.click("Save the count")
    expect tour.supply("Batteries").aboard == 29
      and tab.is_visible("That stop is no longer on the route.")
    tab.click("Back to the tour")
    expect tab.texts(css("h1")) == ["Boulia"] and figures(tab, "enough") == ["Batteries: 13 spare"]
  })
}

test "a count on To buy stays open as the route is cleared, and comes back until it's saved" {
  play(() => {
    tour = alpha_tour(10)
    tab = counting(tour.ann, "1", "5")
    tour.clear_route()
    wait(2s)
    expect is_open(tab) and boxes(tab) == ("1", "5")
    tab.reload()
    tab.click("Save the count")
    expect tour.supply("Batteries").aboard == 29
    tab.reload()
    expect not is_open(tab) and tab.is_visible("There are no stops ahead")
  })
}

test "a purchase on To buy stays open as the route is cleared" {
  play(() => {
    tour = alpha_tour(10)
    tab = tour.ann.open_tab("/")
    tab.click("Bought Batteries")
    fill_in(tab, "1", "")
    tour.clear_route()
    wait(2s)
    expect is_open(tab)
    tab.click("Save the purchase")
    expect tour.supply("Batteries").aboard == 34
  })
}

test "a count whose stop has gone comes back once there's a signal, if it's still theirs" {
  play(() => {
    tour = alpha_tour(10)
    tab = counting(tour.ann, "1", "5", address_of(tour, each(:to_buy, :alpha)))
    tour.clear_route()
    wait(2s)
    is_hers = each(true, false)
    if not is_hers { tour.edit_supply("Batteries", it => it.keeper_ids = []) }

    tab.set_network(:lost_request(1000), only: "supplies/list")
    tab.reload()
    wait(45s)
    expect not is_open(tab)
    tab.set_network(:ok)
    wait(45s)
    expect is_open(tab) == is_hers
  })
}

// ## Any change of the route

type Screen = to_buy | alpha | supplies | batteries
type RouteChange = drive_on | finish | turn_back | remove_first | move_first | add_stop | clear
type Step = route(RouteChange) | reload | buy
type Steps = List<Step> where it.size <= 5

fn address_of(tour: Tour, screen: Screen) -> Text {
  match screen {
    :to_buy => "/"
    :alpha => "/stops/{tour.stop("Alpha").id}"
    :supplies => "/supplies"
    :batteries => "/supplies/{tour.batteries}"
  }
}

// A stop's shows are canceled before it's left, since marking one would spoil a count.
fn change_route(tour: Tour, change: RouteChange) {
  (manager, ahead) = (tour.manager, tour.manager.send(Server.stops.list()))
  match (change, ahead.first()) {
    (:drive_on, some(here)) => {
      tour.edit_stop(here.details.town, it => it.shows = [])
      tour.drive_on()
    }
    (:finish, _) => for _ in ahead { change_route(tour, :drive_on) }
    (:turn_back, _) => if manager.send(Server.progress.behind()).first() is some(left) {
      manager.send(Server.progress.go_back(left.id))
    }
    (:remove_first, some(here)) => manager.send(Server.stops.remove(here.id, Seen.of(here.details)))
    (:move_first, some(here)) => manager.send(Server.stops.move(here.id, none))
    (:add_stop, _) => tour.add_stop("Eromanga")
    (:clear, _) => tour.clear_route()
    (:drive_on | :remove_first | :move_first, none) => {}
  }
}

// It opens a count or a purchase of 29, takes the steps, and then saves or cancels that.
fn check_outlasts(screen: Screen, is_count: Bool, steps: [Step], is_saved: Bool) {
  tour = alpha_tour(10)
  tab = tour.ann.open_tab(address_of(tour, screen))
  tab.click(if is_count { "Count Batteries" } else { "Bought Batteries" })
  fill_in(tab, "1", "5")
  var aboard = 10
  for step in steps {
    match step {
      :route(change) => change_route(tour, change)
      :reload => tab.reload()
      :buy => {
        tour.buy("Batteries", 24)
        aboard += 24
      }
    }

    wait(2s)
    if step is :reload and not is_count {
      expect not is_open(tab)
      return
    }

    expect is_open(tab) and boxes(tab) == ("1", "5")
  }

  is_refused = is_count and aboard > 10
  expect tab.is_visible("Count again") == is_refused
  if is_saved and not is_refused {
    tab.click(if is_count { "Save the count" } else { "Save the purchase" })
    aboard = if is_count { 29 } else { aboard + 29 }
  } else {
    tab.click("Cancel")
  }

  expect not is_open(tab) and tour.supply("Batteries").aboard == aboard
  wait(1s)
  tab.click("To buy")
  expect tab.address() == "/" and not is_open(tab)
}

test "on a stop's list, a count or a purchase outlasts each change of the route" {
  set_time_limit(3m)
  play(() => {
    change = each(RouteChange.all)
    check_outlasts(each(:to_buy, :alpha), each(true, false), [:route(change)], is_saved: true)
  })
}

test "on any screen, a count or a purchase outlasts any changes, and a count any reloads" (
  screen: Screen,
  is_count: Bool,
  steps: Steps,
  is_saved: Bool,
) {
  set_time_limit(3m)
  play(() => check_outlasts(screen, is_count, steps, is_saved))
}
