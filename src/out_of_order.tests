// Crew count as they pack up, and the manager marks the shows days later. Each show uses 8
// batteries, and only the first stop sells them.
import calls { Edit }
import test_tabs { css }
import time
import server/scenarios { TestClient, kill, start, wait }
import ./helpers/tour { show }
import ./helpers/tours { three_towns, two_towns }
import ./main { play }
import ./progress
import ./records
import ./route { Show, ShowKey, StopDetails }
import ./shopping
import ./stops
import ./supplies
import ./supply { SupplyDetails }

with scenarios

// ## Undoing a show

test "an undone show is back on the list and takes its share, though a count had allowed for it" {
  play(() => {
    tour = two_towns()
    tour.count("Batteries", 4, after: "Matinee")
    for title in ["Morning", "Matinee"] { tour.mark(title) }
    expect tour.aboard_and_to_buy() == (4, 4)
    tour.undo("Morning")
    expect tour.aboard_and_to_buy() == (4, 12)
      and tour.supply("Batteries").runs_out?.show.title == "Morning"
    tour.buy("Batteries", 12)
    tour.mark("Morning")
    expect tour.aboard_and_to_buy() == (8, 0)
  })
}

test "undoing one show leaves a count allowing for the others" {
  play(() => {
    tour = two_towns()
    tour.count("Batteries", 4, after: "Matinee")
    tour.mark("Morning")
    tour.undo("Morning")
    expect tour.aboard_and_to_buy() == (4, 12)
    tour.mark("Matinee")
    expect tour.aboard_and_to_buy() == (4, 12)
  })
}

test "a show that's marked, counted, undone and marked again takes a second share" {
  play(() => {
    tour = two_towns()
    tour.count("Batteries", 40)
    tour.mark("Morning")
    tour.count("Batteries", 32)
    tour.undo("Morning")
    tour.mark("Morning")
    expect tour.supply("Batteries").aboard == 24
  })
}

// ## Moving a show

test "correcting a marked show's date changes no amount, until the show is undone" {
  play(() => {
    tour = two_towns()
    tour.count("Batteries", 4, after: "Matinee")
    for title in ["Morning", "Matinee"] { tour.mark(title) }
    tour.move_show("Morning", 3, 11)
    list = tour.here()
    expect list.details.shows.last() == show("Morning", 3, 11, id: 1) and list.played == [1, 2]
    expect tour.aboard_and_to_buy() == (4, 4)
    tour.undo("Morning")
    expect tour.aboard_and_to_buy() == (4, 12)
  })
}

test "an unmarked show is back on the list once it's put off, even to later the same day" {
  play(() => {
    tour = two_towns()
    tour.count("Batteries", 4, after: "Matinee")
    tour.move_show("Morning", 0, 10, minute: 30)
    expect tour.aboard_and_to_buy() == (4, 4)
    (hour, minute) = each((18, 0), (10, 31))
    tour.move_show("Morning", 0, hour, minute: minute)
    expect tour.aboard_and_to_buy() == (4, 12)
    tour.mark("Matinee")
    expect tour.aboard_and_to_buy() == (4, 12)
    tour.mark("Morning")
    expect tour.aboard_and_to_buy() == (0, 8)
  })
}

test "a show that's renamed, or moved to a later hour of an earlier day, isn't put off" {
  play(() => {
    tour = two_towns()
    tour.count("Batteries", 4, after: "Matinee")
    tour.move_show("Morning", -1, 18)
    tour.edit_stop("Alpha", it => it.shows[1].title = "Afternoon")
    expect tour.aboard_and_to_buy() == (4, 4)
    for title in ["Morning", "Afternoon"] { tour.mark(title) }
    expect tour.aboard_and_to_buy() == (4, 4)
  })
}

// ## Counting in a town that the manager hasn't driven on to

test "a count asks about the shows that have begun in every town, and they take nothing more"
    with test_tabs {
  play(() => {
    tour = three_towns()
    tab = tour.manager.open_tab("/")
    tab.click("Count Batteries")
    expect tab.texts(css("dialog label:has([type=radio])")) == [
      "Before Hall show in Alpha",
      "After Hall show in Alpha, Fri Feb 26, 7:30 PM",
      "After Camel show in Boulia, Sun Feb 28, 7:30 PM",
    ]
    tab.type("How many are aboard?", "10")
    tab.click("After Camel show in Boulia, Sun Feb 28, 7:30 PM")
    tab.click("Save the count")
    list = tour.here()
    expect tour.aboard_and_to_buy() == (10, 0) and tour.supply("Batteries").runs_out is none
    expect list.details.town == "Alpha" and list.played.is_empty()

    kill()
    start([])
    tour.mark("Hall show")
    tour.drive_on()
    tour.mark("Camel show")
    expect tour.supply("Batteries").aboard == 10
  })
}

test "a count allows for a show that's earlier on the route only if it starts no later" {
  play(() => {
    (alpha_day, to_buy) = each((3, 6), (1, 6), (0, 0))
    tour = three_towns(alpha_day: alpha_day)
    tour.count("Batteries", 10, after: "Camel show")
    expect tour.aboard_and_to_buy() == (10, to_buy)
  })
}

test "a count never allows for a show that's later on the route" {
  play(() => {
    tour = three_towns(boulia_day: -3)
    tour.count("Batteries", 10, after: "Hall show")
    expect tour.aboard_and_to_buy() == (10, 6)
  })
}

test "a count is refused after a show that hasn't begun, is marked or is gone, or after a purchase" {
  play(() => {
    tour = three_towns()
    tour.mark("Hall show")
    (opened, camel) = (tour.supply("Batteries").version, tour.show_key("Camel show"))
    tour.buy("Batteries", 3)
    changed = "The shows have changed. Say again when you counted."
    (version, after, reason) = each(
      (opened + 1, tour.show_key("Pub show"), "Pub show hasn't begun yet."),
      (opened + 1, tour.show_key("Hall show"), changed),
      (opened + 1, ShowKey { ..camel, show_id: 2 }, changed),
      (opened + 1, ShowKey { ..camel, stop_id: "gone" }, changed),
      (opened, camel, "bought 3 pieces after you opened this screen."),
    )

    expect tour.manager.send(
      Server.records.count(tour.batteries, version, 10, :piece, after)
    ) fails e and e.message.contains(reason)
    expect tour.aboard_and_to_buy() == (3, 13) and tour.supply("Batteries").version == opened + 1
  })
}

test "an open count asks again if the show that it came after is put off" with test_tabs {
  play(() => {
    tour = three_towns()
    tab = tour.manager.open_tab("/")
    tab.click("Count Batteries")
    tab.type("How many are aboard?", "10")
    tab.click("After Camel show in Boulia, Sun Feb 28, 7:30 PM")
    tour.move_show("Camel show", 0, 21)
    wait(15s)
    expect not tab.is_checked("After Camel show in Boulia, Sun Feb 28, 9:00 PM")
    tab.click("Save the count")
    expect tour.supply("Batteries").version == 0
  })
}
