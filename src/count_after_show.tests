// A count that's taken after a show, before that's marked, and so allows for it.
import test_tabs { css }
import server/scenarios { kill, move_clock, start, wait }
import ./helpers/screens { figures }
import ./helpers/tour { show }
import ./helpers/tours { longreach_tour, three_towns }
import ./main { play }
import ./records
import ./route { ShowKey }
import ./stops

with scenarios, test_tabs

// ## Which shows it allows for

test "a count only allows for a show that has begun, and then for the earlier ones too" {
  play(() => {
    tour = longreach_tour()
    expect tour.count("Tape", 3, after: "School show", by: tour.bo) fails e
      and e.message == "School show hasn't begun yet."
    wait(27h)
    expect tour.count("Tape", 3, after: "Hall show", by: tour.bo) fails e
      and e.message == "Hall show hasn't begun yet."
    tour.count("Tape", 3, after: "School show", by: tour.bo)
    tour.mark("Opening night")
    tour.mark("School show")
    expect tour.aboard() == [4, 3, 2]
  })
}

test "a count after a show moves where the supply runs out, until another count corrects it" {
  play(() => {
    tour = longreach_tour()
    wait(13h)
    tour.count("Tape", 1, after: "Opening night", by: tour.bo)
    expect tour.supply("Tape").runs_out?.show.title == "School show"
    tour.count("Tape", 1)
    expect tour.supply("Tape").runs_out?.show.title == "Opening night"
  })
}

test "a count allows for a show that's earlier on the route only if it starts no later" {
  play(() => {
    (alpha_day, to_buy) = each((3, 6), (1, 6), (0, 0))
    tour = three_towns(alpha_day: alpha_day)
    tour.count("Batteries", 10, after: "Camel show")
    expect tour.aboard_and_to_buy() == (10, to_buy)
  })
}

test "a count never allows for a show that's later on the route" {
  play(() => {
    tour = three_towns(boulia_day: -3)
    tour.count("Batteries", 10, after: "Hall show")
    expect tour.aboard_and_to_buy() == (10, 6)
  })
}

test "a count is refused after a show that hasn't begun, is marked or is gone, or after a purchase" {
  play(() => {
    tour = three_towns()
    tour.mark("Hall show")
    (opened, camel) = (tour.supply("Batteries").version, tour.show_key("Camel show"))
    tour.buy("Batteries", 3)
    changed = "The shows have changed. Say again when you counted."
    (version, after, reason) = each(
      (opened + 1, tour.show_key("Pub show"), "Pub show hasn't begun yet."),
      (opened + 1, tour.show_key("Hall show"), changed),
      (opened + 1, ShowKey { ..camel, show_id: 2 }, changed),
      (opened + 1, ShowKey { ..camel, stop_id: "gone" }, changed),
      (opened, camel, "bought 3 pieces after you opened this screen."),
    )

    expect tour.manager.send(
      Server.records.count(tour.batteries, version, 10, :piece, after)
    ) fails e and e.message.contains(reason)
    expect tour.aboard_and_to_buy() == (3, 13) and tour.supply("Batteries").version == opened + 1
  })
}

// ## When did you count?

test "a count taken after a show, before it's marked, doesn't lose that show twice" {
  play(() => {
    tour = longreach_tour()
    wait(13h)
    tab = tour.ann.open_tab("/")
    tab.click("Count Batteries")
    tab.type("How many are aboard?", "11")
    tab.click("Save the count")
    expect tour.supply("Batteries").aboard == 20 and tab.count(css("dialog input[type=radio]")) == 2

    is_after = each(true, false)
    tab.click(
      if is_after {
        "After Opening night in Longreach, Mon Mar 1, 7:00 PM"
      } else {
        "Before Opening night in Longreach"
      }
    )
    tab.click("Save the count")
    to_buy = if is_after { "Batteries: 29 pieces" } else { "Batteries: 37 pieces" }
    expect figures(tab, "buy") == [to_buy]
    expect tab.is_visible("Hall show in Windorah, Thu Mar 4, 7:00 PM") == is_after

    tour.mark("Opening night")
    tab.reload()
    expect tour.aboard() == [if is_after { 11 } else { 3 }, 5, 3]
      and figures(tab, "buy") == [to_buy]
  })
}

test "a count asks about the shows that have begun in every town, and they take nothing more" {
  play(() => {
    tour = three_towns()
    tab = tour.manager.open_tab("/")
    tab.click("Count Batteries")
    expect tab.texts(css("dialog label:has([type=radio])")) == [
      "Before Hall show in Alpha",
      "After Hall show in Alpha, Fri Feb 26, 7:30 PM",
      "After Camel show in Boulia, Sun Feb 28, 7:30 PM",
    ]
    tab.type("How many are aboard?", "10")
    tab.click("After Camel show in Boulia, Sun Feb 28, 7:30 PM")
    tab.click("Save the count")
    list = tour.here()
    expect tour.aboard_and_to_buy() == (10, 0) and tour.supply("Batteries").runs_out is none
    expect list.details.town == "Alpha" and list.played.is_empty()

    kill()
    start([])
    tour.mark("Hall show")
    tour.drive_on()
    tour.mark("Camel show")
    expect tour.supply("Batteries").aboard == 10
  })
}

test "a count asks about a show that began while its screen was open" {
  play(() => {
    tour = longreach_tour()
    wait(9h)
    tab = tour.ann.open_tab("/")
    tab.click("Count Batteries")
    expect not tab.is_visible("When did you count?")
    move_clock(4h)
    wait(1s)
    tab.type("How many are aboard?", "12")
    tab.click("Save the count")
    expect tour.supply("Batteries").aboard == 20
    tab.click("After Opening night in Longreach, Mon Mar 1, 7:00 PM")
    wait(5s)
    tab.click("Save the count")
    tour.mark("Opening night")
    expect tour.supply("Batteries").aboard == 12
  })
}

test "a count that opened with no signal isn't saved before it has asked about a show" {
  play(() => {
    tour = longreach_tour()
    wait(13h)
    tab = tour.ann.open_tab("/")
    tab.set_network(:offline)
    tab.click("Count Batteries")
    tab.type("How many are aboard?", "12")
    tab.click("Save the count")
    tab.set_network(:ok)
    wait(40s)
    expect tab.is_visible("When did you count?") and tour.supply("Batteries").aboard == 20
  })
}

// A show's id only tells it from the others at its stop.
test "a count after one town's show isn't put down to another's, if the stops are moved" {
  play(() => {
    tour = longreach_tour()
    same_id = tour.show_key("Opening night").show_id
    tour.add_stop("Ilfracombe", [], [show("Pub night", 1, 20, id: same_id)])
    (ilfracombe, longreach) = (tour.stop("Ilfracombe").id, tour.stop("Longreach").id)
    wait(13h)
    tab = tour.ann.open_tab("/")
    tab.click("Count Batteries")
    tab.type("How many are aboard?", "12")
    tab.click("After Opening night in Longreach, Mon Mar 1, 7:00 PM")
    is_on_its_way = each(true, false)
    if is_on_its_way {
      tab.set_network(:late_request(2s))
      tab.click("Save the count")
    }

    tour.manager.send(Server.stops.move(ilfracombe, longreach))
    wait(15s)

    // A form that's still open asks again.
    if not is_on_its_way { tab.click("Save the count") }
    aboard = if is_on_its_way { 12 } else { 20 }
    expect tour.supply("Batteries").aboard == aboard
    tour.mark("Pub night")
    expect tour.supply("Batteries").aboard == aboard - 8
  })
}
