// A stock's arithmetic, and scenes of counts and purchases on the page. records.tests calls the
// server directly.
import calls { Edit }
import test_tabs { css }
import server/scenarios { becomes_true, move_clock, wait }
import ./helpers/screens { figures }
import ./helpers/tour { Tour, show }
import ./helpers/tours { longreach_tour }
import ./main { play }
import ./model { PlainShow, PlainStop, PlainSupply, PlainTour }
import ./route { Show, StopDetails }
import ./stops
import ./supply { SupplyDetails }

with scenarios, test_tabs

type Few = Int where 1 <= it <= 5
type Hour = Int where 10 <= it <= 13
type Step = buy(Few) | mark_or_undo(hour: Hour, share: Few)

// So little is bought that most shows go short.
test "what's aboard is as if the shows that were undone had never been marked" (steps: List<Step>) {
  shows = List.filled_by(4, i => PlainShow { show: show("{10 + i}", 1, 10 + i) })
  var stock = Stock {}
  var plain = PlainTour {
    ahead: [PlainStop { id: "boulia", town: "Boulia", sells: [], shows }],
    supplies: [PlainSupply { id: "tape", per_show: 1 }],
  }

  for step in steps {
    change: Change = match step {
      :buy(amount) => {
        expect plain.supplies[0].buy(amount)
        :purchase(amount)
      }
      :mark_or_undo(hour, share) => {
        key = ShowKey { stop_id: "boulia", show_id: show("Any", 1, hour).id }
        taken = stock.taken_by(key)
        plain.supplies[0].per_show = share
        expect plain.set_played(0, key.show_id, taken is none)
        taken.map(it => Change.show_undone(it))
          else Change.show(ShowUse { show: key, title: "{hour}", amount: share })
      }
    }

    stock = stock.after(change, Moment.epoch())
    expect stock.aboard == plain.supplies[0].aboard
  }
}

test "a keeper counts and buys their own supply, and the history adds up" {
  play(() => {
    tour = longreach_tour()
    tab = tour.bo.open_tab("/")
    expect not tab.is_visible("Count Batteries") and not tab.is_visible("Bought Makeup")
    tab.click("Count Tape")
    tab.type("How many are aboard?", "-1")
    tab.click("Save the count")
    expect tab.is_visible("Enter a whole number from 0 to 1,000,000.")
    tab.type("How many are aboard?", "5")
    tab.click("Save the count")

    tab.click("Tape")
    tab.click("Bought Tape")
    tab.type("How many did you buy?", "4")
    tab.click("Save the purchase")
    expect tab.texts(css(".stats dd"))[..3] == ["9 rolls", "2 rolls", "4 shows"]
    expect tab.texts(css("td:nth-child(2)")) == ["+4", "-2", "+7"]
    expect tab.texts(css("td:nth-child(3)")) == ["9", "5", "7"]
    expect tab.texts(css("td:nth-child(5)")) == ["Bo", "Bo", "Tour manager"]

    tab.click("Take back")
    tab.click("Take it back")
    expect tab.texts(css(".stats dd"))[0] == "5 rolls" and not tab.is_visible("Take back")
  })
}

test "an open count hears of a purchase, and has to start again" {
  play(() => {
    tour = longreach_tour()
    tab = tour.ann.open_tab("/")
    tab.click("Count Batteries")
    tab.type("How many are aboard?", "19")
    tour.buy("Batteries", 12)
    expect becomes_true(15s, () => tab.is_visible("Count again"))
    expect tab.has_text(
      css("dialog"),
      "Tour manager bought 12 pieces after you opened this screen.",
    )

    // Enter still sends the form, and the page's newer figures mustn't get the old count through.
    tab.press_in("How many are aboard?", "enter")
    expect tab.has_text(css("dialog"), "Your count wasn't saved.")
    expect tour.supply("Batteries").aboard == 32

    tab.click("Count again")
    expect tab.value("How many are aboard?") == ""
    tab.type("How many are aboard?", "31")
    tab.click("Save the count")
    expect tour.supply("Batteries").aboard == 31 and tab.count(css("dialog")) == 0
  })
}

test "a count that's overtaken by a purchase on its way to the server is refused" {
  play(() => {
    tour = longreach_tour()
    tab = tour.ann.open_tab("/")
    tab.click("Count Batteries")
    tab.type("How many are aboard?", "19")
    tab.set_network(:late_request(2s))
    tab.click("Save the count")
    tour.buy("Batteries", 12)
    expect becomes_true(15s, () => tab.has_text(css("dialog"), "Your count wasn't saved."))
    expect tour.supply("Batteries").aboard == 32
  })
}

test "a count and a purchase are each saved once, whatever the network does" {
  set_time_limit(2m)
  play(() => {
    tour = longreach_tour()
    (tab, fault) = (tour.ann.open_tab("/"), each(0..3))
    for (opening, field, saving) in [
      ("Count Batteries", "How many are aboard?", "Save the count"),
      ("Bought Batteries", "How many did you buy?", "Save the purchase"),
    ] {
      tab.click(opening)
      tab.type(field, "12")
      tab.set_network(match fault {
        0 => :lost_request(1)
        1 => :lost_reply(1)
        else => :repeat(5s)
      })

      tab.click(saving)
      wait(45s)
      expect tab.count(css("dialog")) == 0
    }

    expect tour.supply("Batteries").aboard == 24
  })
}

test "a count taken after a show, before it's marked, doesn't lose that show twice" {
  play(() => {
    tour = longreach_tour()
    wait(13h)
    tab = tour.ann.open_tab("/")
    tab.click("Count Batteries")
    tab.type("How many are aboard?", "11")
    tab.click("Save the count")
    expect tour.supply("Batteries").aboard == 20 and tab.count(css("dialog input[type=radio]")) == 2

    is_after = each(true, false)
    tab.click(
      if is_after {
        "After Opening night in Longreach, Mon Mar 1, 7:00 PM"
      } else {
        "Before Opening night in Longreach"
      }
    )
    tab.click("Save the count")
    to_buy = if is_after { "Batteries: 29 pieces" } else { "Batteries: 37 pieces" }
    expect figures(tab, "buy") == [to_buy]
    expect tab.is_visible("Hall show in Windorah, Thu Mar 4, 7:00 PM") == is_after

    tour.mark("Opening night")
    tab.reload()
    expect tour.aboard() == [if is_after { 11 } else { 3 }, 5, 3]
      and figures(tab, "buy") == [to_buy]
  })
}

test "a count asks about a show that began while its screen was open" {
  play(() => {
    tour = longreach_tour()
    wait(9h)
    tab = tour.ann.open_tab("/")
    tab.click("Count Batteries")
    expect not tab.is_visible("When did you count?")
    move_clock(4h)
    wait(1s)
    tab.type("How many are aboard?", "12")
    tab.click("Save the count")
    expect tour.supply("Batteries").aboard == 20
    tab.click("After Opening night in Longreach, Mon Mar 1, 7:00 PM")
    wait(5s)
    tab.click("Save the count")
    tour.mark("Opening night")
    expect tour.supply("Batteries").aboard == 12
  })
}

test "a count that opened with no signal isn't saved before it has asked about a show" {
  play(() => {
    tour = longreach_tour()
    wait(13h)
    tab = tour.ann.open_tab("/")
    tab.set_network(:offline)
    tab.click("Count Batteries")
    tab.type("How many are aboard?", "12")
    tab.click("Save the count")
    tab.set_network(:ok)
    wait(40s)
    expect tab.is_visible("When did you count?") and tour.supply("Batteries").aboard == 20
  })
}

test "an amount in bottles isn't saved as milliliters, if the unit changes under its screen" {
  play(() => {
    tour = longreach_tour()
    _ = tour.add_supply(SupplyDetails { name: "Glue", unit: :bottle, per_show: 1 })
    (opening, field, saving) = each(
      ("Count Glue", "How many are aboard?", "Save the count"),
      ("Bought Glue", "How many did you buy?", "Save the purchase"),
    )

    tab = tour.manager.open_tab("/")
    tab.click(opening)
    tab.type(field, "3")
    tour.edit_supply("Glue", it => it.unit = :milliliter)
    wait(15s)
    tab.click(saving)
    expect tour.supply("Glue").aboard == 0
    expect tab.has_text(css("dialog"), "Glue is now counted in milliliters.")

    tab.click("Cancel")
    tab.click(opening)
    tab.type(field, "750")
    tab.click(saving)
    expect tour.supply("Glue").aboard == 750
  })
}

// A show's id only tells it from the others at its stop.
test "a count after one town's show isn't put down to another's, if the stops are moved" {
  play(() => {
    tour = longreach_tour()
    same_id = tour.show_key("Opening night").show_id
    tour.add_stop("Ilfracombe", [], [show("Pub night", 1, 20, id: same_id)])
    (ilfracombe, longreach) = (tour.stop("Ilfracombe").id, tour.stop("Longreach").id)
    wait(13h)
    tab = tour.ann.open_tab("/")
    tab.click("Count Batteries")
    tab.type("How many are aboard?", "12")
    tab.click("After Opening night in Longreach, Mon Mar 1, 7:00 PM")
    is_on_its_way = each(true, false)
    if is_on_its_way {
      tab.set_network(:late_request(2s))
      tab.click("Save the count")
    }

    tour.manager.send(Server.stops.move(ilfracombe, longreach))
    wait(15s)

    // A form that's still open asks again.
    if not is_on_its_way { tab.click("Save the count") }
    aboard = if is_on_its_way { 12 } else { 20 }
    expect tour.supply("Batteries").aboard == aboard
    tour.mark("Pub night")
    expect tour.supply("Batteries").aboard == aboard - 8
  })
}
