// The dialogs for a count and a purchase. records.tests calls the server directly.
import test_tabs { css }
import server/scenarios { becomes_true, wait }
import ./helpers/tours { longreach_tour }
import ./main { play }
import ./supply { SupplyDetails }

with scenarios, test_tabs

test "a keeper counts and buys their own supply, and the history adds up" {
  play(() => {
    tour = longreach_tour()
    tab = tour.bo.open_tab("/")
    expect not tab.is_visible("Count Batteries") and not tab.is_visible("Bought Makeup")
    tab.click("Count Tape")
    tab.type("How many are aboard?", "-1")
    tab.click("Save the count")
    expect tab.is_visible("Enter a whole number from 0 to 1,000,000.")
    tab.type("How many are aboard?", "5")
    tab.click("Save the count")

    tab.click("Tape")
    tab.click("Bought Tape")
    tab.type("How many did you buy?", "4")
    tab.click("Save the purchase")
    expect tab.texts(css(".stats dd"))[..3] == ["9 rolls", "2 rolls", "4 shows"]
    expect tab.texts(css("td:nth-child(2)")) == ["+4", "-2", "+7"]
    expect tab.texts(css("td:nth-child(3)")) == ["9", "5", "7"]
    expect tab.texts(css("td:nth-child(5)")) == ["Bo", "Bo", "Tour manager"]

    tab.click("Take back")
    tab.click("Take it back")
    expect tab.texts(css(".stats dd"))[0] == "5 rolls" and not tab.is_visible("Take back")
  })
}

test "an open count hears of a purchase, and has to start again" {
  play(() => {
    tour = longreach_tour()
    tab = tour.ann.open_tab("/")
    tab.click("Count Batteries")
    tab.type("How many are aboard?", "19")
    tour.buy("Batteries", 12)
    expect becomes_true(15s, () => tab.is_visible("Count again"))
    expect tab.has_text(
      css("dialog"),
      "Tour manager bought 12 pieces after you opened this screen.",
    )

    // Enter still sends the form, and the page's newer figures mustn't get the old count through.
    tab.press_in("How many are aboard?", "enter")
    expect tab.has_text(css("dialog"), "Your count wasn't saved.")
    expect tour.supply("Batteries").aboard == 32

    tab.click("Count again")
    expect tab.value("How many are aboard?") == ""
    tab.type("How many are aboard?", "31")
    tab.click("Save the count")
    expect tour.supply("Batteries").aboard == 31 and tab.count(css("dialog")) == 0
  })
}

test "a count that's overtaken by a purchase on its way to the server is refused" {
  play(() => {
    tour = longreach_tour()
    tab = tour.ann.open_tab("/")
    tab.click("Count Batteries")
    tab.type("How many are aboard?", "19")
    tab.set_network(:late_request(2s))
    tab.click("Save the count")
    tour.buy("Batteries", 12)
    expect becomes_true(15s, () => tab.has_text(css("dialog"), "Your count wasn't saved."))
    expect tour.supply("Batteries").aboard == 32
  })
}

test "a count and a purchase are each saved once, whatever the network does" {
  set_time_limit(2m)
  play(() => {
    tour = longreach_tour()
    (tab, fault) = (tour.ann.open_tab("/"), each(0..3))
    for (opening, field, saving) in [
      ("Count Batteries", "How many are aboard?", "Save the count"),
      ("Bought Batteries", "How many did you buy?", "Save the purchase"),
    ] {
      tab.click(opening)
      tab.type(field, "12")
      tab.set_network(match fault {
        0 => :lost_request(1)
        1 => :lost_reply(1)
        else => :repeat(5s)
      })

      tab.click(saving)
      wait(45s)
      expect tab.count(css("dialog")) == 0
    }

    expect tour.supply("Batteries").aboard == 24
  })
}

test "an amount in bottles isn't saved as milliliters, if the unit changes under its screen" {
  play(() => {
    tour = longreach_tour()
    _ = tour.add_supply(SupplyDetails { name: "Glue", unit: :bottle, per_show: 1 })
    (opening, field, saving) = each(
      ("Count Glue", "How many are aboard?", "Save the count"),
      ("Bought Glue", "How many did you buy?", "Save the purchase"),
    )

    tab = tour.manager.open_tab("/")
    tab.click(opening)
    tab.type(field, "3")
    tour.edit_supply("Glue", it => it.unit = :milliliter)
    wait(15s)
    tab.click(saving)
    expect tour.supply("Glue").aboard == 0
    expect tab.has_text(css("dialog"), "Glue is now counted in milliliters.")

    tab.click("Cancel")
    tab.click(opening)
    tab.type(field, "750")
    tab.click(saving)
    expect tour.supply("Glue").aboard == 750
  })
}
