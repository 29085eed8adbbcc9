// The figures here are worked out by hand from `longreach_tour`.
import test_tabs { css }
import server/scenarios { becomes_true }
import ./helpers/accounts { invited, signed_in }
import ./helpers/screens { figures }
import ./helpers/tours { longreach_tour }
import ./main { play }
import ./supply { SupplyDetails }

with scenarios, test_tabs

test "the first screen says what to buy, and names the show where each supply would run out" {
  play(() => {
    tab = longreach_tour().ann.open_tab("/")
    expect figures(tab, "buy") == ["Batteries: 28 pieces"]
    expect figures(tab, "short") == ["Makeup: 2 short"]
    expect figures(tab, "enough") == ["Tape: 1 spare"]
    expect tab.texts(css(".working")) == [
      "48 pieces for 6 shows before Boulia, with 20 aboard.",
      "6 tubs for 6 shows before Boulia, with 4 aboard.",
      "6 rolls for 3 shows before Birdsville, with 7 aboard.",
    ]
    expect tab.texts(css(".runs-out")) == [
      "Without it, runs out at Hall show in Windorah, Thu Mar 4, 7:00 PM",
      "Runs out at Pub show in Birdsville, Sat Mar 6, 8:00 PM",
    ]

    // The makeup lasts until Birdsville, so the towns before it have no warning.
    expect tab.texts(css(".strip b, .strip small")) == [
      "Longreach", "1 to buy", "Windorah", "Birdsville", "1 to buy", "1 will run out", "Boulia",
      "2 to buy", "Winton", "1 to buy",
    ]
  })
}

test "a later stop's list assumes that the earlier ones are bought" {
  play(() => {
    tour = longreach_tour()
    tab = tour.ann.open_tab("/")
    tab.click(css(".strip b", text: "Windorah"))
    expect tab.is_visible("Windorah sells none of the troupe's supplies.")
    expect figures(tab, "enough") == ["Batteries: 0 spare", "Tape: 1 spare"]
    expect not tab.is_visible("Bought Batteries")

    tab.click(css(".strip b", text: "Birdsville"))
    expect figures(tab, "buy") == ["Tape: 7 rolls"]
    expect tab.is_visible("8 rolls for 4 shows before Winton, with 1 on arrival.")

    tab.click(css(".strip b", text: "Boulia"))
    expect figures(tab, "buy") == ["Batteries: 24 pieces", "Makeup: 3 tubs"]
    expect tab.is_visible("3 tubs for 3 shows before the tour ends, with 0 on arrival.")
  })
}

test "a purchase comes off everyone's list, and buying too much never makes it negative" {
  play(() => {
    tour = longreach_tour()
    (ann, bo) = (tour.ann.open_tab("/"), tour.bo.open_tab("/"))
    ann.click("Bought Batteries")
    expect ann.value("How many did you buy?") == "28"
    ann.type("How many did you buy?", "24")
    ann.click("Save the purchase")
    expect becomes_true(15s, () => figures(bo, "buy") == ["Batteries: 4 pieces"])
    expect bo.is_visible("Races show in Birdsville, Sun Mar 7, 6:00 PM")

    tour.buy("Batteries", 24, by: tour.ann)
    expect becomes_true(15s, () => bo.is_visible("There's nothing to buy here."))
    expect figures(bo, "enough") == ["Tape: 1 spare", "Batteries: 20 spare"]
    bo.click(css(".strip b", text: "Boulia"))
    expect figures(bo, "buy") == ["Batteries: 4 pieces", "Makeup: 3 tubs"]
  })
}

test "the list of supplies says where what's aboard runs out" {
  play(() => {
    tour = longreach_tour()
    tour.count("Makeup", 9)
    expect tour.bo.open_tab("/supplies").texts(css("td:nth-child(4)")) == [
      "Hall show in Windorah, Thu Mar 4, 7:00 PM",
      "Matinee in Birdsville, Sat Mar 6, 2:00 PM",
      "Lasts the tour",
    ]
  })
}

test "with no route, each person is told what comes next" {
  play(() => {
    expect signed_in("manager").open_tab("/").is_visible("Add a stop")
    tab = invited("ann").0.open_tab("/")
    expect tab.is_visible("There are no stops ahead") and not tab.is_visible("Add a stop")
  })
}

test "a new supply that no town sells is short for the whole tour, and asks to be counted" {
  play(() => {
    tour = longreach_tour()
    _ = tour.add_supply(SupplyDetails { name: "Gels", per_show: 3 })
    tab = tour.ann.open_tab("/")
    expect figures(tab, "short") == ["Makeup: 2 short", "Gels: 27 short"]
    expect tab.texts(css(".lines li:has(.badge.warning) h3")) == ["Gels"]
    expect tab.texts(css(".lines .badge")) == ["Yours", "Never counted", "Bo"]
  })
}
