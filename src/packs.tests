// Reserves and packs, on `alpha_tour`.
import test_tabs { css }
import server/scenarios { kill, start, wait }
import ./helpers/accounts { signed_in }
import ./helpers/screens { boxes, buying, fill_in, line_at, total }
import ./helpers/tour { Tour, show }
import ./helpers/tours { alpha_tour }
import ./main { play }
import ./records
import ./route { ShowKey }
import ./supply { SupplyDetails }

with scenarios, test_tabs

fn chart(tour: Tour) -> List<Text> { tour.ann.open_tab("/ahead").texts(css(".road")) }

const dry = "Not sold here"

// ## Settings

test "a manager sets a reserve and a pack, which last through a restart and leave the history alone" {
  play(() => {
    tour = alpha_tour(10)
    history = tour.history("Batteries")
    tab = tour.manager.open_tab("/supplies/{tour.batteries}/edit")
    expect tab.texts(css("option"))[13..] == ["pack", "roll", "box", "tub", "tube", "bottle", "can"]
    tab.type("Reserve", "1000000")
    tab.type("Pack size", "100000")
    tab.type("Pack's name", "box")
    tab.click("Save")
    kill()
    start([])
    expect tour.ann.open_tab("/supplies/{tour.batteries}").texts(css(".stats dd"))[..5]
      == ["10 pieces", "8 pieces", "1 show", "1,000,000 pieces", "boxes of 100,000"]
    expect tour.history("Batteries") == history
  })
}

test "a new supply starts with no reserve, and is bought singly" {
  play(() => {
    tab = signed_in("manager").open_tab("/supplies/new")
    tab.type("Name", "Gels")
    tab.type("Used at each show", "2")
    tab.click("Add to the list")
    tab.click("Gels")
    expect tab.texts(css(".stats dd"))[3..5] == ["0 pieces", "single pieces"]
  })
}

test "a keeper can't change the reserve or the pack" {
  play(() => {
    tour = alpha_tour(10)
    (reserve, pack_size) = each((0, 24), (8, 12))
    expect tour.set_pack(reserve, pack_size, by: tour.ann) fails e and e.kind is :forbidden
    batteries = tour.supply("Batteries")
    expect (batteries.reserve, batteries.pack_size) == (8, 24)
  })
}

test "a reserve or a size that's out of range is refused, by the form and by the server" {
  play(() => {
    tour = alpha_tour(10)
    (label, field, typed, reason) = each(
      ("Reserve", "reserve", "-1", "Enter a whole number from 0 to 1,000,000."),
      ("Reserve", "reserve", "1000001", "Enter a whole number from 0 to 1,000,000."),
      ("Pack size", "pack_size", "0", "Enter a whole number from 1 to 100,000."),
      ("Pack size", "pack_size", "2.5", "Enter a whole number."),
      ("Pack size", "pack_size", "100001", "Enter a whole number from 1 to 100,000."),
    )

    tab = tour.manager.open_tab("/supplies/{tour.batteries}/edit")
    tab.type(label, typed)
    tab.click("Save")
    expect tab.texts(css(".field-error")) == [reason]
    batteries = tour.supply("Batteries")
    expect (batteries.reserve, batteries.pack_size) == (8, 24)

    adding = `{"details": {"name": "Gels", "per_show": 1, "FIELD": VALUE}}`.replace("FIELD", field)
    expect tour.manager.post("/_calls/supplies/add", adding.replace("VALUE", typed)).status() == 400
    expect tour.manager.post("/_calls/supplies/add", adding.replace("VALUE", "1")).status() == 200
  })
}

// ## The reserve

test "where it's sold, a supply that would only dip isn't said to run out" {
  play(() => {
    expect line_at(alpha_tour(39), "Alpha") == [
      "Buy in Alpha",
      "1 pack (24 pieces)",
      "32 pieces for 4 shows before Camooweal, plus a reserve of 8, with 39 aboard.",
      "Without it, dips into the reserve at Show 2 in Boulia, Thu Mar 4, 7:00 PM",
    ]
  })
}

test "exactly the reserve is enough, and counts as spare" {
  play(() => {
    tour = alpha_tour(40, sources: each(["Alpha", "Camooweal"][..], ["Camooweal"][..]))
    expect line_at(tour, "Alpha") == [
      "Enough to reach town",
      "8 spare",
      "32 pieces for 4 shows before Camooweal, with 40 aboard. The reserve is 8.",
    ]
    expect chart(tour)[1] == dry
  })
}

test "where it isn't sold, a dip has its own heading, and the chart marks where it happens" {
  play(() => {
    tour = alpha_tour(34, sources: ["Camooweal"])
    expect line_at(tour, "Alpha") == [
      "Dips into the reserve",
      "6 under",
      "32 pieces for 4 shows before Camooweal, plus a reserve of 8, with 34 aboard.",
      "Dips into the reserve at Show 2 in Boulia, Thu Mar 4, 7:00 PM",
    ]
    expect chart(tour) == [dry, "6 under", "Buy 1 pack", dry]
    expect tour.ann.open_tab("/").texts(css(".strip small")) == ["1 to buy"]
  })
}

test "dips are listed below what runs out, and begin at once if the reserve is already broken" {
  play(() => {
    tour = alpha_tour(34, sources: ["Camooweal"])
    tour.set_pack(40, 24)
    _ = tour.add_supply(SupplyDetails { name: "Gels", per_show: 1 })
    tab = tour.ann.open_tab("/")
    expect tab.texts(css(".lists h2"))
      == ["Buy in Alpha", "Runs out, and isn't sold here", "Dips into the reserve"]
    expect tab.texts(css(".lines-dips .figure, .dips-at b")) == ["38 under", "Show 1 in Alpha"]
    expect chart(tour)[..2] == ["22 under", "38 under"]
  })
}

test "what runs out isn't listed as dipping, and the reserve counts as aboard" {
  play(() => {
    tour = alpha_tour(31, sources: ["Camooweal"])
    expect line_at(tour, "Alpha") == [
      "Runs out, and isn't sold here",
      "1 short",
      "32 pieces for 4 shows before Camooweal, with 31 aboard. The reserve is 8.",
      "Runs out at Show 2 in Boulia, Thu Mar 4, 7:00 PM",
    ]
    expect chart(tour) == [dry, "1 short", "Buy 1 pack", dry]
    expect line_at(tour, "Camooweal")[1] == "1 pack (24 pieces)"
  })
}

test "shows take from the reserve" {
  play(() => {
    tour = alpha_tour(32, sources: ["Camooweal"])
    expect line_at(tour, "Alpha")[..2] == ["Dips into the reserve", "8 under"]
    for title in ["Show 1", "Show 2"] { tour.mark(title) }
    tour.drive_on()
    for title in ["Show 1", "Show 2"] { tour.mark(title) }
    expect tour.supply("Batteries").aboard == 0
  })
}

// ## Whole packs

test "a list gives whole packs and their units, and later lists use what's left over" {
  play(() => {
    tour = alpha_tour(10)
    expect line_at(tour, "Alpha") == [
      "Buy in Alpha",
      "2 packs (48 pieces)",
      "32 pieces for 4 shows before Camooweal, plus a reserve of 8, with 10 aboard.",
      "Without it, runs out at Show 2 in Alpha, Tue Mar 2, 7:00 PM",
    ]
    expect line_at(tour, "Boulia")[2]
      == "16 pieces for 2 shows before Camooweal, with 42 on arrival. The reserve is 8."
    expect line_at(tour, "Camooweal") == [
      "Enough to reach town",
      "10 spare",
      "16 pieces for 2 shows before the tour ends, with 26 on arrival. The reserve is 8.",
    ]
    expect chart(tour) == ["Buy 2 packs", dry, "Sold here", dry]
  })
}

test "one piece can be the difference of a whole pack" {
  play(() => {
    (aboard, alpha, camooweal) = each(
      (15, "Buy 2 packs", "Sold here"),
      (16, "Buy 1 pack", "Buy 1 pack"),
      (39, "Buy 1 pack", "Sold here"),
      (40, "Sold here", "Buy 1 pack"),
    )

    expect chart(alpha_tour(aboard)) == [alpha, dry, camooweal, dry]
  })
}

test "nothing is bought for the reserve alone, until a show that's put off needs the supply" {
  play(() => {
    tour = alpha_tour(10)
    wait(24h * 4)
    boulia = tour.stop("Boulia")
    last = ShowKey { stop_id: boulia.id, show_id: boulia.details.shows[1].id }
    tour.ann.send(Server.records.count(tour.batteries, 1, 0, :piece, last))
    expect line_at(tour, "Alpha")
      == ["Enough to reach town", "0 spare", "No shows before Camooweal, with 0 aboard."]
    expect chart(tour) == ["Sold here", dry, "Buy 1 pack", dry]

    tour.edit_stop("Boulia", it => it.shows[1].date = show("Tomorrow", 6, 19).date)
    for town in ["Alpha", "Camooweal"] { expect line_at(tour, town)[1] == "1 pack (24 pieces)" }
  })
}

// ## Counts and purchases

test "a purchase suggests the list's packs, and it and a count save the total that they show" {
  play(() => {
    tour = alpha_tour(10)
    tab = tour.ann.open_tab("/")
    tab.click("Bought Batteries")
    expect (tab.value("Full packs of 24"), tab.value("Loose pieces")) == ("2", "")
    expect total(tab) == "Total: 48 pieces"
    fill_in(tab, "1", "6")
    expect total(tab) == "Total: 30 pieces"
    tab.click("Save the purchase")
    expect tour.supply("Batteries").aboard == 40 and tab.is_visible("There's nothing to buy here.")

    tab.click("Batteries")
    expect tab.is_visible("+30")
    tab.click("Take back")
    tab.click("Take it back")
    expect tour.supply("Batteries").aboard == 10

    tab.click("Count Batteries")
    fill_in(tab, "1", "5")
    expect total(tab) == "Total: 29 pieces"
    tab.click("Save the count")
    expect tour.supply("Batteries").aboard == 29
      and line_at(tour, "Alpha")[1] == "1 pack (24 pieces)"
  })
}

test "a suggested purchase can be saved as it stands" {
  play(() => {
    tour = alpha_tour(10)
    tab = tour.ann.open_tab("/")
    tab.click("Bought Batteries")
    tab.click("Save the purchase")
    expect tour.supply("Batteries").aboard == 58
  })
}

test "a purchase that isn't opened from a shopping list starts blank" {
  play(() => {
    tour = alpha_tour(10)
    tab = buying(tour.ann, each("/supplies", "/supplies/{tour.batteries}"))
    expect boxes(tab) == ("", "") and total(tab) == "Total: –"
    tab.click("Save the purchase")
    expect tab.texts(css(".field-error")) == ["Fill in at least one box."] and tour.aboard() == [10]
  })
}

test "either box may be blank, and the total may be at either limit" {
  play(() => {
    tour = alpha_tour(10)
    (packs, loose, aboard) =
      each(("2", "", 48), ("", "30", 30), (" ", "0", 0), ("41,666", "16", 1_000_000))
    tab = tour.ann.open_tab("/")
    tab.click("Count Batteries")
    fill_in(tab, packs, loose)
    tab.click("Save the count")
    expect tour.supply("Batteries").aboard == aboard
  })
}

test "blank, negative, partial and excessive amounts are refused, and can then be corrected" {
  play(() => {
    tour = alpha_tour(10)
    (opening, saving, least) =
      each(("Count Batteries", "Save the count", 0), ("Bought Batteries", "Save the purchase", 1))
    out_of_range = "The total has to be from {least} to 1,000,000."
    tab = tour.ann.open_tab("/")
    tab.click(opening)
    var refused: List<(Str, Str, Str)> = [
      ("", "", "Fill in at least one box."),
      ("2", "-1", "Neither number can be negative."),
      ("-1", "30", "Neither number can be negative."),
      ("2.5", "1", "Enter whole numbers."),
      ("1", "some", "Enter whole numbers."),
      ("41667", "", out_of_range),
      ("41666", "17", out_of_range),
      ("9000000000000000", "", out_of_range),
      ("9000000000000000000", "", out_of_range),
    ]
    if least == 1 { refused.push(("0", "0", out_of_range)) }
    for (packs, loose, reason) in refused {
      fill_in(tab, packs, loose)
      tab.click(saving)
      expect tab.texts(css(".field-error")) == [reason] and tour.supply("Batteries").version == 1
    }

    fill_in(tab, "1", "")
    expect tab.count(css(".field-error")) == 0
    tab.click(saving)
    expect tour.supply("Batteries").version == 2
  })
}

test "an open count keeps its pack size, and new settings don't make it stale" {
  play(() => {
    tour = alpha_tour(10)
    tab = tour.ann.open_tab(each("/", "/supplies", "/supplies/{tour.batteries}"))
    tab.click("Count Batteries")
    fill_in(tab, "1", "5")
    tour.set_pack(0, 10)
    wait(15s)
    expect tab.value("Full packs of 24") == "1" and total(tab) == "Total: 29 pieces"
    tab.click("Save the count")
    expect tour.supply("Batteries").aboard == 29
      and line_at(tour, "Alpha")[1] == "1 pack (10 pieces)"
  })
}

test "an open purchase keeps its pack size too" {
  play(() => {
    tour = alpha_tour(10)
    tab = tour.ann.open_tab("/")
    tab.click("Bought Batteries")
    tour.set_pack(0, each(1, 10))
    wait(15s)
    tab.click("Save the purchase")
    expect tour.supply("Batteries").aboard == 58
  })
}

test "a purchase still spoils a count in packs, which starts again blank and with the new size" {
  play(() => {
    tour = alpha_tour(10)
    tab = tour.ann.open_tab("/")
    tab.click("Count Batteries")
    fill_in(tab, "1", "5")
    tour.set_pack(0, 10)
    tab.set_network(:late_request(2s))
    tab.click("Save the count")
    tour.buy("Batteries", 10)
    wait(15s)
    tab.set_network(:ok)
    expect tab.has_text(css("dialog"), "Your count wasn't saved.")
      and tour.supply("Batteries").aboard == 20
    tab.click("Count again")
    expect (tab.value("Full packs of 10"), tab.value("Loose pieces")) == ("", "")
  })
}
