// What a purchase's screen warns of, on the tour in packs.tests.
import test_tabs { BrowserTab, css }
import server/scenarios { TestClient, move_clock, wait }
import ./main { play }
import ./packs { Tour, fill_in, touring }
import ./records

with scenarios, test_tabs

const manager_counted_34 = "Tour manager counted 34 pieces on Mar 1, 2027, 9:00 AM."
const cancel_if_counted = "Cancel if these goods were in that count."

fn count(tour: Tour, by: TestClient, amount: Int) {
  by.send(Server.records.count(tour.batteries, tour.listed().version, amount, :piece))
}

fn buying(by: TestClient, address: Str = "/") -> BrowserTab {
  tab = by.open_tab(address)
  tab.click("Bought Batteries")
  tab
}

// Each paragraph of it.
fn warning(tab: BrowserTab) -> List<Text> { tab.texts(css("dialog p")) }

fn save_a_pack(tab: BrowserTab) {
  fill_in(tab, "1", "")
  tab.click("Save the purchase")
}

// ## A count from before the screen opened

test "a purchase warns of someone else's count an hour ago, and saving still adds it all" {
  play(() => {
    tour = touring(10)
    count(tour, tour.manager, 34)
    move_clock(1h)
    tab = buying(tour.ann, each("/", "/supplies", "/supplies/{tour.batteries}"))
    expect warning(tab) == [manager_counted_34, cancel_if_counted]
    if each(true, false) {
      tab.click("Cancel")
      expect tour.listed().aboard == 34 and tour.line("Alpha")[1] == "1 pack (24 pieces)"
    } else {
      save_a_pack(tab)
      expect tour.listed().aboard == 58
    }
  })
}

test "there's no warning of a count that's over a day old, isn't the latest, or is their own" {
  play(() => {
    tour = touring(10)
    count(tour, tour.manager, 34)
    (hours, counts_again, by) =
      each((25, false, copy tour.ann), (1, true, copy tour.ann), (1, false, copy tour.manager))
    move_clock(1h * hours)
    if counts_again { count(tour, tour.ann, 34) }
    expect warning(buying(by)).is_empty()
  })
}

test "the 24 hours end when the purchase's screen opens, however long it or its list is open" {
  play(() => {
    tour = touring(10)
    count(tour, tour.manager, 34)
    tab = tour.ann.open_tab("/")
    move_clock(24h - 1m)
    wait(2s)
    tab.click("Bought Batteries")
    move_clock(2m)
    wait(15s)
    expect warning(tab) == [manager_counted_34, cancel_if_counted]
    tab.click("Cancel")
    tab.click("Bought Batteries")
    expect warning(tab).is_empty()
  })
}

// The amount is already filled in, so a warning that waited for the server could come too late.
test "a purchase that opens with no signal still warns of a count that its list had" {
  play(() => {
    tour = touring(10)
    count(tour, tour.manager, 34)
    tab = tour.ann.open_tab("/")
    tab.set_network(:offline)
    tab.click("Bought Batteries")
    expect warning(tab) == [manager_counted_34, cancel_if_counted]
  })
}
