// Counts that are open when the page reloads, on `alpha_tour`.
import test_tabs { BrowserTab, css }
import server/scenarios { move_clock, wait }
import ./helpers/accounts { id_of }
import ./helpers/screens { boxes, counting, figures, fill_in, is_open, line_at, total }
import ./helpers/tour { Tour }
import ./helpers/tours { alpha_tour }
import ./main { play }
import ./stops
import ./supply { SupplyDetails }

with scenarios, test_tabs

const picked_up = "Picked up where you left off."
const amount_box = "How many are aboard?"

fn kept_keys(tab: BrowserTab) -> List<Text> {
  (tab.stored_keys(:session) + tab.stored_keys(:local)).filter(it => it.starts_with("open-count"))
}

// What's aboard of the batteries, and how many lines their history has.
fn aboard_and_lines(tour: Tour) -> (Int, Int) {
  batteries = tour.supply("Batteries")
  (batteries.aboard, batteries.version)
}

// It's bought singly, and Ann looks after it too.
fn add_makeup(tour: Tour) {
  keeper_ids = [id_of(tour.manager, "Ann")]
  _ = tour.add_supply(SupplyDetails { name: "Makeup", per_show: 1, keeper_ids })
}

// ## What comes back

test "a count comes back with its packs and loose units, and is only saved when they say" {
  play(() => {
    tour = alpha_tour(10)
    tab = counting(tour.ann, "1", "5", each("/", "/stops/{tour.stop("Alpha").id}"))
    expect not tab.is_visible(picked_up)
    tab.reload()
    expect boxes(tab) == ("1", "5") and total(tab) == "Total: 29 pieces"
    expect tab.is_visible(picked_up)
    expect aboard_and_lines(tour) == (10, 1)

    tab.click("Save the count")
    expect tour.history("Batteries").map(it => it.aboard) == [29, 10]
    expect figures(tab, "buy") == ["Batteries: 1 pack (24 pieces)"]
    tab.reload()
    expect not is_open(tab)
  })
}

test "a count goes on through any number of reloads" {
  play(() => {
    tour = alpha_tour(10)
    tab = counting(tour.ann, "1", "", "/supplies/{tour.batteries}")
    tab.reload()
    tab.type("Loose pieces", "16")
    for _ in 0..3 { tab.reload() }
    tab.click("Save the count")
    expect tour.supply("Batteries").aboard == 40
      and line_at(tour, "Alpha")[0] == "Enough to reach town"
  })
}

test "a count comes back in a tab that the phone had put away for days" {
  play(() => {
    tab = counting(alpha_tour(10).ann, "1", "5")
    tab.visit("/healthz")
    move_clock(72h)
    tab.visit("/")
    expect boxes(tab) == ("1", "5")
  })
}

test "text that isn't an amount comes back as typed, and is still refused" {
  play(() => {
    tour = alpha_tour(10)
    add_makeup(tour)
    tab = tour.ann.open_tab("/supplies")
    tab.click("Count Makeup")
    tab.type(amount_box, "3x")
    tab.reload()
    tab.click("Save the count")
    expect tab.value(amount_box) == "3x" and tab.count(css(".field-error")) == 1
    expect tour.history("Makeup").is_empty()
    tab.type(amount_box, "3")
    tab.click("Save the count")
    expect tour.supply("Makeup").aboard == 3
  })
}

test "whatever is in the two boxes has the same total, or the same refusal, after a reload" {
  play(() => {
    tour = alpha_tour(10)
    tab = counting(tour.ann, "", "")
    for (full, loose, units) in [
      ("41,666", "16", "1,000,000"), (" 02 ", "", "48"), (" ", "0", "0"),
    ] {
      fill_in(tab, full, loose)
      tab.reload()
      expect boxes(tab) == (full, loose) and total(tab) == "Total: {units} pieces"
    }

    for (full, loose, reason) in [
      ("1", "3x", "Enter whole numbers."),
      ("2.5", "1", "Enter whole numbers."),
      ("2", "-1", "Neither number can be negative."),
      ("41666", "17", "The total has to be from 0 to 1,000,000."),
      ("", "", "Fill in at least one box."),
    ] {
      fill_in(tab, full, loose)
      tab.reload()
      tab.click("Save the count")
      expect boxes(tab) == (full, loose) and tab.texts(css(".field-error")) == [reason]
    }

    expect tour.supply("Batteries").version == 1
  })
}

test "a count that comes back keeps the pack size that it opened with" {
  play(() => {
    tour = alpha_tour(10)
    tab = counting(tour.ann, "1", "5")
    tour.set_pack(0, each(1, 10))
    for _ in 0..2 { tab.reload() }
    expect boxes(tab) == ("1", "5") and total(tab) == "Total: 29 pieces"
    tab.click("Save the count")
    expect tour.supply("Batteries").aboard == 29
  })
}

test "a reload doesn't get a count past a purchase that was saved after it first opened" {
  play(() => {
    tour = alpha_tour(10)
    tour.set_pack(8, 1)
    tab = tour.ann.open_tab("/")
    tab.click("Count Batteries")
    tab.type(amount_box, "9")
    tour.buy("Batteries", 48)
    for _ in 0..2 { tab.reload() }

    // With just one box, Enter sends the form even though its button has gone.
    tab.press_in(amount_box, "enter")
    expect tab.has_text(css("dialog"), "Your count wasn't saved.")
      and tour.supply("Batteries").aboard == 58
  })
}

test "a count that comes back out of date says so, and starts again blank" {
  play(() => {
    tour = alpha_tour(10)
    tab = counting(tour.ann, "1", "5")
    tour.buy("Batteries", 48)
    for _ in 0..2 { tab.reload() }
    expect boxes(tab) == ("1", "5")
    expect tab.has_text(
      css("dialog"),
      "Tour manager bought 48 pieces after you opened this screen.",
    )
    expect not tab.is_visible("Save the count")

    tab.click("Count again")
    expect boxes(tab) == ("", "") and not tab.is_visible(picked_up)
    tab.reload()
    expect boxes(tab) == ("", "")
    fill_in(tab, "3", "5")
    tab.click("Save the count")
    expect tour.supply("Batteries").aboard == 77
  })
}

test "a reload doesn't get a count past a change of unit" {
  play(() => {
    tour = alpha_tour(10)
    add_makeup(tour)
    tab = tour.ann.open_tab("/")
    tab.click("Count Makeup")
    tab.type(amount_box, "3")
    tour.edit_supply("Makeup", it => it.unit = :gram)
    tab.reload()
    tab.click("Save the count")
    expect tab.has_text(css("dialog"), "Makeup is now counted in grams.")
  })
}

// ## When did you count?

const before_first = "Before Show 1 in Alpha"
const after_first = "After Show 1 in Alpha, Mon Mar 1, 7:00 PM"
const after_boulia = "After Show 1 in Boulia, Wed Mar 3, 7:00 PM"

fn chosen(tab: BrowserTab) -> List<Text> { tab.texts(css("dialog label:has(:checked)")) }

test "a count that came after a show still does, and that show isn't taken off again" {
  play(() => {
    tour = alpha_tour(10)
    wait(11h)
    tab = counting(tour.ann, "1", "8")
    tab.click(after_first)
    tab.reload()
    expect chosen(tab) == [after_first]
    tab.click("Save the count")
    expect tour.supply("Batteries").aboard == 32 and tab.is_visible("There's nothing to buy here.")
    tour.mark("Show 1")
    expect tour.supply("Batteries").aboard == 32
  })
}

test "the latest answer comes back, or none, even if another show has begun since" {
  play(() => {
    tour = alpha_tour(10)
    wait(11h)
    tab = counting(tour.ann, "1", "8")
    tab.reload()
    tab.click("Save the count")
    expect chosen(tab).is_empty() and tour.supply("Batteries").aboard == 10
    for answer in [after_first, before_first] {
      tab.click(answer)
      move_clock(24h)
      for _ in 0..2 { tab.reload() }
      expect chosen(tab) == [answer]
    }

    tab.click("Save the count")
    tour.mark("Show 1")
    expect tour.supply("Batteries").aboard == 24
  })
}

// This is spelled out, since a tab can be left open across a release.
test "a count that an earlier release kept comes back, with its answer" {
  play(() => {
    tour = alpha_tour(10)
    wait(11h)
    alpha = copy tour.stop("Alpha").id
    (answer, label, aboard) = each(
      ("before 119 ALPHA 2027-03-01 19:00:00", before_first, 24),
      ("after 119 ALPHA 2027-03-01 19:00:00, asked from ALPHA", after_first, 32),
    )

    kept = `{"id":"old","screen":[],"opened":{"id":"BATTERIES","version":1,"aboard":10,`
      + `"unit":"piece","pack_size":24,"pack_name":"pack"},"typed":{"amount":"",`
      + `"packs":{"text":"1","number":1},"loose":{"text":"8","number":8}},"answer":"ANSWER"}`
    filled = kept.replace("BATTERIES", tour.batteries).replace("ANSWER", answer)
    tab = tour.ann.open_tab("/")
    tab.store(:session, "open-count", filled.replace("ALPHA", alpha))
    tab.store(:local, "open-count/old", "open")
    tab.reload()
    expect boxes(tab) == ("1", "8") and chosen(tab) == [label]
    tab.click("Save the count")
    tour.mark("Show 1")
    expect tour.aboard() == [aboard]
  })
}

test "a count asks again if the show that its answer names has been moved to another time" {
  play(() => {
    tour = alpha_tour(10)
    wait(13h)
    tab = counting(tour.ann, "1", "8")
    tab.click(each(before_first, after_first))
    tour.move_show("Show 1", 1, each(18, 21))
    tab.reload()
    tab.click("Save the count")
    expect boxes(tab) == ("1", "8")
      and chosen(tab).is_empty()
      and tour.supply("Batteries").aboard == 10
  })
}

test "a count asks again if the first town in its question has changed" {
  play(() => {
    tour = alpha_tour(10)
    wait(59h)
    tab = counting(tour.ann, "1", "8")
    tab.click(each(before_first, after_boulia))
    tour.manager.send(Server.stops.move(tour.stop("Boulia").id, tour.stop("Alpha").id))
    wait(15s)
    tab.reload()
    tab.click("Save the count")
    expect boxes(tab) == ("1", "8")
      and chosen(tab).is_empty()
      and tour.supply("Batteries").aboard == 10
  })
}

// ## What doesn't come back

test "a count that was canceled or closed doesn't come back" {
  play(() => {
    tab = counting(alpha_tour(10).ann, "2", "")
    if each(false, true) { tab.reload() }
    expect kept_keys(tab).size == 2
    if each(true, false) { tab.click("Cancel") } else { tab.press("escape") }
    expect not is_open(tab) and kept_keys(tab).is_empty()
    tab.reload()
    expect not is_open(tab)
    tab.click("Count Batteries")
    expect boxes(tab) == ("", "") and not tab.is_visible(picked_up)
  })
}

test "leaving a count's screen closes it" {
  play(() => {
    (tour, elsewhere) = (alpha_tour(10), each("/route", "/supplies"))
    tab = tour.ann.open_tab(elsewhere)
    tab.click("To buy")
    tab.click("Count Batteries")
    fill_in(tab, "2", "")
    if each(true, false) { tab.back() } else { tab.visit(elsewhere) }
    expect not is_open(tab)
    tab.click("To buy")
    expect not is_open(tab)
    tab.reload()
    expect not is_open(tab)
  })
}

test "another tab starts with no count open, and each keeps its own" {
  play(() => {
    tour = alpha_tour(10)
    (first, second) = (counting(tour.ann, "2", ""), tour.ann.open_tab("/"))
    expect not is_open(second)
    second.click("Count Batteries")
    fill_in(second, "", "7")
    for tab in [first, second] { tab.reload() }
    expect boxes(first) == ("2", "") and boxes(second) == ("", "7")
    second.click("Cancel")
    first.reload()
    expect boxes(first) == ("2", "")
  })
}

// A browser's "Duplicate" gives the new tab a copy of the first one's `:session`.
fn duplicate(tour: Tour, first: BrowserTab) -> BrowserTab {
  second = tour.ann.open_tab(first.address())
  second.store(:session, "open-count", first.stored(:session, "open-count"))
  second
}

test "a duplicated tab starts with no count open, and leaves the first tab its own" {
  play(() => {
    tour = alpha_tour(10)
    first = counting(tour.ann, "2", "")
    second = duplicate(tour, first)
    second.reload()
    expect not is_open(second)
    second.click("Route")
    first.reload()
    expect boxes(first) == ("2", "")
  })
}

test "a count that was saved or canceled doesn't come back in a duplicate of its tab" {
  play(() => {
    tour = alpha_tour(10)
    first = counting(tour.ann, "2", "")
    second = duplicate(tour, first)
    first.click(each("Cancel", "Save the count"))
    second.reload()
    expect not is_open(second)
  })
}

test "a count doesn't come back after a sign-out in another tab, whoever signs in" {
  play(() => {
    tour = alpha_tour(10)
    (first, second) = (counting(tour.ann, "2", ""), tour.ann.open_tab("/"))

    // A tab that the phone has put away has no page running, and so hears nothing.
    is_put_away = each(false, true)
    if is_put_away { first.visit("/healthz") }
    second.click("Sign out")
    second.type("Email", each("manager@example.com", "ann@example.com"))
    second.type("Password", "a-password")
    second.click("Sign in")
    if is_put_away { first.visit("/") } else { first.reload() }
    expect first.is_visible("Count Batteries") and not is_open(first)
  })
}

test "a count doesn't come back if its supply has been removed" {
  play(() => {
    tour = alpha_tour(10)
    add_makeup(tour)
    tab = counting(tour.ann, "2", "")
    tour.remove_supply("Batteries")
    tab.reload()
    expect not is_open(tab) and tab.screen() == tour.ann.open_tab("/").screen()
  })
}

test "a count doesn't come back for someone who was taken off its supply, even once they're back on" {
  play(() => {
    tour = alpha_tour(10)
    tab = counting(tour.ann, "2", "")
    ann_id = id_of(tour.manager, "Ann")
    for is_hers in [false, true] {
      tour.edit_supply("Batteries", it => it.keeper_ids = if is_hers { [copy ann_id] } else { [] })
      tab.reload()
      expect not is_open(tab) and tab.screen() == tour.ann.open_tab("/").screen()
    }
  })
}

test "if the browser won't keep a count, it can still be saved, and no older copy comes back" {
  play(() => {
    tour = alpha_tour(10)
    tab = tour.ann.open_tab("/")
    tab.set_storage_full(each(true, false))
    tab.click("Count Batteries")
    fill_in(tab, "2", "")
    tab.set_storage_full(true)
    fill_in(tab, "1", "5")
    expect tab.texts(css("[role=alert]")).all(it => it == "")
    is_saved = each(true, false)
    if is_saved { tab.click("Save the count") }
    tab.reload()
    expect not is_open(tab) and tour.supply("Batteries").aboard == if is_saved { 29 } else { 10 }
  })
}

test "a count that's canceled while the browser's storage is full doesn't come back" {
  play(() => {
    tab = counting(alpha_tour(10).ann, "2", "")
    tab.set_storage_full(true)
    tab.click("Cancel")
    tab.reload()
    expect not is_open(tab)
  })
}

test "a purchase doesn't come back" {
  play(() => {
    tab = alpha_tour(10).ann.open_tab("/")
    tab.click("Bought Batteries")
    fill_in(tab, "1", "5")
    tab.reload()
    expect not is_open(tab)
    tab.click("Bought Batteries")
    expect boxes(tab) == ("2", "")
  })
}

// ## A reload during a save

test "a count that was saved doesn't come back, even if the page never heard" {
  play(() => {
    tour = alpha_tour(10)
    tab = counting(tour.ann, "1", "5")
    tab.set_network(:lost_reply(1))
    tab.click("Save the count")
    expect is_open(tab) and tour.supply("Batteries").aboard == 29
    tour.buy("Batteries", 24)
    tab.reload()
    expect not is_open(tab)
    wait(45s)
    expect not is_open(tab) and aboard_and_lines(tour) == (53, 3)
  })
}

test "a count that never arrived comes back, and the reload doesn't send it" {
  play(() => {
    tour = alpha_tour(10)
    tab = counting(tour.ann, "1", "5")
    tab.set_network(:lost_request(1))
    tab.click("Save the count")
    tab.reload()
    wait(45s)
    expect boxes(tab) == ("1", "5") and tour.supply("Batteries").aboard == 10
    tab.click("Save the count")
    expect aboard_and_lines(tour) == (29, 2)
  })
}

test "a count that never arrived isn't mistaken for another line of history" {
  play(() => {
    tour = alpha_tour(10)
    tab = counting(tour.ann, "1", "5")
    tab.set_network(:lost_request(1))
    tab.click("Save the count")
    match each(0..3) {
      0 => tour.count("Batteries", 29)
      1 => tour.count("Batteries", 30, by: tour.ann)
      else => tour.buy("Batteries", 19, by: tour.ann)
    }

    tab.reload()
    expect boxes(tab) == ("1", "5") and tab.is_visible("Count again")
  })
}

test "if the server can't say whether a count was saved, it comes back and can't be saved twice" {
  play(() => {
    tour = alpha_tour(10)
    tab = counting(tour.ann, "1", "5")
    tab.set_network(:lost_reply(1))
    tab.click("Save the count")
    tab.set_network(:lost_request(100), only: "was_counted")
    tab.reload()
    wait(45s)
    expect tab.has_text(css("dialog"), "Ann counted 29 pieces after you opened this screen.")
    expect not tab.is_visible("Save the count") and tour.supply("Batteries").version == 2
  })
}

test "a count that's slow to come back doesn't replace one that they've begun meanwhile" {
  play(() => {
    tab = counting(alpha_tour(10).ann, "1", "5")
    tab.set_network(:lost_request(1))
    tab.click("Save the count")
    tab.set_network(:late_reply(1s), only: "was_counted")
    tab.reload()
    tab.click("Count Batteries")
    fill_in(tab, "3", "")
    wait(5s)
    expect boxes(tab) == ("3", "") and not tab.is_visible(picked_up)
  })
}
