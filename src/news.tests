// What an open count or purchase is told, on `alpha_tour`.
import test_tabs { BrowserTab, css }
import server/scenarios { TestClient, move_clock, wait }
import ./helpers/screens { buying, counting, fill_in, line_at }
import ./helpers/tour { Tour }
import ./helpers/tours { alpha_tour }
import ./main { play }
import ./records

with scenarios, test_tabs

const manager_counted_34 = "Tour manager counted 34 pieces on Mar 1, 2027, 9:00 AM."
const check_if_bought = "Check that yours isn't already included."
const cancel_if_counted = "Cancel if these goods were in that count."

// Each paragraph of it.
fn warning(tab: BrowserTab) -> List<Text> { tab.texts(css("dialog p")) }

fn save_a_pack(tab: BrowserTab) {
  fill_in(tab, "1", "")
  tab.click("Save the purchase")
}

// ## A count from before the screen opened

test "a purchase warns of someone else's count an hour ago, and saving still adds it all" {
  play(() => {
    tour = alpha_tour(10)
    tour.count("Batteries", 34)
    move_clock(1h)
    tab = buying(tour.ann, each("/", "/supplies", "/supplies/{tour.batteries}"))
    expect warning(tab) == [manager_counted_34, cancel_if_counted]
    if each(true, false) {
      tab.click("Cancel")
      expect tour.supply("Batteries").aboard == 34
        and line_at(tour, "Alpha")[1] == "1 pack (24 pieces)"
    } else {
      save_a_pack(tab)
      expect tour.supply("Batteries").aboard == 58
    }
  })
}

test "there's no warning of a count that's over a day old, isn't the latest, or is their own" {
  play(() => {
    tour = alpha_tour(10)
    tour.count("Batteries", 34)
    (hours, counts_again, by) =
      each((25, false, copy tour.ann), (1, true, copy tour.ann), (1, false, copy tour.manager))
    move_clock(1h * hours)
    if counts_again { tour.count("Batteries", 34, by: tour.ann) }
    expect warning(buying(by)).is_empty()
  })
}

test "the 24 hours end when the purchase's screen opens, however long it or its list is open" {
  play(() => {
    tour = alpha_tour(10)
    tour.count("Batteries", 34)
    tab = tour.ann.open_tab("/")
    move_clock(24h - 1m)
    wait(2s)
    tab.click("Bought Batteries")
    move_clock(2m)
    wait(15s)
    expect warning(tab) == [manager_counted_34, cancel_if_counted]
    tab.click("Cancel")
    tab.click("Bought Batteries")
    expect warning(tab).is_empty()
  })
}

// The amount is already filled in, so a warning that waited for the server could come too late.
test "a purchase that opens with no signal still warns of a count that its list had" {
  play(() => {
    tour = alpha_tour(10)
    tour.count("Batteries", 34)
    tab = tour.ann.open_tab("/")
    tab.set_network(:offline)
    tab.click("Bought Batteries")
    expect warning(tab) == [manager_counted_34, cancel_if_counted]
  })
}

// ## What's recorded while the screen is open

test "an open purchase names each purchase since, and the count, in order" {
  play(() => {
    tour = alpha_tour(10)
    tab = buying(tour.ann)
    for amount in [3, 5] { tour.buy("Batteries", amount) }
    tour.count("Batteries", 42)
    wait(2s)
    expect warning(tab) == [
      "Tour manager bought 3 pieces after you opened this screen.",
      "Tour manager bought 5 pieces after you opened this screen.",
      "Tour manager counted 42 pieces on Mar 1, 2027, 9:00 AM.",
      "{check_if_bought} {cancel_if_counted}",
    ]
    tab.click("Cancel")
    expect tour.supply("Batteries").aboard == 42
  })
}

test "neither screen reports a purchase that was taken back, though the count is still refused" {
  play(() => {
    tour = alpha_tour(10)
    (purchase, count) = (buying(tour.ann), tour.ann.open_tab("/"))
    count.click("Count Batteries")
    tour.buy("Batteries", 48)
    tour.take_back("Batteries")
    wait(2s)
    expect warning(purchase).is_empty()

    reason = "Tour manager took back a purchase after you opened this screen."
    expect warning(count) == ["{reason} Your count may be out of date."]
    expect count.texts(css("dialog button")) == ["Count again", "Cancel"]
    expect tour.ann.send(Server.records.count(tour.batteries, 1, 10, :piece)) fails e
      and e.message == "Your count wasn't saved. {reason} Please count again."

    save_a_pack(purchase)
    expect tour.supply("Batteries").aboard == 34
  })
}

test "a show spoils a count and doesn't warn a purchase, and both name a purchase before a show" {
  play(() => {
    tour = alpha_tour(10)
    (count, purchase) = (counting(tour.ann, "", ""), buying(tour.ann))
    tour.mark("Show 1")
    tour.undo("Show 1")
    wait(2s)
    expect warning(count)
      == ["Show 1 was unmarked after you opened this screen. Your count may be out of date."]
    expect warning(purchase).is_empty()

    tour.buy("Batteries", 3)
    tour.mark("Show 1")
    wait(2s)
    bought = "Tour manager bought 3 pieces after you opened this screen."
    expect warning(count) == ["{bought} Your count may be out of date."]
    expect warning(purchase) == [bought, check_if_bought]
  })
}

test "a count that's out of date looks for a purchase in just the latest 500 lines" {
  play(() => {
    tour = alpha_tour(10)
    count = counting(tour.ann, "", "")
    tour.buy("Batteries", 3)
    for (times, what) in [(249, "bought 3 pieces"), (1, "took back a purchase")] {
      count.hide()
      for _ in 0..times {
        tour.buy("Batteries", 48)
        tour.take_back("Batteries")
      }

      count.show()
      wait(2s)
      reason = "Tour manager {what} after you opened this screen."
      expect warning(count) == ["{reason} Your count may be out of date."]
      expect tour.ann.send(Server.records.count(tour.batteries, 1, 10, :piece)) fails e
        and e.message == "Your count wasn't saved. {reason} Please count again."
    }
  })
}

test "an open purchase names every purchase since, though a history shows only 500 lines" {
  play(() => {
    tour = alpha_tour(10)
    tab = buying(tour.ann)
    tab.hide()
    tour.buy("Batteries", 3)
    for _ in 0..250 {
      tour.buy("Batteries", 48)
      tour.take_back("Batteries")
    }

    tab.show()
    wait(2s)
    expect warning(tab)
      == ["Tour manager bought 3 pieces after you opened this screen.", check_if_bought]
  })
}

test "a warning stays while a purchase is being saved, and doesn't name that purchase" {
  play(() => {
    tour = alpha_tour(10)
    tour.count("Batteries", 34)
    tab = buying(tour.ann)
    tab.set_network(:lost_reply(5))
    save_a_pack(tab)
    wait(1s)
    expect warning(tab) == [manager_counted_34, cancel_if_counted]
      and tour.supply("Batteries").aboard == 58
  })
}

// ## Any history

type Few = Int where 1 <= it <= 9
type Person = ann | manager

// No number of these comes to just 24 hours, where a second either way would matter.
type Spells = Int where 1 <= it <= 5  // of five hours

type Step = count(Person, Few) | buy(Person, Few) | take_back | mark_or_undo | pass(Spells)
type Steps = List<Step> where it.size <= 6

// A count, or a purchase that hasn't been taken back. `hour` counts from the start of March 1.
data Deed { is_count: Bool, by: Person, amount: Int, hour: Int, is_since_opening: Bool }

// What has happened, kept by the test alone.
data Diary {
  tour: Tour,
  hour: Int = 9,
  is_open: Bool = false,
  is_marked: Bool = false,
  deeds: List<Deed> = [],
}

fn Diary.client(self, person: Person) -> TestClient {
  if person is :ann { @tour.ann } else { @tour.manager }
}

fn Diary.note(edit self, by: Person, amount: Int, is_count: Bool) {
  @deeds.push(Deed { is_count, by, amount, hour: @hour, is_since_opening: @is_open })
}

fn Diary.take_step(edit self, step: Step) {
  match step {
    :count(by, amount) => {
      @tour.count("Batteries", amount * 10, by: @client(by))
      @note(by, amount * 10, is_count: true)
    }
    :buy(by, amount) => {
      @tour.buy("Batteries", amount + 1, by: @client(by))
      @note(by, amount + 1, is_count: false)
    }
    :take_back => {
      taking_back = Server.records.take_back(@tour.batteries, @tour.supply("Batteries").version)
      if @tour.manager.post_call(taking_back).status() == 200 { _ = @deeds.pop() }
    }
    :mark_or_undo => {
      if @is_marked { @tour.undo("Show 1") } else { @tour.mark("Show 1") }
      @is_marked = not @is_marked
    }
    :pass(spells) => {
      move_clock(5h * spells)
      @hour += 5 * spells
    }
  }
}

fn Deed.sentence(self) -> Text {
  name = if @by is :ann { "Ann" } else { "Tour manager" }
  if not @is_count {
    return "{name} bought {@amount} pieces after you opened this screen."
  }

  clock = "{(@hour + 11) % 12 + 1}:00 {if @hour % 24 < 12 { "AM" } else { "PM" }}"
  "{name} counted {@amount} pieces on Mar {1 + @hour / 24}, 2027, {clock}."
}

fn Diary.warning_for(self, buyer: Person, opened_hour: Int) -> List<Text> {
  latest_count = @deeds.find_last_where(it => it.is_count)
  var named = List<Deed>()
  for at, deed in @deeds {
    is_recent_count = deed.is_count and deed.by != buyer and opened_hour - deed.hour < 24
    if deed.is_count and at != latest_count { continue }
    if deed.is_since_opening or is_recent_count { named.push(deed) }
  }

  if named.is_empty() { return [] }
  var advice = List<Text>()
  if named.any(it => not it.is_count) { advice.push(check_if_bought) }
  if named.any(it => it.is_count) { advice.push(cancel_if_counted) }
  named.map(it => it.sentence()) + [advice.join(" ")]
}

test "after any history, a purchase warns of just what the rules say, and is added in full" (
  before: Steps,
  buyer: Person,
  meanwhile: Steps,
) {
  set_time_limit(3m)
  play(() => {
    var diary = Diary { tour: alpha_tour(10) }
    diary.take_step(:count(:ann, 1))
    for step in before { diary.take_step(step) }
    (purchase, count) = (buying(diary.client(buyer)), diary.client(buyer).open_tab("/"))
    count.click("Count Batteries")
    (opened_hour, opened) = (diary.hour, diary.tour.supply("Batteries"))
    expect warning(purchase) == diary.warning_for(buyer, opened_hour)

    diary.is_open = true
    for step in meanwhile {
      diary.take_step(step)
      wait(2s)
      expect warning(purchase) == diary.warning_for(buyer, opened_hour)

      // Any line spoils a count, which only says "bought" of the latest purchase that stands.
      expect count.is_visible("Count again")
        == (diary.tour.supply("Batteries").version > opened.version)
      if diary.deeds.last_where(it => it.is_since_opening and not it.is_count) is some(bought) {
        expect count.has_text(css("dialog"), bought.sentence())
      } else {
        expect not count.has_text(css("dialog"), "bought")
      }
    }

    aboard = diary.tour.supply("Batteries").aboard
    save_a_pack(purchase)
    expect diary.tour.supply("Batteries").aboard == aboard + 24
  })
}
