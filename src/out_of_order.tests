// Crew count as they pack up, and the manager marks the shows days later. Each show uses 8
// batteries, and only the first stop sells them.
import calls { Edit }
import test_tabs { css }
import time
import server/scenarios { TestClient, kill, start, wait }
import ./helpers/accounts { signed_in }
import ./main { play }
import ./progress
import ./records
import ./route { Show, ShowKey, StopDetails }
import ./shopping
import ./stops
import ./supplies
import ./supply { SupplyDetails }

with scenarios

data Tour { manager: TestClient, batteries: Text }

// Day 0 is today, which is Monday, March 1, 2027.
fn show(id: Int, title: Str, day: Int, starts: Str) -> Show {
  Show {
    id,
    title,
    date: time.Date.of(2027, 3, 1)?.plus_days(day) else panic("that isn't a date"),
    starts: time.TimeOfDay.parse(starts) else panic("that isn't a time"),
  }
}

fn touring(towns: List<(Text, List<Show>)>) -> Tour {
  manager = signed_in("manager")
  batteries = manager.send(Server.supplies.add(SupplyDetails { name: "Batteries", per_show: 8 }))
  for at, (town, shows) in towns {
    sells: List<Text> = if at == 0 { [copy batteries] } else { [] }
    _ = manager.send(Server.stops.add(StopDetails { town, sells, shows }))
  }

  Tour { manager, batteries }
}

fn two_towns() -> Tour {
  touring([
    ("Alpha", [show(1, "Morning", -1, "11:00"), show(2, "Matinee", -1, "14:00")]),
    ("Boulia", [show(1, "Camel show", 5, "19:30")]),
  ])
}

// Every stop's show has the same id.
fn three_towns(alpha_day: Int = -3, boulia_day: Int = -1) -> Tour {
  touring([
    ("Alpha", [show(1, "Hall show", alpha_day, "19:30")]),
    ("Boulia", [show(1, "Camel show", boulia_day, "19:30")]),
    ("Camooweal", [show(1, "Pub show", 5, "19:30")]),
  ])
}

fn Tour.key(self, title: Str) -> ShowKey {
  for stop in @manager.send(Server.stops.list()) {
    found = stop.details.shows.first_where(it => it.title == title) else continue
    return ShowKey { stop_id: stop.id, show_id: found.id }
  }

  panic("that show isn't on the route")
}

fn Tour.listed(self) -> supplies.ListedSupply { @manager.send(Server.supplies.one(@batteries)) }

fn Tour.count(self, amount: Int, after: Str? = none) {
  after_show = after.map(title => @key(title))
  @manager.send(Server.records.count(@batteries, @listed().version, amount, :piece, after_show))
}

fn Tour.mark(self, title: Str) { @manager.send(Server.progress.mark_played(@key(title))) }
fn Tour.undo(self, title: Str) { @manager.send(Server.progress.mark_unplayed(@key(title))) }

fn Tour.move_show(self, title: Str, day: Int, starts: Str) {
  key = @key(title)
  seen = @manager.send(Server.stops.to_edit(key.stop_id))
  shows =
    seen.shows.map(it => if it.id == key.show_id { show(it.id, title, day, starts) } else { it })
  _ = @manager.send(Server.stops.update(key.stop_id, Edit.of(seen, StopDetails { ..seen, shows })))
}

fn Tour.here(self) -> shopping.ShoppingList {
  @manager.send(Server.shopping.here()) else panic("there's a stop ahead")
}

fn Tour.aboard_and_to_buy(self) -> (Int, Int) {
  outlook = @here().lines[0].outlook
  (outlook.aboard, outlook.to_buy)
}

// ## Undoing a show

test "an undone show is back on the list and takes its share, though a count had allowed for it" {
  play(() => {
    tour = two_towns()
    tour.count(4, after: "Matinee")
    for title in ["Morning", "Matinee"] { tour.mark(title) }
    expect tour.aboard_and_to_buy() == (4, 4)
    tour.undo("Morning")
    expect tour.aboard_and_to_buy() == (4, 12) and tour.listed().runs_out?.show.title == "Morning"
    tour.manager.send(Server.records.buy(tour.batteries, 12, :piece))
    tour.mark("Morning")
    expect tour.aboard_and_to_buy() == (8, 0)
  })
}

test "undoing one show leaves a count allowing for the others" {
  play(() => {
    tour = two_towns()
    tour.count(4, after: "Matinee")
    tour.mark("Morning")
    tour.undo("Morning")
    expect tour.aboard_and_to_buy() == (4, 12)
    tour.mark("Matinee")
    expect tour.aboard_and_to_buy() == (4, 12)
  })
}

test "a show that's marked, counted, undone and marked again takes a second share" {
  play(() => {
    tour = two_towns()
    tour.count(40)
    tour.mark("Morning")
    tour.count(32)
    tour.undo("Morning")
    tour.mark("Morning")
    expect tour.listed().aboard == 24
  })
}

// ## Moving a show

test "correcting a marked show's date changes no amount, until the show is undone" {
  play(() => {
    tour = two_towns()
    tour.count(4, after: "Matinee")
    for title in ["Morning", "Matinee"] { tour.mark(title) }
    tour.move_show("Morning", 2, "11:00")
    list = tour.here()
    expect list.details.shows.last() == show(1, "Morning", 2, "11:00") and list.played == [1, 2]
    expect tour.aboard_and_to_buy() == (4, 4)
    tour.undo("Morning")
    expect tour.aboard_and_to_buy() == (4, 12)
  })
}

test "an unmarked show is back on the list once it's put off, even to later the same day" {
  play(() => {
    tour = two_towns()
    tour.count(4, after: "Matinee")
    tour.move_show("Morning", -1, "10:30")
    expect tour.aboard_and_to_buy() == (4, 4)
    tour.move_show("Morning", -1, each("18:00", "10:31"))
    expect tour.aboard_and_to_buy() == (4, 12)
    tour.mark("Matinee")
    expect tour.aboard_and_to_buy() == (4, 12)
    tour.mark("Morning")
    expect tour.aboard_and_to_buy() == (0, 8)
  })
}

test "a show that's renamed, or moved to a later hour of an earlier day, isn't put off" {
  play(() => {
    tour = two_towns()
    tour.count(4, after: "Matinee")
    tour.move_show("Morning", -2, "18:00")
    list = tour.here()
    var renamed = copy list.details
    renamed.shows[1].title = "Afternoon"
    _ = tour.manager.send(Server.stops.update(list.stop_id, Edit.of(list.details, renamed)))
    expect tour.aboard_and_to_buy() == (4, 4)
    for title in ["Morning", "Afternoon"] { tour.mark(title) }
    expect tour.aboard_and_to_buy() == (4, 4)
  })
}

// ## Counting in a town that the manager hasn't driven on to

test "a count asks about the shows that have begun in every town, and they take nothing more"
    with test_tabs {
  play(() => {
    tour = three_towns()
    tab = tour.manager.open_tab("/")
    tab.click("Count Batteries")
    expect tab.texts(css("dialog label:has([type=radio])")) == [
      "Before Hall show in Alpha",
      "After Hall show in Alpha, Fri Feb 26, 7:30 PM",
      "After Camel show in Boulia, Sun Feb 28, 7:30 PM",
    ]
    tab.type("How many are aboard?", "10")
    tab.click("After Camel show in Boulia, Sun Feb 28, 7:30 PM")
    tab.click("Save the count")
    list = tour.here()
    expect tour.aboard_and_to_buy() == (10, 0) and tour.listed().runs_out is none
    expect list.details.town == "Alpha" and list.played.is_empty()

    kill()
    start([])
    tour.mark("Hall show")
    tour.manager.send(Server.progress.drive_on(list.stop_id, list.waypoints[1].id))
    tour.mark("Camel show")
    expect tour.listed().aboard == 10
  })
}

test "a count allows for a show that's earlier on the route only if it starts no later" {
  play(() => {
    (alpha_day, to_buy) = each((2, 6), (0, 6), (-1, 0))
    tour = three_towns(alpha_day: alpha_day)
    tour.count(10, after: "Camel show")
    expect tour.aboard_and_to_buy() == (10, to_buy)
  })
}

test "a count never allows for a show that's later on the route" {
  play(() => {
    tour = three_towns(boulia_day: -4)
    tour.count(10, after: "Hall show")
    expect tour.aboard_and_to_buy() == (10, 6)
  })
}

test "a count is refused after a show that hasn't begun, is marked or is gone, or after a purchase" {
  play(() => {
    tour = three_towns()
    tour.mark("Hall show")
    (opened, camel) = (tour.listed().version, tour.key("Camel show"))
    tour.manager.send(Server.records.buy(tour.batteries, 3, :piece))
    changed = "The shows have changed. Say again when you counted."
    (version, after, reason) = each(
      (opened + 1, tour.key("Pub show"), "Pub show hasn't begun yet."),
      (opened + 1, tour.key("Hall show"), changed),
      (opened + 1, ShowKey { ..camel, show_id: 2 }, changed),
      (opened + 1, ShowKey { ..camel, stop_id: "gone" }, changed),
      (opened, camel, "bought 3 pieces after you opened this screen."),
    )

    expect tour.manager.send(
      Server.records.count(tour.batteries, version, 10, :piece, after)
    ) fails e and e.message.contains(reason)
    expect tour.aboard_and_to_buy() == (3, 13) and tour.listed().version == opened + 1
  })
}

test "an open count asks again if the show that it came after is put off" with test_tabs {
  play(() => {
    tour = three_towns()
    tab = tour.manager.open_tab("/")
    tab.click("Count Batteries")
    tab.type("How many are aboard?", "10")
    tab.click("After Camel show in Boulia, Sun Feb 28, 7:30 PM")
    tour.move_show("Camel show", -1, "21:00")
    wait(15s)
    expect not tab.is_checked("After Camel show in Boulia, Sun Feb 28, 9:00 PM")
    tab.click("Save the count")
    expect tour.listed().version == 0
  })
}
