// The one way that scenes set up, read and change a tour. tours.tests has those that they start
// from. Supplies, stops and shows go by their names, and each change comes from a screen that has
// just opened. It's the manager who makes it, unless `by` says otherwise.
import calls { Edit, Seen }
import time
import server/scenarios { TestClient }
import ../progress
import ../records { HistoryLine }
import ../route { Show, ShowKey, StopDetails }
import ../shopping { ShoppingList }
import ../stops { ListedStop }
import ../supplies { ListedSupply }
import ../supply { SupplyDetails }
import ./accounts { invited, signed_in }

// Ann and Bo are crew. `batteries` is the id of the supply that every tour has.
pub data Tour { manager: TestClient, ann: TestClient, bo: TestClient, batteries: Text }

// Batteries are used at 8 a show, and Ann looks after them. They've never been counted.
pub fn tour_with_no_stops(reserve: Int = 0, pack_size: Int = 1) -> Tour {
  (manager, (ann, ann_id), (bo, _)) = (signed_in("manager"), invited("Ann"), invited("Bo"))
  batteries = manager.send(Server.supplies.add(SupplyDetails {
    name: "Batteries",
    per_show: 8,
    keeper_ids: [ann_id],
    reserve,
    pack_size,
  }))

  Tour { manager, ann, bo, batteries }
}

// A scene starts on day 1, which is Monday, March 1, 2027. Day 0 is the day before.
pub fn show(title: Str, day: Int, hour: Int, minute: Int = 0, id: Int? = none) -> Show {
  Show {
    id: id else (day * 100 + hour),
    title,
    date: time.Date.of(2027, 3, 1)?.plus_days(day - 1) else panic("that isn't a date"),
    starts: time.TimeOfDay.parse("{hour}:{minute.zero_pad(2)}") else panic("that isn't a time"),
  }
}

// ## Supplies

pub fn Tour.supply(self, name: Str) -> ListedSupply {
  listed = @ann.send(Server.supplies.list())
  listed.first_where(supply => supply.name == name) else panic("that isn't on the list")
}

// Of each supply, in the order that they were added.
pub fn Tour.aboard(self) -> List<Int> {
  @ann.send(Server.supplies.list()).map(supply => supply.aboard)
}

// Returns its id.
pub fn Tour.add_supply(self, details: SupplyDetails) -> Text {
  @manager.send(Server.supplies.add(details))
}

pub fn Tour.edit_supply(self, name: Str, change: fn(edit SupplyDetails), by: TestClient? = none) {
  id = copy @supply(name).id
  seen = @manager.send(Server.supplies.to_edit(id))
  var typed = copy seen
  change(edit typed)
  _ = (by else @manager).send(Server.supplies.update(id, Edit.of(seen, typed)))
}

pub fn Tour.set_pack(self, reserve: Int, pack_size: Int, by: TestClient? = none) {
  @edit_supply("Batteries", it => { it = SupplyDetails { ..it, reserve, pack_size } }, by: by)
}

pub fn Tour.remove_supply(self, name: Str) {
  id = copy @supply(name).id
  @manager.send(Server.supplies.remove(id, Seen.of(@manager.send(Server.supplies.to_edit(id)))))
}

// ## Counts and purchases

// `after` is the title of a show that the count came after.
pub fn Tour.count(self, name: Str, amount: Int, after: Str? = none, by: TestClient? = none) {
  (opened, after_show) = (@supply(name), after.map(title => @show_key(title)))
  (by else @manager).send(
    Server.records.count(opened.id, opened.version, amount, opened.unit, after_show)
  )
}

pub fn Tour.buy(self, name: Str, amount: Int, by: TestClient? = none) {
  opened = @supply(name)
  (by else @manager).send(Server.records.buy(opened.id, amount, opened.unit))
}

// Takes back the supply's latest line, which has to be a purchase.
pub fn Tour.take_back(self, name: Str, by: TestClient? = none) {
  opened = @supply(name)
  (by else @manager).send(Server.records.take_back(opened.id, opened.version))
}

// The newest line comes first.
pub fn Tour.history(self, name: Str) -> List<HistoryLine> {
  @ann.send(Server.records.history(@supply(name).id))
}

// ## The list where the troupe is

pub fn Tour.here(self) -> ShoppingList {
  @manager.send(Server.shopping.here()) else panic("there's a stop ahead")
}

// Of the batteries.
pub fn Tour.aboard_and_to_buy(self) -> (Int, Int) {
  outlook = @here().lines[0].outlook
  (outlook.aboard, outlook.to_buy)
}

// ## The route

pub fn Tour.stop(self, town: Str) -> ListedStop {
  listed = @ann.send(Server.stops.list())
  listed.first_where(stop => stop.details.town == town) else panic("that isn't on the route")
}

pub fn Tour.towns(self) -> List<Text> {
  @ann.send(Server.stops.list()).map(stop => stop.details.town)
}

// `sells` has the names of supplies.
pub fn Tour.add_stop(self, town: Str, sells: [Str] = [], shows: List<Show> = []) {
  ids = sells.map(name => copy @supply(name).id)
  _ = @manager.send(Server.stops.add(StopDetails { town, sells: ids, shows }))
}

pub fn Tour.edit_stop(self, town: Str, change: fn(edit StopDetails)) {
  seen = @stop(town)
  var typed = copy seen.details
  change(edit typed)
  _ = @manager.send(Server.stops.update(seen.id, Edit.of(seen.details, typed)))
}

pub fn Tour.drive_on(self) {
  ahead = @ann.send(Server.stops.list())
  @manager.send(Server.progress.drive_on(ahead[0].id, ahead.get(1)?.id))
}

pub fn Tour.clear_route(self) {
  @manager.send(Server.stops.clear(Seen.of(@manager.send(Server.stops.list()))))
}

// ## Shows
// Where two have the same title, it means the first.

fn Tour.find_show(self, title: Str) -> (ListedStop, Size) {
  for stop in @ann.send(Server.stops.list()) {
    number = stop.details.shows.find_where(it => it.title == title) else continue
    return (stop, number)
  }

  panic("that show isn't on the route")
}

pub fn Tour.show_key(self, title: Str) -> ShowKey {
  (stop, number) = @find_show(title)
  ShowKey { stop_id: stop.id, show_id: stop.details.shows[number].id }
}

pub fn Tour.mark(self, title: Str) { @manager.send(Server.progress.mark_played(@show_key(title))) }

pub fn Tour.undo(self, title: Str) {
  @manager.send(Server.progress.mark_unplayed(@show_key(title)))
}

pub fn Tour.move_show(self, title: Str, day: Int, hour: Int, minute: Int = 0) {
  (stop, number) = @find_show(title)
  moved = show(title, day, hour, minute: minute, id: stop.details.shows[number].id)
  @edit_stop(stop.details.town, it => it.shows[number] = moved)
}
