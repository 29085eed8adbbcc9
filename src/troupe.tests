// A small tour that the scenes share. A scene starts on Monday, March 1, 2027.
//
//                  shows   batteries (8 a show)   tape (2)   makeup (1)
//     Longreach      2            sold              sold
//     Windorah       1
//     Birdsville     3                              sold
//     Boulia         1            sold                          sold
//     Winton         2                              sold
//
// Ann looks after the batteries, Bo the tape, and nobody the makeup. Aboard are 20 batteries, 7
// rolls of tape and 4 tubs of makeup.
import time
import server/scenarios { TestClient }
import ./helpers/accounts { invited, signed_in }
import ./progress
import ./records
import ./route { Show, ShowKey, StopDetails }
import ./stops
import ./supplies
import ./supply { SupplyDetails }

pub data Troupe {
  manager: TestClient,
  ann: TestClient,
  bo: TestClient,
  batteries: Text,
  tape: Text,
  makeup: Text,
}

pub fn on_tour() -> Troupe {
  (manager, (ann, ann_id), (bo, bo_id)) = (signed_in("manager"), invited("Ann"), invited("Bo"))
  batteries =
    add_supply(manager, SupplyDetails { name: "Batteries", per_show: 8, keeper_ids: [ann_id] })
  tape = add_supply(manager, SupplyDetails {
    name: "Tape",
    unit: :roll,
    per_show: 2,
    keeper_ids: [bo_id],
  })

  makeup = add_supply(manager, SupplyDetails { name: "Makeup", unit: :tub, per_show: 1 })

  add_stop(
    manager,
    "Longreach",
    [batteries, tape],
    [show("Opening night", 1, 19), show("School show", 2, 11)],
  )
  add_stop(manager, "Windorah", [], [show("Hall show", 4, 19)])
  add_stop(
    manager,
    "Birdsville",
    [tape],
    [show("Matinee", 6, 14), show("Pub show", 6, 20), show("Races show", 7, 18)],
  )
  add_stop(manager, "Boulia", [batteries, makeup], [show("Camel show", 9, 19)])
  add_stop(manager, "Winton", [tape], [show("Open air", 11, 19), show("Last night", 12, 19)])
  tour = Troupe { manager, ann, bo, batteries, tape, makeup }
  tour.count("Batteries", 20)
  tour.count("Tape", 7)
  tour.count("Makeup", 4)
  tour
}

fn add_supply(manager: TestClient, details: SupplyDetails) -> Text {
  manager.send(Server.supplies.add(details))
}

fn add_stop(manager: TestClient, town: Str, sells: List<Text>, shows: List<Show>) {
  _ = manager.send(Server.stops.add(StopDetails { town, sells, shows }))
}

pub fn show(title: Str, day_in_march: Int, hour: Int) -> Show {
  Show {
    id: day_in_march * 100 + hour,
    title,
    date: time.Date.of(2027, 3, day_in_march) else panic("that isn't in March"),
    starts: time.TimeOfDay.parse("{hour}:00") else panic("that isn't an hour"),
  }
}

pub fn Troupe.stop(self, town: Str) -> stops.ListedStop {
  listed = @ann.send(Server.stops.list())
  listed.first_where(stop => stop.details.town == town) else panic("that isn't on the route")
}

pub fn Troupe.towns(self) -> List<Text> {
  @ann.send(Server.stops.list()).map(stop => stop.details.town)
}

pub fn Troupe.supply(self, name: Str) -> supplies.ListedSupply {
  listed = @ann.send(Server.supplies.list())
  listed.first_where(supply => supply.name == name) else panic("that isn't on the list")
}

// The manager counts it, on a screen that has just opened.
pub fn Troupe.count(self, name: Str, amount: Int) {
  opened = @supply(name)
  @manager.send(Server.records.count(opened.id, opened.version, amount, opened.unit))
}

// Batteries, tape and makeup.
pub fn Troupe.aboard(self) -> List<Int> {
  @ann.send(Server.supplies.list()).map(supply => supply.aboard)
}

pub fn Troupe.show_key(self, title: Str) -> ShowKey {
  for stop in @ann.send(Server.stops.list()) {
    found = stop.details.shows.first_where(it => it.title == title) else continue
    return ShowKey { stop_id: stop.id, show_id: found.id }
  }

  panic("that show isn't on the route")
}

pub fn Troupe.play_show(self, title: Str) {
  @manager.send(Server.progress.mark_played(@show_key(title)))
}
