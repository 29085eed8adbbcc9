// A made-up tour of western Queensland, for a manager who wants to look around first.
import calls
import time
import server/backend { Tx, User }
import ../share/units { PackName, Unit }
import ./route { Route, Show, StopDetails }
import ./state { State }
import ./stock { Count }
import ./supply { SupplyDetails }

table Item  | title: Str     | unit: Unit  | per_show: Int | aboard: Int | pack: (PackName, Int) {
  batteries | "AA batteries" | :piece      | 16            | 20          | (:pack, 24)
  tape      | "Gaffer tape"  | :meter      | 25            | 60          | (:roll, 50)
  makeup    | "Stage makeup" | :tub        | 1             | 4           | (:pack, 1)
  wipes     | "Makeup wipes" | :pack       | 2             | 7           | (:pack, 1)
  fog       | "Fog fluid"    | :milliliter | 250           | 1500        | (:bottle, 1000)
}

data SampleStop { town: Text, shows: Int, sells: List<Item>, note: Text = "" }

const sample_stops: List<SampleStop> = [
  SampleStop {
    town: "Charleville",
    shows: 2,
    sells: [:batteries, :tape, :makeup, :wipes],
    note: "The hardware store shuts at noon on Saturday. The chemist has makeup and wipes.",
  },
  SampleStop { town: "Quilpie", shows: 1, sells: [:batteries, :wipes] },
  SampleStop { town: "Windorah", shows: 1, sells: [] },
  SampleStop {
    town: "Birdsville",
    shows: 3,
    sells: [:tape],
    note: "Ask at the roadhouse for tape.",
  },
  SampleStop { town: "Bedourie", shows: 1, sells: [] },
  SampleStop { town: "Boulia", shows: 2, sells: [:batteries, :wipes] },
  SampleStop { town: "Mount Isa", shows: 3, sells: [:batteries, :tape, :makeup, :wipes, :fog] },
  SampleStop { town: "Winton", shows: 2, sells: [:batteries, :tape] },
  SampleStop { town: "Longreach", shows: 2, sells: [:batteries, :tape, :wipes] },
]

export mutation load(user: User, edit db: State, edit tx: Tx) {
  var route = db.route_to_edit(user)
  if not route.stops.is_empty() or db.all_supplies(user).size > 0 {
    fail calls.invalid("The sample only loads while there are no stops and no supplies.")
  }

  var ids = Map<Item, Text>()
  for item in Item.all { ids[item] = tx.new_id() }

  var day = 0
  for stop in sample_stops {
    shows = List.filled_by(stop.shows, i => evening_show(tx.now, day + i))
    sells = stop.sells.map(item => ids[item])
    route.add(tx.new_id(), StopDetails { town: stop.town, note: stop.note, sells, shows })
    day += stop.shows + 1  // There's a day on the road between towns.
  }

  db.set_route(tx, route)
  for item, id in ids {
    (pack_name, pack_size) = item.pack
    db.add_supply(tx, id, SupplyDetails {
      name: item.title,
      unit: item.unit,
      per_show: item.per_show,
      reserve: item.per_show,
      pack_size,
      pack_name,
    })

    db.record(tx, id, :count(Count { amount: item.aboard, seen_version: 0 }))
  }
}

fn evening_show(now: Moment, day: Int) -> Show {
  Show {
    id: day,
    title: if day == 0 { "Opening night" } else { "Evening show" },
    date: time.date(now + 24h * (day + 1)),
    starts: time.TimeOfDay.parse("19:30") else panic("that's a time"),
  }
}
