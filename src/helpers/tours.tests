// The tours that scenes start from. On each, batteries are used at 8 a show, and Ann looks after
// them.
import ../supply { SupplyDetails }
import ./accounts { id_of }
import ./tour { Tour, show, tour_with_no_stops }

//                  shows   batteries (8 a show)   tape (2)   makeup (1)
//     Longreach      2            sold              sold
//     Windorah       1
//     Birdsville     3                              sold
//     Boulia         1            sold                          sold
//     Winton         2                              sold
//
// Bo looks after the tape, and nobody the makeup. The manager has counted 20 batteries, 7 rolls of
// tape and 4 tubs of makeup.
pub fn longreach_tour() -> Tour {
  tour = tour_with_no_stops()
  keeper_ids = [id_of(tour.manager, "Bo")]
  _ = tour.add_supply(SupplyDetails { name: "Tape", unit: :roll, per_show: 2, keeper_ids })
  _ = tour.add_supply(SupplyDetails { name: "Makeup", unit: :tub, per_show: 1 })

  tour.add_stop(
    "Longreach",
    ["Batteries", "Tape"],
    [show("Opening night", 1, 19), show("School show", 2, 11)],
  )
  tour.add_stop("Windorah", [], [show("Hall show", 4, 19)])
  tour.add_stop(
    "Birdsville",
    ["Tape"],
    [show("Matinee", 6, 14), show("Pub show", 6, 20), show("Races show", 7, 18)],
  )
  tour.add_stop("Boulia", ["Batteries", "Makeup"], [show("Camel show", 9, 19)])
  tour.add_stop("Winton", ["Tape"], [show("Open air", 11, 19), show("Last night", 12, 19)])

  tour.count("Batteries", 20)
  tour.count("Tape", 7)
  tour.count("Makeup", 4)
  tour
}

// The stops are Alpha (2 shows), Boulia (2), Camooweal (1) and Dajarra (1), and only the `sources`
// sell batteries. Those have a reserve of 8, come in packs of 24, and have been counted by Ann.
// Each stop's shows are "Show 1" and so on, and each is at 19:00 on a day of its own, from day 1.
pub fn alpha_tour(aboard: Int, sources: [Str] = ["Alpha", "Camooweal"]) -> Tour {
  tour = tour_with_no_stops(reserve: 8, pack_size: 24)
  var day = 1
  for (town, count) in [("Alpha", 2), ("Boulia", 2), ("Camooweal", 1), ("Dajarra", 1)] {
    shows = List.filled_by(count, i => show("Show {i + 1}", day + i, 19))
    tour.add_stop(town, if sources.has(town) { ["Batteries"] } else { [] }, shows)
    day += count
  }

  tour.count("Batteries", aboard, by: tour.ann)
  tour
}

// ## Tours whose manager is behind
// Crew count as they pack up, and the manager marks the shows days later. Only Alpha sells
// batteries, and they've never been counted.

// Both of Alpha's shows were yesterday.
pub fn two_towns() -> Tour {
  tour = tour_with_no_stops()
  shows = [show("Morning", 0, 11, id: 1), show("Matinee", 0, 14, id: 2)]
  tour.add_stop("Alpha", ["Batteries"], shows)
  tour.add_stop("Boulia", [], [show("Camel show", 6, 19, minute: 30, id: 1)])
  tour
}

// Every stop's show has the same id, and only Camooweal's is still to come.
pub fn three_towns(alpha_day: Int = -2, boulia_day: Int = 0) -> Tour {
  tour = tour_with_no_stops()
  tour.add_stop("Alpha", ["Batteries"], [show("Hall show", alpha_day, 19, minute: 30, id: 1)])
  tour.add_stop("Boulia", [], [show("Camel show", boulia_day, 19, minute: 30, id: 1)])
  tour.add_stop("Camooweal", [], [show("Pub show", 6, 19, minute: 30, id: 1)])
  tour
}
