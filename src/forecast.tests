// The claims say that the code follows their spec functions. This checks both against a troupe that
// plays one show at a time.
import ./helpers/tour { show }
import ./model { PlainShow, PlainStop, PlainSupply }
import ./route { StopDetails }
import ./stock { Stock }
import ./supply { SupplyDetails }

// `is_played` only counts at the first stop. A count may allow for a show at any, since a stop
// can be moved after that.
data DrawnShow { is_played: Bool, is_allowed_for: Bool }
type DrawnShows = List<DrawnShow> where it.size <= 4
data DrawnStop { sells_tape: Bool, sells_glue: Bool, shows: DrawnShows }
type DrawnTour = List<DrawnStop> where it.size <= 8
type Share = Int where 1 <= it <= 4
type Aboard = Int where 0 <= it <= 30
type Kept = Int where 0 <= it <= 9
type Packed = Int where 1 <= it <= 12

test "any tour's outlooks agree with playing it one show at a time" (
  tour: DrawnTour,
  per_show: Share,
  aboard: Aboard,
  reserve: Kept,
  pack_size: Packed,
) {
  var route = Route(), stops = List<PlainStop>()
  var stock = Stock { aboard }
  var plain = PlainSupply { id: "tape", per_show, reserve, pack_size, aboard }
  for at, drawn in tour {
    var stop = PlainStop { id: "{at}", town: "Town {at}", sells: [], shows: [] }
    if drawn.sells_glue { stop.sells.push("glue") }
    if drawn.sells_tape { stop.sells.push("tape") }

    // Every stop uses the same ids for its shows, and they're entered with the last one first.
    shows = List.filled_by(drawn.shows.size, i => show("Show {at}.{i}", 1, 10 + i))
    route.add(stop.id, StopDetails { town: stop.town, sells: stop.sells, shows: shows.reversed() })
    for i, each_show in shows {
      key = ShowKey { stop_id: stop.id, show_id: each_show.id }
      is_played = at == 0 and drawn.shows[i].is_played
      if is_played { _ = route.mark_played(key) }
      if drawn.shows[i].is_allowed_for {
        stock.counted_after.push(key)
        plain.allows_for.push(each_show.title)
      }

      stop.shows.push(PlainShow { show: each_show, is_played })
    }

    stops.push(stop)
  }

  tape = Supply { details: SupplyDetails { name: "Tape", per_show, reserve, pack_size }, stock }
  expected = plain.outlooks(stops)
  expect outlooks(route, "tape", tape) == expected
  expect runs_out(route, "tape", tape) == expected.first()?.runs_out
}
