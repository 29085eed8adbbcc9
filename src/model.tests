// A slow, plain version of the tour, written from SPEC.md and NOTES.md. It plays one show at a time,
// and borrows only types from the real code.
import ./forecast { Outlook, TownShow }
import ./route { Show }

pub data PlainShow { show: Show, is_played: Bool = false }
pub data PlainStop { id: Text, town: Text, sells: List<Text>, shows: List<PlainShow> }

// A show's title is enough to tell it from any other here, though its id isn't.
pub data PlainSupply {
  id: Text,
  per_show: Int,
  aboard: Int = 0,
  counted_after: List<Text> = [],
}

// What the list at each stop should say about a supply.
pub fn PlainSupply.outlooks(self, stops: [PlainStop]) -> List<Outlook> {
  var found = List<Outlook>(), aboard = @aboard
  for at, stop in stops {
    var outlook = @look_ahead(stops[at..], aboard)
    while outlook.is_sold and aboard < outlook.needed {
      outlook.verdict = :buy
      outlook.to_buy += 1
      aboard += 1
    }

    if aboard < outlook.needed { outlook.verdict = :short }
    for _ in 0..@due_at(stop).size * @per_show {
      if aboard > 0 { aboard -= 1 } else { outlook.missing += 1 }
    }

    found.push(outlook)
  }

  found
}

// Drives the rest of the tour without buying anything.
fn PlainSupply.look_ahead(self, stops: [PlainStop], aboard: Int) -> Outlook {
  var shows = 0, left = aboard
  var next_source: Text? = none
  var runs_out: TownShow? = none
  for at, stop in stops {
    if at > 0 and next_source is none and stop.sells.has(@id) { next_source = stop.town }
    for show in @due_at(stop) {
      if next_source is none { shows += 1 }
      left -= @per_show
      if left < 0 and runs_out is none { runs_out = TownShow { town: stop.town, show } }
    }
  }

  Outlook {
    verdict: :enough,
    is_sold: stops[0].sells.has(@id),
    aboard,
    to_buy: 0,
    shows,
    needed: shows * @per_show,
    missing: 0,
    next_source,
    runs_out,
  }
}

fn PlainSupply.due_at(self, stop: PlainStop) -> List<Show> {
  stop.shows.filter(it => not it.is_played and not @counted_after.has(it.show.title)).map(it => it.show)
}
