// The stops that are still to come, and their shows. Nothing here asks who is calling.
import calls
import time

const max_stops = 100

pub type Town = Text
  where not it.is_blank() and it.char_count() <= 60, "Enter a town of up to 60 characters."

pub type StopNote = Text where it.char_count() <= 500, "Keep the note to 500 characters."

pub type ShowTitle = Text
  where not it.is_blank() and it.char_count() <= 60, "Name the show in up to 60 characters."

// The form that adds a show chooses its id, which only has to differ from the others at its stop.
pub data Show { key id: Int, title: ShowTitle, date: time.Date, starts: time.TimeOfDay }

pub type Shows = List<Show> where it.size <= 40, "A stop can have up to 40 shows."

// What a manager says about a stop. `sells` has the ids of supplies.
pub data StopDetails { town: Town, note: StopNote = "", sells: List<Text> = [], shows: Shows = [] }

pub data Stop { id: Text, details: StopDetails }

// The troupe is at the first stop.
pub data Route { stops: List<Stop> = [] }

pub fn Route.position(self, id: Str) -> Size {
  claim if succeeds { result < @stops.size and @stops[result].id == id }

  @stops.find_where(stop => stop.id == id)
    else fail calls.not_found("That stop is no longer on the route.")
}

pub fn Route.stop(self, id: Str) -> Stop { @stops[@position(id)] }

pub fn Route.add(edit self, id: Str, details: StopDetails) {
  if @stops.size >= max_stops {
    fail calls.invalid("The route is full at {max_stops} stops.")
  }

  @stops.push(Stop { id, details: with_shows_in_order(details) })
}

pub fn Route.update(edit self, id: Str, details: StopDetails) {
  at = @position(id)
  @stops[at].details = with_shows_in_order(details)
}

pub fn Route.remove(edit self, id: Str) {
  at = @position(id)
  _ = @stops.remove(at)
}

// Puts a stop just before another, or last.
pub fn Route.move(edit self, id: Str, before_id: Str?) {
  // Reordering never loses a stop, or repeats one.
  claim if succeeds { is_permutation(@stops, old @stops) }

  from = @position(id)
  before = if before_id is some(other) { @position(other) } else { @stops.size }
  stop = @stops.remove(from)
  @stops.insert(if before > from { before - 1 } else { before }, stop)
}

pub fn Route.forget_supply(edit self, supply_id: Str) {
  for edit stop in @stops { stop.details.sells.retain(other => other != supply_id) }
}

fn with_shows_in_order(take details: StopDetails) -> StopDetails {
  if Set.of(details.shows.map(show => show.id)).size < details.shows.size {
    fail calls.invalid("One of those shows is listed twice.")
  }

  StopDetails { ..details, shows: details.shows.sorted_by(show => (show.date, show.starts)) }
}
