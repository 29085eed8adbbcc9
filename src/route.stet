// The stops that are still to come, and their shows. Nothing here asks who is calling.
import calls
import time
import server/store

const max_stops = 100

pub type Town = Text
  where not it.is_blank() and it.char_count() <= 60, "Enter a town of up to 60 characters."

pub type StopNote = Text where it.char_count() <= 500, "Keep the note to 500 characters."

pub type ShowTitle = Text
  where not it.is_blank() and it.char_count() <= 60, "Name the show in up to 60 characters."

// The form that adds a show chooses its id, which only has to differ from the others at its stop.
pub data Show { key id: Int, title: ShowTitle, date: time.Date, starts: time.TimeOfDay }

pub type Shows = List<Show> where it.size <= 40, "A stop can have up to 40 shows."

// What a manager says about a stop. `sells` has the ids of supplies.
pub data StopDetails { town: Town, note: StopNote = "", sells: List<Text> = [], shows: Shows = [] }

pub data ShowKey { stop_id: Text, show_id: Int }

// `played` has the ids of shows.
pub type Stop {
  pub readonly id: Text,
  pub readonly details: StopDetails,
  pub readonly played: List<Int> = [],
}
  // The lists name the first show that goes short, so these have to be in the order they're played.
  claim are_in_order(@details.shows)
  // An id names just one of the stop's shows, and only those are played, once each.
  claim every i, show in @details.shows {
    every j in 0..i { @details.shows[j].id != show.id }
  }
  claim every id in @played {
    any show in @details.shows { show.id == id }
  }
  // allow(slow-guard): a stop has at most 40 shows.
  claim every i, id in @played {
    every j in 0..i { @played[j] != id }
  }

pub Stop is store.Row

fn are_in_order(shows: [Show]) -> Bool {
  every i in 1..shows.size {
    (shows[i - 1].date, shows[i - 1].starts) <= (shows[i].date, shows[i].starts)
  }
}

pub fn Stop.unplayed(self) -> List<Show> { @details.shows.filter(show => not @played.has(show.id)) }

pub type Route { pub readonly stops: List<Stop> = [] }
  // The troupe is at the first stop, which is the only one that may have had shows played.
  claim every at in 1..@stops.size { @stops[at].played.is_empty() }
  // allow(slow-guard): there are at most 100 stops.
  claim every i, stop in @stops {
    every j in 0..i { @stops[j].id != stop.id }
  }
  // The route never grows past 100 stops, though an earlier release could save a longer one.
  claim every method { @stops.size <= max(100, (old @stops).size) }
  // No edit of the route marks or unmarks a show, removes a played one, or moves its stop.
  claim every method except [mark_played, mark_unplayed, leave, return_to] {
    every key: ShowKey { @has_played(key) == (old self).has_played(key) }
  }

pub Route is store.Row

pub fn Route.new() -> Route { Route {} }

pub fn Route.position(self, id: Str) -> Size {
  claim if succeeds { result < @stops.size and @stops[result].id == id }

  @stops.find_where(stop => stop.id == id)
    else fail calls.not_found("That stop is no longer on the route.")
}

pub fn Route.stop(self, id: Str) -> Stop { @stops[@position(id)] }

pub fn Route.add(edit self, id: Str, details: StopDetails) {
  @check_can_take(id)
  @stops.push(Stop { id, details: with_shows_in_order(details) })
}

fn Route.check_can_take(self, id: Str) {
  if @stops.any(stop => stop.id == id) { panic("every stop gets a new id") }
  if @stops.size >= max_stops {
    fail calls.invalid("The route is full at {max_stops} stops. Remove one first.")
  }
}

pub fn Route.update(edit self, id: Str, details: StopDetails) {
  at = @position(id)
  for show in @stops[at].details.shows {
    if @stops[at].played.has(show.id) and not details.shows.any(kept => kept.id == show.id) {
      fail calls.invalid("{show.title} has been played, so it can't be removed.")
    }
  }

  @stops[at].details = with_shows_in_order(details)
}

pub fn Route.remove(edit self, id: Str) {
  at = @position(id)
  if at == 0 { @check_can_change_first() }
  _ = @stops.remove(at)
}

// Puts a stop just before another, or last.
pub fn Route.move(edit self, id: Str, before_id: Str?) {
  // Reordering never loses a stop, or repeats one.
  claim if succeeds { is_permutation(@stops, old @stops) }

  from = @position(id)
  before = if before_id is some(other) { @position(other) } else { @stops.size }
  to = if before > from { before - 1 } else { before }
  if (from == 0) != (to == 0) { @check_can_change_first() }
  stop = @stops.remove(from)
  @stops.insert(to, stop)
}

fn Route.check_can_change_first(self) {
  if @stops.first() is some(here) and not here.played.is_empty() {
    fail calls.invalid(
      "The troupe has played in {here.details.town}, so that stays first until it drives on."
    )
  }
}

pub fn Route.forget_supply(edit self, supply_id: Str) {
  for edit stop in @stops { stop.details.sells.retain(other => other != supply_id) }
}

// ## Progress

fn Route.check_is_here(self, id: Str) {
  if @stops.first()?.id != id { fail calls.invalid("The troupe isn't at that stop.") }
}

// Whether that show is at the stop where the troupe is, and is marked as played.
pub fn Route.has_played(self, key: ShowKey) -> Bool {
  @stops.first() is some(here) and here.id == key.stop_id and here.played.has(key.show_id)
}

// Whether that show is at the stop where the troupe is, and is still to be played.
pub fn Route.has_unplayed(self, key: ShowKey) -> Bool {
  here = @stops.first() else return false
  here.id == key.stop_id
    and here.details.shows.any(show => show.id == key.show_id)
    and not here.played.has(key.show_id)
}

// Whether that show is at any stop ahead, and is still to be played.
pub fn Route.is_unmarked(self, key: ShowKey) -> Bool {
  @stops.any(stop => {
    stop.id == key.stop_id
      and stop.details.shows.any(show => show.id == key.show_id)
      and not stop.played.has(key.show_id)
  })
}

pub fn Route.mark_played(edit self, key: ShowKey) -> Show {
  claim succeeds == (old self).has_unplayed(key)
  claim if succeeds {
    every other: ShowKey {
      @has_played(other) == (other == key or (old self).has_played(other))
    }
  }

  @check_is_here(key.stop_id)
  show = @stops[0].unplayed().first_where(it => it.id == key.show_id)
    else fail calls.invalid("That show has already been marked as played, or has been removed.")
  @stops[0].played.push(show.id)
  show
}

pub fn Route.mark_unplayed(edit self, key: ShowKey) {
  claim succeeds == (old self).has_played(key)
  claim if succeeds {
    every other: ShowKey {
      @has_played(other) == (other != key and (old self).has_played(other))
    }
  }

  @check_is_here(key.stop_id)
  if not @stops[0].played.has(key.show_id) {
    fail calls.invalid("That show isn't marked as played.")
  }

  @stops[0].played.retain(id => id != key.show_id)
}

// What a count allows for if it came after the show `over`: that one, and the unmarked ones that
// must then be over too.
pub fn Route.shows_to_allow_for(self, over: ShowKey, now: Moment) -> List<ShowKey> {
  claim if succeeds {
    result.last() == over and every key in result { @is_unmarked(key) }
  }

  // Any unmarked show that has begun will do, at whichever stop.
  claim every at, stop in @stops {
    every number, show in stop.details.shows {
      if over == (ShowKey { stop_id: stop.id, show_id: show.id }) {
        succeeds == (not stop.played.has(show.id) and show.date.at(show.starts) <= now + 14h)
          and if succeeds { are_shows_to_allow_for(result, @stops, at, number) }
      }
    }
  }

  changed = calls.invalid("The shows have changed. Say again when you counted.")
  position = @stops.find_where(stop => stop.id == over.stop_id) else fail changed
  shows = @stops[position].details.shows
  index = shows.find_where(show => show.id == over.show_id) else fail changed
  if @stops[position].played.has(over.show_id) { fail changed }
  last = shows[index]

  // Show times are local, and no clock is more than 14 hours ahead of UTC.
  if last.date.at(last.starts) > now + 14h { fail calls.invalid("{last.title} hasn't begun yet.") }

  // The route's order and its dates can disagree, so an earlier stop may have a later show.
  var keys = List<ShowKey>()
  for done, stop in @stops[..position] {
    invariant every key in keys { @is_unmarked(key) }
    invariant every at, other in @stops {
      every show in other.details.shows {
        keys.has(ShowKey { stop_id: other.id, show_id: show.id })
          == (at < done and other.is_unplayed_by(show, last))
      }
    }

    keys.append(stop.keys_by(last, stop.details.shows.size))
  }

  keys.append(@stops[position].keys_by(last, index))
  keys.push(over)
  prove are_shows_to_allow_for(keys, @stops, position, index)
  keys
}

// The unmarked shows among the first `count` that start no later than `last`.
fn Stop.keys_by(self, last: Show, count: Size) -> List<ShowKey> {
  require count <= @details.shows.size
  claim every key in result {
    key.stop_id == @id
      and not @played.has(key.show_id)
      and any show in @details.shows { show.id == key.show_id }
  }

  claim every number, show in @details.shows {
    result.has(ShowKey { stop_id: @id, show_id: show.id })
      == (number < count and @is_unplayed_by(show, last))
  }

  @details.shows[..count]
    .filter(show => @is_unplayed_by(show, last))
    .map(show => ShowKey { stop_id: @id, show_id: show.id })
}

fn Stop.is_unplayed_by(self, show: Show, last: Show) -> Bool {
  not @played.has(show.id) and (show.date, show.starts) <= (last.date, last.starts)
}

// Whether `keys` has just the unmarked shows that come no later than the given one, both on the
// route and by the clock.
spec fn are_shows_to_allow_for(
  keys: [ShowKey],
  stops: [Stop],
  last_stop: Int,
  last_show: Int,
) -> Bool {
  last = stops[last_stop].details.shows[last_show]
  every at, stop in stops {
    every number, show in stop.details.shows {
      keys.has(ShowKey { stop_id: stop.id, show_id: show.id })
        == (not stop.played.has(show.id)
          and (at < last_stop or (at == last_stop and number <= last_show))
          and (show.date, show.starts) <= (last.date, last.starts))
    }
  }
}

// A show that was left unmarked would leave too much aboard on paper.
pub fn Route.leave(edit self, id: Str) -> Stop {
  claim succeeds
    == ((old @stops).first() is some(here)
      and here.id == id
      and every show in here.details.shows { here.played.has(show.id) })
  claim if succeeds { [result] + @stops == old @stops }

  @check_is_here(id)
  if @stops[0].unplayed().first() is some(show) {
    fail calls.invalid(
      "{show.title} hasn't been marked as played. If it was canceled, remove it from the stop."
    )
  }

  @stops.remove(0)
}

pub fn Route.return_to(edit self, previous: Stop) {
  claim succeeds
    == ((old @stops).size < 100 and every stop in old @stops { stop.played.is_empty() })
  claim if succeeds { @stops == [previous] + old @stops }

  @check_can_change_first()
  @check_can_take(previous.id)
  @stops.insert(0, previous)
}

fn with_shows_in_order(take details: StopDetails) -> StopDetails {
  claim succeeds == (old details).shows.all_distinct(show => show.id)
  claim if succeeds {
    is_permutation(result.shows, (old details).shows) and are_in_order(result.shows)
  }

  if Set.of(details.shows.map(show => show.id)).size < details.shows.size {
    fail calls.invalid("One of those shows is listed twice.")
  }

  StopDetails { ..details, shows: details.shows.sorted_by(show => (show.date, show.starts)) }
}
