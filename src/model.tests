// A slow, plain version of the tour, written from SPEC.md and NOTES.md. It plays one show at a
// time, and borrows only types from the real code.
import ./forecast { Outlook, TownShow }
import ./records { UnmarkedShow }
import ./route { Show, ShowKey }

pub data PlainShow { show: Show, is_played: Bool = false }
pub data PlainStop { id: Text, town: Text, sells: List<Text>, shows: List<PlainShow> }

// A show's title is enough to tell it from any other here, though its id isn't.
pub data PlainSupply {
  id: Text,
  per_show: Int,
  reserve: Int = 0,
  pack_size: Int = 1,
  aboard: Int = 0,
  allows_for: List<Text> = [],
  counted: Int = 0,
  since_count: List<PlainEvent> = [],
  lines: List<PlainLine> = [],
}

// A purchase has no title, and a show has the share that it wanted as a negative amount.
pub data PlainEvent { title: Text?, amount: Int }

pub data PlainLine { difference: Int, is_purchase: Bool }

pub data PlainTour {
  ahead: List<PlainStop> = [],
  behind: List<PlainStop> = [],
  supplies: List<PlainSupply> = [],
}

// ## The lists

// What the list at each stop should say about a supply.
pub fn PlainSupply.outlooks(self, stops: [PlainStop]) -> List<Outlook> {
  var found = List<Outlook>(), aboard = @aboard
  for at, stop in stops {
    var outlook = @look_ahead(stops[at..], aboard)
    while outlook.is_sold and outlook.shows > 0 and aboard - outlook.needed < @reserve {
      outlook.verdict = :buy
      outlook.packs += 1
      outlook.to_buy += @pack_size
      aboard += @pack_size
    }

    if not outlook.is_sold and outlook.dips_at is not none { outlook.verdict = :dips }
    if aboard < outlook.needed { outlook.verdict = :short }
    for _ in @due_at(stop) {
      for _ in 0..@per_show {
        if aboard > 0 { aboard -= 1 } else { outlook.missing += 1 }
      }

      if aboard < @reserve { outlook.under = @reserve - aboard }
    }

    if outlook.missing > 0 { outlook.under = 0 }
    found.push(outlook)
  }

  found
}

// Drives the rest of the tour without buying anything.
fn PlainSupply.look_ahead(self, stops: [PlainStop], aboard: Int) -> Outlook {
  var shows = 0, left = aboard
  var next_source: Text? = none
  var runs_out: TownShow? = none
  var dips_at: TownShow? = none
  for at, stop in stops {
    if at > 0 and next_source is none and stop.sells.has(@id) { next_source = stop.town }
    for show in @due_at(stop) {
      if next_source is none { shows += 1 }
      left -= @per_show
      if left < 0 and runs_out is none { runs_out = TownShow { town: stop.town, show } }
      if next_source is not none { continue }
      if left < @reserve and dips_at is none { dips_at = TownShow { town: stop.town, show } }
      if left < 0 { dips_at = none }
    }
  }

  Outlook {
    verdict: :enough,
    is_sold: stops[0].sells.has(@id),
    aboard,
    to_buy: 0,
    packs: 0,
    shows,
    needed: shows * @per_show,
    missing: 0,
    under: 0,
    next_source,
    runs_out,
    dips_at,
  }
}

fn PlainSupply.due_at(self, stop: PlainStop) -> List<Show> {
  stop.shows
    .filter(it => not it.is_played and not @allows_for.has(it.show.title))
    .map(it => it.show)
}

// ## Changes
// Each returns whether it's allowed, and changes nothing if it isn't.

// Works out what's aboard from the last count, so that whatever was undone has never happened.
fn PlainSupply.add_line(edit self, is_purchase: Bool = false) {
  var aboard = @counted
  for event in @since_count { aboard = max(0, aboard + event.amount) }
  @lines.push(PlainLine { difference: aboard - @aboard, is_purchase })
  @aboard = aboard
}

pub fn PlainSupply.buy(edit self, amount: Int) -> Bool {
  @since_count.push(PlainEvent { title: none, amount })
  @add_line(is_purchase: true)
  true
}

pub fn PlainSupply.take_back(edit self, number: Int) -> Bool {
  if number != @lines.size or @lines.last()?.is_purchase != true { return false }
  _ = @since_count.pop()
  @add_line()
  true
}

pub fn PlainTour.unmarked(self) -> List<UnmarkedShow> {
  var found = List<UnmarkedShow>()
  for stop in @ahead {
    for it in stop.shows {
      if not it.is_played {
        found.push(UnmarkedShow { stop_id: stop.id, town: stop.town, show: it.show })
      }
    }
  }

  found
}

pub fn PlainTour.count(edit self, at: Int, lines_seen: Int, amount: Int, after: ShowKey?) -> Bool {
  if lines_seen != @supplies[at].lines.size { return false }
  var over = List<Text>()
  if after is some(key) {
    unmarked = @unmarked()
    last = unmarked.find_where(it => it.stop_id == key.stop_id and it.show.id == key.show_id)
      else return false
    starts = unmarked[last].show.date.at(unmarked[last].show.starts)
    for earlier in unmarked[..last + 1] {
      if earlier.show.date.at(earlier.show.starts) <= starts { over.push(earlier.show.title) }
    }
  }

  edit supply = @supplies[at]
  supply.counted = amount
  supply.allows_for = over
  supply.since_count.clear()
  supply.add_line()
  true
}

pub fn PlainTour.set_played(edit self, at: Int, show_id: Int, is_played: Bool) -> Bool {
  if at != 0 { return false }
  number = @ahead[0].shows.find_where(it => it.show.id == show_id and it.is_played != is_played)
    else return false
  @ahead[0].shows[number].is_played = is_played
  title = copy @ahead[0].shows[number].show.title
  for edit supply in @supplies {
    if not is_played { supply.allows_for.retain(other => other != title) }
    if is_played {
      share = if supply.allows_for.has(title) { 0 } else { supply.per_show }
      supply.since_count.push(PlainEvent { title, amount: -share })
      supply.add_line()
    } else if supply.since_count.find_where(event => event.title == title) is some(marking) {
      _ = supply.since_count.remove(marking)
      supply.add_line()
    }
  }

  true
}

fn PlainTour.has_begun(self) -> Bool { (@ahead.first()?.shows else []).any(it => it.is_played) }

pub fn PlainTour.drive_on(edit self) -> Bool {
  if not @ahead[0].shows.all(it => it.is_played) { return false }
  @behind.push(@ahead.remove(0))
  true
}

pub fn PlainTour.go_back(edit self) -> Bool {
  if @has_begun() { return false }
  stop = @behind.pop() else return false
  @ahead.insert(0, stop)
  true
}

pub fn PlainTour.move(edit self, at: Int, before_id: Text?) -> Bool {
  if @ahead[at].id == before_id { return true }
  var stops = copy @ahead
  stop = stops.remove(at)
  stops.insert(stops.find_where(it => it.id == before_id) else stops.size, stop)
  if @has_begun() and stops[0].id != @ahead[0].id { return false }
  @ahead = stops
  true
}

pub fn PlainTour.remove_stop(edit self, at: Int) -> Bool {
  if at == 0 and @has_begun() { return false }
  _ = @ahead.remove(at)
  true
}

// Cancels the stop's show that has this one's id, or else adds this one.
pub fn PlainStop.add_or_cancel(edit self, show: Show) -> Bool {
  if @shows.find_where(it => it.show.id == show.id) is some(number) {
    if @shows[number].is_played { return false }
    _ = @shows.remove(number)
  } else {
    @shows.push(PlainShow { show })
    @shows.sort_by(it => (it.show.date, it.show.starts))
  }

  true
}

// Gives a show the date and time of `to`.
pub fn PlainTour.move_show(edit self, at: Int, number: Int, to: Show) -> Bool {
  was = copy @ahead[at].shows[number]
  is_later = to.date.at(to.starts) > was.show.date.at(was.show.starts)
  if is_later and not was.is_played {
    for edit supply in @supplies { supply.allows_for.retain(title => title != was.show.title) }
  }

  @ahead[at].shows[number].show = Show { ..was.show, date: to.date, starts: to.starts }
  @ahead[at].shows.sort_by(it => (it.show.date, it.show.starts))
  true
}

pub fn PlainTour.remove_supply(edit self, at: Int) -> Bool {
  id = @supplies.remove(at).id
  for edit stop in @ahead { stop.sells.retain(other => other != id) }
  for edit stop in @behind { stop.sells.retain(other => other != id) }
  true
}
