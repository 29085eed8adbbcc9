// Counts and purchases, and the history that they make. news.stet has what their open screens are
// told of it.
import calls
import fields
import server/backend { Tx, User }
import ../share/units { Unit }
import ./news
import ./roles { Role }
import ./route { Show, ShowKey }
import ./state { State }
import ./stock { Bought, Change, Count, Counted }
import ./supply { Supply }

const history_shown = 500

pub data HistoryLine {
  key number: Int,
  what: Text,
  difference: Int,
  aboard: Int,
  by: Text,
  at: Moment,
  town: Text?,
  may_take_back: Bool,
}

pub HistoryLine is fields.Fields

// The newest comes first.
export query history(user: User, db: State, id: Text) -> List<HistoryLine> {
  saved = db.supply(user, id)
  may_record = state.may_record(user.id, user.role, saved)
  entries = db.entries_after(user, id, saved.stock.version - history_shown)
  entries
    .map((number, entry) => HistoryLine {
      number,
      what: heading(entry.change),
      difference: Int(entry.now) - entry.was,
      aboard: entry.now,
      by: db.name_of(user, entry.by_id),
      at: entry.at,
      town: entry.town,
      may_take_back: may_record and number == saved.stock.version and entry.change is :purchase(_),
    })
    .reversed()
}

fn heading(change: Change) -> Text {
  match change {
    :count(count) => if count.after_shows.is_empty() { "Counted" } else { "Counted after the show" }
    :purchase(_) => "Bought"
    :purchase_undone(_) => "Purchase taken back"
    :show(played) => "Played {played.title}"
    :show_undone(undone) => "{undone.title} wasn't played after all"
  }
}

// Whether the caller's count of this amount was saved, for a page that reloaded before it heard.
export query was_counted(
  user: User,
  db: State,
  id: Text,
  seen_version: Int,
  amount: Counted,
) -> Bool {
  number = seen_version.checked_add(1) else return false
  db.entry(user, id, number) is some(entry)
    and entry.by_id == user.id
    and entry.change is :count(taken)
    and taken.amount == amount
}

pub data UnmarkedShow { stop_id: Text, town: Text, show: Show }

// The shows that a count might have been taken after, in route order. The troupe may be further on
// than a manager has said, so any stop ahead can have one.
export query unmarked_shows(user: User, db: State) -> List<UnmarkedShow> {
  db.current_route(user).stops.flat_map(stop => {
    stop.unplayed().map(show => UnmarkedShow { stop_id: stop.id, town: stop.details.town, show })
  })
}

// Crew often count as they pack up, before a manager has marked the show. The count then allows for
// `after_show`, so that its share isn't taken off twice.
export mutation count(
  user: User,
  edit db: State,
  edit tx: Tx,
  id: Text,
  seen_version: Int,
  amount: Counted,
  unit: Unit,
  after_show: ShowKey? = none,
) {
  // The saved rules only see the line that's written, and not what the counter sent.
  claim if succeeds {
    (old db).saved_supply(id)?.stock.version == seen_version
      and db.saved_supply(id) is some(saved)
      and saved.stock.aboard == amount
      and saved.details.unit == unit
      and saved.stock.counted_after.last() == after_show
  }

  // It allows for just the shows that it came after, and never marks one or moves the troupe.
  claim if succeeds and after_show is some(show) {
    db.saved_supply(id)?.stock.counted_after
      == db.current_route(user).shows_to_allow_for(show, tx.now)
  }

  claim db.current_route(user) == (old db).current_route(user)

  claim if (old db).saved_supply(id) is some(saved)
      and is_allowed(saved, user.id, user.role)
      and is_allowed(saved, tx.user_id, tx.role)
      and saved.stock.version == seen_version
      and saved.details.unit == unit
      and after_show is none {
    succeeds
  }

  current = db.supply_to_record(user, id)
  check_unit(current, unit)
  var taken = Count { amount, seen_version }
  if not current.stock.accepts(:count(taken)) {
    reason = news.for_count(user, db, id, seen_version)
    fail calls.invalid("Your count wasn't saved. {reason} Please count again.")
      .with_code("stale_count")
  }

  if after_show is some(show) {
    taken.after_shows = db.current_route(user).shows_to_allow_for(show, tx.now)
  }

  db.record(tx, id, :count(taken))
}

// Purchases add up in any order, so one is never refused because something else was recorded first.
export mutation buy(user: User, edit db: State, edit tx: Tx, id: Text, amount: Bought, unit: Unit) {
  spec was = (old db).saved_supply(id)
  claim succeeds
    == (was is some(saved)
      and is_allowed(saved, tx.user_id, tx.role)
      and saved.details.unit == unit)
  claim if succeeds and was is some(saved) {
    db.saved_supply(id)?.stock.aboard == saved.stock.aboard + amount
  }

  check_unit(db.supply(user, id), unit)
  db.record(tx, id, :purchase(amount))
}

// A manager can change the unit until the first line of history, even while that's being entered.
fn check_unit(saved: Supply, unit: Unit) {
  if unit != saved.details.unit {
    fail calls.invalid(
      "{saved.details.name} is now counted in {saved.details.unit.many}. Cancel, and start again."
    )
  }
}

// Only the latest entry can be taken back, since a later count would already have corrected it.
export mutation take_back(user: User, edit db: State, edit tx: Tx, id: Text, number: Int) {
  version = db.supply_to_record(user, id).stock.version
  latest = if number == version { db.last_change(user, id) } else { none }
  some(:purchase(amount)) = latest else fail calls.invalid(
    "Something has been recorded since that purchase. Count what's aboard to put it right."
  )
  db.record(tx, id, :purchase_undone(amount))
}

// This doesn't call `may_record`, or a mistake there would change the claims along with the code.
spec fn is_allowed(saved: Supply, user_id: Str, rank: Int) -> Bool {
  rank >= Role.manager.rank() or saved.details.keeper_ids.has(user_id)
}
