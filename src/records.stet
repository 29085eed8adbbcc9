// Counts and purchases, and the history that they make.
import calls
import fields
import server/backend { Tx, User }
import ./state { State }
import ./stock { Bought, Change, Count, Counted, Entry }

const history_shown = 500

pub data HistoryLine {
  key number: Int,
  what: Text,
  difference: Int,
  aboard: Int,
  by: Text,
  at: Moment,
  town: Text?,
  may_take_back: Bool,
}

pub HistoryLine is fields.Fields

// The newest comes first.
export query history(user: User, db: State, id: Text) -> List<HistoryLine> {
  saved = db.supply(user, id)
  may_record = state.may_record(user.id, user.role, saved)
  entries = db.entries_after(user, id, saved.stock.version - history_shown)
  entries
    .map((number, entry) => HistoryLine {
      number,
      what: heading(entry.change),
      difference: Int(entry.now) - entry.was,
      aboard: entry.now,
      by: db.name_of(user, entry.by_id),
      at: entry.at,
      town: entry.town,
      may_take_back: may_record and number == saved.stock.version and entry.change is :purchase(_),
    })
    .reversed()
}

fn heading(change: Change) -> Text {
  match change {
    :count(_) => "Counted"
    :purchase(_) => "Bought"
    :purchase_undone(_) => "Purchase taken back"
    :show(played) => "Played {played.title}"
    :show_undone(undone) => "{undone.title} wasn't played after all"
  }
}

// Says what has happened to a supply since a screen opened, or is empty if nothing has.
export query news_since(user: User, db: State, id: Text, seen_version: Int) -> Text {
  saved = db.supply(user, id)
  entries =
    db.entries_after(user, id, max(seen_version, saved.stock.version - history_shown)).values()

  // A purchase is the news that a counter most needs, since it may not be in the truck yet.
  entry = (entries.last_where(it => it.change is :purchase(_)) else entries.last()) else return ""
  (name, unit) = (db.name_of(user, entry.by_id), saved.details.unit)
  match entry.change {
    :count(count) => "{name} counted {unit.amount(count.amount)} after you opened this screen."
    :purchase(amount) => "{name} bought {unit.amount(amount)} after you opened this screen."
    :purchase_undone(_) => "{name} took back a purchase after you opened this screen."
    :show(played) => "{played.title} was marked as played after you opened this screen."
    :show_undone(undone) => "{undone.title} was unmarked after you opened this screen."
  }
}

export mutation count(
  user: User,
  edit db: State,
  edit tx: Tx,
  id: Text,
  seen_version: Int,
  amount: Counted,
) {
  change = Change.count(Count { amount, seen_version })
  if not db.supply_to_record(user, id).stock.accepts(change) {
    news = news_since(user, db, id, seen_version)
    fail calls.invalid("Your count wasn't saved. {news} Please count again.")
      .with_code("stale_count")
  }

  db.record(tx, id, change)
}

// Purchases add up in any order, so one is never refused for being out of date.
export mutation buy(edit db: State, edit tx: Tx, id: Text, amount: Bought) {
  db.record(tx, id, :purchase(amount))
}

// Only the latest entry can be taken back, since a later count would already have corrected it.
export mutation take_back(user: User, edit db: State, edit tx: Tx, id: Text, number: Int) {
  version = db.supply_to_record(user, id).stock.version
  latest = db.entries_after(user, id, version - 1).get(number)
  some(:purchase(amount)) = latest?.change else fail calls.invalid(
    "Something has been recorded since that purchase. Count what's aboard to put it right."
  )
  db.record(tx, id, :purchase_undone(amount))
}
