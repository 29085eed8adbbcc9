// What an open count or purchase is told about its supply's history. `seen_version` is the
// supply's version when that screen opened.
import server/backend { User }
import ../share/news_words
import ../share/units { Unit }
import ./state { State }
import ./stock { Entry, RecordKind }

// ## For a count

// A count is refused whichever line it's told of, so it's enough to read the latest ones. That
// bounds the work for an old screen, or a made-up version, while the refusal holds up other saves.
const lines_read_for_count = 500

// Says why a count is out of date, or is empty if nothing has happened since its screen opened.
export query for_count(user: User, db: State, id: Text, seen_version: Int) -> Text {
  saved = db.supply(user, id)
  from = max(seen_version, saved.stock.version - lines_read_for_count)
  entries = standing_after(user, db, id, from)
  if entries.is_empty() { return "" }

  // A purchase is the news that a counter most needs, since it may not be in the truck yet.
  entry = entries[entries.find_last_where(it => it.change is :purchase(_)) else entries.size - 1]
  (name, unit) = (db.name_of(user, entry.by_id), saved.details.unit)
  match entry.change {
    :count(count) => news_words.since_opening("{name} counted {unit.amount(count.amount)}")
    :purchase(amount) => news_words.bought(name, unit.amount(amount))
    :purchase_undone(_) => news_words.since_opening("{name} took back a purchase")
    :show(played) => news_words.since_opening("{played.title} was marked as played")
    :show_undone(undone) => news_words.since_opening("{undone.title} was unmarked")
  }
}

// ## For a purchase
// The page words these, in purchase_warning.stet, since only it knows the reader's time zone.

// `is_own` is whether it was the reader who recorded it.
pub data NewsItem { kind: RecordKind, by: Text, is_own: Bool, amount: Text, at: Moment }

// Each purchase that stands and the latest count, since the screen opened. Any of them may have
// these goods in it, so this reads every line.
export query for_purchase(user: User, db: State, id: Text, seen_version: Int) -> List<NewsItem> {
  unit = db.supply(user, id).details.unit
  entries = standing_after(user, db, id, seen_version)
  latest_count = entries.find_last_where(it => it.change is :count(_))
  var found = List<NewsItem>()
  for at, entry in entries {
    if entry.change is :count(_) and at != latest_count { continue }
    if item_for(user, db, entry, unit) is some(it) { found.push(it) }
  }

  found
}

// The lists carry this, so that a purchase that opens with no signal is still warned of it.
pub fn latest_count(user: User, db: State, id: Str, unit: Unit) -> NewsItem? {
  item_for(user, db, try db.latest_count(user, id), unit)
}

// Returns none unless the line is a count or a purchase.
fn item_for(user: User, db: State, entry: Entry, unit: Unit) -> NewsItem? {
  (kind, amount): (RecordKind, Int) = match entry.change {
    :count(count) => (:count, count.amount)
    :purchase(bought) => (:purchase, bought)
    :purchase_undone(_) | :show(_) | :show_undone(_) => return none
  }

  NewsItem {
    kind,
    by: db.name_of(user, entry.by_id),
    is_own: entry.by_id == user.id,
    amount: unit.amount(amount),
    at: entry.at,
  }
}

// ## For both

// A supply's history after a version, oldest first, less the purchases that have been taken back.
// Each take-back's own line stays, since it still spoils a count, which has to be told why.
fn standing_after(user: User, db: State, id: Str, version: Int) -> List<Entry> {
  var standing = List<Entry>()
  for entry in take db.entries_after(user, id, version).values() {
    // A take-back is always the next line after its purchase.
    if entry.change is :purchase_undone(_) { _ = standing.pop() }
    standing.push(entry)
  }

  standing
}
