// Counts and purchases, as an open screen is told of them.
import server/backend { User }
import ../share/units { Unit }
import ./state { State }
import ./stock { Entry }

pub type RecordKind = count | purchase

// `is_own` is whether it was the reader who recorded it.
pub data Recorded { kind: RecordKind, by: Text, is_own: Bool, amount: Text, at: Moment }

pub fn latest_count(user: User, db: State, id: Str, unit: Unit) -> Recorded? {
  describe(user, db, try db.latest_count(user, id), unit)
}

// Returns none for any other line of history.
pub fn describe(user: User, db: State, entry: Entry, unit: Unit) -> Recorded? {
  (kind, amount): (RecordKind, Int) = match entry.change {
    :count(count) => (:count, count.amount)
    :purchase(bought) => (:purchase, bought)
    :purchase_undone(_) | :show(_) | :show_undone(_) => return none
  }

  Recorded {
    kind,
    by: db.name_of(user, entry.by_id),
    is_own: entry.by_id == user.id,
    amount: unit.amount(amount),
    at: entry.at,
  }
}
