// Counts and purchases, as a purchase's screen warns of them.
import server/backend { User }
import ../share/units { Unit }
import ./state { State }
import ./stock { Entry }

// `is_own` is whether it was the reader who recorded it.
pub data Recorded { by: Text, is_own: Bool, amount: Text, at: Moment }

pub fn latest_count(user: User, db: State, id: Str, unit: Unit) -> Recorded? {
  entry = try db.latest_count(user, id)
  Recorded {
    by: db.name_of(user, entry.by_id),
    is_own: entry.by_id == user.id,
    amount: unit.amount(entry.now),
    at: entry.at,
  }
}
