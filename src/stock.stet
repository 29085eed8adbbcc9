// How much of a supply is aboard, and the changes that its history records.
import ./route { ShowKey }

pub type Counted = Int where 0 <= it <= 1_000_000, "Enter a whole number from 0 to 1,000,000."
pub type Bought = Int where 1 <= it <= 1_000_000, "Enter a whole number from 1 to 1,000,000."

pub data Count {
  amount: Counted,
  seen_version: Int,                // The stock's version when the count's screen opened.
  after_shows: List<ShowKey> = [],  // Those that were over, but weren't yet marked as played.
}

pub data ShowUse { show: ShowKey, title: Text, amount: Size }

pub type Change =
  | count(Count)
  | purchase(Bought)
  | purchase_undone(Bought)
  | show(ShowUse)
  | show_undone(ShowUse)

pub fn Change.is_about_a_show(self) -> Bool { self is :show(_) | :show_undone(_) }

// One line of a supply's history. `town` is where the troupe was, if it had a route.
pub data Entry { change: Change, was: Size, now: Size, by_id: Text, at: Moment, town: Text? }

pub data Stock {
  aboard: Size = 0,
  version: Size = 0,  // How many changes there have been, and so the number of the latest entry.
  counted_at: Moment? = none,
  counted_after: List<ShowKey> = [],  // Shows that the count has already allowed for.
  used: List<ShowUse> = [],  // What each show has taken since that count, in case it's undone.
}

// A count replaces what's aboard, so it would wipe out any change that its counter hadn't seen.
pub fn Stock.accepts(self, change: Change) -> Bool {
  claim if change is :count(count) { result == (count.seen_version == @version) } else { result }

  change is not :count(count) or count.seen_version == @version
}

pub fn Stock.after(self, change: Change, at: Moment) -> Stock {
  claim result.version == @version + 1
  claim if change is :count(count) { result.aboard == count.amount }
  claim if change is :purchase(amount) { result.aboard == @aboard + amount }
  claim if change is :show(wanted) {
    result.aboard
      == if @counted_after.has(wanted.show) { @aboard } else { max(0, @aboard - wanted.amount) }
  }

  var next = Stock { ..self, version: @version + 1 }
  match change {
    :count(count) => {
      next.aboard = count.amount
      next.counted_at = at
      next.counted_after = count.after_shows
      next.used.clear()
    }
    :purchase(amount) => next.aboard += amount
    :purchase_undone(amount) => next.aboard = max(0, @aboard - amount)
    :show(wanted) => {
      amount = if @counted_after.has(wanted.show) { 0 } else { min(wanted.amount, @aboard) }
      next.aboard -= amount
      next.used.push(ShowUse { ..wanted, amount })
    }
    :show_undone(taken) => {
      next.aboard += taken.amount
      next.used.retain(other => other.show != taken.show)
    }
  }

  next
}
