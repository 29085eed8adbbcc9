// How much of a supply is aboard, and the changes that its history records.
import ./route { ShowKey }

pub type Counted = Int where 0 <= it <= 1_000_000, "Enter a whole number from 0 to 1,000,000."
pub type Bought = Int where 1 <= it <= 1_000_000, "Enter a whole number from 1 to 1,000,000."

pub data Count {
  amount: Counted,
  seen_version: Int,                // The stock's version when the count's screen opened.
  after_shows: List<ShowKey> = [],  // Those that were over, but weren't yet marked as played.
}

pub data ShowUse { show: ShowKey, title: Text, amount: Size }

pub type Change =
  | count(Count)
  | purchase(Bought)
  | purchase_undone(Bought)
  | show(ShowUse)
  | show_undone(ShowUse)

pub fn Change.is_about_a_show(self) -> Bool { self is :show(_) | :show_undone(_) }

// One line of a supply's history. `town` is where the troupe was, if it had a route.
pub data Entry { change: Change, was: Size, now: Size, by_id: Text, at: Moment, town: Text? }

pub data Stock {
  aboard: Size = 0,
  version: Size = 0,  // How many changes there have been, and so the number of the latest entry.
  counted_at: Moment? = none,
  counted_after: List<ShowKey> = [],  // Shows that the count has already allowed for.
  used: List<ShowUse> = [],  // What each show has taken since that count, in case it's undone.
}

// A count replaces what's aboard, so it would wipe out any change that its counter hadn't seen.
pub fn Stock.accepts(self, change: Change) -> Bool {
  claim if change is :count(count) { result == (count.seen_version == @version) } else { result }

  change is not :count(count) or count.seen_version == @version
}

pub fn Stock.aboard_after(self, change: Change) -> Size {
  // The rules and the mutations both call this, so only these claims would notice a mistake in it.
  claim if change is :count(count) { result == count.amount }
  claim if change is :purchase(amount) { result == @aboard + amount }
  claim if change is :show(wanted) { @aboard - wanted.amount <= result <= @aboard }

  match change {
    :count(count) => count.amount
    :purchase(amount) => @aboard + amount
    :purchase_undone(amount) => max(0, @aboard - amount)
    :show(wanted) if @counted_after.has(wanted.show) => @aboard
    :show(wanted) => max(0, @aboard - wanted.amount)
    :show_undone(taken) => @aboard + taken.amount
  }
}

pub fn Stock.after(self, change: Change, at: Moment) -> Stock {
  claim result.version == @version + 1 and result.aboard == @aboard_after(change)

  var next = Stock { ..self, aboard: @aboard_after(change), version: @version + 1 }
  match change {
    :count(count) => {
      next.counted_at = at
      next.counted_after = count.after_shows
      next.used.clear()
    }
    :show(wanted) => next.used.push(ShowUse { ..wanted, amount: @aboard - next.aboard })
    :show_undone(taken) => next.used.retain(other => other.show != taken.show)
    :purchase(_) | :purchase_undone(_) => {}
  }

  next
}
