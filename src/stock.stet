// How much of a supply is aboard, and the changes that its history records.

pub type Counted = Int where 0 <= it <= 1_000_000, "Enter a whole number from 0 to 1,000,000."
pub type Bought = Int where 1 <= it <= 1_000_000, "Enter a whole number from 1 to 1,000,000."

// `seen_version` is the stock's version when the count's screen opened.
pub data Count { amount: Counted, seen_version: Int }

pub type Change = count(Count) | purchase(Bought) | purchase_undone(Bought)

// One line of a supply's history. `town` is where the troupe was, if it had a route.
pub data Entry { change: Change, was: Size, now: Size, by_id: Text, at: Moment, town: Text? }

// `version` is how many changes there have been, and so is the number of the latest entry.
pub data Stock { aboard: Size = 0, version: Size = 0, counted_at: Moment? = none }

// A count replaces what's aboard, so it would wipe out any change that its counter hadn't seen.
pub fn Stock.accepts(self, change: Change) -> Bool {
  claim if change is :count(count) { result == (count.seen_version == @version) } else { result }

  change is not :count(count) or count.seen_version == @version
}

pub fn Stock.after(self, change: Change, at: Moment) -> Stock {
  claim result.version == @version + 1
  claim if change is :count(count) { result.aboard == count.amount }
  claim if change is :purchase(amount) { result.aboard == @aboard + amount }

  var next = Stock { ..self, version: @version + 1 }
  match change {
    :count(count) => {
      next.aboard = count.amount
      next.counted_at = at
    }
    :purchase(amount) => next.aboard += amount
    :purchase_undone(amount) => next.aboard = max(0, @aboard - amount)
  }

  next
}
