// How much of a supply is aboard, and the changes that its history records.
import ./route { ShowKey }

pub type Counted = Int where 0 <= it <= 1_000_000, "Enter a whole number from 0 to 1,000,000."
pub type Bought = Int where 1 <= it <= 1_000_000, "Enter a whole number from 1 to 1,000,000."

pub data Count {
  amount: Counted,
  seen_version: Int,                // The stock's version when the count's screen opened.
  after_shows: List<ShowKey> = [],  // The shows that it allows for: over, but not yet marked.
}

// `short` is how much more a marked show would have taken, if there had been enough.
pub data ShowUse { show: ShowKey, title: Text, amount: Size, short: Size = 0 }

pub type Change =
  | count(Count)
  | purchase(Bought)
  | purchase_undone(Bought)
  | show(ShowUse)
  | show_undone(ShowUse)

pub fn Change.is_about_a_show(self) -> Bool { self is :show(_) | :show_undone(_) }

// The two changes that someone types an amount for.
pub type RecordKind = count | purchase

// One line of a supply's history. `town` is where the troupe was, if it had a route.
pub data Entry { change: Change, was: Size, now: Size, by_id: Text, at: Moment, town: Text? }

pub data Stock {
  aboard: Size = 0,
  version: Size = 0,  // How many changes there have been, and so the number of the latest entry.
  counted_at: Moment? = none,
  counted_after: List<ShowKey> = [],  // The shows that this count still allows for.
  used: List<ShowUse> = [],  // What each show has taken since that count, in case it's undone.
}

// A count replaces what's aboard, so it would wipe out any change that its counter hadn't seen.
pub fn Stock.accepts(self, change: Change) -> Bool {
  claim if change is :count(count) { result == (count.seen_version == @version) } else { result }

  change is not :count(count) or count.seen_version == @version
}

// A show takes all that it wants, or all that there is, unless the count allows for it.
pub spec fn Stock.share_for(self, wanted: ShowUse) -> Int {
  if @counted_after.has(wanted.show) { 0 } else { min(wanted.amount, @aboard) }
}

// What this show has taken, or none if it hasn't been marked since the last count.
pub fn Stock.taken_by(self, show: ShowKey) -> ShowUse? {
  claim if result is some(taken) {
    taken.show == show and @used.has(taken)
  } else {
    every other in @used { other.show != show }
  }

  @used.first_where(it => it.show == show)
}

// Without an undone show, what it took would have gone to any later ones that went short. This
// returns what each other show has then taken, and what's left over to go back aboard.
fn Stock.without(self, undone: ShowUse) -> (List<ShowUse>, Size) {
  claim result.0.map(it => it.show) == @used.map(it => it.show).filter(show => show != undone.show)
  claim result.1 == max(0, undone.amount - short_since(@used, undone.show))

  // Nothing is lost or made up along the way.
  claim result.0.sum(it => it.amount) + result.1
    == @used.filter(it => it.show != undone.show).sum(it => it.amount) + undone.amount

  var kept = List<ShowUse>(), spare = undone.amount, is_later = false
  for at, marked in @used {
    invariant is_later == @used[..at].any(it => it.show == undone.show)
    invariant spare == max(0, undone.amount - short_since(@used[..at], undone.show))

    if marked.show == undone.show {
      is_later = true
      continue
    }

    made_up = if is_later { min(spare, marked.short) } else { 0 }
    kept.push(ShowUse { ..marked, amount: marked.amount + made_up, short: marked.short - made_up })
    spare -= made_up
  }

  (kept, spare)
}

// How short the shows that were marked after this one have gone, in all.
spec fn short_since(used: [ShowUse], show: ShowKey) -> Int {
  at = used.find_where(it => it.show == show) else return 0
  used[at..].filter(it => it.show != show).sum(it => it.short)
}

pub fn Stock.aboard_after(self, change: Change) -> Size {
  // The rules and the mutations both call this, so only these claims would notice a mistake in it.
  claim match change {
    :count(count) => result == count.amount
    :purchase(amount) => result - @aboard == amount
    :purchase_undone(amount) => @aboard - result == min(amount, @aboard)
    :show(wanted) => @aboard - result == @share_for(wanted)
    :show_undone(taken) => result - @aboard == max(0, taken.amount - short_since(@used, taken.show))
  }

  match change {
    :count(count) => count.amount
    :purchase(amount) => @aboard + amount
    :purchase_undone(amount) => max(0, @aboard - amount)
    :show(wanted) if @counted_after.has(wanted.show) => @aboard
    :show(wanted) => max(0, @aboard - wanted.amount)
    :show_undone(taken) => @aboard + @without(taken).1
  }
}

pub fn Stock.after(self, change: Change, at: Moment) -> Stock {
  claim result.version == @version + 1 and result.aboard == @aboard_after(change)

  // Only a count says when the supply was counted, and which shows that allowed for. It stops
  // allowing for one that's undone.
  claim result.counted_at == if change is :count(_) { some(at) } else { @counted_at }
  claim match change {
    :count(count) => result.counted_after == count.after_shows
    :show_undone(taken) => result.counted_after == @counted_after.filter(key => key != taken.show)
    :show(_) | :purchase(_) | :purchase_undone(_) => result.counted_after == @counted_after
  }

  // What a show really took is kept until that show is undone, or the supply is counted.
  claim match change {
    :count(_) => result.used.is_empty()
    :show(wanted) => result.used.size == @used.size + 1
      and result.used[..@used.size] == @used
      and result.used[@used.size].show == wanted.show
      and result.used[@used.size].amount == @share_for(wanted)
      and result.used[@used.size].short
        == if @counted_after.has(wanted.show) { 0 } else { wanted.amount - @share_for(wanted) }
    :show_undone(taken) => result.used == @without(taken).0
    :purchase(_) | :purchase_undone(_) => result.used == @used
  }

  var next = Stock { ..self, aboard: @aboard_after(change), version: @version + 1 }
  match change {
    :count(count) => {
      next.counted_at = at
      next.counted_after = count.after_shows
      next.used.clear()
    }
    :show(wanted) => {
      amount = @aboard - next.aboard
      short = if @counted_after.has(wanted.show) { 0 } else { wanted.amount - amount }
      next.used.push(ShowUse { ..wanted, amount, short })
    }
    :show_undone(taken) => {
      next.used = @without(taken).0
      next.counted_after.retain(key => key != taken.show)
    }
    :purchase(_) | :purchase_undone(_) => {}
  }

  next
}

// ## What must never happen

// Correcting a slip never leaves more or less on paper than there would have been without it, even
// if the show went short and something was bought before it was undone.
pub proof fn undoing_a_show_leaves_no_trace(
  stock: Stock,
  wanted: ShowUse,
  bought: Bought,
  at: Moment,
) {
  require stock.taken_by(wanted.show) is none
  claim if stock.after(:show(wanted), at) returns marked
      and marked.after(:purchase(bought), at) returns later {
    later.taken_by(wanted.show) is some(taken)
      and if later.after(:show_undone(taken), at) returns undone {
        undone.aboard == stock.aboard + bought and undone.taken_by(wanted.show) is none
      }
  }
}

// Whatever has been marked so far, it makes no difference to what's aboard whether a slip is undone
// before the next show is marked or after.
pub proof fn a_slip_costs_the_next_show_nothing(
  stock: Stock,
  slip: ShowUse,
  wanted: ShowUse,
  at: Moment,
) {
  require stock.taken_by(slip.show) == slip and wanted.show != slip.show
  claim if stock.after(:show_undone(slip), at) returns undone
      and stock.after(:show(wanted), at) returns marked
      and marked.aboard_after(:show_undone(slip)) returns aboard {
    aboard == undone.aboard_after(:show(wanted))
  }

  if stock.after(:show(wanted), at) returns marked {
    prove marked.used.find_where(it => it.show == slip.show)
      == stock.used.find_where(it => it.show == slip.show)
    prove short_since(marked.used, slip.show)
      == short_since(stock.used, slip.show) + marked.used[stock.used.size].short
  }
}

pub proof fn taking_back_a_purchase_leaves_no_trace(stock: Stock, bought: Bought, at: Moment) {
  claim if stock.after(:purchase(bought), at) returns later
      and later.after(:purchase_undone(bought), at) returns undone {
    undone.aboard == stock.aboard
  }
}

// Whatever was counted before, an undone show is due again, and no other show becomes so.
pub proof fn an_undone_show_needs_its_share(
  stock: Stock,
  taken: ShowUse,
  wanted: ShowUse,
  at: Moment,
) {
  claim if stock.after(:show_undone(taken), at) returns undone {
    if wanted.show != taken.show and stock.counted_after.has(wanted.show) {
      undone.aboard_after(:show(wanted)) == undone.aboard
    } else {
      undone.aboard_after(:show(wanted)) == max(0, undone.aboard - wanted.amount)
    }
  }
}

// What someone saw in the truck stands: a show that it allows for isn't taken off again, and no
// earlier show can be put back on top of it.
pub proof fn a_count_stands(stock: Stock, count: Count, wanted: ShowUse, at: Moment) {
  claim if stock.after(:count(count), at) returns counted {
    counted.taken_by(wanted.show) is none
      and if count.after_shows.has(wanted.show) {
        counted.aboard_after(:show(wanted)) == count.amount
      }
  }
}
