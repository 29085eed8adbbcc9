// Warns a buyer that their goods may already be on the list. The app can't know, so it never stops
// them.
import locale
import ../../src/recorded { Recorded }
import ../../src/records
import ../../src/supplies { ListedSupply }
import ./wall_clock

// `supply` is as it was when the purchase opened, so its count needs no signal.
pub view PurchaseWarning(supply: ListedSupply) {
  live news = Server.records.news_since(supply.id, supply.version)
  var opened_at = wall_clock.now
  live earlier = recent_count(supply, @opened_at)

  // They would otherwise be warned of the purchase that they're saving.
  if not Server.records.buy.pending.is_empty() { return }
  if @earlier is none and (@news else "") == "" { return }
  <div class="alert warning" role="alert">
    <div class="stack tight">
      if @earlier is some(count) {
        <p>"{count.by} counted {count.amount} on {locale.date_time(count.at)}."</p>
        <p>"Cancel if these goods were in that count."</p>
      }
      if (@news else "") != "" {
        <p>"{@news else ""} Check that yours isn't already included."</p>
      }
    </div>
  </div>
}

// Someone else may have counted the goods between the shop and this screen.
fn recent_count(supply: ListedSupply, opened_at: Moment) -> Recorded? {
  count = try supply.latest_count
  if not count.is_own and opened_at - count.at <= 24h { count } else { none }
}
