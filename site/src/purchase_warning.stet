// Warns a buyer that their goods may already be on the list. The app can't know, so it never stops
// them.
import locale
import ../../share/news_words
import ../../src/news { NewsItem }
import ../../src/records
import ../../src/supplies { ListedSupply }
import ./wall_clock

// `supply` is as it was when the purchase opened, so its count needs no signal.
pub view PurchaseWarning(supply: ListedSupply) {
  var opened_at = wall_clock.now
  live since = Server.news.for_purchase(supply.id, supply.version)

  // They would otherwise be warned of the purchase that they're saving.
  live is_saving = not Server.records.buy.pending.is_empty()
  live named = with_recent_count(@since else [], supply, @opened_at)
    .filter(it => not (@is_saving and it.is_own and it.kind is :purchase))

  if @named.is_empty() { return }
  <div class="alert warning" role="alert">
    <div class="stack tight">
      for at, it in @named key at { <p>{sentence(it)}</p> }
      <p>{advice(@named)}</p>
    </div>
  </div>
}

// Someone else may have counted the goods between the shop and this screen. Only the latest count
// matters, since each replaces the last.
fn with_recent_count(since: [NewsItem], supply: ListedSupply, opened_at: Moment) -> List<NewsItem> {
  count = supply.latest_count else return since
  is_latest = not since.any(it => it.kind is :count)
  if is_latest and not count.is_own and opened_at - count.at <= 24h {
    [count] + since
  } else {
    since
  }
}

fn sentence(item: NewsItem) -> Text {
  NewsItem { by, amount, at, .. } = item
  match item.kind {
    :count => "{by} counted {amount} on {locale.date_time(at)}."
    :purchase => news_words.bought(by, amount)
  }
}

fn advice(named: [NewsItem]) -> Text {
  var sentences = List<Str>()
  if named.any(it => it.kind is :purchase) {
    sentences.push("Check that yours isn't already included.")
  }

  if named.any(it => it.kind is :count) {
    sentences.push("Cancel if these goods were in that count.")
  }

  sentences.join(" ")
}
