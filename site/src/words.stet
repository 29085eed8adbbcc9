// Phrases that several screens use.
import locale
import ../../src/route { Show }

pub fn keepers_text(names: [Text]) -> Text {
  if names.is_empty() { "Nobody yet" } else { locale.list(names) }
}

// As in "3 shows, Mar 6 to Mar 7". The shows are in order.
pub fn dates_text(shows: [Show]) -> Text {
  first = shows.first() else return "No shows"
  (from, to) = (
    locale.date(first.date, :month_and_day),
    locale.date(shows[shows.size - 1].date, :month_and_day),
  )
  count = shows.size.with_noun("show", "shows")
  if from == to { "{count}, {from}" } else { "{count}, {from} to {to}" }
}
