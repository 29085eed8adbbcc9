// Phrases that several screens use.
import locale
import ../../src/forecast { TownShow }
import ../../src/route { Show }

pub fn keepers_text(names: [Text]) -> Text {
  if names.is_empty() { "Nobody yet" } else { locale.list(names) }
}

// As in "3 shows, Mar 6 to Mar 7". The shows are in order.
pub fn dates_text(shows: [Show]) -> Text {
  first = shows.first() else return "No shows"
  (from, to) = (
    locale.date(first.date, :month_and_day),
    locale.date(shows[shows.size - 1].date, :month_and_day),
  )
  count = shows.size.with_noun("show", "shows")
  if from == to { "{count}, {from}" } else { "{count}, {from} to {to}" }
}

// As in "Sat Mar 6, 8:00 PM".
pub fn when_text(show: Show) -> Text {
  day = "{locale.date(show.date, :short_weekday)} {locale.date(show.date, :month_and_day)}"
  "{day}, {locale.time(show.starts)}"
}

pub view ShowName(named: TownShow) {
  <span class="show-name">
    <b>"{named.show.title} in {named.town}"</b>
    ", "
    <span>{when_text(named.show)}</span>
  </span>
}
