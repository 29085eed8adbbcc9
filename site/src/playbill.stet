// A stop's shows, with a manager's buttons for moving the tour on.
import icons { Icon }
import locale
import widgets/dialog
import ../../src/progress
import ../../src/route { Show, ShowKey }
import ../../src/shopping { ShoppingList }
import ./wall_clock
import ./words { when_text }

pub view Playbill(list: ShoppingList) {
  <aside class="card stack playbill">
    <div class="row">
      <h2>"Shows"</h2>
      if list.may_edit {
        <a class="end" href="/route/{list.stop_id}">"Edit this stop"</a>
      }
    </div>
    if list.details.shows.is_empty() {
      <p class="muted">"The troupe is only passing through."</p>
    } else {
      <ul class="list">
        for show in list.details.shows { <ShowRow list={list} show={show}/> }
      </ul>
    }
    if list.is_here and list.may_edit { <Departure key={list.stop_id} list={list}/> }
  </aside>
}

view ShowRow(list: ShoppingList, show: Show) {
  live today = locale.local_date(wall_clock.now)
  live key = ShowKey { stop_id: list.stop_id, show_id: show.id }
  live is_played = list.played.has(show.id)

  <li>
    <div>
      {show.title}
      <small>{when_text(show)}</small>
      if @is_played {
        <span class="badge success">"Played"</span>
      } else if @today is some(date) and show.date < date {
        <span class="badge warning">"Past, and not marked"</span>
      }
    </div>
    if list.is_here and list.may_edit {
      if @is_played {
        <button
          class="ghost small"
          aria-label="Undo {show.title}, {when_text(show)}"
          on.click={await Server.progress.mark_unplayed(@key)}
        >
          "Undo"
        </button>
      } else {
        <button
          class="small"
          aria-label="Mark played: {show.title}, {when_text(show)}"
          on.click={await Server.progress.mark_played(@key)}
        >
          "Mark played"
        </button>
      }
    }
  </li>
}

view Departure(list: ShoppingList) {
  live next = list.waypoints.get(1)
  live has_shows_left = list.played.size < list.details.shows.size

  fn drive_on() {
    (from_id, to_id) = (copy list.stop_id, @next?.id)
    unbought = list.lines.filter(line => line.outlook.to_buy > 0).map(line => line.supply.name)
    if not unbought.is_empty() {
      question = "Leave {list.details.town} without enough?"
      detail = "Still to buy here: {locale.list(unbought)}."
      if not await dialog.confirm(
        question,
        detail,
        accept: "Leave anyway",
        decline: "Stay",
        is_destructive: true,
      ) {
        return
      }
    }

    await Server.progress.drive_on(from_id, to_id)
  }

  <button class="primary" disabled={@has_shows_left} on.click={await drive_on()}>
    <Icon name={icons.truck}/>
    if @next is some(stop) { "Drive on to {stop.town}" } else { "Finish the tour" }
  </button>
  if @has_shows_left {
    <small class="muted">"First mark each show as played, or remove any that's canceled."</small>
  }
}
