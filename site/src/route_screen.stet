// The stops in order. A manager drags them about, and everyone else reads them.
import calls
import icons { Icon }
import extra/sortable { Sortable }
import widgets/dialog
import ../../src/account
import ../../src/progress { PastStop }
import ../../src/stops { ListedStop }
import ./layout { Shell }
import ./stop_forms
import ./words { dates_text }

view RouteScreen() at "/route" in Shell {
  live saved = await Server.stops.list()
  live behind = await Server.progress.behind()
  live is_manager = await Server.account.is_manager()

  <title>"Route"</title>
  <header>
    <hgroup>
      <h1>"Route"</h1>
      <p>
        if @is_manager {
          "The troupe is at the first stop. Drag a stop to change the order."
        } else {
          "The troupe is at the first stop. Only a tour manager can change the route."
        }
      </p>
    </hgroup>
    if @is_manager { <a class="button primary" href="/route/new">"Add a stop"</a> }
  </header>
  if @saved.is_empty() {
    <p class="empty">"There are no stops ahead."</p>
  } else if @is_manager {
    <MovableStops saved={@saved}/>
  } else {
    <ul class="stops" aria-label="Stops">
      for stop in @saved {
        <li><StopSummary stop={stop} route={@saved} may_edit={false}/></li>
      }
    </ul>
  }
  if not @behind.is_empty() { <StopsBehind behind={@behind} is_manager={@is_manager}/> }
  if @is_manager and not (@saved.is_empty() and @behind.is_empty()) { <ClearRoute saved={@saved}/> }
}

view ClearRoute(saved: List<ListedStop>) {
  live decision = calls.deciding_on(saved)

  fn clear() {
    detail = "Every stop goes, ahead and behind. The supplies and what's aboard stay."
    if await dialog.confirm("Clear the route?", detail, accept: "Clear it", is_destructive: true) {
      await Server.stops.clear(@decision.seen)
    }
  }

  <div>
    <button class="ghost danger" on.click={await clear()}>"Clear the route for a new tour"</button>
  </div>
}

view StopsBehind(behind: [PastStop], is_manager: Bool) {
  <section>
    <h2>"Behind us"</h2>
    <ul class="list behind">
      for i, stop in behind {
        <li>
          <div>{stop.town}<small>{dates_text(stop.shows)}</small></div>
          if is_manager and i == 0 {
            <button on.click={await Server.progress.go_back(stop.id)}>
              "We're still in {stop.town}"
            </button>
          }
        </li>
      }
    </ul>
  </section>
}

// A stop stays where it was dropped while the move is being saved.
view MovableStops(saved: List<ListedStop>) {
  live shown =
    with_moves(saved, Server.stops.move.pending.map(call => (call.args.id, call.args.before_id)))

  <Sortable
    class="stops"
    items={@shown}
    id={stop => stop.id}
    name={stop => stop.details.town}
    label="Stops"
    by_handle_only
    on.move={Server.stops.move(value.id, value.before)}
  >
    view row(stop) {
      <StopSummary stop={stop} route={@shown} may_edit={true}/>
    }
  </Sortable>
}

fn with_moves(saved: [ListedStop], moves: [(Text, Text?)]) -> List<ListedStop> {
  var shown: List<ListedStop> = saved
  for (id, before_id) in moves {
    from = shown.find_where(stop => stop.id == id) else continue
    moved = shown.remove(from)
    before = shown.find_where(stop => stop.id == before_id) else shown.size
    shown.insert(before, moved)
  }

  shown
}

view StopSummary(stop: ListedStop, route: [ListedStop], may_edit: Bool) {
  live position = route.find_where(other => other.id == stop.id) else 0

  <div class="stop">
    <span class="milestone" class.here={@position == 0}>"{@position + 1}"</span>
    <div class="stop-name">
      <h2><a href="/stops/{stop.id}">{stop.details.town}</a></h2>
      <p class="muted">{dates_text(stop.details.shows)}</p>
      if starts_too_early(stop, route[..@position]) {
        <p class="status warning">"Its dates come before an earlier stop's"</p>
      }
    </div>
    <div class="row tight sells">
      for name in stop.supply_names { <span class="badge">{name}</span> }
      if stop.supply_names.is_empty() { <span class="muted">"Nothing is sold here"</span> }
    </div>
    if may_edit {
      <a class="button ghost icon" href="/route/{stop.id}" aria-label="Edit {stop.details.town}">
        <Icon name={icons.pencil}/>
      </a>
    }
  </div>
}

// Amounts follow the order of the stops and not their dates, so a mismatch is worth a warning.
fn starts_too_early(stop: ListedStop, earlier: [ListedStop]) -> Bool {
  first = stop.details.shows.first() else return false
  earlier.any(other => other.details.shows.any(show => show.date > first.date))
}
