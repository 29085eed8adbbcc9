// The shopping list for a stop. The first screen has the one for where the troupe is.
import icons { Icon }
import ../../src/account
import ../../src/sample
import ../../src/shopping { ShoppingList, Waypoint }
import ../../src/supplies
import ./layout { Shell }
import ./playbill { Playbill }
import ./recording { RecordDialog, Recording }
import ./shopping_lines { Lines }
import ./words { dates_text }

view HereScreen() at "/" in Shell {
  live found = await Server.shopping.here()
  live is_manager = await Server.account.is_manager()

  <ListScreen found={@found}><NoStops is_manager={@is_manager}/></ListScreen>
}

view StopScreen(id: Text) at "/stops/{id}" in Shell {
  live found = await Server.shopping.at_stop(id)

  <ListScreen found={@found}>
    <h1>"That stop is no longer on the route."</h1>
    <p><a href="/">"Back to the tour"</a></p>
  </ListScreen>
}

// `children` takes the list's place if there's no such stop. A count or a purchase is about the
// truck, so its dialog stays whatever becomes of the stop.
view ListScreen(found: ShoppingList?, children: view()) {
  var recording: Recording? = none

  if found is some(list) { <StopList list={list} recording={edit @recording}/> } else { children() }
  <RecordDialog
    listed={found.map(list => list.lines.map(line => line.supply))}
    recording={edit @recording}
  />
}

view StopList(list: ShoppingList, edit recording: Recording?) {
  live details = list.details

  <title>"{@details.town}: what to buy"</title>
  <RoadStrip waypoints={list.waypoints} shown_id={list.stop_id}/>
  <header>
    <hgroup>
      <h1>{@details.town}</h1>
      <p>
        if list.is_here {
          "The troupe is here. {dates_text(@details.shows)}."
        } else {
          "{dates_text(@details.shows)}. This assumes that the earlier stops' lists are bought."
        }
      </p>
    </hgroup>
  </header>
  <div class="main-and-side">
    <div class="stack lists">
      if not @details.note.is_blank() {
        <p class="alert stop-note"><Icon name={icons.store}/>{@details.note}</p>
      }
      <Lines list={list} recording={edit @recording}/>
    </div>
    <Playbill list={list}/>
  </div>
}

view RoadStrip(waypoints: [Waypoint], shown_id: Str) {
  // On a phone, or a long tour, the stop that's shown may be off the end of the strip.
  task reveal_shown { Window.scroll_into_view("stop-{shown_id}") }

  <nav class="strip" aria-label="Stops ahead">
    for at, waypoint in waypoints {
      <a
        id="stop-{waypoint.id}"
        href={if at == 0 { "/" } else { "/stops/{waypoint.id}" }}
        aria-current={if waypoint.id == shown_id { "page" }}
      >
        <span class="pin" class.buy={waypoint.to_buy > 0} class.short={waypoint.short > 0}>
          if at == 0 { <Icon name={icons.truck}/> }
        </span>
        <b>{waypoint.town}</b>
        if waypoint.to_buy > 0 { <small>"{waypoint.to_buy} to buy"</small> }
        if waypoint.short > 0 {
          <small class="danger">"{waypoint.short} will run out"</small>
        }
      </a>
    }
  </nav>
}

view NoStops(is_manager: Bool) {
  live listed = Server.supplies.list()

  <div class="empty welcome">
    <Icon name={icons.signpost}/>
    <h1>"There are no stops ahead"</h1>
    if is_manager {
      <p>
        "List the supplies that every show uses. Then enter the stops in order, with their shows and what can be bought there."
      </p>
      <div class="row">
        <a class="button primary" href="/supplies/new">"Add a supply"</a>
        <a class="button" href="/route/new">"Add a stop"</a>
      </div>
      if @listed?.size == 0 {
        <button class="link" on.click={await Server.sample.load()}>"Load a sample tour"</button>
      }
    } else {
      <p>"Once a tour manager has entered the route, this will say what to buy in each town."</p>
    }
  </div>
}
