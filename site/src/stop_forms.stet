// The screens where a manager adds, edits and removes a stop.
import calls
import editing { Draft }
import icons { Icon }
import locale
import router
import time
import widgets/dialog
import ../../src/route { Show, StopDetails }
import ../../src/stops
import ../../src/supplies { ListedSupply }
import ./layout { Field, Shell }
import ./wall_clock

view NewStop() at "/route/new" in Shell {
  live last_show = await Server.stops.last_show()
  live listed = await Server.supplies.list()
  var draft = Draft<StopDetails>.blank()

  <title>"Add a stop"</title>
  <h1>"Add a stop"</h1>
  <form
    class="card editor"
    edits={edit @draft}
    key={1}
    on.submit={
      _ = await Server.stops.add(form)
      form.reset()
      router.push("/route")
    }
  >
    <StopFields stop={edit @draft} supplies={@listed} show_before={@last_show}/>
    <footer>
      <button class="primary">"Add to the route"</button>
      <button type="button" on.click={router.push("/route")}>"Cancel"</button>
    </footer>
  </form>
}

view EditStop(id: Text) at "/route/{id}" in Shell {
  live saved = await Server.stops.to_edit(id)
  live listed = await Server.supplies.list()
  live decision = calls.deciding_on(@saved)
  var draft = Draft.of(@saved)

  fn remove() {
    detail = "Its shows go with it, and the shopping lists are worked out again."
    if await dialog.confirm(
      "Remove {@saved.town}?",
      detail,
      accept: "Remove",
      is_destructive: true,
    ) {
      await Server.stops.remove(id, @decision.seen)
      router.replace("/route")
    }
  }

  <title>"Edit {@saved.town}"</title>
  <h1>"Edit {@saved.town}"</h1>
  <form
    class="card editor"
    edits={edit @draft}
    key={id}
    on.submit={
      await Server.stops.update(id, form)
      router.push("/route")
    }
  >
    <StopFields stop={edit @draft} supplies={@listed} show_before={none}/>
    <footer>
      <button class="primary">"Save"</button>
      <button type="button" on.click={router.push("/route")}>"Cancel"</button>
      <button type="button" class="ghost danger end" on.click={await remove()}>
        "Remove this stop"
      </button>
    </footer>
  </form>
}

view StopFields(edit stop: Draft<StopDetails>, supplies: [ListedSupply], show_before: Show?) {
  // Most tours play the same show at the same time, night after night, so a new one starts as that.
  fn add_show() {
    previous = @stop.shows.last()?.value() else show_before
    date = previous?.date.plus_days(1) else locale.local_date(wall_clock.now)
    edit show = @stop.shows.add()
    show.id.set(Random.below(1 << 50))
    show.title.set(previous?.title else "Evening show")
    if date is some(day) { show.date.set(day) }
    if (previous?.starts else time.TimeOfDay.parse("19:30")) is some(starts) {
      show.starts.set(starts)
    }
  }

  <Field label="Town" value={edit @stop.town} required/>
  <fieldset>
    <legend>"Shows"</legend>
    for i, show in @stop.shows {
      <div class="show-fields">
        <div>
          <input aria-label="Name of show {i + 1}" value={edit @stop.shows[i].title} required/>
        </div>
        <div>
          <input
            aria-label="Date of show {i + 1}"
            type="date"
            value={edit @stop.shows[i].date}
            required
          />
        </div>
        <div>
          <input
            aria-label="Time of show {i + 1}"
            type="time"
            value={edit @stop.shows[i].starts}
            required
          />
        </div>
        <button
          type="button"
          class="ghost icon"
          aria-label="Remove show {i + 1}"
          on.click={_ = @stop.shows.remove(i)}
        >
          <Icon name={icons.x}/>
        </button>
      </div>
    }
    <div>
      <button type="button" on.click={add_show()}><Icon name={icons.plus}/>"Add a show"</button>
    </div>
  </fieldset>
  <fieldset>
    <legend>"What can be bought here"</legend>
    <div class="choices">
      for supply in supplies {
        <label>
          <input type="checkbox" value={supply.id} checked={edit @stop.sells}/>{supply.name}
        </label>
      }
    </div>
    if supplies.is_empty() {
      <p class="muted">"Once you've added supplies, tick the ones that this town sells."</p>
    }
  </fieldset>
  <label>
    "Note for the crew"
    <textarea value={edit @stop.note} placeholder="Where to shop, and when it's open"></textarea>
  </label>
}
