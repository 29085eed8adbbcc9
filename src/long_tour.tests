// Takes a long run of drawn steps on the real server and in model.tests, and compares all that the
// screens read after each one. So it also notices a server that refuses too much.
import calls { Edit, ExportCall, Seen }
import random
import server/scenarios { TestClient, kill, start, wait }
import ./chart { Cell }
import ./helpers/accounts { signed_in }
import ./helpers/tour { show }
import ./main { play }
import ./model { PlainStop, PlainSupply, PlainTour }
import ./progress
import ./records
import ./route { Show, ShowKey, StopDetails }
import ./shopping
import ./stops
import ./supplies
import ./supply { SupplyDetails }

table Step    | weight: Int {
  buy         | 4
  take_back   | 3
  count       | 5
  mark        | 12
  unmark      | 5
  drive_on    | 5
  go_back     | 2
  add_stop    | 2
  move_stop   | 2
  remove_stop | 1
  edit_shows  | 2
  move_show   | 6
  set_sold    | 2
  set_share   | 1
  set_pack    | 3
  swap_supply | 1
  restart     | 1
}

data Trial { manager: TestClient, model: PlainTour = PlainTour {}, rng: random.Rng, names: Int = 0 }

test "the server agrees with a plain model of the tour" (seed: u32) with scenarios {
  set_time_limit(3m)
  play(() => {
    var trial = Trial { manager: signed_in("manager"), rng: random.new(seed) }
    wait(24h)
    for _ in 0..2 { trial.add_supply() }
    bag = Step.all.flat_map(step => List.filled(step.weight, step))
    for _ in 0..80 {
      while trial.model.ahead.size < 3 { trial.add_stop() }
      step = bag[trial.rng.below(bag.size)]
      trial.take_step(step)
      trial.compare()
    }
  })
}

fn Trial.take_step(edit self, step: Step) {
  // Most steps are about where the troupe is, and a few come from a screen that's behind.
  is_elsewhere = @rng.below(if step is :count | :move_show { 2 } else { 5 }) == 0
  at = if is_elsewhere or step is :move_stop | :remove_stop | :set_sold {
    @rng.below(@model.ahead.size)
  } else {
    0
  }

  (which, lag) = (@rng.below(2), @rng.below(5) / 4)
  (stop, supply, drawn) = (copy @model.ahead[at], copy @model.supplies[which], @draw_show())
  (amount, version) = (@rng.below(8), supply.lines.size - lag)
  show_id = @rng.choice(stop.shows)?.show.id else drawn.id
  key = ShowKey { stop_id: stop.id, show_id }
  match step {
    :buy => @try_call(
      Server.records.buy(supply.id, amount + 1, :piece),
      @model.supplies[which].buy(amount + 1),
    )
    :take_back => @try_call(
      Server.records.take_back(supply.id, version),
      @model.supplies[which].take_back(version),
    )
    :count => {
      after = if @rng.below(3) > 0 { some(copy key) } else { none }
      @try_call(
        Server.records.count(supply.id, version, amount, :piece, after),
        @model.count(which, version, amount, after),
      )
    }
    :mark => @try_call(Server.progress.mark_played(key), @model.set_played(at, show_id, true))
    :unmark => @try_call(Server.progress.mark_unplayed(key), @model.set_played(at, show_id, false))
    :drive_on => {
      leaving = Server.progress.drive_on(stop.id, @model.ahead[1].id)
      @try_call(leaving, at == 0 and @model.drive_on())
    }
    :go_back => {
      returning = Server.progress.go_back(@model.behind.last()?.id else stop.id)
      @try_call(returning, @model.go_back())
    }
    :add_stop => @add_stop()
    :move_stop => {
      before_id = copy @model.ahead.get(@rng.below(@model.ahead.size + 1))?.id
      @try_call(Server.stops.move(stop.id, before_id), @model.move(at, before_id))
    }
    :remove_stop =>
      @try_call(Server.stops.remove(stop.id, Seen.of(details_of(stop))), @model.remove_stop(at))
    :edit_shows => {
      seen = details_of(stop)
      others = seen.shows.filter(it => it.id != drawn.id)
      shows = if others.size < seen.shows.size { others } else { others + [drawn] }
      updating = Server.stops.update(stop.id, Edit.of(seen, StopDetails { ..seen, shows }))
      @try_call(updating, @model.ahead[at].add_or_cancel(drawn))
    }
    :move_show => {
      number = stop.shows.find_where(it => it.show.id == show_id) else return
      seen = details_of(stop)
      var moved = copy seen
      moved.shows[number] = Show { ..seen.shows[number], date: drawn.date, starts: drawn.starts }
      updating = Server.stops.update(stop.id, Edit.of(seen, moved))
      @try_call(updating, @model.move_show(at, number, drawn))
    }
    :set_sold => {
      is_sold = not stop.sells.has(supply.id)
      @manager.send(Server.stops.set_sold(stop.id, supply.id, is_sold))
      @model.ahead[at].sells = @model.supplies
        .map(it => it.id)
        .filter(id => if id == supply.id { is_sold } else { stop.sells.has(id) })
    }
    :set_share => {
      seen = @manager.send(Server.supplies.to_edit(supply.id))
      change = Edit.of(seen, SupplyDetails { ..seen, per_show: amount + 1 })
      _ = @manager.send(Server.supplies.update(supply.id, change))
      @model.supplies[which].per_show = amount + 1
    }
    :set_pack => {
      seen = @manager.send(Server.supplies.to_edit(supply.id))
      pack_size = 1 + @rng.below(6)
      change = Edit.of(seen, SupplyDetails { ..seen, reserve: amount, pack_size })
      _ = @manager.send(Server.supplies.update(supply.id, change))
      @model.supplies[which].reserve = amount
      @model.supplies[which].pack_size = pack_size
    }
    :swap_supply => {
      seen = Seen.of(@manager.send(Server.supplies.to_edit(supply.id)))
      @try_call(Server.supplies.remove(supply.id, seen), @model.remove_supply(which))
      @add_supply()
    }
    :restart => {
      kill()
      start([])
    }
  }
}

// A 500 is neither an acceptance nor a refusal.
fn Trial.try_call<T: Owned>(self, call: ExportCall<T>, is_allowed: Bool) {
  expect @manager.post_call(call).status() / 100 == if is_allowed { 2 } else { 4 }
}

fn Trial.new_name(edit self, noun: Str) -> Text {
  @names += 1
  "{noun} {@names}"
}

// It has begun, so a count may allow for it. With so few to choose from, ids and times often
// repeat.
fn Trial.draw_show(edit self) -> Show {
  title = @new_name("Show")
  show(title, 1 + @rng.below(2), 10 + @rng.below(3), id: @rng.below(3))
}

fn Trial.add_supply(edit self) {
  details = SupplyDetails { name: @new_name("Supply"), per_show: 1 + @rng.below(3) }
  id = @manager.send(Server.supplies.add(details))
  @model.supplies.push(PlainSupply { id, per_show: details.per_show })
}

fn Trial.add_stop(edit self) {
  var stop = PlainStop { id: "", town: @new_name("Town"), sells: [], shows: [] }
  for id in @model.supplies.map(it => it.id) {
    if @rng.below(3) == 0 { stop.sells.push(id) }
  }

  for _ in 0..3 { _ = stop.add_or_cancel(@draw_show()) }
  stop.id = @manager.send(Server.stops.add(details_of(stop)))
  @model.ahead.push(stop)
}

fn details_of(stop: PlainStop) -> StopDetails {
  StopDetails { town: stop.town, sells: stop.sells, shows: stop.shows.map(it => it.show) }
}

fn Trial.compare(edit self) {
  (at, which) = (@rng.below(@model.ahead.size), @rng.below(2))
  (ahead, stocked) = (@model.ahead, @model.supplies)
  expected = stocked.map(supply => supply.outlooks(ahead))
  expect @manager.send(Server.stops.list()).map(it => it.details) == ahead.map(details_of)
  expect @manager.send(Server.records.unmarked_shows()) == @model.unmarked()

  list = @manager.send(Server.shopping.at_stop(ahead[at].id)) else panic("that stop is ahead")
  expect list.lines.map(line => line.outlook) == expected.map(row => row[at])
  played = ahead[at].shows.filter(it => it.is_played).map(it => it.show.id)
  expect list.played.sorted() == played.sorted()
  for i, line in list.lines {
    expect (line.supply.aboard, line.supply.version) == (stocked[i].aboard, stocked[i].lines.size)
    expect line.supply.runs_out == expected[i][0].runs_out
  }

  for i, waypoint in list.waypoints {
    expect waypoint.to_buy == expected.count(row => row[i].verdict is :buy)
    expect waypoint.short == expected.count(row => row[i].missing > 0)
  }

  expect @manager.send(Server.chart.road_ahead()).rows.map(row => row.cells)
    == expected.map(row => row.map(it => Cell {
      is_sold: it.is_sold,
      packs: it.packs,
      missing: it.missing,
      under: it.under,
    }))

  history = @manager.send(Server.records.history(stocked[which].id)).reversed()
  expect history.map(line => line.difference) == stocked[which].lines.map(line => line.difference)
}
