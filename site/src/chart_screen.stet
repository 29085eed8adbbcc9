// The road ahead, drawn once for each supply.
import extra/data_table
import ../../src/account
import ../../src/chart { Cell, ChartRow, ChartStop }
import ../../src/stops
import ./layout { Shell }

view ChartScreen() at "/ahead" in Shell {
  live chart = await Server.chart.road_ahead()
  live is_manager = await Server.account.is_manager()
  live columns = [data_table.column("name", "Supply", sortable: false, cell_class: "supply-cell")]
    + @chart.stops.map(
      stop => data_table.column(stop.id, stop.town, cell_class: "road-cell", has_data: false)
    )

  live table = data_table.table(@chart.rows, row => row.id, @columns)
  var is_editing = false

  <title>"Road ahead"</title>
  <header>
    <hgroup>
      <h1>"Road ahead"</h1>
      <p>"Where each supply is sold, and how much to buy there."</p>
    </hgroup>
    if @is_manager {
      <label>
        <input type="checkbox" role="switch" checked={edit @is_editing}/>"Edit who sells what"
      </label>
    }
  </header>
  <data_table.Table
    table={@table}
    label="Road ahead"
    empty="There are no supplies yet."
    cards={false}
    class="pin-first chart"
  >
    view header(index, column) {
      if @chart.stops.first_where(stop => stop.id == column.field) is some(stop) {
        <th scope="col" class="town">
          <a href="/stops/{stop.id}">{stop.town}</a>
          <small>{stop.shows.with_noun("show", "shows")}</small>
        </th>
      } else {
        <data_table.Header table={@table} index={index} column={column}/>
      }
    }
    view cell(row, field) {
      if @chart.stops.find_where(stop => stop.id == field) is some(at) {
        cell = row.cells.get(at) else return
        if @is_editing {
          <SoldBox row={row} stop={@chart.stops[at]} cell={cell}/>
        } else {
          <Road row={row} cell={cell}/>
        }
      } else {
        <a href="/supplies/{row.id}">{row.name}</a>
        <small class="aboard">"{row.aboard} aboard"</small>
      }
    }
  </data_table.Table>
  if @table.page_count > 1 { <data_table.Footer table={@table}/> }
  <Legend/>
}

view Road(row: ChartRow, cell: Cell) {
  <div class="road" class.without={cell.missing > 0}>
    if cell.packs > 0 {
      noun = row.pack_name.map(it => " {it.noun(row.unit, cell.packs)}") else ""
      <span class="sign">"Buy {cell.packs.with_commas()}{noun}"</span>
    } else if cell.is_sold {
      <span class="source"><span class="sr-only">"Sold here"</span></span>
    } else if cell.missing > 0 {
      <span class="sign short">"{cell.missing.with_commas()} short"</span>
    } else if cell.under > 0 {
      <span class="sign dips">"{cell.under.with_commas()} under"</span>
    } else {
      <span class="sr-only">"Not sold here"</span>
    }
  </div>
}

// The box shows what's being saved until the server replies. If it refuses, the box goes back.
view SoldBox(row: ChartRow, stop: ChartStop, cell: Cell) {
  live is_sold = Server.stops.set_sold.pending.last_where(
    call => call.args.id == stop.id and call.args.supply_id == row.id
  )?.args.is_sold else cell.is_sold

  <div class="road">
    <input
      type="checkbox"
      aria-label="{stop.town} sells {row.name}"
      checked={@is_sold}
      on.change={Server.stops.set_sold(stop.id, row.id, checked)}
    />
  </div>
}

view Legend() {
  <ul class="legend" aria-label="Key">
    <li><span class="sign">"Buy"</span>"Enough to reach the next source"</li>
    <li><span class="source"></span>"Sold here, but there's no need to buy"</li>
    <li><span class="sign short">"Short"</span>"Shows here go without"</li>
    <li><span class="sign dips">"Under"</span>"Shows here dip into the reserve"</li>
  </ul>
}
