// Every supply against every stop, so that the long dry stretches stand out.
import fields
import server/backend { User }
import ../share/units { PackName, Unit }
import ./forecast
import ./state { State }

pub data ChartStop { key id: Text, town: Text, shows: Int }

// A supply that's bought singly has a pack for each unit.
pub data Cell { is_sold: Bool, packs: Int, missing: Int, under: Int }

// It has a cell for each stop. `pack_name` is none if the supply is bought singly.
pub data ChartRow {
  key id: Text,
  name: Text,
  aboard: Text,
  unit: Unit,
  pack_name: PackName?,
  cells: List<Cell>,
}

pub ChartRow is fields.Fields

pub data Chart { stops: List<ChartStop>, rows: List<ChartRow> }

export query road_ahead(user: User, db: State) -> Chart {
  claim succeeds
    and result.stops.map(stop => stop.id) == db.current_route(user).stops.map(stop => stop.id)
  claim succeeds and result.rows.map(row => row.id) == db.all_supplies(user).keys()
  claim succeeds and every row in result.rows {
    db.all_supplies(user).get(row.id) is some(saved)
      and row.cells == forecast.outlooks(db.current_route(user), row.id, saved).map(it => Cell {
        is_sold: it.is_sold,
        packs: it.packs,
        missing: it.missing,
        under: it.under,
      })
  }

  route = db.current_route(user)
  stops = route.stops.map(stop => ChartStop {
    id: stop.id,
    town: stop.details.town,
    shows: stop.unplayed().size,
  })

  rows = db.all_supplies(user).map((id, saved) => ChartRow {
    id,
    name: saved.details.name,
    aboard: saved.details.unit.amount(saved.stock.aboard),
    unit: saved.details.unit,
    pack_name: if saved.details.pack_size > 1 { saved.details.pack_name } else { none },
    cells: forecast.outlooks(route, id, saved).map(it => Cell {
      is_sold: it.is_sold,
      packs: it.packs,
      missing: it.missing,
      under: it.under,
    }),
  })

  Chart { stops, rows }
}
