// The list of supplies, which a manager keeps.
import calls { Edit, Seen }
import fields
import unicode
import server/backend { Tx, User }
import ../share/units { PackName, Unit }
import ./forecast { TownShow }
import ./news { NewsItem }
import ./people
import ./route { Route }
import ./state { State }
import ./supply { Supply, SupplyDetails }

// Every stop has a line for each supply, so this bounds the work of planning the tour.
const max_supplies = 60

pub data ListedSupply {
  key id: Text,
  name: Text,
  unit: Unit,
  per_show: Int,
  reserve: Int,
  pack_size: Int,
  pack_name: PackName,
  keepers: List<Text>,
  aboard: Int,
  version: Int,
  latest_count: NewsItem?,
  runs_out: TownShow?,  // if nothing more is bought
  is_mine: Bool,
  may_record: Bool,
}

pub ListedSupply is fields.Fields

pub fn listed(user: User, db: State, route: Route, id: Str, saved: Supply) -> ListedSupply {
  // A count's screen opens with these, so the version has to be that of the amount that it shows.
  claim result.id == id
    and result.aboard == saved.stock.aboard
    and result.version == saved.stock.version
  claim result.runs_out == forecast.runs_out(route, id, saved)

  ListedSupply {
    id,
    name: saved.details.name,
    unit: saved.details.unit,
    per_show: saved.details.per_show,
    reserve: saved.details.reserve,
    pack_size: saved.details.pack_size,
    pack_name: saved.details.pack_name,
    keepers: saved.details.keeper_ids.map(keeper_id => db.name_of(user, keeper_id)),
    aboard: saved.stock.aboard,
    version: saved.stock.version,
    latest_count: news.latest_count(user, db, id, saved.details.unit),
    runs_out: forecast.runs_out(route, id, saved),
    is_mine: saved.details.keeper_ids.has(user.id),
    may_record: state.may_record(user.id, user.role, saved),
  }
}

export query list(user: User, db: State) -> List<ListedSupply> {
  route = db.current_route(user)
  db.all_supplies(user).map((id, saved) => listed(user, db, route, id, saved))
}

export query one(user: User, db: State, id: Text) -> ListedSupply {
  listed(user, db, db.current_route(user), id, db.supply(user, id))
}

export query to_edit(user: User, db: State, id: Text) -> SupplyDetails {
  state.check_may_edit_supplies(user.role)
  db.supply(user, id).details
}

export mutation add(user: User, edit db: State, edit tx: Tx, details: SupplyDetails) -> Text {
  state.check_may_edit_supplies(tx.role)
  if db.all_supplies(user).size >= max_supplies {
    fail calls.invalid("The list is full at {max_supplies} supplies. Remove one first.")
  }

  id = tx.new_id()
  check_name_is_free(user, db, id, details.name)
  check_keepers(tx, details.keeper_ids)
  db.add_supply(tx, id, details)
  id
}

export mutation update(
  user: User,
  edit db: State,
  edit tx: Tx,
  id: Text,
  change: Edit<SupplyDetails>,
) -> SupplyDetails {
  // No edit changes what's aboard or any history. The version stays too, so no count goes stale.
  claim every other: Text {
    db.saved_supply(other)?.stock == (old db).saved_supply(other)?.stock
  }

  claim every key: (Text, Int) { db.saved_entry(key) == (old db).saved_entry(key) }

  state.check_may_edit_supplies(tx.role)
  saved = db.supply(user, id)
  details = change.over(saved.details)
  if details.unit != saved.details.unit and saved.stock.version > 0 {
    fail calls.invalid(
      "Its history is in {saved.details.unit.many}. To use another unit, add it as a new supply.",
      field: "unit",
    )
  }

  check_name_is_free(user, db, id, details.name)
  check_keepers(tx, details.keeper_ids)
  db.put_supply(tx, id, details)
  details
}

export mutation remove(
  user: User,
  edit db: State,
  edit tx: Tx,
  id: Text,
  seen: Seen<SupplyDetails>,
) {
  state.check_may_edit_supplies(tx.role)
  seen.check_unchanged(db.supply(user, id).details)
  db.remove_supply(tx, id)
}

// Takes someone who has left off their supplies, so that the list shows which need a new keeper.
pub fn release_keeper(user: User, edit db: State, tx: Tx, keeper_id: Str) {
  for id, saved in db.all_supplies(user) {
    if not saved.details.keeper_ids.has(keeper_id) { continue }
    keeper_ids = saved.details.keeper_ids.filter(other => other != keeper_id)
    db.put_supply(tx, id, SupplyDetails { ..saved.details, keeper_ids })
  }
}

fn check_keepers(tx: Tx, keeper_ids: [Text]) {
  if Set.of(keeper_ids).size < keeper_ids.size { fail calls.invalid("Choose each person once.") }
  if not keeper_ids.all(id => people.is_in_troupe(tx, id)) {
    fail calls.invalid("Someone you chose is no longer in the troupe.")
  }
}

fn check_name_is_free(user: User, db: State, id: Str, name: Str) {
  for other_id, other in db.all_supplies(user) {
    if other_id != id and unicode.name_key(other.details.name) == unicode.name_key(name) {
      fail calls.invalid("{other.details.name} is already on the list.", field: "name")
    }
  }
}
