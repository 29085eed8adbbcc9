// The list of supplies, which a manager keeps.
import calls
import fields
import unicode
import server/backend { Tx, User }
import ../share/units { Unit }
import ./state { State }
import ./supply { Supply, SupplyDetails }

// Every stop has a line for each supply, so this bounds the work of planning the tour.
const max_supplies = 60

pub data ListedSupply { key id: Text, name: Text, unit: Unit, per_show: Int }

pub ListedSupply is fields.Fields

export query list(user: User, db: State) -> List<ListedSupply> {
  db.all_supplies(user).map((id, saved) => ListedSupply {
    id,
    name: saved.details.name,
    unit: saved.details.unit,
    per_show: saved.details.per_show,
  })
}

export mutation add(user: User, edit db: State, edit tx: Tx, details: SupplyDetails) -> Text {
  state.check_may_edit_supplies(tx.role)
  if db.all_supplies(user).size >= max_supplies {
    fail calls.invalid("The list is full at {max_supplies} supplies. Remove one first.")
  }

  id = tx.new_id()
  check_name_is_free(user, db, id, details.name)
  db.put_supply(tx, id, Supply { details })
  id
}

fn check_name_is_free(user: User, db: State, id: Str, name: Str) {
  for other_id, other in db.all_supplies(user) {
    if other_id != id and unicode.name_key(other.details.name) == unicode.name_key(name) {
      fail calls.invalid("{other.details.name} is already on the list.", field: "name")
    }
  }
}
