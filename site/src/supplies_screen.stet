// Every supply that the troupe carries.
import extra/data_table
import ../../src/account
import ../../src/supplies
import ./layout { Shell }
import ./supply_forms
import ./words { keepers_text }

view SuppliesScreen() at "/" in Shell {
  live listed = await Server.supplies.list()
  live is_manager = await Server.account.is_manager()
  live columns = [
    data_table.column("name", "Supply"),
    data_table.column("per_show", "Each show"),
    data_table.column("keepers", "Looked after by", has_data: false),
  ]
  live table = data_table.table(@listed, supply => supply.id, @columns, is_paged: false)

  <title>"Supplies"</title>
  <header>
    <h1>"Supplies"</h1>
    if @is_manager {
      <a class="button primary" href="/supplies/new">"Add a supply"</a>
    }
  </header>
  <data_table.Table table={@table} label="Supplies" empty="There are no supplies yet.">
    view cell(supply, field) {
      match field {
        "per_show" => "{supply.unit.amount(supply.per_show)}"
        "keepers" => "{keepers_text(supply.keepers)}"
        else => {
          if @is_manager {
            <a href="/supplies/{supply.id}/edit">{supply.name}</a>
          } else {
            "{supply.name}"
          }
        }
      }
    }
  </data_table.Table>
}
