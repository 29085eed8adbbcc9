// Every supply that the troupe carries.
import extra/data_table
import ../../src/account
import ../../src/supplies { ListedSupply }
import ./layout { Shell }
import ./recording { RecordButtons, RecordDialog, Recording }
import ./supply_forms
import ./supply_screen
import ./words { keepers_text, ShowName }

view SuppliesScreen() at "/supplies" in Shell {
  live listed = await Server.supplies.list()
  live is_manager = await Server.account.is_manager()
  live columns = [
    data_table.column("name", "Supply", cell_class: "supply-cell"),
    data_table.column("aboard", "Aboard"),
    data_table.column("per_show", "Each show"),
    data_table.column("lasts", "Runs out at", cell_class: "wrap", has_data: false),
    data_table.column("keepers", "Looked after by", has_data: false),
    data_table.column("latest_count.at", "Last counted"),
    data_table.column("record", "Record", has_data: false),
  ]

  live table = data_table.table(@listed, supply => supply.id, @columns)
  var recording: Recording? = none

  <title>"Supplies"</title>
  <header>
    <hgroup>
      <h1>"Supplies"</h1>
      <p>"What's aboard, who looks after it, and where it runs out if nothing more is bought."</p>
    </hgroup>
    if @is_manager {
      <a class="button primary" href="/supplies/new">"Add a supply"</a>
    }
  </header>
  <data_table.Table
    table={@table}
    label="Supplies"
    empty="There are no supplies yet."
    class="supplies"
  >
    view cell(supply, field) {
      match field {
        "name" => <a href="/supplies/{supply.id}">{supply.name}</a>
        "aboard" => "{supply.unit.amount(supply.aboard)}"
        "per_show" => "{supply.unit.amount(supply.per_show)}"
        "lasts" => {
          if supply.runs_out is some(show) {
            <ShowName named={show}/>
          } else {
            <span class="status success">"Lasts the tour"</span>
          }
        }
        "keepers" => "{keepers_text(supply.keepers)}"
        "latest_count.at" => <supply_screen.LastCounted supply={supply}/>
        else => <RecordButtons supply={supply} recording={edit @recording}/>
      }
    }
  </data_table.Table>
  if @table.page_count > 1 { <data_table.Footer table={@table}/> }
  <RecordDialog listed={@listed} recording={edit @recording}/>
}
