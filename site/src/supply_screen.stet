// One supply, and its history.
import locale
import extra/data_table
import widgets/dialog
import widgets/relative_time { RelativeTime }
import ../../src/account
import ../../src/records { HistoryLine }
import ../../src/supplies { ListedSupply }
import ./layout { Shell }
import ./recording { RecordButtons, RecordDialog, Recording }

view SupplyScreen(id: Text) at "/supplies/{id}" in Shell {
  live supply = await Server.supplies.one(id)
  live history = await Server.records.history(id)
  live is_manager = await Server.account.is_manager()
  var recording: Recording? = none

  <title>{@supply.name}</title>
  <header>
    <hgroup>
      <h1>{@supply.name}</h1>
      <p>
        if @supply.keepers.is_empty() {
          "Nobody looks after this yet."
        } else {
          "Looked after by {locale.list(@supply.keepers)}."
        }
      </p>
    </hgroup>
    if @is_manager {
      <a class="button ghost" href="/supplies/{id}/edit">"Edit"</a>
    }
    <RecordButtons supply={@supply} recording={edit @recording}/>
  </header>
  <dl class="stats">
    <div><dt>"Aboard"</dt><dd>{@supply.unit.amount(@supply.aboard)}</dd></div>
    <div><dt>"Each show uses"</dt><dd>{@supply.unit.amount(@supply.per_show)}</dd></div>
    <div>
      <dt>"Enough for"</dt><dd>{(@supply.aboard / @supply.per_show).with_noun("show", "shows")}</dd>
    </div>
    <div><dt>"Reserve"</dt><dd>{@supply.unit.amount(@supply.reserve)}</dd></div>
    <div><dt>"Bought in"</dt><dd>{packs_text(@supply)}</dd></div>
    <div><dt>"Last counted"</dt><dd><LastCounted supply={@supply}/></dd></div>
  </dl>
  <section>
    <h2>"History"</h2>
    <History supply={@supply} lines={@history}/>
  </section>
  <RecordDialog listed={[@supply]} recording={edit @recording}/>
}

fn packs_text(supply: ListedSupply) -> Text {
  if supply.pack_size == 1 { return "single {supply.unit.many}" }
  supply.pack_name.of_size(supply.unit, supply.pack_size)
}

pub view LastCounted(supply: ListedSupply) {
  if supply.latest_count is some(count) {
    <RelativeTime at={count.at} is_past={true}/>
  } else {
    <span class="warning">"Never"</span>
  }
}

view History(supply: ListedSupply, lines: List<HistoryLine>) {
  live columns = [
    data_table.column("what", "What happened", sortable: false, cell_class: "wrap"),
    data_table.column("difference", "Change", sortable: false),
    data_table.column("aboard", "Aboard after", sortable: false),
    data_table.column("town", "Where", sortable: false),
    data_table.column("by", "Recorded by", sortable: false),
    data_table.column("at", "When", sortable: false),
  ]

  live table = data_table.table(lines, line => "{line.number}", @columns)

  fn take_back(line: HistoryLine) {
    question = "Take back this purchase of {supply.unit.amount(line.difference)}?"
    if await dialog.confirm(question, accept: "Take it back") {
      await Server.records.take_back(supply.id, line.number)
    }
  }

  <data_table.Table
    table={@table}
    label="History"
    empty="Nothing has been recorded yet. Start with a count."
  >
    view cell(line, field) {
      match field {
        "what" => {
          <span>{line.what}</span>
          if line.may_take_back {
            <button class="link take-back" on.click={await take_back(line)}>"Take back"</button>
          }
        }
        "difference" => "{if line.difference > 0 { "+" } else { "" }}{line.difference.with_commas()}"
        "aboard" => "{line.aboard.with_commas()}"
        "at" => "{locale.date_time(line.at)}"
        else => "{@table.cell_text(line, field)}"
      }
    }
  </data_table.Table>
  if @table.page_count > 1 { <data_table.Footer table={@table}/> }
}
