// The lines of a shopping list. Each shows its working, so that whoever is in the shop can check
// it.
import ../../src/forecast { Verdict }
import ../../src/shopping { Line, ShoppingList }
import ./recording { RecordButtons, Recording }
import ./words { keepers_text, ShowName }

pub view Lines(list: ShoppingList, edit recording: Recording?) {
  if list.lines.is_empty() {
    <p class="empty">"There are no supplies yet, so there's nothing to buy."</p>
    return
  }

  for verdict in Verdict.all {
    lines = list.lines.filter(line => line.outlook.verdict == verdict)
    if lines.is_empty() and verdict is not :buy { continue }
    <div class="stack lines-{verdict.name}">
      <h2>{heading(verdict, list.details.town)}</h2>
      if lines.is_empty() {
        <p class="muted">
          if list.details.sells.is_empty() {
            "{list.details.town} sells none of the troupe's supplies."
          } else {
            "There's nothing to buy here."
          }
        </p>
      } else {
        <ul class="lines">
          for line in lines key line.supply.id {
            <LineRow line={line} is_here={list.is_here} recording={edit @recording}/>
          }
        </ul>
      }
    </div>
  }
}

fn heading(verdict: Verdict, town: Str) -> Text {
  match verdict {
    :buy => "Buy in {town}"
    :short => "Runs out, and isn't sold here"
    :dips => "Dips into the reserve"
    :enough => "Enough to reach town"
  }
}

view LineRow(line: Line, is_here: Bool, edit recording: Recording?) {
  live supply = line.supply
  live outlook = line.outlook

  <li>
    <Figure line={line}/>
    <div class="line-text">
      <div class="row tight">
        <h3><a href="/supplies/{@supply.id}">{@supply.name}</a></h3>
        if @supply.is_mine {
          <span class="badge primary">"Yours"</span>
        } else if not @supply.keepers.is_empty() {
          <span class="badge">{keepers_text(@supply.keepers)}</span>
        }
        if @supply.latest_count is none { <span class="badge warning">"Never counted"</span> }
      </div>
      <p class="working">{working(line, is_here)}</p>
      if @outlook.dips_at is some(show) {
        <p class="dips-at">
          if @outlook.verdict is :buy {
            "Without it, dips into the reserve at "
          } else {
            "Dips into the reserve at "
          }
          <ShowName named={show}/>
        </p>
      } else if @outlook.verdict is not :enough and @outlook.runs_out is some(show) {
        <p class="runs-out">
          if @outlook.verdict is :buy { "Without it, runs out at " } else { "Runs out at " }
          <ShowName named={show}/>
        </p>
      }
    </div>
    if is_here {
      <RecordButtons supply={@supply} packs_to_buy={@outlook.packs} recording={edit @recording}/>
    }
  </li>
}

view Figure(line: Line) {
  live outlook = line.outlook
  live gap = (@outlook.needed - @outlook.aboard).abs()

  <p class="figure">
    match @outlook.verdict {
      :buy if line.supply.pack_size > 1 => {
        <b>{@outlook.packs.with_commas()}</b>
        <small>" {line.supply.pack_name.noun(line.supply.unit, @outlook.packs)}"</small>
        <small class="in-units">" ({line.supply.unit.amount(@outlook.to_buy)})"</small>
      }
      :buy => {
        <b>{@outlook.to_buy.with_commas()}</b>
        <small>" {line.supply.unit.noun(@outlook.to_buy)}"</small>
      }
      :short => {
        <b>{@gap.with_commas()}</b>
        <small>" short"</small>
      }
      :dips => {
        <b>{(line.supply.reserve - @gap).with_commas()}</b>
        <small>" under"</small>
      }
      :enough => {
        <b>{@gap.with_commas()}</b>
        <small>" spare"</small>
      }
    }
  </p>
}

// As in "48 pieces for 6 shows before Boulia, plus a reserve of 8, with 20 aboard."
fn working(line: Line, is_here: Bool) -> Text {
  outlook = line.outlook
  until = if outlook.next_source is some(town) { "before {town}" } else { "before the tour ends" }
  aboard = "{outlook.aboard.with_commas()} {if is_here { "aboard" } else { "on arrival" }}"
  if outlook.shows == 0 { return "No shows {until}, with {aboard}." }
  need = "{line.supply.unit.amount(outlook.needed)} for {outlook.shows.with_noun("show", "shows")} {until}"
  if line.supply.reserve == 0 { return "{need}, with {aboard}." }

  // The reserve is only part of the sum where it's part of the line's figure.
  reserve = line.supply.reserve.with_commas()
  match outlook.verdict {
    :buy | :dips => "{need}, plus a reserve of {reserve}, with {aboard}."
    :short | :enough => "{need}, with {aboard}. The reserve is {reserve}."
  }
}
