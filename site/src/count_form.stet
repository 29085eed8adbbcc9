// The form for a count.
import widgets/toasts
import ../../src/news
import ../../src/records
import ../../src/stock { Counted }
import ../../src/supplies { ListedSupply }
import ./amount_field { AmountField }
import ./kept_count { KeptCount }
import ./tab_locks
import ./when_counted { WhenCounted }

// This keeps its own typing, along with the version that it was typed for. Left to itself, Stet
// would put an old count on a new screen.
pub view CountForm(
  supply: ListedSupply,
  picked_up: KeptCount?,
  on.restart: ListedSupply,
  on.close,
) {
  live reason = Server.news.for_count(supply.id, supply.version)
  live is_stale = (@reason else "") != "" and Server.records.count.pending.is_empty()

  // Stet won't send the form until this has loaded, so no count is saved without being asked.
  live question = when_counted.question()
  var kept = picked_up else kept_count.blank(supply)

  // The copy goes when the form does, however that's closed. A reload runs no `on_exit`.
  task keep_while_open {
    restart on @kept

    on_exit(() => kept_count.forget())
    kept_count.keep(@kept)
    await sleep(forever)
  }

  task warn_duplicates { await tab_locks.hold(@kept.id) }

  fn save(amount: Counted, answer_id: Text?) {
    after_show = @question.after_show(answer_id)
    @kept.sent = amount
    await Server.records.count(supply.id, supply.version, amount, supply.unit, after_show)
    toasts.show("{supply.name}: counted {supply.unit.amount(amount)}.", kind: :success)
    on.close()
  }

  // allow(unchecked-edit): the field starts blank, and the server checks the version.
  <form data-never-store="" on.submit={await save(form)}>
    <h2>"Count {supply.name}"</h2>
    if picked_up is not none {
      <p class="alert" role="status">"Picked up where you left off."</p>
    }
    <AmountField label="How many are aboard?" supply={supply} typed={edit @kept.typed} least={0}/>
    <WhenCounted answers={@question.answers} chosen={edit @kept.answer}/>
    if @is_stale {
      <p class="alert warning" role="alert">"{@reason else ""} Your count may be out of date."</p>
    }
    <footer>
      if @is_stale {
        <button
          type="button"
          class="primary"
          on.click={
            latest = await Server.supplies.one(supply.id)
            on.restart(latest)
          }
        >
          "Count again"
        </button>
      } else {
        <button class="primary">"Save the count"</button>
      }
      <button type="button" on.click={on.close()}>"Cancel"</button>
    </footer>
  </form>
}
