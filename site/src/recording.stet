// The buttons and dialogs for a count or a purchase. A dialog belongs to its screen and not to a
// row, so that it stays open if someone else's change moves the row.
import icons { Icon }
import locale
import widgets/dialog
import widgets/toasts
import ../../src/recorded { RecordKind }
import ../../src/records { UnmarkedShow }
import ../../src/route { ShowKey }
import ../../src/stock { Bought, Counted }
import ../../src/supplies { ListedSupply }
import ./kept_count { KeptCount, Typed, TypedBox }
import ./packs_and_loose { PacksAndLoose }
import ./purchase_warning { PurchaseWarning }
import ./tab_locks
import ./wall_clock
import ./words { when_text }

// `supply` is as it was when the dialog opened, and doesn't follow later changes. `suggested` is in
// packs, which are units if the supply is bought singly. `picked_up` is a count from before a
// reload.
pub data Recording {
  kind: RecordKind,
  supply: ListedSupply,
  suggested: Int? = none,
  picked_up: KeptCount? = none,
}

pub view RecordButtons(supply: ListedSupply, packs_to_buy: Int = 0, edit recording: Recording?) {
  if supply.may_record {
    <div class="row tight record-buttons">
      <button
        aria-label="Count {supply.name}"
        on.click={@recording = Recording { kind: :count, supply }}
      >
        <Icon name={icons.clipboard_list}/>
        "Count"
      </button>
      <button
        aria-label="Bought {supply.name}"
        on.click={@recording = Recording {
          kind: :purchase,
          supply,
          suggested: if packs_to_buy > 0 { packs_to_buy } else { none },
        }}
      >
        <Icon name={icons.shopping_basket}/>
        "Bought"
      </button>
    </div>
  }
}

// `listed` has the supplies that the screen shows, or is none if its stop has gone.
pub view RecordDialog(listed: List<ListedSupply>?, edit recording: Recording?) {
  task pick_up {
    await kept_count.drop_if_duplicate()
    kept = kept_count.on_this_screen() else return
    supplies = listed else await all_supplies()
    is_saved = await was_saved(kept)

    // They may have opened another dialog during those waits.
    if @recording is not none or kept_count.on_this_screen() != kept { return }
    if is_saved { return kept_count.forget() }
    supply = kept_count.reopened(kept.opened, supplies) else return kept_count.forget()
    @recording = Recording { kind: :count, supply, picked_up: kept }
  }

  if @recording is some(opened) {
    <dialog.Dialog aria-label={opened.supply.name} class="recording" on.close={@recording = none}>
      match opened.kind {
        :count => {
          <CountForm
            key={opened.supply.version}
            supply={opened.supply}
            picked_up={opened.picked_up}
            on.restart={@recording = Recording { kind: :count, supply: value }}
            on.close={@recording = none}
          />
        }
        :purchase => <PurchaseForm
          supply={opened.supply}
          suggested={opened.suggested}
          on.close={@recording = none}
        />
      }
    </dialog.Dialog>
  }
}

// Nothing else would bring the count back, so this waits out a lost signal.
fn all_supplies() -> List<ListedSupply> {
  loop {
    return await Server.supplies.list() catch _ {
      await sleep(2s)
      continue
    }
  }
}

// The page may have reloaded between a save and its reply. If the server can't say, the count comes
// back, and its version stops it from being saved twice.
fn was_saved(kept: KeptCount) -> Bool {
  amount = kept.sent else return false
  await Server.records.was_counted(kept.opened.id, kept.opened.version, amount) catch _ { false }
}

// This keeps its own typing, along with the version that it was typed for. Left to itself, Stet
// would put an old count on a new screen.
view CountForm(supply: ListedSupply, picked_up: KeptCount?, on.restart: ListedSupply, on.close) {
  live news = Server.records.news_since(supply.id, supply.version)
  live is_stale = (@news else "") != "" and Server.records.count.pending.is_empty()
  var kept = picked_up else kept_count.blank(supply)

  // The copy goes when the form does, however that's closed. A reload runs no `on_exit`.
  task keep_while_open {
    restart on @kept

    on_exit(() => kept_count.forget())
    kept_count.keep(@kept)
    await sleep(forever)
  }

  task warn_duplicates { await tab_locks.hold(@kept.id) }

  fn save(amount: Counted, answer: Text?) {
    after_show = answer.map(it => show_in(it) else panic("every answer names a show"))
    @kept.sent = amount
    await Server.records.count(supply.id, supply.version, amount, supply.unit, after_show)
    toasts.show("{supply.name}: counted {supply.unit.amount(amount)}.", kind: :success)
    on.close()
  }

  // allow(unchecked-edit): the field starts blank, and the server checks the version.
  <form data-never-store="" on.submit={await save(form)}>
    <h2>"Count {supply.name}"</h2>
    if picked_up is not none {
      <p class="alert" role="status">"Picked up where you left off."</p>
    }
    <AmountField label="How many are aboard?" supply={supply} typed={edit @kept.typed} least={0}/>
    <WhenCounted chosen={edit @kept.answer}/>
    if @is_stale {
      <p class="alert warning" role="alert">"{@news else ""} Your count may be out of date."</p>
    }
    <footer>
      if @is_stale {
        <button
          type="button"
          class="primary"
          on.click={
            latest = await Server.supplies.one(supply.id)
            on.restart(latest)
          }
        >
          "Count again"
        </button>
      } else {
        <button class="primary">"Save the count"</button>
      }
      <button type="button" on.click={on.close()}>"Cancel"</button>
    </footer>
  </form>
}

// This only asks if a show has begun that isn't marked as played.
view WhenCounted(edit chosen: Text?) {
  live unmarked = Server.records.unmarked_shows()
  live begun = (@unmarked else []).filter(
    it => locale.moment_at(it.show.date, it.show.starts) is some(starts)
      and starts <= wall_clock.now
  )

  if @begun.first() is some(first) {
    before = "before {timed_key(first)}"
    <fieldset name="answer" key={first.stop_id}>
      <legend>"When did you count?"</legend>
      <label>
        <input
          type="radio"
          name="answer"
          value=""
          required
          checked={@chosen == before}
          on.change={@chosen = before}
        />
        "Before {first.show.title} in {first.town}"
      </label>
      for it in @begun key timed_key(it) {
        after = "after {timed_key(it)}, asked from {first.stop_id}"
        <label>
          <input
            type="radio"
            name="answer"
            value={answer_for(it)}
            required
            checked={@chosen == after}
            on.change={@chosen = after}
          />
          "After {it.show.title} in {it.town}, {when_text(it.show)}"
        </label>
      }
    </fieldset>
  }
}

// A radio button has one value, and a show's id only tells it from the others at its stop.
fn answer_for(unmarked: UnmarkedShow) -> Text { "{unmarked.show.id} {unmarked.stop_id}" }

// This has the show's time, so that an answer is dropped if its show is moved.
fn timed_key(unmarked: UnmarkedShow) -> Text {
  "{answer_for(unmarked)} {unmarked.show.date} {unmarked.show.starts}"
}

fn show_in(answer: Str) -> ShowKey? {
  (show_id, stop_id) = answer.cut(' ')
  ShowKey { stop_id: try stop_id, show_id: try show_id.to_int() }
}

view PurchaseForm(supply: ListedSupply, suggested: Int?, on.close) {
  var typed = suggestion(suggested)

  fn save(amount: Bought) {
    await Server.records.buy(supply.id, amount, supply.unit)
    toasts.show("{supply.name}: added {supply.unit.amount(amount)}.", kind: :success)
    on.close()
  }

  // allow(unchecked-edit): the amount is only a suggestion, and replaces nothing.
  <form data-never-store="" on.submit={await save(form)}>
    <h2>"Bought {supply.name}"</h2>
    <AmountField label="How many did you buy?" supply={supply} typed={edit @typed} least={1}/>
    <PurchaseWarning supply={supply}/>
    <footer>
      <button class="primary">"Save the purchase"</button>
      <button type="button" on.click={on.close()}>"Cancel"</button>
    </footer>
  </form>
}

fn suggestion(packs: Int?) -> Typed {
  text = packs.map(it => "{it}") else ""
  Typed { amount: text, packs: TypedBox { text, number: packs } }
}

view AmountField(label: Str, supply: ListedSupply, edit typed: Typed, least: Int) {
  // The fieldset's name puts a refusal below the box, and not inside it beside the unit.
  <fieldset name="amount" class="stack tight">
    if supply.pack_size > 1 {
      <legend>{label}</legend>
      <PacksAndLoose supply={supply} typed={edit @typed} least={least}/>
    } else {
      <label for="amount">{label}</label>
      <div class="input amount">
        <input
          id="amount"
          name="amount"
          inputmode="numeric"
          autocomplete="off"
          value={edit @typed.amount}
          required
          autofocus
        />
        <span>{supply.unit.many}</span>
      </div>
    }
    <small class="muted">"The list has {supply.unit.amount(supply.aboard)} aboard."</small>
  </fieldset>
}
