// The screens where a manager adds, edits and removes a supply.
import calls
import editing { Draft }
import router
import text_search
import widgets/combobox { Option }
import widgets/dialog
import widgets/toasts
import ../../share/units { PackName, Unit }
import ../../src/people { Person }
import ../../src/supplies
import ../../src/supply { SupplyDetails }
import ./layout { Field, Shell }

view NewSupply() at "/supplies/new" in Shell {
  live everyone = await Server.people.list()
  var draft = Draft<SupplyDetails>.blank()

  <title>"Add a supply"</title>
  <h1>"Add a supply"</h1>
  <form
    class="card editor"
    edits={edit @draft}
    key={1}
    on.submit={
      _ = await Server.supplies.add(form)
      form.reset()
      toasts.show(
        "Added. Count what's aboard, and under Ahead, tick the towns that sell it.",
        duration: 8s,
      )
      router.push("/supplies")
    }
  >
    <SupplyFields supply={edit @draft} everyone={@everyone}/>
    <footer>
      <button class="primary">"Add to the list"</button>
      <button type="button" on.click={router.push("/supplies")}>"Cancel"</button>
    </footer>
  </form>
}

view EditSupply(id: Text) at "/supplies/{id}/edit" in Shell {
  live saved = await Server.supplies.to_edit(id)
  live everyone = await Server.people.list()
  live decision = calls.deciding_on(@saved)
  var draft = Draft.of(@saved)

  fn remove() {
    detail = "Its counts and purchases go with it, and can't be brought back."
    if await dialog.confirm(
      "Remove {@saved.name}?",
      detail,
      accept: "Remove",
      is_destructive: true,
    ) {
      await Server.supplies.remove(id, @decision.seen)
      router.replace("/supplies")
    }
  }

  <title>"Edit {@saved.name}"</title>
  <h1>"Edit {@saved.name}"</h1>
  <form
    class="card editor"
    edits={edit @draft}
    key={id}
    on.submit={
      await Server.supplies.update(id, form)
      router.push("/supplies")
    }
  >
    <SupplyFields supply={edit @draft} everyone={@everyone}/>
    <footer>
      <button class="primary">"Save"</button>
      <button type="button" on.click={router.push("/supplies")}>"Cancel"</button>
      <button type="button" class="ghost danger end" on.click={await remove()}>
        "Remove this supply"
      </button>
    </footer>
  </form>
}

view SupplyFields(edit supply: Draft<SupplyDetails>, everyone: [Person]) {
  <Field label="Name" value={edit @supply.name} placeholder="AA batteries" required/>
  <div class="columns">
    <Field label="Used at each show" inputmode="numeric" value={edit @supply.per_show} required/>
    <label>
      "Counted in"
      <select value={edit @supply.unit}>
        for unit in Unit.all {
          <option value={unit.name}>{unit.many}</option>
        }
      </select>
    </label>
  </div>
  <small class="muted">
    "If a roll lasts several shows, count it in something smaller, such as meters."
  </small>
  <div class="columns">
    <Field label="Reserve" inputmode="numeric" value={edit @supply.reserve} required/>
    <Field label="Pack size" inputmode="numeric" value={edit @supply.pack_size} required/>
    <label>
      "Pack's name"
      <select value={edit @supply.pack_name}>
        for pack_name in PackName.all {
          <option value={pack_name.name}>{pack_name.name}</option>
        }
      </select>
    </label>
  </div>
  <small class="muted">
    "Give the reserve and the size in {@supply.unit.value()?.many else "units"}. The lists buy whole packs, and enough to leave the reserve after every show."
  </small>
  <KeeperPicker keeper_ids={edit @supply.keeper_ids} everyone={everyone}/>
}

view KeeperPicker(edit keeper_ids: Draft<List<Text>>, everyone: [Person]) {
  var search = ""
  live troupe = everyone
    .filter(person => not person.is_disabled)
    .map(person => Option { value: person.id, label: person.name })
  live chosen = chips_for(@keeper_ids.value() else [], @troupe)

  <div class="stack tight">
    <label for="keepers">"Looked after by"</label>
    <combobox.MultiSelect
      id="keepers"
      chosen={@chosen}
      options={@troupe.filter(option => text_search.contains(option.label, @search))}
      on.search={@search = value}
      on.change={@keeper_ids.set(value.map(option => option.value))}
    />
    <small class="muted">"They can record its counts and purchases, and so can any manager."</small>
  </div>
}

fn chips_for(keeper_ids: [Text], troupe: [Option]) -> List<Option> {
  // The form never sends someone whom it doesn't show.
  claim result.map(chip => chip.value) == keeper_ids

  keeper_ids.map(id => Option {
    value: id,
    label: troupe.first_where(option => option.value == id)?.label else "Someone who has left",
  })
}
