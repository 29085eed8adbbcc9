// The screen where a manager adds a supply.
import editing { Draft }
import router
import ../../share/units { Unit }
import ../../src/supplies
import ../../src/supply { SupplyDetails }
import ./layout { Field, Shell }

view NewSupply() at "/supplies/new" in Shell {
  var draft = Draft<SupplyDetails>.blank()

  <title>"Add a supply"</title>
  <h1>"Add a supply"</h1>
  <form
    class="card"
    edits={edit @draft}
    key={1}
    on.submit={
      _ = await Server.supplies.add(form)
      form.reset()
      router.push("/")
    }
  >
    <SupplyFields supply={edit @draft}/>
    <footer>
      <button class="primary">"Add to the list"</button>
      <button type="button" on.click={router.push("/")}>"Cancel"</button>
    </footer>
  </form>
}

view SupplyFields(edit supply: Draft<SupplyDetails>) {
  <Field label="Name" value={edit @supply.name} placeholder="AA batteries" required/>
  <div class="columns">
    <Field label="Used at each show" inputmode="numeric" value={edit @supply.per_show} required/>
    <label>
      "Counted in"
      <select value={edit @supply.unit}>
        for unit in Unit.all {
          <option value={unit.name}>{unit.many}</option>
        }
      </select>
    </label>
  </div>
}
