// The form for a purchase. Unlike a count, it isn't kept through a reload.
import widgets/toasts
import ../../src/records
import ../../src/stock { Bought }
import ../../src/supplies { ListedSupply }
import ./amount_field { AmountField, Typed, TypedBox }
import ./purchase_warning { PurchaseWarning }

pub view PurchaseForm(supply: ListedSupply, suggested: Int?, on.close) {
  var typed = suggestion(suggested)

  fn save(amount: Bought) {
    await Server.records.buy(supply.id, amount, supply.unit)
    toasts.show("{supply.name}: added {supply.unit.amount(amount)}.", kind: :success)
    on.close()
  }

  // allow(unchecked-edit): the amount is only a suggestion, and replaces nothing.
  <form data-never-store="" on.submit={await save(form)}>
    <h2>"Bought {supply.name}"</h2>
    <AmountField label="How many did you buy?" supply={supply} typed={edit @typed} least={1}/>
    <PurchaseWarning supply={supply}/>
    <footer>
      <button class="primary">"Save the purchase"</button>
      <button type="button" on.click={on.close()}>"Cancel"</button>
    </footer>
  </form>
}

fn suggestion(packs: Int?) -> Typed {
  text = packs.map(it => "{it}") else ""
  Typed { amount: text, packs: TypedBox { text, number: packs } }
}
