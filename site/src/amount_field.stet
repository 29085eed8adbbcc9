// Where the amount of a count or a purchase is typed.
import ../../src/supplies { ListedSupply }
import ./packs_and_loose { PacksAndLoose }

// What's in the boxes. A supply has the one for its amount, or else the other two.
pub data Typed { amount: Text = "", packs: TypedBox = TypedBox {}, loose: TypedBox = TypedBox {} }

// A box's text, and the number that it was read as, which depends on the reader's language.
pub data TypedBox { text: Text = "", number: Int? = none }

// It gives its form the field "amount", in units.
pub view AmountField(label: Str, supply: ListedSupply, edit typed: Typed, least: Int) {
  // The fieldset's name puts a refusal below the box, and not inside it beside the unit.
  <fieldset name="amount" class="stack tight">
    if supply.pack_size > 1 {
      <legend>{label}</legend>
      <PacksAndLoose supply={supply} typed={edit @typed} least={least}/>
    } else {
      <label for="amount">{label}</label>
      <div class="input amount">
        <input
          id="amount"
          name="amount"
          inputmode="numeric"
          autocomplete="off"
          value={edit @typed.amount}
          required
          autofocus
        />
        <span>{supply.unit.many}</span>
      </div>
    }
    <small class="muted">"The list has {supply.unit.amount(supply.aboard)} aboard."</small>
  </fieldset>
}
