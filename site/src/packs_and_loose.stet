// The two boxes for counting or buying a supply that comes in packs.
import editing { Draft }
import ../../src/supplies { ListedSupply }
import ./amount_field { Typed, TypedBox }

// A box that's blank is none.
data Boxes { packs: Int?, loose: Int? }

type Total = units(Int) | refused(Text)

// The total that's shown is what the form reads as its "amount".
pub view PacksAndLoose(supply: ListedSupply, edit typed: Typed, least: Int) {
  var boxes = boxes_with(@typed)
  live total = total_of(@boxes.value(), supply.pack_size, least)

  <div class="packs-and-loose">
    <label class="amount">
      "Full {supply.pack_name.of_size(supply.unit, supply.pack_size)}"
      <input
        inputmode="numeric"
        autocomplete="off"
        value={edit @boxes.packs}
        on.input={@typed.packs = typed_in(@boxes.packs)}
        autofocus
      />
    </label>
    <label class="amount">
      "Loose {supply.unit.many}"
      <input
        inputmode="numeric"
        autocomplete="off"
        value={edit @boxes.loose}
        on.input={@typed.loose = typed_in(@boxes.loose)}
      />
    </label>
  </div>
  <output>"Total: {if @total is :units(units) { supply.unit.amount(units) } else { "–" }}"</output>
  <input
    type="hidden"
    name="amount"
    form-value={if @total is :units(units) { "{units}" } else { "" }}
    form-problem={if @total is :refused(reason) { reason }}
  />
}

fn typed_in(box: Draft<Int?>) -> TypedBox { TypedBox { text: box.text(), number: box.value() } }

fn boxes_with(typed: Typed) -> Draft<Boxes> {
  var boxes = Draft<Boxes>.blank()
  fill(edit boxes.packs, typed.packs)
  fill(edit boxes.loose, typed.loose)
  boxes
}

fn fill(edit box: Draft<Int?>, typed: TypedBox) {
  if typed.number is some(number) {
    editing.enter(edit box, "{number}", shown: typed.text)
  } else if typed.text.is_blank() {
    editing.enter(edit box, "", shown: typed.text)
  } else {
    editing.enter_invalid(edit box, typed.text)
  }
}

// `typed` is none if a box has something other than a whole number.
fn total_of(typed: Boxes?, pack_size: Int, least: Int) -> Total {
  require pack_size >= 1

  // What's saved is the full packs and the loose units, and just what the rules allow is taken.
  claim if typed is some(boxes) {
    spec (packs, loose) = (boxes.packs else 0, boxes.loose else 0)
    spec is_allowed = boxes != (Boxes { packs: none, loose: none })
      and packs >= 0
      and loose >= 0
      and least <= packs * pack_size + loose <= 1_000_000
    if result is :units(units) {
      is_allowed and units == packs * pack_size + loose
    } else {
      not is_allowed
    }
  } else {
    result is :refused(_)
  }

  boxes = typed else return :refused("Enter whole numbers.")
  if boxes.packs is none and boxes.loose is none { return :refused("Fill in at least one box.") }
  (packs, loose) = (boxes.packs else 0, boxes.loose else 0)
  if packs < 0 or loose < 0 { return :refused("Neither number can be negative.") }
  if packs.checked_mul(pack_size)?.checked_add(loose) is some(units)
      and least <= units <= 1_000_000 {
    return :units(units)
  }

  :refused("The total has to be from {least} to 1,000,000.")
}
