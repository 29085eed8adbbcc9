// What a supply is counted in.
pub table Unit | one: Str     | many: Str {
  piece        | "piece"      | "pieces"
  roll         | "roll"       | "rolls"
  pack         | "pack"       | "packs"
  box          | "box"        | "boxes"
  tub          | "tub"        | "tubs"
  tube         | "tube"       | "tubes"
  bottle       | "bottle"     | "bottles"
  can          | "can"        | "cans"
  meter        | "meter"      | "meters"
  gram         | "gram"       | "grams"
  kilogram     | "kilogram"   | "kilograms"
  milliliter   | "milliliter" | "milliliters"
  liter        | "liter"      | "liters"
}

pub fn Unit.noun(self, amount: Int) -> Text {
  if amount == 1 { @one } else { @many }
}

pub fn Unit.amount(self, amount: Int) -> Text { "{amount.with_commas()} {@noun(amount)}" }

expect Unit.box.amount(1) == "1 box" and Unit.meter.amount(1200) == "1,200 meters"

// What a shop's pack of a supply is called. `word` is the unit that has the same name.
pub table PackName | word: Unit {
  pack             | :pack
  roll             | :roll
  box              | :box
  tub              | :tub
  tube             | :tube
  bottle           | :bottle
  can              | :can
}

claim every pack_name: PackName { pack_name.word.name == pack_name.name }
