// What a supply is counted in.
pub table Unit | one: Str     | many: Str {
  piece        | "piece"      | "pieces"
  roll         | "roll"       | "rolls"
  pack         | "pack"       | "packs"
  box          | "box"        | "boxes"
  tub          | "tub"        | "tubs"
  tube         | "tube"       | "tubes"
  bottle       | "bottle"     | "bottles"
  can          | "can"        | "cans"
  meter        | "meter"      | "meters"
  gram         | "gram"       | "grams"
  kilogram     | "kilogram"   | "kilograms"
  milliliter   | "milliliter" | "milliliters"
  liter        | "liter"      | "liters"
}

pub fn Unit.noun(self, amount: Int) -> Text {
  if amount == 1 { @one } else { @many }
}

pub fn Unit.amount(self, amount: Int) -> Text { "{amount.with_commas()} {@noun(amount)}" }

expect Unit.box.amount(1) == "1 box" and Unit.meter.amount(1200) == "1,200 meters"

// What a manager calls a shop's pack of a supply.
pub type PackName = pack | roll | box | tub | tube | bottle | can

// The unit that has the same name. This is private, so that screens have to use `noun`.
table namesake(pack_name: PackName) -> Unit {
  :pack   => :pack
  :roll   => :roll
  :box    => :box
  :tub    => :tub
  :tube   => :tube
  :bottle => :bottle
  :can    => :can
}

claim every pack_name: PackName { namesake(pack_name).name == pack_name.name }

// What to call this many packs, if each holds several of `unit`.
pub fn PackName.noun(self, unit: Unit, packs: Int) -> Text {
  // Nobody can take a number of packs for a number of units.
  claim result != unit.one and result != unit.many

  if namesake(self) != unit { return namesake(self).noun(packs) }
  if packs == 1 { "bundle" } else { "bundles" }
}

// As in "rolls of 50".
pub fn PackName.of_size(self, unit: Unit, size: Int) -> Text {
  "{@noun(unit, 2)} of {size.with_commas()}"
}
