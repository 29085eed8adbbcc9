// Something that the troupe uses up at every show.
import ../share/units { PackName, Unit }
import ./stock { Stock }

// A form shows the message that follows each `where`.
pub type SupplyName = Text
  where not it.is_blank() and it.char_count() <= 60, "Enter a name of up to 60 characters."

pub type PerShow = Int where 1 <= it <= 100_000, "Enter a whole number from 1 to 100,000."
pub type Reserve = Int where 0 <= it <= 1_000_000, "Enter a whole number from 0 to 1,000,000."
pub type PackSize = Int where 1 <= it <= 100_000, "Enter a whole number from 1 to 100,000."

// What a manager says about it.
pub data SupplyDetails {
  name: SupplyName,
  unit: Unit = :piece,
  per_show: PerShow,
  keeper_ids: List<Text> = [],  // The people who look after it.
  reserve: Reserve = 0,         // What the lists aim to leave after every show.
  pack_size: PackSize = 1,      // The lists buy it in multiples of this.
  pack_name: PackName = :pack,
}

pub data Supply { details: SupplyDetails, stock: Stock = Stock {} }
