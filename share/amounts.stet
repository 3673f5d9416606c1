// Amounts of trim. They're counted in whole steps, which are pieces, centimeters or grams, so sums
// are exact and "rounded down" always gives something that a person can count or cut.

// This is far more than any workroom has, and small enough that no forecast can overflow.
pub const max_amount = 1_000_000_000_000

pub type Amount = Int where 0 <= it <= max_amount
pub type Portion = Amount where it >= 1

// Numbers of costumes.
pub type Count = Int where 0 <= it <= 100_000
pub type Copies = Int where 1 <= it <= 100_000, "Enter a number from 1 to 100,000."

// What a person types, in pieces, meters or grams.
pub type Hundredths = Decimal(2)

pub type Quantity = Hundredths
  where 0 < it <= 100_000_000, "Enter an amount above 0, up to 100 million."

pub table Unit | label: Str | symbol: Str {
  pieces       | "Pieces"   | "pcs"
  meters       | "Meters"   | "m"
  grams        | "Grams"    | "g"
}

// Returns none for part of a piece or of a gram.
pub fn Unit.steps(self, quantity: Quantity) -> Portion? {
  // No amount is rounded on its way in.
  claim if result is some(steps) { @quantity(steps) == quantity }
  claim (result is none) == (self is not :meters and quantity.units % 100 != 0)

  if self is :meters { return quantity.units }
  if quantity.units % 100 == 0 { quantity.units / 100 } else { none }
}

pub fn Unit.quantity(self, steps: Amount) -> Hundredths {
  claim if self is :meters { result.units == steps } else { result.units == 100 * steps }

  Hundredths.units(if self is :meters { steps } else { steps * 100 })
}

// What a person would type on a slip for that amount. They leave the line blank for none.
pub fn Unit.as_typed(self, steps: Amount) -> Text {
  tested claim if steps == 0 { result == "" } else { Hundredths.read(result) == @quantity(steps) }

  if steps == 0 { "" } else { @quantity(steps).text().without_trailing_zeros() }
}

// Gives a text such as "1,200 pcs" or "3.5 m". A shortfall can be more than any Amount.
pub fn Unit.show(self, steps: Int) -> Text {
  number = if self is :meters {
    Hundredths.units(steps).text().without_trailing_zeros()
  } else {
    "{steps}"
  }

  "{number.with_commas()} {@symbol}"
}

expect Unit.pieces.steps(12) == 12 and Unit.pieces.steps(12.5) is none
expect Unit.meters.steps(1.25) == 125
expect Unit.pieces.show(1200) == "1,200 pcs" and Unit.grams.show(0) == "0 g"
expect Unit.meters.show(350) == "3.5 m" and Unit.meters.show(100_005) == "1,000.05 m"
expect Unit.pieces.as_typed(1200) == "1200" and Unit.meters.as_typed(1250) == "12.5"
expect Unit.grams.as_typed(0) == ""
