import messages
import ../../share/amounts { Copies }

with Intl = messages.English {}

// Reads a text such as "1,002.504 m" back, as that many of a step's `parts`.
fn read_back(unit: Unit, shown: Str) -> (i128, i128) {
  number = shown.strip_suffix(" {unit.symbol}") else panic("it has no unit")
  (whole, decimals) = number.cut('.')
  var places = (decimals else "").size - if unit is :meters { 2 } else { 0 }
  var count = "{whole.replace(",", "")}{decimals else ""}".to_int() else panic("it's no number")
  while places < 0 { (count, places) = (10 * count, places + 1) }
  (i128(count), i128(Int(10).pow(places)))
}

// Whether a pace would look whole, if it were rounded to the nearest of a step's `parts`.
fn looks_whole(pace: Pace, parts: i128) -> Bool {
  (over, costumes) = (i128(pace.amount % pace.costumes), i128(pace.costumes))
  2 * over * parts < costumes or 2 * (costumes - over) * parts <= costumes
}

fn expect_honest(unit: Unit, pace: Pace) {
  (count, parts) = read_back(unit, per_costume(unit, pace))
  (amount, costumes) = (i128(pace.amount), i128(pace.costumes))
  expect (count % parts == 0) == (amount % costumes == 0)
  expect -costumes < 2 * (count * costumes - amount * parts) <= costumes
  expect parts <= 10 or looks_whole(pace, parts / 10)
}

test "a pace is shown to the nearest, as whole only if it is, and with no more decimals than that takes" (
  unit: Unit,
  pace: Pace,
) {
  expect_honest(unit, pace)
}

type Near = Int where -60 <= it <= 60

test "so is one that's close to a whole number" (
  unit: Unit,
  whole: u16,
  costumes: Copies,
  off: Near,
) {
  amount = Int(whole) * costumes + off
  if amount > 0 { expect_honest(unit, Pace { amount, costumes }) }
}

test "so are the largest and the smallest" {
  amount = each(1, 99_999, 999_999_999_999, 1_000_000_000_000)
  expect_honest(each(Unit.pieces, :meters), Pace { amount, costumes: each(1, 3, 99_999, 100_000) })
}
