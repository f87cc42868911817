// Gauge levels, and ranges of them. They're exact decimals, so a trip at the very edge of a range
// is never rounded into it or out of it.
import json { Json }

pub type Amount = Decimal(2)

// A gauge's zero is arbitrary, so a low river can read less than that.
pub type Level = Amount where -1000 <= it <= 1_000_000, "Enter a level from -1,000 to 1,000,000."

pub const level_help =
  "Write a number alone, such as 5.4, with two decimals at most, from -1,000 to 1,000,000."

pub table Unit | symbol: Str | label: Str {
  feet         | "ft"        | "Feet"
  meters       | "m"         | "Meters"
  cubic_feet   | "cfs"       | "Cubic feet a second"
  cubic_meters | "m³/s"      | "Cubic meters a second"
}

pub Unit is Json

// Both ends are part of the range.
pub data Range { low: Amount, high: Amount }

pub fn Range.has(self, level: Amount) -> Bool { @low <= level <= @high }

// Writes an amount as a guide would, such as 5.4 or 1,200.
pub fn number_text(amount: Amount) -> Text {
  sign = if amount < 0 { "-" } else { "" }
  whole = (amount.units.abs() / 100).with_commas()
  hundredths = amount.units.abs() % 100
  if hundredths == 0 { return "{sign}{whole}" }
  if hundredths % 10 == 0 { return "{sign}{whole}.{hundredths / 10}" }
  "{sign}{whole}.{hundredths.zero_pad(2)}"
}

pub fn Unit.show(self, amount: Amount) -> Text { "{number_text(amount)} {@symbol}" }

pub fn Unit.show_range(self, range: Range) -> Text {
  "{number_text(range.low)} to {@show(range.high)}"
}

expect Unit.feet.show(5.4) == "5.4 ft"
expect Unit.meters.show(-0.05) == "-0.05 m"
expect Unit.cubic_feet.show(12_000) == "12,000 cfs"
expect Unit.feet.show_range(Range { low: 4.95, high: 6 }) == "4.95 to 6 ft"

test "a level's text reads back as the same level" (level: Level) {
  expect Amount.read(number_text(level).replace(",", "")) == level
}
