// Lengths and weights are exact decimals, so every figure on a screen can be checked by hand. A
// form shows the message that follows each `where`.

pub type Meters = Decimal(2)
pub type Tonnes = Decimal(2)
pub type Percent = Decimal(2)

pub type Height = Meters where 1 <= it <= 100, "Enter a height from 1 to 100\u{a0}meters."

pub type Depth = Meters where 0 <= it <= 100, "Enter a depth from 0 to 100\u{a0}meters."

pub type MeasuringError = Meters where 0.01 <= it <= 5, "Enter an error from 0.01 to 5\u{a0}meters."

pub type WeightPerMeter = Tonnes
  where 0.01 <= it <= 10_000, "Enter a weight from 0.01 to 10,000\u{a0}tonnes."

// How far a written figure may be from the truth, either way, as a percentage of that figure.
pub type Tolerance = Percent where 0 <= it <= 10, "Enter a tolerance from 0 to 10%."

// A weight that someone types. None is more than the largest silo above is said to hold.
pub type Weight = Tonnes
  where 0 <= it <= 1_000_000, "Enter a weight from 0 to 1,000,000\u{a0}tonnes."

// How far the weights that were moved may be from the truth, either way.
pub type Allowance = Tonnes where it >= 0

// The most that a fill can weigh.
pub type Capacity = Tonnes where it >= 0

// A line can't break at this space, so the figure keeps its unit.
pub fn with_unit(figure: Str, unit: Str) -> Text { "{figure}\u{a0}{unit}" }

// For the server's messages. The page has its own, which follows the reader's language.
pub fn in_meters(length: Meters) -> Text { with_unit("{length}", "m") }
