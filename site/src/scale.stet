// A chart's vertical axis.
import ../../share/range { Range }
import ../../share/units { Tonnes }

// Both ends are multiples of `step`.
pub data Scale { low: Tonnes, high: Tonnes, step: Tonnes } where low < high and step > 0

// The scale covers `ranges`. It takes in the book figure too, unless that's so far off that the
// ranges would be squeezed flat.
pub fn Scale.new(ranges: [Range], book: Tonnes) -> Scale {
  var low = ranges.map(range => range.low).min() else book
  var high = ranges.map(range => range.high).max() else book
  reach = (high - low) * 2
  if low - reach <= book <= high + reach { (low, high) = (min(low, book), max(high, book)) }

  step = round_step((high - low).units.ceil_div(5))
  Scale {
    low: Tonnes.units((low.units - 1).floor_div(step) * step),
    high: Tonnes.units((high.units + 1).ceil_div(step) * step),
    step: Tonnes.units(step),
  }
}

// The first of 1, 2, 5, 10, 20 and so on that's at least `least`.
fn round_step(least: Int) -> Int {
  var power = 1
  loop {
    if [1, 2, 5].first_where(digit => digit * power >= least) is some(digit) {
      return digit * power
    }

    power *= 10
  }
}

pub fn Scale.ticks(self) -> List<Tonnes> {
  List.filled_by((@high - @low).units / @step.units + 1, i => @low + @step * i)
}

pub fn Scale.has(self, weight: Tonnes) -> Bool { @low <= weight <= @high }

// How far up the chart a weight is, in percent. One that's off the scale is at its edge.
pub fn Scale.percent(self, weight: Tonnes) -> F64 {
  100.0 * F64((weight.clamp(@low, @high) - @low).units) / F64((@high - @low).units)
}

test "a scale has round ticks, and leaves out a book figure that's far off" {
  ranges = [Range { low: 290, high: 310 }, Range { low: 298, high: 318 }]
  expect Scale(ranges, 0).ticks() == [280, 290, 300, 310, 320]
  expect Scale(ranges, 350).ticks() == [280, 300, 320, 340, 360]
}
