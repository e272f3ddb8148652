// A range of weights, with both of its ends included.
import ./units { Allowance, Tonnes }

pub data Range { low: Tonnes, high: Tonnes } where low <= high

pub fn Range.has(self, weight: Tonnes) -> Bool {
  claim result == not (weight < @low or weight > @high)

  @low <= weight <= @high
}

pub fn Range.width(self) -> Tonnes { @high - @low }

pub fn Range.moved_by(self, weight: Tonnes) -> Range {
  Range { low: @low + weight, high: @high + weight }
}

pub fn Range.widened_by(self, allowance: Allowance) -> Range {
  Range { low: @low - allowance, high: @high + allowance }
}
