// Where a silo stands: what its readings say, and whether the book can be right.
import ./overlap { Verdict }
import ./range { Range }
import ./units { Capacity, Tonnes }

pub data Standing { verdict: Verdict, book: Tonnes, capacity: Capacity }

// A wrong figure comes with the least that it's wrong by.
pub type BookCheck = unchecked | possible | too_high(Tonnes) | too_low(Tonnes)

pub fn Standing.stated_range(self) -> Range? {
  if @verdict is :agreed(range) { range } else { none }
}

pub fn Standing.check_book(self) -> BookCheck {
  claim if @verdict is :agreed(range) {
    (result is :possible) == (range.has(@book) and 0 <= @book <= @capacity)
      and result is not :unchecked
  } else {
    result is :unchecked
  }

  claim if result is :too_high(by) and @verdict is :agreed(range) {
    by > 0 and @book - by == min(range.high, @capacity)
  }

  claim if result is :too_low(by) and @verdict is :agreed(range) {
    by > 0 and @book + by == max(range.low, 0)
  }

  // A book that's past either limit is wrong that way, even if the whole range is further out.
  claim if @verdict is :agreed(_) {
    (if @book > @capacity { result is :too_high(_) }) and (if @book < 0 { result is :too_low(_) })
  }

  range = @stated_range() else return :unchecked
  (least, most) = (max(range.low, 0), min(range.high, @capacity))

  // If the whole range is above the capacity, a book can be below the range and still more than the
  // silo holds. That's too high, and not too low.
  if @book < least and @book <= @capacity { return :too_low(least - @book) }
  if @book > most { return :too_high(@book - most) }
  :possible
}

// Whether more has gone out than the readings allow that there was. A depth never means less than
// nothing, so this takes a newest reading that's set aside.
pub fn Standing.is_overdrawn(self) -> Bool { @verdict is :agreed(range) and range.high < 0 }

// The same at the other end: more has gone in than the readings allow that there was room for.
pub fn Standing.is_overfull(self) -> Bool { @verdict is :agreed(range) and range.low > @capacity }

pub fn Standing.needs_a_look(self) -> Bool {
  @verdict is :conflict(_) or @check_book() is :too_high(_) | :too_low(_)
}

// What the silo adds to the mill's total, if it's in that. It can't hold less than nothing, or more
// than its capacity.
pub fn Standing.part_of_total(self) -> Range? {
  claim (result is not none) == is_in_total(self)

  if @is_overdrawn() or @is_overfull() { return none }
  @stated_range().map(range => Range { low: max(range.low, 0), high: min(range.high, @capacity) })
}

spec fn is_in_total(silo: Standing) -> Bool {
  silo.verdict is :agreed(range) and range.high >= 0 and range.low <= silo.capacity
}

// The ends that a silo adds to the total.
spec fn low_in_total(silo: Standing) -> Int {
  if is_in_total(silo) and silo.verdict is :agreed(range) { max(range.low.units, 0) } else { 0 }
}

spec fn high_in_total(silo: Standing) -> Int {
  if is_in_total(silo) and silo.verdict is :agreed(range) {
    min(range.high.units, silo.capacity.units)
  } else {
    0
  }
}

// One figure for the stocktake. A conflict has none, since it would be an average of two readings
// that can't both be right.
pub fn Standing.estimate(self) -> Tonnes? {
  claim (result is not none) == is_in_total(self)
  claim if result is some(weight) and @verdict is :agreed(range) {
    weight.units == (max(range.low.units, 0) + min(range.high.units, @capacity.units)) / 2
  }

  // The silo could hold it, and a book that's corrected to it is never called wrong.
  claim if result is some(weight) {
    0 <= weight <= @capacity and Standing { ..self, book: weight }.check_book() is :possible
  }

  range = try @part_of_total()
  Tonnes.units((range.low.units + range.high.units) / 2)
}

// What several silos hold between them, leaving out those that have no stated range, or one that's
// wholly below zero or above the capacity.
pub fn total(silos: [Standing]) -> Range? {
  claim (result is none) == every silo in silos { not is_in_total(silo) }
  claim if result is some(sum) {
    sum.low.units == silos.sum(low_in_total) and sum.high.units == silos.sum(high_in_total)
  }

  // It's never below zero, and never less than any one silo that's in it can hold.
  claim if result is some(sum) {
    sum.low >= 0 and every silo in silos {
      if silo.verdict is :agreed(range) and range.low <= silo.capacity {
        sum.low >= range.low and sum.high >= min(range.high, silo.capacity)
      }
    }
  }

  ranges = silos.filter_map(silo => silo.part_of_total())
  if ranges.is_empty() { return none }
  Range { low: ranges.sum(range => range.low), high: ranges.sum(range => range.high) }
}

// Each silo's estimate is rounded first, so that the figures that are shown add up to this.
pub fn total_estimate(silos: [Standing]) -> Tonnes? {
  claim (result is none) == every silo in silos { silo.estimate() is none }
  claim if result is some(sum) {
    sum.units == silos.sum(silo => silo.estimate()?.units else 0)
  }

  // It's never below zero, or outside the total's range.
  claim if result is some(sum) { sum >= 0 and total(silos) is some(range) and range.has(sum) }

  if silos.all(silo => silo.estimate() is none) { return none }
  silos.sum(silo => silo.estimate() else 0)
}

// Whatever each silo in the total really holds within its range, the total never rules out their
// sum.
pub proof fn total_holds_the_truth(silos: [Standing], weights: [Tonnes]) {
  require weights.size == silos.size
  require every at, silo in silos {
    if is_in_total(silo) and silo.verdict is :agreed(range) {
      range.has(weights[at]) and 0 <= weights[at] <= silo.capacity
    } else {
      weights[at] == 0
    }
  }

  claim if total(silos) is some(sum) {
    sum.low.units <= weights.sum(weight => weight.units) <= sum.high.units
  }
}
