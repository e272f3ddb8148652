// One fill of a silo with its sheets, from which the stated range and the book figure follow.
// Neither is ever saved, so neither can fall behind the sheets.
part proofs/ledger

import ../share/figures { Figures }
import ../share/gauge {
  Gauge, is_looser, is_within, looser_range_is_no_narrower, range_holds_the_truth,
}
import ../share/overlap { Reading, Verdict }
import ../share/standing { Standing }
import ../share/units { Meters, Tonnes }
import ./fill_sheets
import ./meaning
import ./state { Fill, Sheet, State }

// `sheets` have their numbers, and are in the order that they were measured.
pub data Ledger { fill_number: Int, fill: Fill, sheets: List<(Int, Sheet)> }

// Whether this has the saved fill, and each of its saved sheets once, in order.
pub spec fn Ledger.is_from(self, db: State, silo_id: Str) -> Bool {
  db.silos.row(silo_id) is some(silo)
    and 1 <= @fill_number <= silo.fill_count()
    and identical(@fill, silo.numbered_fill(@fill_number))
    and is_permutation(@sheets, meaning.sheets_of(db, silo_id, silo, @fill_number))
    and fill_sheets.are_in_order(@sheets)
}

pub fn Ledger.standing(self) -> Standing {
  claim result.verdict == overlap.judge(@readings())
  claim result.book.units == meaning.book(@fill, @sheets)
  claim result.capacity == @fill.gauge.capacity()
  claim if fill_sheets.are_in_order(@sheets) {
    meaning.is_verdict_of(result.verdict, @fill.gauge, @sheets)
  }

  readings = @readings()
  verdict = overlap.judge(readings)
  proof if fill_sheets.are_in_order(@sheets) { readings_mean_the_same(self, readings) }
  book = @fill.opening_book + @moved_in() - @moved_out() + @fill.corrections
  Standing { verdict, book, capacity: @fill.gauge.capacity() }
}

// A sheet whose reading is set aside is still accepted.
spec fn accepted_among(sheets: [(Int, Sheet)]) -> [(Int, Sheet)] {
  sheets.filter(((_, sheet)) => sheet.status is :accepted | :set_aside)
}

// The sheets whose weights count, even if their readings are set aside.
pub fn Ledger.accepted(self) -> List<(Int, Sheet)> {
  claim identical(result, accepted_among(@sheets))

  @sheets.filter(((_, sheet)) => not sheet.status.is_open() and sheet.status is not :withdrawn)
}

pub fn Ledger.open(self) -> List<(Int, Sheet)> {
  @sheets.filter(((_, sheet)) => sheet.status.is_open())
}

spec fn are_readings_of(readings: [Reading], gauge: Gauge, sheets: [(Int, Sheet)]) -> Bool {
  readings.size == sheets.size and every at, (number, sheet) in sheets {
    readings[at].sheet == number
      and readings[at].moved.units == meaning.moved(sheet)
      and readings[at].allowance.units == meaning.allowance(gauge, sheet)
      and readings[at].range == gauge.range_at(sheet.figures.depth)
      and readings[at].is_set_aside == (sheet.status is :set_aside)
  }
}

pub fn Ledger.readings(self) -> List<Reading> {
  claim are_readings_of(result, @fill.gauge, accepted_among(@sheets))

  @accepted().map(((number, sheet)) => Reading {
    sheet: number,
    moved: sheet.figures.moved_in - sheet.figures.moved_out,
    allowance: @fill.gauge.tolerances.allowance(sheet.figures.moved_in, sheet.figures.moved_out),
    range: @fill.gauge.range_at(sheet.figures.depth),
    is_set_aside: sheet.status is :set_aside,
  })
}

pub fn Ledger.moved_in(self) -> Tonnes {
  @accepted().sum(((_, sheet)) => Tonnes(sheet.figures.moved_in))
}

pub fn Ledger.moved_out(self) -> Tonnes {
  @accepted().sum(((_, sheet)) => Tonnes(sheet.figures.moved_out))
}

// The most that the weighing could have put the book off since it was corrected. It's none if the
// weights are taken as exact.
pub fn Ledger.drift(self, corrected_at: Moment?) -> Tonnes? {
  spec gauge = @fill.gauge
  claim (result is none) == (gauge.tolerances.moved_in == 0 and gauge.tolerances.moved_out == 0)
  claim if result is some(most) {
    most.units == meaning.allowance_since(corrected_at, gauge, @sheets)
  }

  tolerances = @fill.gauge.tolerances
  if tolerances.moved_in == 0 and tolerances.moved_out == 0 { return none }
  @accepted()
    .filter(((_, sheet)) => not (corrected_at is some(at) and sheet.figures.measured_at <= at))
    .sum(
      ((_, sheet)) => Tonnes(tolerances.allowance(sheet.figures.moved_in, sheet.figures.moved_out))
    )
}

// The ledger as it would be with one more sheet accepted.
pub fn Ledger.accepting(take self, number: Int) -> Ledger {
  for edit numbered in @sheets {
    if numbered.0 == number { numbered.1.status = :accepted }
  }

  self
}

// ## The harm that must never happen

// Where the wheat really stood when a sheet was measured, and what had really moved.
spec data Truth { level: Meters, grams_in: Int, grams_out: Int }

spec fn is_honest(written: Figures, truth: Truth, settings: Gauge) -> Bool {
  slip = settings.height.units - truth.level.units - written.depth.units
  0 <= truth.level <= settings.height
    and slip.abs() <= settings.measuring_error.units
    and is_within(truth.grams_in, written.moved_in, settings.tolerances.moved_in)
    and is_within(truth.grams_out, written.moved_out, settings.tolerances.moved_out)
}

// Figures that are within the error and the tolerances never conflict, or rule out the true weight.
pub proof fn honest_sheets_hold_the_truth(ledger: Ledger, truths: [Truth], grams_per_meter: Int) {
  require truths.size == accepted_among(ledger.sheets).size, truths.size > 0
  require is_within(
    grams_per_meter, ledger.fill.gauge.weight_per_meter, ledger.fill.gauge.tolerances.per_meter,
  )
  require every at, (_, sheet) in accepted_among(ledger.sheets) {
    is_honest(sheet.figures, truths[at], ledger.fill.gauge)
  }

  // Each load is counted once, so nothing else changes what the silo holds.
  require every at in 1..truths.size {
    truths[at].level.units * grams_per_meter - truths[at - 1].level.units * grams_per_meter
      == (truths[at].grams_in - truths[at].grams_out) * 100
  }

  claim ledger.standing().verdict is not :conflict(_)
  claim if ledger.standing().verdict is :agreed(range) {
    overlap.holds(range, truths[truths.size - 1].level.units * grams_per_meter)
  }

  // Nor does the capacity rule it out, so the silo is never left out of the mill's total for that.
  claim truths[truths.size - 1].level.units * grams_per_meter
    <= ledger.standing().capacity.units * 1_000_000

  readings = ledger.readings()
  held = truths.map(truth => truth.level.units * grams_per_meter)
  prove every at, (_, sheet) in accepted_among(ledger.sheets) {
    overlap.holds(readings[at].range, held[at])
  } by {
    range_holds_the_truth(ledger.fill.gauge, sheet.figures.depth, truths[at].level, grams_per_meter)
  }

  overlap.truth_is_never_ruled_out(readings, held)
}

// Raising a tolerance never rules out a weight that was possible, and never moves the book.
pub proof fn raising_a_tolerance_rules_nothing_out(ledger: Ledger, looser: Gauge) {
  require is_looser(looser, ledger.fill.gauge)

  spec raised = Ledger { ..ledger, fill: Fill { ..ledger.fill, gauge: looser } }
  spec was = ledger.standing()
  spec now = raised.standing()
  claim now.book == was.book
  claim (now.verdict is :unmeasured) == (was.verdict is :unmeasured)
  claim if was.verdict is :agreed(range) {
    now.verdict is :agreed(wider) and wider.low <= range.low and wider.high >= range.high
  }

  (readings, loosened) = (ledger.readings(), raised.readings())
  prove every at, (_, sheet) in accepted_among(ledger.sheets) {
    overlap.is_no_tighter(loosened[at], readings[at])
  } by {
    looser_range_is_no_narrower(looser, ledger.fill.gauge, sheet.figures.depth)
  }

  overlap.looser_readings_allow_more(loosened, readings)
}

// No reading that counts rules out the estimate, so it's never an average of two that conflict.
pub proof fn every_reading_allows_the_estimate(ledger: Ledger) {
  claim if ledger.standing().estimate() is some(weight) {
    overlap.all_allow(ledger.readings(), weight.units)
  }
}

// Nothing that the screens vouch for is more than a depth of 0 can mean.
pub proof fn nothing_above_the_capacity_is_believed(ledger: Ledger) {
  spec most = ledger.fill.gauge.range_at(0).high
  claim if ledger.standing().check_book() is :possible { ledger.standing().book <= most }
  claim if ledger.standing().estimate() is some(weight) { weight <= most }
  claim if ledger.standing().part_of_total() is some(range) { range.high <= most }
}
