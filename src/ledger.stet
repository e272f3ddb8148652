// One fill of a silo with its sheets, from which the stated range and the book figure follow.
// Neither is ever saved, so neither can fall behind the sheets.
part proofs/ledger

import ../share/gauge { Gauge }
import ../share/overlap { Reading, Verdict }
import ../share/standing { Standing }
import ../share/units { Tonnes }
import ./fill_sheets
import ./meaning
import ./state { Fill, Sheet, State }

// `sheets` have their numbers, and are in the order that they were measured.
pub data Ledger { fill_number: Int, fill: Fill, sheets: List<(Int, Sheet)> }

// Whether this has the saved fill, and each of its saved sheets once, in order.
pub spec fn Ledger.is_from(self, db: State, silo_id: Str) -> Bool {
  db.silos.row(silo_id) is some(silo)
    and 1 <= @fill_number <= silo.fill_count()
    and identical(@fill, silo.numbered_fill(@fill_number))
    and is_permutation(@sheets, meaning.sheets_of(db, silo_id, silo, @fill_number))
    and fill_sheets.are_in_order(@sheets)
}

pub fn Ledger.standing(self) -> Standing {
  claim result.verdict == overlap.judge(@readings())
  claim result.book.units == meaning.book(@fill, @sheets)
  claim if fill_sheets.are_in_order(@sheets) {
    meaning.is_verdict_of(result.verdict, @fill.gauge, @sheets)
  }

  readings = @readings()
  verdict = overlap.judge(readings)
  proof if fill_sheets.are_in_order(@sheets) { readings_mean_the_same(self, readings) }
  Standing { verdict, book: @fill.opening_book + @moved_in() - @moved_out() + @fill.corrections }
}

spec fn counted(sheets: [(Int, Sheet)]) -> [(Int, Sheet)] {
  sheets.filter(((_, sheet)) => sheet.status is :accepted | :set_aside)
}

// The sheets whose weights count.
pub fn Ledger.accepted(self) -> List<(Int, Sheet)> {
  claim identical(result, counted(@sheets))

  @sheets.filter(((_, sheet)) => not sheet.status.is_open() and sheet.status is not :withdrawn)
}

pub fn Ledger.open(self) -> List<(Int, Sheet)> {
  @sheets.filter(((_, sheet)) => sheet.status.is_open())
}

pub fn Ledger.next_after(self, number: Int) -> (Int, Sheet)? {
  position = try @sheets.find_where(((other, _)) => other == number)
  @sheets.get(position + 1)
}

// A sheet that would be below the floor if the fill had this gauge.
pub fn Ledger.too_deep_for(self, gauge: Gauge) -> (Int, Sheet)? {
  @sheets.first_where(((_, sheet)) => sheet.figures.depth > gauge.height)
}

spec fn are_readings_of(readings: [Reading], gauge: Gauge, sheets: [(Int, Sheet)]) -> Bool {
  readings.size == sheets.size and every at, (number, sheet) in sheets {
    readings[at].sheet == number
      and readings[at].moved.units == meaning.moved(sheet)
      and readings[at].allowance.units == meaning.allowance(gauge, sheet)
      and readings[at].range == gauge.range_at(sheet.figures.depth)
      and readings[at].is_set_aside == (sheet.status is :set_aside)
  }
}

pub fn Ledger.readings(self) -> List<Reading> {
  claim are_readings_of(result, @fill.gauge, counted(@sheets))

  @accepted().map(((number, sheet)) => Reading {
    sheet: number,
    moved: sheet.figures.moved_in - sheet.figures.moved_out,
    allowance: @fill.gauge.tolerances.allowance(sheet.figures.moved_in, sheet.figures.moved_out),
    range: @fill.gauge.range_at(sheet.figures.depth),
    is_set_aside: sheet.status is :set_aside,
  })
}

pub fn Ledger.moved_in(self) -> Tonnes {
  @accepted().sum(((_, sheet)) => Tonnes(sheet.figures.moved_in))
}

pub fn Ledger.moved_out(self) -> Tonnes {
  @accepted().sum(((_, sheet)) => Tonnes(sheet.figures.moved_out))
}

// The most that the weighing could have put the book off since it was corrected. It's none if the
// weights are taken as exact.
pub fn Ledger.drift(self, corrected_at: Moment?) -> Tonnes? {
  spec gauge = @fill.gauge
  claim (result is none) == (gauge.tolerances.moved_in == 0 and gauge.tolerances.moved_out == 0)
  claim if result is some(most) {
    most.units == meaning.allowance_since(corrected_at, gauge, @sheets)
  }

  tolerances = @fill.gauge.tolerances
  if tolerances.moved_in == 0 and tolerances.moved_out == 0 { return none }
  @accepted()
    .filter(((_, sheet)) => not (corrected_at is some(at) and sheet.figures.measured_at <= at))
    .sum(
      ((_, sheet)) => Tonnes(tolerances.allowance(sheet.figures.moved_in, sheet.figures.moved_out))
    )
}

// The ledger as it would be with one more sheet accepted.
pub fn Ledger.accepting(take self, number: Int) -> Ledger {
  for edit numbered in @sheets {
    if numbered.0 == number { numbered.1.status = :accepted }
  }

  self
}
