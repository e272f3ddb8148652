// What the saved sheets mean, in the words of NOTES.md. None of this runs, and none of it relies on
// an index or on a list's order. The queries are proved to send just this.
import ../share/gauge { Gauge }
import ../share/overlap { Carried, Conflict, Verdict }
import ../share/standing { Standing }
import ./state { Fill, Sheet, Silo, State }

// Whether `standing` is what the saved rows say about this fill of this silo.
pub spec fn is_standing_of(standing: Standing, db: State, silo_id: Str, fill_number: Int) -> Bool {
  silo = db.silos.row(silo_id) else return false
  if not (1 <= fill_number <= silo.fill_count()) { return false }
  (fill, sheets) = (silo.numbered_fill(fill_number), sheets_of(db, silo_id, silo, fill_number))
  is_verdict_of(standing.verdict, fill.gauge, sheets)
    and standing.book.units == book(fill, sheets)
    and standing.capacity == fill.gauge.capacity()
}

pub spec fn sheets_of(db: State, silo_id: Str, silo: Silo, fill_number: Int) -> [(Int, Sheet)] {
  db.sheets.entries().filter(((_, sheet)) => {
    sheet.silo_id == silo_id
      and sheet.status is not :withdrawn
      and silo.is_during(fill_number, sheet.figures.measured_at)
  })
}

// Sheets count in the order that they were measured, and then in that of their numbers.
pub spec fn counts_before(one: (Int, Sheet), other: (Int, Sheet)) -> Bool {
  (time, other_time) = (one.1.figures.measured_at, other.1.figures.measured_at)
  time < other_time or (time == other_time and one.0 < other.0)
}

pub spec fn book(fill: Fill, sheets: [(Int, Sheet)]) -> Int {
  fill.opening_book.units + sheets.sum(numbered => moved(numbered.1)) + fill.corrections.units
}

pub spec fn book_of(db: State, silo_id: Str, fill_number: Int) -> Int {
  silo = db.silos.row(silo_id) else return 0
  if not (1 <= fill_number <= silo.fill_count()) { return 0 }
  book(silo.numbered_fill(fill_number), sheets_of(db, silo_id, silo, fill_number))
}

// The weights on a sheet count once it's accepted, even if its reading is set aside.
pub spec fn moved(sheet: Sheet) -> Int {
  if sheet.status is not :accepted | :set_aside { return 0 }
  sheet.figures.moved_in.units - sheet.figures.moved_out.units
}

// An allowance counts exactly when its sheet's weights do.
pub spec fn allowance(gauge: Gauge, sheet: Sheet) -> Int {
  if sheet.status is not :accepted | :set_aside { return 0 }
  gauge.tolerances.allowance(sheet.figures.moved_in, sheet.figures.moved_out).units
}

pub spec fn is_verdict_of(verdict: Verdict, gauge: Gauge, sheets: [(Int, Sheet)]) -> Bool {
  match verdict {
    :unmeasured => every (_, sheet) in sheets { sheet.status is not :accepted }

    // The range has the weights that every accepted reading allows, and no others.
    :agreed(range) => (any (_, sheet) in sheets { sheet.status is :accepted })
      and every weight: Int {
        (range.low.units <= weight <= range.high.units) == all_allow(gauge, sheets, weight)
      }

    // Two accepted readings are named, which have no weight in common.
    :conflict(Conflict { higher, lower }) => higher.range.low > lower.range.high
      and (any one in sheets { is_carried_from(higher, one, gauge, sheets) })
      and (any one in sheets { is_carried_from(lower, one, gauge, sheets) })
  }
}

pub spec fn all_allow(gauge: Gauge, sheets: [(Int, Sheet)], weight: Int) -> Bool {
  every one in sheets {
    range = gauge.range_at(one.1.figures.depth)
    slack = allowance_after(one, gauge, sheets)
    one.1.status is not :accepted
      or range.low.units - slack <= weight - moved_after(one, sheets) <= range.high.units + slack
  }
}

pub spec fn is_carried_from(
  carried: Carried,
  one: (Int, Sheet),
  gauge: Gauge,
  sheets: [(Int, Sheet)],
) -> Bool {
  range = gauge.range_at(one.1.figures.depth)
  slack = allowance_after(one, gauge, sheets)
  one.1.status is :accepted
    and carried.sheet == one.0
    and carried.range.low.units == range.low.units + moved_after(one, sheets) - slack
    and carried.range.high.units == range.high.units + moved_after(one, sheets) + slack
}

pub spec fn moved_after(one: (Int, Sheet), sheets: [(Int, Sheet)]) -> Int {
  sheets.sum(other => if counts_before(one, other) { moved(other.1) } else { 0 })
}

pub spec fn allowance_after(one: (Int, Sheet), gauge: Gauge, sheets: [(Int, Sheet)]) -> Int {
  sheets.sum(other => if counts_before(one, other) { allowance(gauge, other.1) } else { 0 })
}

// With no `moment`, every sheet counts.
pub spec fn allowance_since(moment: Moment?, gauge: Gauge, sheets: [(Int, Sheet)]) -> Int {
  sheets.sum(((_, sheet)) => match moment {
    some(since) => if sheet.figures.measured_at > since { allowance(gauge, sheet) } else { 0 }
    none => allowance(gauge, sheet)
  })
}
