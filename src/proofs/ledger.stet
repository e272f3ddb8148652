// The steps from a list of readings, which share/overlap.stet is proved about, to the saved sheets.
part of ledger

// A ledger's standing is the one that the saved rows mean. The queries' proofs find this by
// `about`.
pub proof fn standing_is_true(ledger: Ledger, standing: Standing, db: State, silo_id: Str) {
  about ledger.is_from(db, silo_id),
    meaning.is_standing_of(standing, db, silo_id, ledger.fill_number)

  require ledger.is_from(db, silo_id)
  require standing.book.units == meaning.book(ledger.fill, ledger.sheets)
  require standing.capacity == ledger.fill.gauge.capacity()
  require meaning.is_verdict_of(standing.verdict, ledger.fill.gauge, ledger.sheets)

  claim meaning.is_standing_of(standing, db, silo_id, ledger.fill_number)

  silo = db.silos.row(silo_id) else return
  order_makes_no_difference(
    standing.verdict,
    ledger.fill.gauge,
    ledger.sheets,
    meaning.sheets_of(db, silo_id, silo, ledger.fill_number),
  )
}

// Carrying a reading through the later readings is carrying it through the later sheets.
proof fn readings_mean_the_same(ledger: Ledger, readings: [Reading]) {
  require fill_sheets.are_in_order(ledger.sheets)
  require are_readings_of(readings, ledger.fill.gauge, accepted_among(ledger.sheets))
  claim every at, one in accepted_among(ledger.sheets) {
    overlap.moved_after(readings, at) == meaning.moved_after(one, ledger.sheets)
      and overlap.allowance_after(readings, at)
        == meaning.allowance_after(one, ledger.fill.gauge, ledger.sheets)
  }

  claim every weight: Int {
    overlap.all_allow(readings, weight)
      == meaning.all_allow(ledger.fill.gauge, ledger.sheets, weight)
  }

  sheets = accepted_among(ledger.sheets)
  prove every at, one in sheets {
    overlap.moved_after(readings, at) == meaning.moved_after(one, ledger.sheets)
  } by {
    later_ones_follow(sheets, at)
    prove meaning.moved_after(one, ledger.sheets) == meaning.moved_after(one, sheets)
  }

  settings = ledger.fill.gauge
  prove every at, one in sheets {
    overlap.allowance_after(readings, at) == meaning.allowance_after(one, settings, ledger.sheets)
  } by {
    later_allowances_follow(settings, sheets, at)
  }
}

proof fn later_ones_follow(sheets: [(Int, Sheet)], at: Int) {
  require fill_sheets.are_in_order(sheets), 0 <= at < sheets.size
  claim meaning.moved_after(sheets[at], sheets)
    == sheets[at + 1..].sum(other => meaning.moved(other.1))
}

proof fn later_allowances_follow(gauge: Gauge, sheets: [(Int, Sheet)], at: Int) {
  require fill_sheets.are_in_order(sheets), 0 <= at < sheets.size
  claim meaning.allowance_after(sheets[at], gauge, sheets)
    == sheets[at + 1..].sum(other => meaning.allowance(gauge, other.1))
}

proof fn order_makes_no_difference(
  verdict: Verdict,
  gauge: Gauge,
  sheets: [(Int, Sheet)],
  reordered: [(Int, Sheet)],
) {
  require is_permutation(sheets, reordered), meaning.is_verdict_of(verdict, gauge, sheets)
  claim meaning.is_verdict_of(verdict, gauge, reordered)

  permutation_has_same_items(sheets, reordered)
  prove every one in sheets {
    meaning.moved_after(one, sheets) == meaning.moved_after(one, reordered)
      and meaning.allowance_after(one, gauge, sheets)
        == meaning.allowance_after(one, gauge, reordered)
  }
}
