// What the screens show about the wheat in each silo.
import fields
import server/backend { User }
import ../share/gauge { Gauge }
import ../share/overlap { Carried }
import ../share/range { Range }
import ../share/standing { Standing }
import ../share/units { Allowance, Tonnes }
import ./access
import ./backdating
import ./basis { FillBasis, WarningBasis }
import ./ledger { Ledger }
import ./meaning
import ./sheet_list { ShownSheet }
import ./state { Sheet, Silo, State }

// `as_of` is when the last accepted sheet was measured.
pub data SiloSummary {
  key id: Text,
  name: Text,
  wheat: Text,
  is_in_use: Bool,
  gauge: Gauge,
  standing: Standing,
  as_of: Moment?,
  open_sheets: Int,
}

// Whether `shown` has what the saved rows say about this fill of the silo.
spec fn is_summary_of(shown: SiloSummary, db: State, id: Str, fill_number: Int) -> Bool {
  db.silos.row(id) is some(silo)
    and shown.id == id
    and shown.name == silo.name
    and shown.is_in_use == silo.is_in_use
    and meaning.is_standing_of(shown.standing, db, id, fill_number)
}

export query board(user: User, db: State) -> List<SiloSummary> {
  // Every silo is there, with the range and the book figure of its present fill.
  claim succeeds and result.size == db.silos.entries().size
  claim succeeds and every at, (id, silo) in db.silos.entries() {
    is_summary_of(result[at], db, id, silo.fill_count())
  }

  access.silos(db, user).map(((id, silo)) => summary(id, silo, access.present_ledger(db, user, id)))
}

fn summary(id: Str, silo: Silo, ledger: Ledger) -> SiloSummary {
  SiloSummary {
    id,
    name: silo.name,
    wheat: ledger.fill.wheat,
    is_in_use: silo.is_in_use,
    gauge: ledger.fill.gauge,
    standing: ledger.standing(),
    as_of: ledger.accepted().last().map(((_, sheet)) => sheet.figures.measured_at),
    open_sheets: ledger.open().size,
  }
}

// `range` is what the depth meant when it was measured.
pub data AcceptedSheet { sheet: ShownSheet, allowance: Allowance, range: Range, carried: Carried }

pub AcceptedSheet is fields.Fields

// The first fill has no time that it began.
pub data ListedFill { key number: Int, began: Moment? }

// One fill of a silo, whose sheets are in the order that they were measured. `ended_at` is none for
// the present fill. `all_fills` has the oldest first. `withdrawn` only has the sheets with a weight
// in or out. `drift` adds up the allowances since the book was last corrected, unless both weighing
// tolerances are 0.
pub data Report {
  silo: SiloSummary,
  fill_number: Int,
  ended_at: Moment?,
  all_fills: List<ListedFill>,
  readings: List<AcceptedSheet>,
  open: List<ShownSheet>,
  withdrawn: List<ShownSheet>,
  opening_book: Tonnes,
  moved_in: Tonnes,
  moved_out: Tonnes,
  corrections: Tonnes,
  corrected_at: Moment?,
  drift: Tonnes?,

  // src/basis.stet explains these.
  basis: FillBasis,
  warning_basis: WarningBasis,
  activity: Int,
}

spec fn has_loads_in(sheet: Sheet, id: Str, silo: Silo, fill_number: Int) -> Bool {
  sheet.silo_id == id
    and silo.is_during(fill_number, sheet.figures.measured_at)
    and (sheet.figures.moved_in != 0 or sheet.figures.moved_out != 0)
}

spec fn is_listed(number: Int, sheet: Sheet, list: [ShownSheet]) -> Bool {
  any shown in list { shown.number == number and shown.figures == sheet.figures }
}

// With no `fill`, this is about the present one.
export query report(user: User, db: State, id: Text, fill: Int?) -> Report {
  claim if db.silos.row(id) is some(saved) {
    number = fill else saved.fill_count()
    succeeds == (1 <= number <= saved.fill_count())
      and if succeeds {
        result.fill_number == number
          and result.basis.fill_number == number
          and is_summary_of(result.silo, db, id, number)
      }
  } else {
    fails
  }

  // Every weight on the fill's sheets is either counted, as above, or sent as not counted.
  claim if succeeds and db.is_valid() and db.silos.row(id) is some(saved) {
    every number: Int {
      if db.sheets.row(number) is some(sheet)
          and has_loads_in(sheet, id, saved, result.fill_number) {
        sheet.status is :accepted | :set_aside
          or is_listed(number, sheet, result.open)
          or is_listed(number, sheet, result.withdrawn)
      }
    }
  }

  // The sum that's shown under the book figure comes to it.
  claim if succeeds {
    result.silo.standing.book.units
      == result.opening_book.units
        + result.moved_in.units
        - result.moved_out.units
        + result.corrections.units
  }

  // The drift has the allowance of each sheet since the correction whose time is sent with it.
  claim if succeeds and db.silos.row(id) is some(saved) {
    settings = saved.numbered_fill(result.fill_number).gauge
    sheets = meaning.sheets_of(db, id, saved, result.fill_number)
    if settings.tolerances.moved_in == 0 and settings.tolerances.moved_out == 0 {
      result.drift is none
    } else {
      result.drift is some(drift)
        and drift.units == meaning.allowance_since(result.corrected_at, settings, sheets)
    }
  }

  silo = access.silo(db, user, id)
  ledger = access.ledger(db, user, id, fill else silo.fill_count())
  corrected_at = backdating.last_corrected(access.logbook(db, user, id), ledger.fill_number)
  Report {
    silo: summary(id, silo, ledger),
    fill_number: ledger.fill_number,
    ended_at: silo.end_of_fill(ledger.fill_number),
    all_fills: all_fills(silo),
    readings: accepted_sheets(db, user, ledger),
    open: open_sheets(db, user, ledger),
    withdrawn: withdrawn_loads(db, user, id, silo, ledger.fill_number),
    opening_book: ledger.fill.opening_book,
    moved_in: ledger.moved_in(),
    moved_out: ledger.moved_out(),
    corrections: ledger.fill.corrections,
    corrected_at,
    drift: ledger.drift(corrected_at),
    basis: basis.of_fill(db, user, id, ledger),
    warning_basis: basis.of_warning(ledger),
    activity: basis.activity(db, user, id),
  }
}

fn all_fills(silo: Silo) -> List<ListedFill> {
  List.filled_by(silo.fill_count(), at => ListedFill {
    number: at + 1,
    began: silo.numbered_fill(at + 1).began,
  })
}

fn accepted_sheets(db: State, user: User, ledger: Ledger) -> List<AcceptedSheet> {
  (accepted, readings) = (ledger.accepted(), ledger.readings())
  carried = overlap.carry_forward(readings)
  List.filled_by(accepted.size, at => AcceptedSheet {
    sheet: sheet_list.shown(db, user, accepted[at].0, accepted[at].1),
    allowance: readings[at].allowance,
    range: readings[at].range,
    carried: carried[at],
  })
}

fn open_sheets(db: State, user: User, ledger: Ledger) -> List<ShownSheet> {
  claim if succeeds {
    every (number, sheet) in ledger.sheets {
      if sheet.status.is_open() { is_listed(number, sheet, result) }
    }
  }

  ledger.open().map(((number, sheet)) => sheet_list.shown(db, user, number, sheet))
}

fn withdrawn_loads(
  db: State,
  user: User,
  id: Str,
  silo: Silo,
  fill_number: Int,
) -> List<ShownSheet> {
  claim if db.silos.row(id) is not none { succeeds }
  claim if succeeds and silo.has_fills_in_order() {
    every number: Int {
      if db.sheets.row(number) is some(sheet)
          and sheet.status is :withdrawn
          and has_loads_in(sheet, id, silo, fill_number) {
        is_listed(number, sheet, result)
      }
    }
  }

  access.withdrawn_sheets(db, user, id)
    .filter(
      ((_, sheet)) => sheet.figures.has_weights()
        and silo.fill_number_at(sheet.figures.measured_at) == fill_number
    )
    .map(((number, sheet)) => sheet_list.shown(db, user, number, sheet))
}
