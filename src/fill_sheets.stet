// Finds the sheets that belong to one fill of a silo. The code uses an index, and is proved to find
// just what a search of every saved sheet would.
import ./meaning { counts_before }
import ./state { Sheet, Silo, State }

pub const end_of_time = Moment.checked_from_micros(1 << 59) else panic("that's the last Moment")

pub spec fn are_in_order(sheets: [(Int, Sheet)]) -> Bool {
  every later in 0..sheets.size {
    every earlier in 0..later { counts_before(sheets[earlier], sheets[later]) }
  }
}

pub fn find(db: State, silo_id: Str, silo: Silo, fill_number: Int) -> List<(Int, Sheet)> {
  require 1 <= fill_number <= silo.fill_count()
  claim is_permutation(result, meaning.sheets_of(db, silo_id, silo, fill_number))
  claim are_in_order(result)

  ended = silo.end_of_fill(fill_number) else end_of_time
  sheets = match silo.numbered_fill(fill_number).began {
    none => measured_until(db, silo_id, ended)
    some(began) => measured_between(db, silo_id, began, ended)
  }

  // The store promises this, but a proof can't see that it gives a row once, or how it breaks ties.
  if not are_ascending(sheets) {
    panic("an index gives each row once, and ties by their keys")
  }

  proof same_sheets(sheets, meaning.sheets_of(db, silo_id, silo, fill_number))
  sheets
}

fn are_ascending(sheets: [(Int, Sheet)]) -> Bool {
  claim result == are_in_order(sheets)

  for at in 1..sheets.size {
    (earlier, later) = (sheets[at - 1], sheets[at])
    if (earlier.1.figures.measured_at, earlier.0) >= (later.1.figures.measured_at, later.0) {
      return false
    }
  }

  true
}

spec fn is_between(sheet: Sheet, silo_id: Str, began: Moment?, ended: Moment) -> Bool {
  sheet.silo_id == silo_id
    and sheet.status is not :withdrawn
    and not (began is some(first) and sheet.figures.measured_at <= first)
    and sheet.figures.measured_at <= ended
}

// Whether `found` has the saved sheets that are between these moments, and no others.
spec fn has_just(
  found: [(Int, Sheet)],
  db: State,
  silo_id: Str,
  began: Moment?,
  ended: Moment,
) -> Bool {
  (every (number, sheet) in found {
    identical(db.sheets.row(number), some(sheet)) and is_between(sheet, silo_id, began, ended)
  })
    and every number: Int {
      if db.sheets.row(number) is some(sheet) and is_between(sheet, silo_id, began, ended) {
        any one in found { one.0 == number }
      }
    }
}

fn measured_until(db: State, silo_id: Str, ended: Moment) -> List<(Int, Sheet)> {
  claim has_just(result, db, silo_id, none, ended)

  db.sheets.all_by(it => it.measured).under(silo_id).through((silo_id, ended)).to_list()
}

fn measured_between(db: State, silo_id: Str, began: Moment, ended: Moment) -> List<(Int, Sheet)> {
  claim has_just(result, db, silo_id, began, ended)

  // Adding `under(silo_id)` would change nothing, and a proof can't follow a third narrowing.
  measured = db.sheets.all_by(it => it.measured)
  found = measured.after((silo_id, began)).through((silo_id, ended)).to_list()
  prove every (_, sheet) in found { sheet.status is not :withdrawn }
  prove every (_, sheet) in found { sheet.silo_id == silo_id }
  prove every (_, sheet) in found { began < sheet.figures.measured_at }
  prove every (_, sheet) in found { sheet.figures.measured_at <= ended }
  prove every number: Int {
    if db.sheets.row(number) is some(sheet) and is_between(sheet, silo_id, began, ended) {
      any one in found { one.0 == number }
    }
  }

  found
}

// Two lists with the same sheets and no repeats differ only in their order.
proof fn same_sheets(sheets: [(Int, Sheet)], wanted: [(Int, Sheet)]) {
  require are_in_order(sheets)
  require every j in 0..wanted.size {
    every i in 0..j { wanted[i].0 < wanted[j].0 }
  }

  require every one in sheets {
    any other in wanted { identical(one, other) }
  }

  require every one in wanted {
    any other in sheets { identical(one, other) }
  }

  claim is_permutation(sheets, wanted)
}
