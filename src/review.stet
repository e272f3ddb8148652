// The head miller's decisions on a sheet.
import calls { Seen }
import server/backend { Tx }
import ../share/texts { Reason }
import ./basis { SheetBasis }
import ./history
import ./logbook
import ./roles
import ./state { Sheet, State }

export mutation accept(edit db: State, edit tx: Tx, seen: Seen<SheetBasis>) {
  // The head miller can always accept a waiting sheet, but only as they saw it.
  spec saved = (old db).sheets.row(seen.value.number)
  claim succeeds
    == (roles.is_head_miller(tx.role)
      and saved?.status == :waiting
      and saved?.revision == seen.value.revision)
  claim if succeeds {
    db.sheets.row(seen.value.number) is some(now)
      and now.status is :accepted
      and now.figures == saved?.figures
  }

  (number, sheet) = (seen.value.number, basis.sheet_as_seen(db, tx, seen, :accept))
  if db.why_set_aside(sheet.silo_id, number) is not none {
    logbook.write(edit db, edit tx, sheet.silo_id, :counted_again(number))
  }

  history.save(edit db, tx, number, Sheet { ..sheet, status: :accepted }, :accepted)
}

// An accepted sheet can be returned too, since that's the only way to mend a wrong weight.
export mutation send_back(edit db: State, edit tx: Tx, seen: Seen<SheetBasis>, reason: Reason) {
  sheet = basis.sheet_as_seen(db, tx, seen, :send_back)
  returned = Sheet { ..sheet, status: :returned }
  history.save(edit db, tx, seen.value.number, returned, :returned(reason))
}

// This changes the range that everyone sees, so the reason goes in the silo's logbook too.
export mutation set_aside(edit db: State, edit tx: Tx, seen: Seen<SheetBasis>, reason: Reason) {
  (number, sheet) = (seen.value.number, basis.sheet_as_seen(db, tx, seen, :set_aside))
  history.save(edit db, tx, number, Sheet { ..sheet, status: :set_aside }, :set_aside(reason))
  logbook.write(edit db, edit tx, sheet.silo_id, :set_aside(number, reason))
}

export mutation count_again(edit db: State, edit tx: Tx, seen: Seen<SheetBasis>) {
  (number, sheet) = (seen.value.number, basis.sheet_as_seen(db, tx, seen, :count_again))
  history.save(edit db, tx, number, Sheet { ..sheet, status: :accepted }, :counted_again)
  logbook.write(edit db, edit tx, sheet.silo_id, :counted_again(number))
}
