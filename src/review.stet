// The head miller's decisions on a sheet.
import calls { Seen }
import server/backend { Tx }
import ../share/texts { Reason }
import ./access
import ./history
import ./sheet_list { Version }
import ./state { Sheet, State }

export mutation accept(edit db: State, edit tx: Tx, seen: Seen<Version>) {
  sheet = access.sheet_as_seen(db, tx, seen, :accept)
  history.save(edit db, tx, seen.value.number, Sheet { ..sheet, status: :accepted }, :accepted)
}

// An accepted sheet can be returned too, since that's the only way to mend a wrong weight.
export mutation send_back(edit db: State, edit tx: Tx, seen: Seen<Version>, reason: Reason) {
  sheet = access.sheet_as_seen(db, tx, seen, :send_back)
  returned = Sheet { ..sheet, status: :returned }
  history.save(edit db, tx, seen.value.number, returned, :returned(reason))
}
