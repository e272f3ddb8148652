// Who may see and do what. Queries and mutations get their rows from these functions, and don't
// test the user themselves.
import calls
import server/backend { Tx, User }
import ./roles
import ./state { Sheet, Silo, State }

// What only the head miller may do.
pub table Duty | words: Str {
  set_up_silo  | "set up a silo"
}

pub fn permit(tx: Tx, duty: Duty) {
  claim succeeds == roles.is_head_miller(tx.role)

  if not roles.is_head_miller(tx.role) {
    fail calls.forbidden("Only the head miller can {duty.words}.")
  }
}

// ## Silos
// Everyone who has an account works at the mill, and may see all of them.

pub fn silos(db: State, _user: User) -> List<(Text, Silo)> { db.silos.all().to_list() }

pub fn silo(db: State, _user: User, id: Str) -> Silo {
  db.silos.get(id) else fail calls.not_found("There's no such silo.")
}

// ## Sheets
// Everyone may see the figures on every sheet, since a hand has to know which loads are on one.

pub fn last_sheet_of(db: State, _user: User, silo_id: Str) -> (Int, Sheet)? {
  db.sheets.all_by(it => it.measured).under(silo_id).reversed().limit(1).to_list().first()
}
