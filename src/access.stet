// Who may see and do what. Queries and mutations get their rows from these functions, and don't
// test the user themselves.
import calls
import server/backend { Tx, User }
import ./roles
import ./state { Silo, State }

// What only the head miller may do.
pub table Duty | words: Str {
  set_up_silo  | "set up a silo"
}

pub fn permit(tx: Tx, duty: Duty) {
  claim succeeds == roles.is_head_miller(tx.role)

  if not roles.is_head_miller(tx.role) {
    fail calls.forbidden("Only the head miller can {duty.words}.")
  }
}

// ## Silos
// Everyone who has an account works at the mill, and may see all of them.

pub fn silos(db: State, _user: User) -> List<(Text, Silo)> { db.silos.all().to_list() }
