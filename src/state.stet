// What the server saves, and the rules that every change has to follow. Rows are held in memory,
// and each change is synced to a log on disk before the reply is sent.
import server/members
import server/saved_state
import server/store
import ../share/gauge { Gauge }
import ../share/texts { SiloName, Wheat }
import ../share/units { Weight }
import ./roles { Role }

// A form shows the message that follows each `where`.
pub type UserName = Text
  where not it.is_blank() and it.char_count() <= 100, "Enter a name of up to 100 characters."

// The wheat that a silo holds, from one emptying to the next.
pub data Fill { wheat: Wheat, gauge: Gauge, opening_book: Weight }

pub data Silo { name: SiloName, fill: Fill }

pub type State {
  // By user id. Show these to others, and not email addresses.
  pub names: store.Table<Text, UserName> = store.Table(),
  pub silos: store.Table<Text, Silo> = store.Table(),  // by id
}

pub State is store.Tables

pub const database = saved_state.Database<State>.new()

// Users sign in with an email address that they've shown is theirs. Their session is in a cookie.
pub const store_options: saved_state.Options = saved_state.Options {
  members: members.Options {
    token_transport: :cookie,
    names: :confirmed_emails,
    top_role: Role.head_miller.rank(),  // so that one who leaves can be removed by another
  },
}

pub State is saved_state.Stored {
  keeps_members = true
  keeps_jobs = true
  staff_role = Role.head_miller.rank()

  // This runs after every change, whichever mutation, job or sign-up made it. If a rule is broken,
  // nothing is saved. Each `proved require` shows that no mutation can break its rule.
  fn rules(before: State, after: State, edit tx: saved_state.Tx) {
    State { names, silos } = after
    is_head_miller = roles.is_head_miller(tx.role)

    only_own_name = names.all_changes(before.names, (member_id, _, _) => member_id == tx.user_id)
    tx.guard_rule("only the head miller sets someone else's name", only_own_name or is_head_miller)

    kept_silos = tx.keeps_rule(
      "only the head miller changes a silo, and nobody deletes one",
      silos.all_changes(before.silos, (_, _, silo) => is_head_miller and silo is not none),
    )
    proved require kept_silos
  }
}
