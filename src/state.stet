// What the server saves, and the rules that every change has to follow. Rows are held in memory,
// and each change is synced to a log on disk before the reply is sent.
import server/members
import server/saved_state
import server/store
import ../share/figures { Figures, Status }
import ../share/gauge { Gauge }
import ../share/texts { SiloName, Wheat }
import ../share/units { Weight }
import ./roles { Role }

// A form shows the message that follows each `where`.
pub type UserName = Text
  where not it.is_blank() and it.char_count() <= 100, "Enter a name of up to 100 characters."

// The wheat that a silo holds, from one emptying to the next.
pub data Fill { wheat: Wheat, gauge: Gauge, opening_book: Weight }

pub data Silo { name: SiloName, fill: Fill }

pub data Sheet { silo_id: Text, author_id: Text, figures: Figures, status: Status }

// `measured` has each silo's sheets in the order that they count, and leaves out withdrawn ones.
pub data SheetIndexes { measured: store.Index<(Text, Moment, Int)> }

pub SheetIndexes is store.Indexes<Int, Sheet> {
  fn add_keys(edit self, number: Int, sheet: Sheet) {
    if sheet.status is :withdrawn { return }
    @measured.add((sheet.silo_id, sheet.figures.measured_at, number))
  }
}

pub type State {
  // By user id. Show these to others, and not email addresses.
  pub names: store.Table<Text, UserName> = store.Table(),
  pub silos: store.Table<Text, Silo> = store.Table(),                                 // by id
  pub sheets: store.Table<Int, Sheet, store.InMemory, SheetIndexes> = store.Table(),  // by number
}

pub State is store.Tables

pub const database = saved_state.Database<State>.new()

// Users sign in with an email address that they've shown is theirs. Their session is in a cookie.
pub const store_options: saved_state.Options = saved_state.Options {
  members: members.Options {
    token_transport: :cookie,
    names: :confirmed_emails,
    top_role: Role.head_miller.rank(),  // so that one who leaves can be removed by another
  },
}

pub State is saved_state.Stored {
  keeps_members = true
  keeps_jobs = true
  staff_role = Role.head_miller.rank()

  // This runs after every change, whichever mutation, job or sign-up made it. If a rule is broken,
  // nothing is saved. Each `proved require` shows that no mutation can break its rule.
  fn rules(before: State, after: State, edit tx: saved_state.Tx) {
    State { names, silos, sheets } = after
    is_head_miller = roles.is_head_miller(tx.role)

    only_own_name = names.all_changes(before.names, (member_id, _, _) => member_id == tx.user_id)
    tx.guard_rule("only the head miller sets someone else's name", only_own_name or is_head_miller)

    kept_silos = tx.keeps_rule(
      "only the head miller changes a silo, and nobody deletes one",
      silos.all_changes(before.silos, (_, _, silo) => is_head_miller and silo is not none),
    )
    proved require kept_silos

    kept_authors = tx.keeps_rule(
      "only its author writes a sheet's figures, and nobody deletes or moves a sheet",
      sheets.all_changes(before.sheets, (_, was, now) => keeps_authorship(was, now, tx.user_id)),
    )
    proved require kept_authors

    kept_times = tx.keeps_rule(
      "nothing is measured in the future",
      sheets.all_new_values(before.sheets, sheet => sheet.figures.measured_at, at => at <= tx.now),
    )
    proved require kept_times
  }
}

// `was` is none for a sheet that's being added, and `now` for one that's being deleted.
fn keeps_authorship(was: Sheet?, now: Sheet?, user_id: Str) -> Bool {
  sheet = now else return false
  earlier = was else return sheet.author_id == user_id
  sheet.author_id == earlier.author_id
    and sheet.silo_id == earlier.silo_id
    and (sheet.figures == earlier.figures or sheet.author_id == user_id)
}
