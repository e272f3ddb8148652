// The tables that the server saves, and the rules that every change has to follow. Rows are held in
// memory, and each change is synced to a log on disk before the reply is sent.
part changes
part records

import server/members
import server/private_rows { Private }
import server/saved_state
import server/store
import ../share/figures { Figures, Status }
import ../share/gauge { Gauge }
import ../share/texts { Reason, SiloName, Wheat }
import ../share/units { Tonnes, Weight }
import ./fill_sheets
import ./naming
import ./roles { Role }

pub type State {
  // By user id. Show these to others, and not email addresses.
  pub names: store.Table<Text, UserName> = store.Table(),
  pub silos: store.Table<Text, Silo> = store.Table(),                                 // by id
  pub sheets: store.Table<Int, Sheet, store.InMemory, SheetIndexes> = store.Table(),  // by number

  // By the sheet's number and revision. Each row's owner is the sheet's author.
  pub history: store.Table<(Int, Int), Private<Event>> = store.Table(),

  // By the silo's id, and then in the order that they were written.
  pub logbook: store.Table<(Text, Text), LogEntry> = store.Table(),
}

pub State is store.Tables

pub fn State.next_sheet_number(self) -> Int { @sheets.size() + 1 }

// The reason, if the logbook's last word on this sheet's reading is that it was set aside. The
// sheet's status can't say, since it may have been returned since then.
pub fn State.why_set_aside(self, silo_id: Str, number: Int) -> Reason? {
  for row in @logbook.all().under(silo_id).reversed() {
    match row.value().decision {
      :set_aside(sheet, reason) if sheet == number => return reason
      :counted_again(sheet) if sheet == number => return none
      else => {}
    }
  }

  none
}

pub const database = saved_state.Database<State>.new()

// Users sign in with an email address that they've shown is theirs. Their session is in a cookie.
pub const store_options: saved_state.Options = saved_state.Options {
  members: members.Options {
    token_transport: :cookie,
    names: :confirmed_emails,
    top_role: Role.head_miller.rank(),  // so that one who leaves can be removed by another
  },
}

pub State is saved_state.Stored {
  keeps_members = true
  keeps_jobs = true
  staff_role = Role.head_miller.rank()

  // This runs after every change, whichever mutation or job made it. If a rule is broken,
  // nothing is saved. Each `proved require` shows that no mutation can break its rule.
  fn rules(before: State, after: State, edit tx: saved_state.Tx) {
    State { names, silos, sheets, history, logbook } = after
    is_head_miller = roles.is_head_miller(tx.role)

    only_own_name = names.all_changes(before.names, (member_id, _, _) => member_id == tx.user_id)
    tx.guard_rule("only the head miller sets someone else's name", only_own_name or is_head_miller)

    names_differ = names.all_new_values(
      before.names,
      name => name,
      name => names.all().values().count(other => naming.look_alike(name, other)) == 1,
    )
    tx.guard_rule("nobody takes a name that looks like someone else's", names_differ)

    silo_names_differ = silos.all_new_values(
      before.silos,
      silo => silo.name,
      name => silos.all().values().count(other => naming.look_alike(name, other.name)) == 1,
    )
    tx.guard_rule("no silo takes a name that looks like another's", silo_names_differ)

    tx.guard_rule(
      "no new name is unseen, or changes the direction of writing",
      names.all_new_values(before.names, it => it, name => naming.refusal(name) is none)
        and silos.all_new_values(before.silos, it => it.name, name => naming.refusal(name) is none),
    )

    kept_silos = tx.keeps_rule(
      "only the head miller changes a silo, and nobody deletes one",
      silos.all_changes(before.silos, (_, _, silo) => is_head_miller and silo is not none),
    )
    proved require kept_silos

    kept_emptyings = tx.keeps_rule(
      "no silo is emptied in the future, or before it was last empty",
      silos.all_changes(before.silos, (_, was, saved) => empties_in_order(was, saved, tx.now)),
    )
    proved require kept_emptyings

    kept_fills = tx.keeps_rule(
      "an earlier fill never changes, and nor does how a fill began",
      silos.all_changes(before.silos, (_, was, saved) => keeps_the_past(was, saved)),
    )
    proved require kept_fills

    kept_logbook = tx.keeps_rule(
      "only the head miller writes in a logbook, and nobody changes what's there",
      logbook.all_changes(before.logbook, (_, was, _) => is_head_miller and was is none),
    )
    proved require kept_logbook

    kept_authors = tx.keeps_rule(
      "only its author writes a sheet's figures, and nobody deletes or moves a sheet",
      sheets.all_changes(
        before.sheets,
        (_, was, saved) => keeps_authorship(was, saved, tx.user_id),
      ),
    )
    proved require kept_authors

    kept_decisions = tx.keeps_rule(
      "only the head miller accepts or returns a sheet, or sets a reading aside",
      sheets.all_changes(before.sheets, (_, was, saved) => {
        is_head_miller or is_a_hands_change(was, saved, tx.user_id)
      }),
    )
    proved require kept_decisions

    kept_steps = tx.keeps_rule(
      "a sheet's status moves one step at a time",
      sheets.all_changes(before.sheets, (_, was, saved) => takes_one_step(was, saved, tx.user_id)),
    )
    proved require kept_steps

    kept_figures = tx.keeps_rule(
      "new figures wait for the head miller, and accepted ones don't change",
      sheets.all_changes(before.sheets, (_, was, saved) => new_figures_wait(was, saved)),
    )
    proved require kept_figures

    kept_places = tx.keeps_rule(
      "no sheet is moved later past another of its silo's",
      sheets.all_changes(
        before.sheets,
        (number, was, saved) => passes_no_sheet(before, number, was, saved),
      ),
    )
    proved require kept_places

    is_recorded = sheets.all_changes(before.sheets, (number, _, saved) => {
      key = (number, saved?.revision else 0)
      history.has(key) and not before.history.has(key)
    })

    kept_history = tx.keeps_rule(
      "every change to a sheet is in its history, which never changes",
      is_recorded and history.all_old_rows(before.history, _ => false),
    )
    proved require kept_history

    is_truthful = history.all_changes(before.history, (key, _, saved) => {
      stored = saved else return false
      event = stored.read(private_rows.read_as(stored.owner)) else return false
      event.by_id == tx.user_id
        and event.at == tx.now
        and tells(event.step, key.1, before.sheets.get(key.0), sheets.get(key.0))
    })

    kept_truth = tx.keeps_rule("a history's line says what was done, by whom and when", is_truthful)
    proved require kept_truth

    is_measured_in_time =
      sheets.all_new_values(before.sheets, sheet => sheet.figures.measured_at, at => at <= tx.now)
    kept_times = tx.keeps_rule("nothing is measured in the future", is_measured_in_time)
    proved require kept_times

    kept_in_use = tx.keeps_rule(
      "a new sheet is for a silo that's in use",
      sheets.all_new_values(
        before.sheets,
        sheet => sheet.silo_id,
        id => silos.get(id)?.is_in_use == true,
      ),
    )
    proved require kept_in_use

    depths_fit = sheets.all_changes(
      before.sheets,
      (_, was, saved) => new_depth_fits(after, was, saved),
    )
      and silos.all_changes(
        before.silos,
        (id, was, saved) => new_height_fits(after, id, was, saved),
      )
    kept_depths = tx.keeps_rule("no depth is put below a silo's floor", depths_fit)
    proved require kept_depths

    is_signed = logbook.all_changes(before.logbook, (_, _, entry) => {
      entry is some(line) and line.by_id == tx.user_id and line.at == tx.now
    })

    kept_signatures = tx.keeps_rule("a logbook's line says who wrote it, and when", is_signed)
    proved require kept_signatures

    kept_silo_lines = tx.keeps_rule(
      "each decision on a silo is in its logbook",
      silos.all_changes(before.silos, (id, was, saved) => logs_silo(before, after, id, was, saved)),
    )
    proved require kept_silo_lines

    kept_reading_lines = tx.keeps_rule(
      "a reading that's set aside or counted again is in its silo's logbook",
      sheets.all_changes(
        before.sheets,
        (number, was, saved) => logs_reading(before, after, number, was, saved),
      ),
    )
    proved require kept_reading_lines
  }

  // These are proved of every change too, and a new release tests them on all the saved rows.
  fn invariants(before: State, after: State, edit checks: saved_state.Checks) {
    // A proof starts from any rows at all, so this excuses a silo that was out of order already. A
    // start has no `was`, and so excuses none.
    in_order = after.silos.all_changes(before.silos, (_, was, saved) => {
      saved?.has_fills_in_order() != false or was?.has_fills_in_order() == false
    })

    kept_order = checks.keeps_rule("a silo's emptyings are in order", in_order)
    proved require kept_order

    is_the_authors = after.history.all_changes(before.history, (key, _, saved) => {
      not (saved is some(line) and after.sheets.get(key.0)?.author_id != line.owner)
    })

    keep_their_authors = after.sheets.all_changes(before.sheets, (_, was, saved) => {
      was is none or saved?.author_id == was?.author_id
    })

    kept_owners = checks.keeps_rule(
      "a sheet's history belongs to its author",
      is_the_authors and keep_their_authors,
    )
    proved require kept_owners
    proved require if before.is_valid() and checks.have_passed() { after.is_valid() }
  }
}

// What's true of all the saved rows, which other proofs rest on.
pub spec fn State.is_valid(self) -> Bool {
  (every id: Text {
    if @silos.row(id) is some(silo) { silo.has_fills_in_order() }
  })
    and every key: (Int, Int) {
      if @history.row(key) is some(line) { @sheets.row(key.0)?.author_id == line.owner }
    }
}

pub proof fn new_state_is_valid() { claim State {}.is_valid() }
