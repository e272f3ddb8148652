// What the server saves, and the rules that every change has to follow. Rows are held in memory,
// and each change is synced to a log on disk before the reply is sent.
import server/members
import server/private_rows { Private }
import server/saved_state
import server/store
import ../share/figures { Figures, Status }
import ../share/gauge { Gauge }
import ../share/texts { Reason, SiloName, Wheat }
import ../share/units { Tonnes, Weight }
import ./roles { Role }

// A form shows the message that follows each `where`.
pub type UserName = Text
  where not it.is_blank() and it.char_count() <= 100, "Enter a name of up to 100 characters."

// The wheat that a silo holds, from one emptying to the next. `began` is when the silo was empty,
// which the first fill doesn't have. `corrections` is the sum of the head miller's changes to its
// book figure.
pub data Fill {
  began: Moment?,
  wheat: Wheat,
  gauge: Gauge,
  opening_book: Weight,
  corrections: Tonnes = 0,
}

// `earlier_fills` has the oldest first.
pub data Silo { name: SiloName, fill: Fill, earlier_fills: List<Fill> = [], is_in_use: Bool = true }

// A fill's number is one more than its position in this list.
pub fn Silo.fills(self) -> List<Fill> { @earlier_fills + [@fill] }

// The number of the fill that a sheet belongs to. One from the very moment of an emptying shows the
// last of the old wheat going out.
pub fn Silo.fill_number_at(self, measured_at: Moment) -> Int {
  1 + @fills().count(fill => fill.began is some(began) and began < measured_at)
}

pub fn Silo.gauge_at(self, measured_at: Moment) -> Gauge {
  @fills()[@fill_number_at(measured_at) - 1].gauge
}

// `revision` counts the lines of its history.
pub data Sheet {
  silo_id: Text,
  author_id: Text,
  figures: Figures,
  status: Status,
  revision: Int = 0,
}

// `measured` has each silo's sheets in the order that they count, and leaves out withdrawn ones.
// `open` has the mill's open sheets, by when they were measured.
pub data SheetIndexes { measured: store.Index<(Text, Moment, Int)>, open: store.Index<Moment> }

pub SheetIndexes is store.Indexes<Int, Sheet> {
  fn add_keys(edit self, number: Int, sheet: Sheet) {
    if sheet.status is :withdrawn { return }
    @measured.add((sheet.silo_id, sheet.figures.measured_at, number))
    if sheet.status.is_open() { @open.add(sheet.figures.measured_at) }
  }
}

pub type Step =
  | handed_in(Figures)
  | corrected(Figures)
  | withdrawn
  | accepted
  | returned(Reason)
  | set_aside(Reason)
  | counted_again

// A line of a sheet's history.
pub data Event { at: Moment, by_id: Text, step: Step }

pub type Decision =
  | set_up(Gauge)
  | changed_gauge(Gauge)
  | put_in_use(Bool)
  | set_aside(sheet: Int, reason: Reason)
  | counted_again(sheet: Int)
  | declared_empty(Moment)
  | took_back_emptying(Moment)
  | corrected_book(was: Tonnes, now: Tonnes, reason: Reason)

pub data LogEntry { at: Moment, by_id: Text, decision: Decision }

pub type State {
  // By user id. Show these to others, and not email addresses.
  pub names: store.Table<Text, UserName> = store.Table(),
  pub silos: store.Table<Text, Silo> = store.Table(),                                 // by id
  pub sheets: store.Table<Int, Sheet, store.InMemory, SheetIndexes> = store.Table(),  // by number

  // By the sheet's number and revision. Each row's owner is the sheet's author.
  pub history: store.Table<(Int, Int), Private<Event>> = store.Table(),

  // By the silo's id, and then in the order that they were written.
  pub logbook: store.Table<(Text, Text), LogEntry> = store.Table(),
}

pub State is store.Tables

pub const database = saved_state.Database<State>.new()

// Users sign in with an email address that they've shown is theirs. Their session is in a cookie.
pub const store_options: saved_state.Options = saved_state.Options {
  members: members.Options {
    token_transport: :cookie,
    names: :confirmed_emails,
    top_role: Role.head_miller.rank(),  // so that one who leaves can be removed by another
  },
}

pub State is saved_state.Stored {
  keeps_members = true
  keeps_jobs = true
  staff_role = Role.head_miller.rank()

  // This runs after every change, whichever mutation, job or sign-up made it. If a rule is broken,
  // nothing is saved. Each `proved require` shows that no mutation can break its rule.
  fn rules(before: State, after: State, edit tx: saved_state.Tx) {
    State { names, silos, sheets, history, logbook } = after
    is_head_miller = roles.is_head_miller(tx.role)

    only_own_name = names.all_changes(before.names, (member_id, _, _) => member_id == tx.user_id)
    tx.guard_rule("only the head miller sets someone else's name", only_own_name or is_head_miller)

    kept_silos = tx.keeps_rule(
      "only the head miller changes a silo, and nobody deletes one",
      silos.all_changes(before.silos, (_, _, silo) => is_head_miller and silo is not none),
    )
    proved require kept_silos

    kept_emptyings = tx.keeps_rule(
      "no silo is emptied in the future, or before it was last empty",
      silos.all_changes(before.silos, (_, was, now) => empties_in_order(was, now, tx.now)),
    )
    proved require kept_emptyings

    kept_logbook = tx.keeps_rule(
      "only the head miller writes in a logbook, and nobody changes what's there",
      logbook.all_changes(before.logbook, (_, was, _) => is_head_miller and was is none),
    )
    proved require kept_logbook

    kept_authors = tx.keeps_rule(
      "only its author writes a sheet's figures, and nobody deletes or moves a sheet",
      sheets.all_changes(before.sheets, (_, was, now) => keeps_authorship(was, now, tx.user_id)),
    )
    proved require kept_authors

    kept_decisions = tx.keeps_rule(
      "only the head miller accepts or returns a sheet, or sets a reading aside",
      sheets.all_changes(before.sheets, (_, was, now) => {
        is_head_miller or is_a_hands_change(was, now, tx.user_id)
      }),
    )
    proved require kept_decisions

    kept_figures = tx.keeps_rule(
      "new figures wait for the head miller, and accepted ones don't change",
      sheets.all_changes(before.sheets, (_, was, now) => new_figures_wait(was, now)),
    )
    proved require kept_figures

    is_recorded = sheets.all_changes(before.sheets, (number, _, now) => {
      key = (number, now?.revision else 0)
      history.has(key) and not before.history.has(key)
    })

    kept_history = tx.keeps_rule(
      "every change to a sheet is in its history, which never changes",
      is_recorded and history.all_old_rows(before.history, _ => false),
    )
    proved require kept_history

    is_measured_in_time =
      sheets.all_new_values(before.sheets, sheet => sheet.figures.measured_at, at => at <= tx.now)
    kept_times = tx.keeps_rule("nothing is measured in the future", is_measured_in_time)
    proved require kept_times
  }
}

fn empties_in_order(was: Silo?, now: Silo?, time: Moment) -> Bool {
  (some(earlier), some(silo)) = (was, now) else return true
  if silo.earlier_fills.size <= earlier.earlier_fills.size { return true }
  emptied_at = silo.fill.began else return false
  emptied_at <= time and not (earlier.fill.began is some(last) and emptied_at <= last)
}

// `was` is none for a sheet that's being added, and `now` for one that's being deleted.
fn keeps_authorship(was: Sheet?, now: Sheet?, user_id: Str) -> Bool {
  sheet = now else return false
  earlier = was else return sheet.author_id == user_id
  sheet.author_id == earlier.author_id
    and sheet.silo_id == earlier.silo_id
    and (sheet.figures == earlier.figures or sheet.author_id == user_id)
}

// A hand may only hand in, correct or withdraw a sheet of their own that hasn't been accepted.
fn is_a_hands_change(was: Sheet?, now: Sheet?, user_id: Str) -> Bool {
  sheet = now else return false
  if was is some(earlier) and not earlier.status.is_open() { return false }
  sheet.author_id == user_id and sheet.status is :waiting | :withdrawn
}

fn new_figures_wait(was: Sheet?, now: Sheet?) -> Bool {
  sheet = now else return true
  earlier = was else return sheet.status is :waiting
  sheet.figures == earlier.figures or (earlier.status.is_open() and sheet.status is :waiting)
}
