// Who may see and do what. Queries and mutations get their rows from these functions, and don't
// test the user themselves.
import calls
import server/backend { Tx, User }
import server/private_rows { Private }
import ../share/figures { Status }
import ./fill_sheets
import ./ledger { Ledger }
import ./roles
import ./state { Event, LogEntry, Sheet, Silo, State }

// What only the head miller may do.
pub table Duty       | words: Str {
  set_up_silo        | "set up a silo"
  declare_empty      | "declare a silo empty"
  take_back_emptying | "take back an emptying"
  correct_book       | "correct the book"
}

pub fn permit(rank: Int, duty: Duty) {
  claim succeeds == roles.is_head_miller(rank)

  if not roles.is_head_miller(rank) {
    fail calls.forbidden("Only the head miller can {duty.words}.")
  }
}

// ## Silos
// Everyone who has an account works at the mill, and may see all of them.

pub fn silos(db: State, _user: User) -> List<(Text, Silo)> { db.silos.all().to_list() }

pub fn silo(db: State, _user: User, id: Str) -> Silo {
  db.silos.get(id) else fail calls.not_found("There's no such silo.")
}

// Newest first.
pub fn logbook(db: State, _user: User, silo_id: Str) -> List<LogEntry> {
  db.logbook.all().under(silo_id).reversed().values()
}

// ## Sheets
// Everyone may see the figures on every sheet, since a hand has to know which loads are on one.

pub fn sheets(db: State, _user: User) -> List<(Int, Sheet)> { db.sheets.all().to_list() }

// In the order that they were measured, without those that were withdrawn.
pub fn sheets_for(db: State, _user: User, silo_id: Str) -> List<(Int, Sheet)> {
  claim every number: Int {
    if db.sheets.row(number) is some(sheet)
        and sheet.silo_id == silo_id
        and sheet.status is not :withdrawn {
      any one in result { one.0 == number and identical(one.1, sheet) }
    }
  }

  db.sheets.all_by(it => it.measured).under(silo_id).to_list()
}

// The first of those that passes the test, and was measured at `from` or later.
pub fn first_sheet_where(
  db: State,
  _user: User,
  silo_id: Str,
  from: Moment,
  is_wanted: fn(Int, Sheet) -> Bool,
) -> (Int, Sheet)? {
  claim if result is none {
    every number: Int {
      if db.sheets.row(number) is some(sheet) and is_since(sheet, silo_id, from) {
        not is_wanted(number, sheet)
      }
    }
  }

  // The proof only follows these two narrowings in this order.
  for row in db.sheets.all_by(it => it.measured).from((silo_id, from)).under(silo_id) {
    (number, sheet) = (row.key(), row.value())
    if is_wanted(number, sheet) { return (number, sheet) }
  }

  none
}

spec fn is_since(sheet: Sheet, silo_id: Str, from: Moment) -> Bool {
  sheet.silo_id == silo_id and sheet.status is not :withdrawn and sheet.figures.measured_at >= from
}

// In the order that they were measured.
pub fn withdrawn_sheets(db: State, _user: User, silo_id: Str) -> List<(Int, Sheet)> {
  claim every (_, sheet) in result { sheet.silo_id == silo_id and sheet.status is :withdrawn }
  claim every number: Int {
    if db.sheets.row(number) is some(sheet)
        and sheet.silo_id == silo_id
        and sheet.status is :withdrawn {
      any one in result { one.0 == number and identical(one.1, sheet) }
    }
  }

  db.sheets.all_by(it => it.withdrawn).under(silo_id).to_list()
}

pub fn ledger(db: State, user: User, silo_id: Str, fill_number: Int) -> Ledger {
  claim succeeds
    == (db.silos.row(silo_id) is some(saved) and 1 <= fill_number <= saved.fill_count())
  claim if succeeds {
    result.fill_number == fill_number and result.is_from(db, silo_id)
  }

  found = silo(db, user, silo_id)
  if not (1 <= fill_number <= found.fill_count()) { fail calls.not_found("There's no such fill.") }
  sheets = fill_sheets.find(db, silo_id, found, fill_number)
  Ledger { fill_number, fill: found.numbered_fill(fill_number), sheets }
}

pub fn present_ledger(db: State, user: User, silo_id: Str) -> Ledger {
  ledger(db, user, silo_id, silo(db, user, silo_id).fill_count())
}

pub fn ledger_at(db: State, user: User, silo_id: Str, moment: Moment) -> Ledger {
  ledger(db, user, silo_id, silo(db, user, silo_id).fill_number_at(moment))
}

// The open sheets that concern the user. For a hand, those are their own.
pub fn open_sheets(db: State, user: User) -> List<(Int, Sheet)> {
  open = db.sheets.all_by(it => it.open).to_list()
  open.filter(((_, sheet)) => sheet.author_id == user.id or roles.is_head_miller(user.role))
}

pub fn has_next_move(user: User, sheet: Sheet) -> Bool {
  match sheet.status {
    :waiting => roles.is_head_miller(user.role)
    :returned => sheet.author_id == user.id
    else => false
  }
}

pub fn sheet(db: State, _user: User, number: Int) -> Sheet { find_sheet(db, number) }

fn find_sheet(db: State, number: Int) -> Sheet {
  db.sheets.get(number) else fail calls.not_found("There's no such sheet.")
}

pub type SheetAction = correct | withdraw | accept | send_back | set_aside | count_again

// The page offers these, so it offers just what the server would allow.
pub fn actions_on(sheet: Sheet, user: User) -> List<SheetAction> {
  SheetAction.all.filter(action => sheet_refusal(sheet, action, user.id, user.role) is none)
}

// Returns the sheet if the caller may do `action` to it. Otherwise the page shows why they may not.
pub fn sheet_to_change(db: State, tx: Tx, number: Int, action: SheetAction) -> Sheet {
  saved = find_sheet(db, number)
  if sheet_refusal(saved, action, tx.user_id, tx.role) is some(reason) {
    fail calls.forbidden(reason)
  }

  saved
}

fn sheet_refusal(sheet: Sheet, action: SheetAction, user_id: Str, rank: Int) -> Str? {
  who_may(action, roles.is_head_miller(rank), sheet.author_id == user_id, sheet.status)
    else when_may(action, sheet.status)
}

// In these tables, the first row that matches wins.
table who_may(action: SheetAction, is_head_miller: Bool, is_author: Bool, status: Status) -> Str? {
  :correct or :withdraw | _    | true | _         => none
  :correct              | _    | _    | _         => "Only the hand who wrote a sheet can correct it."
  :withdraw             | true | _    | :returned => none
  :withdraw             | _    | _    | _         => "Only the hand who wrote this sheet can withdraw it."
  _                     | true | _    | _         => none
  :accept or :send_back | _    | _    | _         => "Only the head miller can accept or return a sheet."
  :set_aside            | _    | _    | _         => "Only the head miller can set a reading aside."
  :count_again          | _    | _    | _         => "Only the head miller can count a reading again."
}

table when_may(action: SheetAction, status: Status) -> Str? {
  _                     | :withdrawn            => "This sheet has been withdrawn."
  :correct or :withdraw | :waiting or :returned => none
  :correct or :withdraw | _                     => "This sheet has been accepted. Ask the head miller to return it."
  _                     | :returned             => "This sheet has been returned, and is with its hand."
  :accept               | :waiting              => none
  :accept               | _                     => "This sheet has already been accepted."
  :send_back            | _                     => none
  _                     | :waiting              => "This sheet hasn't been accepted."
  :set_aside            | :accepted             => none
  :set_aside            | _                     => "This reading has already been set aside."
  :count_again          | :set_aside            => none
  :count_again          | _                     => "This reading already counts."
}

// ## A sheet's history
// What the head miller says about a hand's work is between the two of them.

// Oldest first. It's empty for anyone else.
pub fn history_of(db: State, user: User, number: Int) -> List<Event> {
  claim if db.is_valid() and not result.is_empty() {
    db.sheets.row(number)?.author_id == user.id or roles.is_head_miller(user.role)
  }

  db.history.all().under(number).values().filter_map(stored => read_event(user, stored))
}

pub fn read_event(user: User, stored: Private<Event>) -> Event? {
  claim if result is not none { stored.owner == user.id or roles.is_head_miller(user.role) }

  reader = if roles.is_head_miller(user.role) { copy stored.owner } else { copy user.id }
  stored.read(private_rows.read_as(reader))
}
