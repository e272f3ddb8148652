// The sheets that someone has yet to deal with, and what accepting each of them would do.
import server/backend { User }
import ../share/standing { Standing }
import ../share/texts { Reason }
import ./access
import ./meaning
import ./placing
import ./roles
import ./sheet_list { ShownSheet }
import ./state { Sheet, State }

// Where a sheet's fill stands now, and where it would with the sheet accepted. `skipped` has the
// open sheets that were measured before it, whose weights would be missing from that.
// `why_set_aside` is for a sheet whose reading was set aside before it was returned.
// `may_repeat` is the silo's next sheet, if that came in first and so may have the same loads.
pub data Outlook {
  now: Standing,
  then: Standing,
  skipped: List<Int>,
  is_earlier_fill: Bool,
  why_set_aside: Reason?,
  may_repeat: ShownSheet?,
}

// `reason` is why the sheet was returned.
pub data InboxItem { sheet: ShownSheet, outlook: Outlook?, reason: Text? }

// Both lists are in the order that their sheets were measured, which is the best one to go in.
pub data Inbox { yours: List<InboxItem>, with_others: List<InboxItem> }

export query list(user: User, db: State) -> Inbox {
  var inbox = Inbox { yours: [], with_others: [] }
  for (number, sheet) in access.open_sheets(db, user) {
    item = InboxItem {
      sheet: sheet_list.shown(db, user, number, sheet),
      outlook: outlook(db, user, number, sheet),
      reason: reason_for_return(db, user, number),
    }

    if access.has_next_move(user, sheet) {
      inbox.yours.push(item)
    } else {
      inbox.with_others.push(item)
    }
  }

  inbox
}

export query count(user: User, db: State) -> Int {
  access.open_sheets(db, user).count(((_, sheet)) => access.has_next_move(user, sheet))
}

// Only someone who may accept the sheet gets this, so that a hand isn't nudged to make a depth fit.
pub fn outlook(db: State, user: User, number: Int, sheet: Sheet) -> Outlook? {
  claim if succeeds {
    (result is not none) == (roles.is_head_miller(user.role) and sheet.status is :waiting)
  }

  // It's about the fill whose screen will count the sheet.
  claim if succeeds
      and result is some(told)
      and db.is_valid()
      and db.silos.row(sheet.silo_id) is some(saved) {
    every fill in 1..=saved.fill_count() {
      if saved.is_during(fill, sheet.figures.measured_at) {
        meaning.is_standing_of(told.now, db, sheet.silo_id, fill)
          and told.is_earlier_fill == (fill < saved.fill_count())
      }
    }
  }

  if not access.actions_on(sheet, user).has(:accept) { return none }
  silo = access.silo(db, user, sheet.silo_id)
  fill_number = silo.fill_number_at(sheet.figures.measured_at)
  ledger = access.ledger(db, user, sheet.silo_id, fill_number)
  open_numbers = ledger.open().map(((other, _)) => other)
  position = open_numbers.find(number) else panic("a waiting sheet is open in its own fill")
  next = placing.sheet_after(db, user, sheet.silo_id, number, sheet.figures.measured_at)
  Outlook {
    now: ledger.standing(),
    then: ledger.accepting(number).standing(),
    skipped: open_numbers[..position],
    is_earlier_fill: fill_number < silo.fill_count(),
    why_set_aside: db.why_set_aside(sheet.silo_id, number),
    may_repeat: if sheet.figures.has_weights()
        and next is some((other, its_sheet))
        and other < number {
      sheet_list.shown(db, user, other, its_sheet)
    } else {
      none
    },
  }
}

fn reason_for_return(db: State, user: User, number: Int) -> Text? {
  history = access.history_of(db, user, number)
  if history.last()?.step is some(:returned(reason)) { reason } else { none }
}
