// Where a sheet goes among its silo's others.
import calls
import server/backend { Now, User }
import ../share/gauge { Gauge }
import ./access
import ./fill_sheets { end_of_time }
import ./past
import ./sheet_list { ShownSheet }
import ./state { Sheet, State }

// ## The order

// Sheets count in the order that they were measured, and then in that of their numbers.
fn position(number: Int, measured_at: Moment) -> (Moment, Int) { (measured_at, number) }

// The first of the silo's sheets that sheet `number` would pass in going from one time to a later
// one. A withdrawn sheet is never in the way, but one in a later fill is, since a sheet that spans
// an emptying has loads from before that.
fn first_passed(
  db: State,
  user: User,
  silo_id: Str,
  number: Int,
  from: Moment,
  to: Moment,
) -> (Int, Sheet)? {
  access.first_sheet_where(db, user, silo_id, from, (other, sheet) => {
    its_position = position(other, sheet.figures.measured_at)
    other != number and position(number, from) < its_position < position(number, to)
  })
}

// The silo's next sheet, if sheet `number` were measured at `moment`.
pub fn sheet_after(
  db: State,
  user: User,
  silo_id: Str,
  number: Int,
  moment: Moment,
) -> (Int, Sheet)? {
  first_passed(db, user, silo_id, number, from: moment, to: end_of_time)
}

pub fn check_passes_no_sheet(db: State, user: User, number: Int, sheet: Sheet, new_time: Moment) {
  // The proof of the store's rule about moving a sheet rests on this.
  claim if succeeds {
    every (other, saved) in db.sheets.entries() {
      if other != number and saved.silo_id == sheet.silo_id and saved.status is not :withdrawn {
        place = (saved.figures.measured_at, other)
        not ((sheet.figures.measured_at, number) < place and place < (new_time, number))
      }
    }
  }

  old_time = sheet.figures.measured_at
  if new_time <= old_time { return }
  if first_passed(db, user, sheet.silo_id, number, old_time, new_time) is some((other, _)) {
    fail calls.invalid(
      "That time would move it past sheet {other}. Keep the time as it was, ask the head miller to set your depth aside, and put the new depth on a new sheet.",
      field: "measured_at",
    )
  }
}

// ## What a form is told

// Where a sheet from some time would go: in a fill that has this gauge and began at `emptied_at`,
// and between these sheets, which may not have been accepted yet. `next` may be in a later fill.
pub data Place { gauge: Gauge, emptied_at: Moment?, previous: ShownSheet?, next: ShownSheet? }

// With no time, it's measured just now.
export query of_new_sheet(
  user: User,
  db: State,
  now: Now,
  silo_id: Text,
  measured_at: Moment?,
) -> Place {
  time = past.meant(db, user, silo_id, measured_at, now)
  place_at(db, user, silo_id, db.next_sheet_number(), time.moment)
}

// A sheet that's being corrected is never its own neighbor.
export query of_correction(
  user: User,
  db: State,
  now: Now,
  number: Int,
  measured_at: Moment?,
) -> Place {
  sheet = access.sheet(db, user, number)
  time = past.meant(db, user, sheet.silo_id, measured_at, now, saved: sheet.figures.measured_at)
  place_at(db, user, sheet.silo_id, number, time.moment)
}

pub fn place_at(db: State, user: User, silo_id: Str, number: Int, moment: Moment) -> Place {
  ledger = access.ledger_at(db, user, silo_id, moment)
  previous = ledger.sheets.last_where(((other, sheet)) => {
    other != number and position(other, sheet.figures.measured_at) < position(number, moment)
  })

  next = sheet_after(db, user, silo_id, number, moment)
  Place {
    gauge: ledger.fill.gauge,
    emptied_at: ledger.fill.began,
    previous: previous.map(((other, sheet)) => sheet_list.shown(db, user, other, sheet)),
    next: next.map(((other, sheet)) => sheet_list.shown(db, user, other, sheet)),
  }
}
