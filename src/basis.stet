// How the app notices that a screen is out of date.
//
// A press's *basis* is what it rests on. A query sends that with the screen, and the press sends it
// back. Each kind of press has its own, so that a change which doesn't matter to it can't stop it:
// - `SheetBasis` is for accepting, returning or withdrawing a sheet, and for setting its reading
//   aside or counting it again.
// - `LoadsBasis` is for handing in a new sheet.
// - `FillBasis` is for correcting the book, declaring a silo empty and taking that back.
// - `WarningBasis` is for a take-back too.
//
// A press is stopped once if its basis has changed. What stops it depends on what the screen knew:
// 1. If the screen hadn't heard of the change, it sends the old basis, which this file refuses.
// 2. If it had, it would send the new one, though the person may not have noticed. So
//    site/src/basis_watch.stet stops the first press.
// 3. If its session had ended, it missed any change that was undone before they signed in again. So
//    that watch also follows the silo's `activity`.
// 4. If it was left or reloaded, the watch starts afresh. So the form for a new sheet, which keeps
//    what was typed, only puts that back if the basis is the same (site/src/hand_in_screen.stet).
//
// A form that edits what's saved, such as a sheet's figures or a silo's settings, has no basis. Its
// `calls.Edit` does the same job.
import calls { Seen }
import server/backend { Tx, User }
import ../share/gauge { Gauge }
import ../share/standing { Standing }
import ../share/texts { check_the_weights }
import ../share/units { Tonnes }
import ./access { SheetAction }
import ./ledger { Ledger }
import ./meaning
import ./state { Sheet, Silo, State }

// ## A decision on a sheet

// Any change to a sheet adds 1 to its `revision`, so this can't change and then change back.
pub data SheetBasis { number: Int, revision: Int }

pub fn of_sheet(number: Int, sheet: Sheet) -> SheetBasis {
  SheetBasis { number, revision: sheet.revision }
}

// Returns the sheet if the caller may do `action` to it, and it's as they saw it.
pub fn sheet_as_seen(db: State, tx: Tx, seen: Seen<SheetBasis>, action: SheetAction) -> Sheet {
  claim if succeeds { result.revision == seen.value.revision }

  number = seen.value.number
  saved = access.sheet_to_change(db, tx, number, action)
  seen.check_unchanged(
    of_sheet(number, saved),
    message: "This sheet has changed since you saw it. Look it over again.",
  )

  saved
}

// ## A new sheet

// A hand's weights rest on the loads that are already on the silo's sheets. That's in any fill,
// since a sheet may be handed in late. It doesn't change when a sheet is accepted.
pub data LoadsBasis {
  silo_id: Text,
  emptied_at: Moment? = none,
  newest_sheet: Int? = none,
  last_measured: Moment? = none,
  moved_in: Tonnes = 0,
  moved_out: Tonnes = 0,
}

pub fn of_loads(db: State, user: User, silo_id: Str) -> LoadsBasis {
  written = access.sheets_for(db, user, silo_id)
  LoadsBasis {
    silo_id,
    emptied_at: access.silo(db, user, silo_id).fill.began,
    newest_sheet: written.map(((number, _)) => number).max(),
    last_measured: written.last().map(((_, sheet)) => sheet.figures.measured_at),
    moved_in: written.sum(((_, sheet)) => Tonnes(sheet.figures.moved_in)),
    moved_out: written.sum(((_, sheet)) => Tonnes(sheet.figures.moved_out)),
  }
}

pub fn check_loads(db: State, user: User, seen: Seen<LoadsBasis>) {
  seen.check_unchanged(of_loads(db, user, seen.value.silo_id), message: check_the_weights)
}

// ## A decision on a fill

// `began` is here since another fill gets this one's number if its emptying is taken back.
// `fill_decisions` counts the logbook's lines that can move or change a fill's settings or book,
// since those can cancel out and still matter to a backdated emptying.
pub data FillBasis {
  silo_id: Text,
  fill_number: Int,
  began: Moment?,
  gauge: Gauge,
  standing: Standing,
  fill_decisions: Int,
}

pub fn of_fill(db: State, user: User, silo_id: Str, ledger: Ledger) -> FillBasis {
  FillBasis {
    silo_id,
    fill_number: ledger.fill_number,
    began: ledger.fill.began,
    gauge: ledger.fill.gauge,
    standing: ledger.standing(),
    fill_decisions: access.logbook(db, user, silo_id).count(entry => {
      entry.decision is not :put_in_use(_) | :set_aside(_, _) | :counted_again(_)
    }),
  }
}

// Returns the silo if its present fill is the one that the caller saw, and is as they saw it.
pub fn silo_as_seen(db: State, user: User, seen: Seen<FillBasis>) -> Silo {
  claim if succeeds {
    identical(db.silos.row(seen.value.silo_id), some(result))
      and seen.value.fill_number == result.fill_count()
      and seen.value.standing.book.units == meaning.book(
        result.fill,
        meaning.sheets_of(db, seen.value.silo_id, result, result.fill_count()),
      )
  }

  id = seen.value.silo_id
  seen.check_unchanged(
    of_fill(db, user, id, access.present_ledger(db, user, id)),
    message: "This silo's figures have changed since you saw them. Look them over again.",
  )

  access.silo(db, user, id)
}

// ## The warning before a take-back

// The fill's first sheet that isn't withdrawn, which was counted from the emptying. It isn't part
// of `FillBasis`, since a waiting sheet mustn't stop the other decisions. Nor is it watched, since
// it only matters once the question has named it, so the page sends the one that it asked about.
pub data WarningBasis { first_sheet: Int? }

pub fn of_warning(ledger: Ledger) -> WarningBasis {
  WarningBasis { first_sheet: ledger.sheets.first().map(((number, _)) => number) }
}

pub fn check_warning(ledger: Ledger, seen: Seen<WarningBasis>) {
  seen.check_unchanged(
    of_warning(ledger),
    message: "The sheets since the emptying have changed meanwhile. Look them over again.",
  )
}

// ## What a signed-out screen missed

// Counts the changes to a silo's sheets, its emptyings and their take-backs, and so only goes up.
// It's no part of any basis, since most of those are harmless, and only the page compares it.
pub fn activity(db: State, user: User, silo_id: Str) -> Int {
  var count = access.logbook(db, user, silo_id).count(entry => {
    entry.decision is :declared_empty(_) | :emptied_with_changes(_, _) | :took_back_emptying(_)
  })

  for row in db.sheets.all_by(it => it.measured).under(silo_id) { count += row.value().revision }
  for row in db.sheets.all_by(it => it.withdrawn).under(silo_id) { count += row.value().revision }
  count
}
