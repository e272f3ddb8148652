// What a sheet's own screen shows.
import server/backend { User }
import ../share/gauge { Gauge }
import ./access
import ./account
import ./inbox { Outlook }
import ./roles
import ./sheet_list { ShownSheet }
import ./sheets { Entry }
import ./state { State, Step }

pub data Line { at: Moment, by: Text, step: Step }

// `history` is empty for all but the sheet's author and the head miller.
pub data SheetDetails {
  sheet: ShownSheet,
  entry: Entry,
  gauge: Gauge,
  outlook: Outlook?,
  history: List<Line>,
}

export query of_sheet(user: User, db: State, number: Int) -> SheetDetails {
  claim if succeeds and db.is_valid() and not roles.is_head_miller(user.role) {
    result.outlook is none
      and (result.history.is_empty() or db.sheets.row(number)?.author_id == user.id)
  }

  sheet = access.sheet(db, user, number)
  events = access.history_of(db, user, number)
  SheetDetails {
    sheet: sheet_list.shown(db, user, number, sheet),
    entry: Entry(sheet.figures),
    gauge: access.silo(db, user, sheet.silo_id).gauge_at(sheet.figures.measured_at),
    outlook: inbox.outlook(db, user, number, sheet),
    history: events.map(it => Line { at: it.at, by: account.name_of(db, it.by_id), step: it.step }),
  }
}
