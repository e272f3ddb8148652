// Sheets as the screens show them.
import server/backend { User }
import ../share/figures { Figures, Status }
import ./access { SheetAction }
import ./account
import ./state { Sheet, State }

// What a decision on a sheet is about. Any change to the sheet makes a new version.
pub data Version { number: Int, revision: Int }

pub data ShownSheet {
  key number: Int,
  silo_id: Text,
  silo: Text,
  author: Text,
  figures: Figures,
  status: Status,
  version: Version,
  actions: List<SheetAction>,
}

pub fn shown(db: State, user: User, number: Int, sheet: Sheet) -> ShownSheet {
  ShownSheet {
    number,
    silo_id: sheet.silo_id,
    silo: access.silo(db, user, sheet.silo_id).name,
    author: account.name_of(db, sheet.author_id),
    figures: sheet.figures,
    status: sheet.status,
    version: Version { number, revision: sheet.revision },
    actions: access.actions_on(sheet, user),
  }
}
