// Sheets as the screens show them.
import fields
import extra/data_table { FilterOption, Query, ServerPage }
import server/backend { User }
import ../share/figures { Figures, Status }
import ./access { SheetAction }
import ./account
import ./basis { SheetBasis }
import ./state { Sheet, State }

pub data ShownSheet {
  key number: Int,
  silo_id: Text,
  silo: Text,
  author: Text,
  figures: Figures,
  status: Status,
  basis: SheetBasis,
  actions: List<SheetAction>,
}

pub ShownSheet is fields.Fields

pub fn shown(db: State, user: User, number: Int, sheet: Sheet) -> ShownSheet {
  ShownSheet {
    number,
    silo_id: sheet.silo_id,
    silo: access.silo(db, user, sheet.silo_id).name,
    author: account.name_of(db, sheet.author_id),
    figures: sheet.figures,
    status: sheet.status,
    basis: basis.of_sheet(number, sheet),
    actions: access.actions_on(sheet, user),
  }
}

// A page of sheets, and what they can be filtered by.
pub data Found {
  page: ServerPage<ShownSheet>,
  silos: List<FilterOption>,
  authors: List<FilterOption>,
}

export query find(user: User, db: State, query: Query) -> Found {
  var sheets = access.sheets(db, user)
  author_ids = Set.of(sheets.map(((_, sheet)) => sheet.author_id))
  keep_chosen(edit sheets, query.filter_values("silo"), sheet => sheet.silo_id)
  keep_chosen(edit sheets, query.filter_values("author"), sheet => sheet.author_id)
  keep_chosen(edit sheets, query.filter_values("status"), sheet => sheet.status.name)

  order = query.order("-sheet")
  if order.field == "figures.measured_at" {
    sheets.sort_by(((_, sheet)) => sheet.figures.measured_at)
  }

  if order.is_descending { sheets.reverse() }

  page = query.page_of(sheets)
  rows = page.rows.map(((number, sheet)) => shown(db, user, number, sheet))
  var authors = List<FilterOption>()
  for id in author_ids {
    authors.push(FilterOption { value: id, label: account.name_of(db, id) })
  }

  Found {
    page: ServerPage { rows, total: page.total, query: page.query },
    silos: access.silos(db, user).map(((id, silo)) => FilterOption { value: id, label: silo.name }),
    authors,
  }
}

// A filter with nothing chosen keeps every sheet.
fn keep_chosen(edit sheets: List<(Int, Sheet)>, chosen: [Text], value_of: fn(Sheet) -> Text) {
  if not chosen.is_empty() { sheets.retain(((_, sheet)) => chosen.has(value_of(sheet))) }
}
