// What a hand does with a sheet: hands it in, corrects it or withdraws it.
import calls { Edit, Seen }
import server/backend { Now, Tx, User }
import ../share/figures { Figures }
import ../share/texts { Note }
import ../share/units { Depth, Weight, in_meters }
import ./access
import ./basis { LoadsBasis, SheetBasis }
import ./history
import ./past
import ./placing { Place }
import ./state { Sheet, Silo, State }

// A sheet as it's typed. With no time, it was measured just now.
pub data Entry {
  depth: Depth,
  moved_in: Weight? = none,
  moved_out: Weight? = none,
  measured_at: Moment? = none,
  note: Note = "",
}

pub fn Entry.new(figures: Figures) -> Entry {
  Figures { depth, moved_in, moved_out, measured_at, note } = figures
  Entry { depth, moved_in, moved_out, measured_at, note }
}

// What's printed on a sheet before it's filled in. `place` is for one that's measured just now.
pub data Blank { silo: Text, basis: LoadsBasis, activity: Int, place: Place }

export query blank(user: User, db: State, now: Now, silo_id: Text) -> Blank {
  Blank {
    silo: access.silo(db, user, silo_id).name,
    basis: basis.of_loads(db, user, silo_id),
    activity: basis.activity(db, user, silo_id),
    place: placing.place_at(db, user, silo_id, db.next_sheet_number(), now),
  }
}

// Returns the new sheet's number.
export mutation hand_in(
  user: User,
  edit db: State,
  edit tx: Tx,
  seen: Seen<LoadsBasis>,
  entry: Entry,
) -> Int {
  claim if succeeds {
    (old db).sheets.row(result) is none
      and db.sheets.row(result) is some(saved)
      and saved.silo_id == seen.value.silo_id
      and are_as_typed(saved.figures, entry, tx.now)
  }

  silo_id = seen.value.silo_id
  silo = access.silo(db, user, silo_id)
  if not silo.is_in_use {
    fail calls.forbidden("{silo.name} is out of use, so it takes no sheets.")
  }

  basis.check_loads(db, user, seen)
  measured_at = past.meant(db, user, silo_id, entry.measured_at, tx.now).checked("measured_at")
  figures = checked_figures(entry, silo, measured_at)
  number = db.next_sheet_number()
  if db.sheets.has(number) { panic("sheets are numbered from 1, and never deleted") }
  sheet = Sheet { silo_id, author_id: tx.user_id, figures, status: :waiting }
  history.save(edit db, tx, number, sheet, :handed_in(figures))
  number
}

// A returned sheet goes back to the head miller, even if the hand stands by its figures.
export mutation correct(
  user: User,
  edit db: State,
  edit tx: Tx,
  number: Int,
  change: Edit<Entry>,
) -> Entry {
  claim if succeeds
      and (old db).sheets.row(number) is some(was)
      and change.over(Entry(was.figures)) returns typed {
    db.sheets.row(number) is some(saved)
      and saved.status is :waiting
      and are_as_typed(saved.figures, typed, tx.now)
  }

  // However old an open sheet is, its author can mend its weights and hand it in again.
  claim if (old db).sheets.row(number) is some(was)
      and was.author_id == tx.user_id
      and was.status.is_open()
      and (old db).silos.row(was.silo_id) is some(its_silo)
      and change.over(Entry(was.figures)) returns typed
      and typed.measured_at == was.figures.measured_at
      and typed.depth <= its_silo.gauge_at(was.figures.measured_at).height {
    succeeds
  }

  sheet = access.sheet_to_change(db, tx, number, :correct)
  silo = access.silo(db, user, sheet.silo_id)
  entry = change.over(Entry(sheet.figures))
  time =
    past.meant(db, user, sheet.silo_id, entry.measured_at, tx.now, saved: sheet.figures.measured_at)
  measured_at = time.checked("measured_at")
  placing.check_passes_no_sheet(db, user, number, sheet, measured_at)
  figures = checked_figures(entry, silo, measured_at)
  corrected = Sheet { ..sheet, figures, status: :waiting }
  if corrected != sheet {
    history.save(edit db, tx, number, corrected, :corrected(figures))
  }

  Entry(figures)
}

export mutation withdraw(edit db: State, edit tx: Tx, seen: Seen<SheetBasis>) {
  sheet = basis.sheet_as_seen(db, tx, seen, :withdraw)
  history.save(edit db, tx, seen.value.number, Sheet { ..sheet, status: :withdrawn }, :withdrawn)
}

spec fn are_as_typed(figures: Figures, entry: Entry, now: Moment) -> Bool {
  figures.depth == entry.depth
    and figures.moved_in == (entry.moved_in else 0)
    and figures.moved_out == (entry.moved_out else 0)
    and past.is_as_typed(figures.measured_at, entry.measured_at, now)
}

fn checked_figures(entry: Entry, silo: Silo, measured_at: Moment) -> Figures {
  height = silo.gauge_at(measured_at).height
  if entry.depth > height {
    fail calls.invalid(
      "That's below the floor. {silo.name} is {in_meters(height)} high.",
      field: "depth",
    )
  }

  Figures {
    measured_at,
    depth: entry.depth,
    moved_in: entry.moved_in else 0,
    moved_out: entry.moved_out else 0,
    note: entry.note,
  }
}
