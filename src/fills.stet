// The head miller's decisions on a silo's present fill.
import calls { Seen }
import server/backend { Now, Tx, User }
import ../share/gauge { Gauge }
import ../share/standing { Standing }
import ../share/texts { Reason }
import ../share/units { Tonnes, Weight }
import ./access
import ./backdating
import ./basis { FillBasis, WarningBasis }
import ./floor
import ./logbook { LogLine }
import ./meaning { is_standing_of }
import ./past
import ./sheet_list { ShownSheet }
import ./state { Decision, Fill, Silo, State, WhichWheat }

// What the head miller has to know before an emptying: the changes to the fill since its time,
// oldest first, and the new fill's first sheet if that has a weight out, which may be old wheat.
// `corrections` is the sum of those among the changes, if there are any.
pub data Preview { changes: List<LogLine>, corrections: Tonnes?, spanning: ShownSheet? }

export query preview_emptying(
  user: User,
  db: State,
  now: Now,
  silo_id: Text,
  emptied_at: Moment?,
) -> Preview {
  access.permit(user.role, :declare_empty)
  ledger = access.present_ledger(db, user, silo_id)

  // Only the present fill can be ended, so only its sheets matter here. `past.meant` would pick
  // that fill too, for any time but one from before it began, which `declare_empty` refuses.
  moment = past.meant_in(ledger, emptied_at else now, now)
  changes = backdating.changes_after(access.logbook(db, user, silo_id), moment)
  first = ledger.sheets.first_where(((_, sheet)) => sheet.figures.measured_at > moment)
  Preview {
    changes: changes.entries.map(entry => logbook.shown(db, entry)),
    corrections: if changes.entries.any(entry => entry.decision is :corrected_book(_, _, _)) {
      changes.corrections()
    } else {
      none
    },
    spanning: if first is some((number, sheet)) and sheet.figures.moved_out > 0 {
      sheet_list.shown(db, user, number, sheet)
    } else {
      none
    },
  }
}

// Ends the present fill and starts the next. With no time, the silo is empty just now.
// `changes_for` is only needed if the fill's settings or book have been changed since that time.
export mutation declare_empty(
  user: User,
  edit db: State,
  edit tx: Tx,
  seen: Seen<FillBasis>,
  emptied_at: Moment?,
  changes_for: WhichWheat?,
) {
  // No load or correction is lost or doubled: the two fills' books add up to the one before.
  claim if succeeds {
    (id, number) = (seen.value.silo_id, seen.value.fill_number)
    db.silos.row(id)?.fill_count() == number + 1
      and meaning.book_of(db, id, number) + meaning.book_of(db, id, number + 1)
        == meaning.book_of(old db, id, number)
  }

  access.permit(tx.role, :declare_empty)
  silo_id = seen.value.silo_id
  silo = basis.silo_as_seen(db, user, seen)
  moment = past.meant(db, user, silo_id, emptied_at, tx.now).checked("emptied_at")
  if silo.fill.began is some(began) and moment <= began {
    fail calls.invalid("That isn't after the last time that it was empty.", field: "emptied_at")
  }

  changes = backdating.changes_after(access.logbook(db, user, silo_id), moment)
  decision: Decision = if changes.entries.is_empty() {
    :declared_empty(moment)
  } else {
    wheat = changes_for
      else fail calls.invalid("Choose which wheat the changes were for.", field: "changes_for")
    :emptied_with_changes(moment, wheat)
  }

  var gauge = silo.fill.gauge, moved: Tonnes = 0
  if decision is :emptied_with_changes(_, :new_wheat) {
    (gauge, moved) = (changes.gauge_before, changes.corrections())
    ledger = access.present_ledger(db, user, silo_id)
    floor.check_depths_fit(ledger, gauge.height, :emptying(moment))
  }

  db.silos.put(silo_id, emptied(silo, moment, gauge, moved))
  logbook.write(edit db, edit tx, silo_id, decision)
}

// The present fill ends with `gauge`, and `moved` goes from its corrections to the next fill's.
fn emptied(silo: Silo, at: Moment, gauge: Gauge, moved: Tonnes) -> Silo {
  claim if silo.has_fills_in_order() and silo.fill.began_before(at) { result.has_fills_in_order() }

  ended = Fill { ..silo.fill, gauge, corrections: silo.fill.corrections - moved }
  next = Fill { ..silo.fill, began: at, opening_book: 0, corrections: moved }
  Silo { ..silo, fill: next, earlier_fills: silo.earlier_fills + [ended] }
}

// For a silo that was declared empty by mistake. The sheets since then join the earlier fill.
// The first of them was counted from the emptying, so the head miller has to be warned of it.
export mutation take_back_emptying(
  user: User,
  edit db: State,
  edit tx: Tx,
  seen: Seen<FillBasis>,
  warning: Seen<WarningBasis>,
) {
  access.permit(tx.role, :take_back_emptying)
  var silo = basis.silo_as_seen(db, user, seen)
  (some(began), some(earlier)) = (copy silo.fill.began, silo.earlier_fills.pop())
    else fail calls.invalid("This silo has never been declared empty.")

  ledger = access.present_ledger(db, user, seen.value.silo_id)
  basis.check_warning(ledger, warning)
  floor.check_depths_fit(ledger, earlier.gauge.height, :take_back)
  silo.fill = earlier
  db.silos.put(seen.value.silo_id, silo)
  logbook.write(edit db, edit tx, seen.value.silo_id, :took_back_emptying(began))
}

// The difference is what's saved, so sheets that are accepted later still move the book.
export mutation correct_book(
  user: User,
  edit db: State,
  edit tx: Tx,
  seen: Seen<FillBasis>,
  figure: Weight,
  reason: Reason,
) {
  // The book then says what was typed. No range moves, and nor does any other fill's book.
  claim if succeeds {
    every id: Text {
      every fill: Int {
        every was: Standing {
          is_corrected = id == seen.value.silo_id and fill == seen.value.fill_number
          now = if is_corrected { Standing { ..was, book: figure } } else { was }
          if is_standing_of(was, old db, id, fill) { is_standing_of(now, db, id, fill) }
        }
      }
    }
  }

  access.permit(tx.role, :correct_book)
  var silo = basis.silo_as_seen(db, user, seen)
  book = seen.value.standing.book  // That has just been checked against the ledger.
  if figure == book {
    fail calls.invalid("The book already says that.", field: "figure")
  }

  silo.fill.corrections += figure - book
  db.silos.put(seen.value.silo_id, silo)
  logbook.write(edit db, edit tx, seen.value.silo_id, :corrected_book(book, figure, reason))
}
