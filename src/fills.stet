// The head miller's decisions on a silo's present fill.
import calls { Seen }
import server/backend { Tx, User }
import ../share/standing { Standing }
import ../share/texts { Reason }
import ../share/units { Weight }
import ./access
import ./logbook
import ./meaning { is_standing_of }
import ./past
import ./state { Fill, Silo, State }
import ./stock { Snapshot }

// Ends the present fill and starts the next. With no time, the silo is empty just now.
export mutation declare_empty(
  user: User,
  edit db: State,
  edit tx: Tx,
  seen: Seen<Snapshot>,
  emptied_at: Moment?,
) {
  access.permit(tx.role, :declare_empty)
  var silo = silo_as_seen(db, user, seen)
  moment = past.checked(db, user, seen.value.silo_id, emptied_at, tx.now, field: "emptied_at")
  if silo.fill.began is some(began) and moment <= began {
    fail calls.invalid("That isn't after the last time that it was empty.", field: "emptied_at")
  }

  next = Fill { began: moment, wheat: silo.fill.wheat, gauge: silo.fill.gauge, opening_book: 0 }
  silo.earlier_fills.push(replace(edit silo.fill, next))
  db.silos.put(seen.value.silo_id, silo)
  logbook.write(edit db, edit tx, seen.value.silo_id, :declared_empty(moment))
}

// For a silo that was declared empty by mistake. The sheets since then join the earlier fill.
export mutation take_back_emptying(user: User, edit db: State, edit tx: Tx, seen: Seen<Snapshot>) {
  access.permit(tx.role, :take_back_emptying)
  var silo = silo_as_seen(db, user, seen)
  (some(began), some(earlier)) = (copy silo.fill.began, silo.earlier_fills.pop())
    else fail calls.invalid("This silo has never been declared empty.")

  ledger = access.present_ledger(db, user, seen.value.silo_id)
  if ledger.too_deep_for(earlier.gauge) is some((number, sheet)) {
    fail calls.invalid(
      "Sheet {number} has a depth of {sheet.figures.depth} m, and the earlier fill's height is {earlier.gauge.height} m. Have that sheet corrected or withdrawn first."
    )
  }

  silo.fill = earlier
  db.silos.put(seen.value.silo_id, silo)
  logbook.write(edit db, edit tx, seen.value.silo_id, :took_back_emptying(began))
}

// The difference is what's saved, so sheets that are accepted later still move the book.
export mutation correct_book(
  user: User,
  edit db: State,
  edit tx: Tx,
  seen: Seen<Snapshot>,
  figure: Weight,
  reason: Reason,
) {
  // The book then says what was typed. No range moves, and nor does any other fill's book.
  claim if succeeds {
    every id: Text {
      every fill: Int {
        every was: Standing {
          is_corrected = id == seen.value.silo_id and fill == seen.value.fill
          now = if is_corrected { Standing { ..was, book: figure } } else { was }
          if is_standing_of(was, old db, id, fill) { is_standing_of(now, db, id, fill) }
        }
      }
    }
  }

  access.permit(tx.role, :correct_book)
  var silo = silo_as_seen(db, user, seen)
  book = seen.value.standing.book  // That has just been checked against the ledger.
  if figure == book {
    fail calls.invalid("The book already says that.", field: "figure")
  }

  silo.fill.corrections += figure - book
  db.silos.put(seen.value.silo_id, silo)
  logbook.write(edit db, edit tx, seen.value.silo_id, :corrected_book(book, figure, reason))
}

fn silo_as_seen(db: State, user: User, seen: Seen<Snapshot>) -> Silo {
  claim if succeeds {
    identical(db.silos.row(seen.value.silo_id), some(result))
      and seen.value.fill == result.fill_count()
      and seen.value.standing.book.units == meaning.book(
        result.fill,
        meaning.sheets_of(db, seen.value.silo_id, result, result.fill_count()),
      )
  }

  id = seen.value.silo_id
  seen.check_unchanged(
    stock.snapshot(id, access.present_ledger(db, user, id)),
    message: "This silo's figures have changed since you saw them. Look them over again.",
  )

  access.silo(db, user, id)
}
