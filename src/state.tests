// These tests break each rule in `State.rules` on purpose. The mutations never do, so nothing else
// would notice if a rule were weakened or removed.
import ./mill { usual_gauge }

const north = Silo {
  name: "North",
  fill: Fill { began: none, wheat: "", gauge: usual_gauge, opening_book: 0 },
}

const written = Figures {
  measured_at: Moment.epoch(),
  depth: 10,
  moved_in: 0,
  moved_out: 0,
  note: "",
}

fn anns_sheet(status: Status) -> Sheet {
  Sheet { silo_id: "north", author_id: "ann", figures: written, status }
}

const event = Private("ann", Event { at: Moment.epoch(), by_id: "ann", step: :withdrawn })

const log_entry = LogEntry { at: Moment.epoch(), by_id: "marta", decision: :counted_again(1) }

fn emptied(silo: Silo, at: Moment) -> Silo {
  next = Fill { ..silo.fill, began: at, opening_book: 0, corrections: 0 }
  Silo { ..silo, fill: next, earlier_fills: silo.fills() }
}

const now = Moment.epoch()

// This is in its third fill.
const east = emptied(emptied(north, now - 4h), now - 2h)

// Returns the first rule that `user_id` would break by this edit, or "" if there's none. Marta is
// the head miller, and sheet 1 is Ann's, with the given status.
fn broken_rule(user_id: Str, status: Status = :waiting, make_edit: fn(edit State)) -> Text {
  var before = State {}
  before.silos.insert("north", north)
  before.silos.insert("east", east)
  before.logbook.insert(("north", "1"), log_entry)
  save(edit before, 1, anns_sheet(status))
  role: Role = if user_id == "marta" { :head_miller } else { :hand }
  var after = copy before, tx = saved_state.fake_tx(user_id, now, role.rank())
  make_edit(edit after)
  saved_state.run_rules(before, after, edit tx)
  if tx.broken_rule is some(broken) { "{broken.text()}" } else { "" }
}

fn is_allowed(user_id: Str, status: Status = :waiting, make_edit: fn(edit State)) -> Bool {
  broken_rule(user_id, status, make_edit) == ""
}

// Saves a sheet with a new line of history, so that only the rule that's being tested can object.
fn save(edit current: State, number: Int, sheet: Sheet) {
  revision = current.history.size() + 1
  current.sheets.put(number, Sheet { ..sheet, revision })
  current.history.put((number, revision), event)
}

test "only the head miller sets someone else's name" {
  expect is_allowed(each("ann", "marta"), current => current.names.put("ann", "Ann"))
  expect not is_allowed("bo", current => current.names.put("ann", "Ann"))
}

test "only the head miller changes a silo, and nobody deletes one" {
  (id, renamed) = (each("north", "new"), Silo { ..north, name: "South" })
  expect is_allowed("marta", current => current.silos.put(id, renamed))
  expect not is_allowed("ann", current => current.silos.put(id, renamed))
  expect not is_allowed("marta", current => current.silos.remove("north"))
}

test "only its author writes a sheet's figures, and nobody deletes or moves a sheet" {
  (number, sheet) = (each(1, 2), anns_sheet(:waiting))
  deeper = Sheet { ..sheet, figures: Figures { ..written, depth: 11 } }
  expect is_allowed("ann", current => save(edit current, number, deeper))
  expect not is_allowed(each("bo", "marta"), current => save(edit current, number, deeper))

  expect not is_allowed("bo", current => save(edit current, 1, Sheet { ..sheet, author_id: "bo" }))
  expect not is_allowed("ann", current => save(edit current, 1, Sheet { ..sheet, silo_id: "east" }))
  expect not is_allowed(each("ann", "marta"), current => current.sheets.remove(1))
}

test "nothing is measured in the future" {
  early = Figures { ..written, measured_at: Moment.epoch() + 1ms }
  sheet = Sheet { ..anns_sheet(:waiting), figures: early }
  expect not is_allowed("ann", current => save(edit current, each(1, 2), sheet))
}

test "only the head miller accepts or returns a sheet, or sets a reading aside" {
  decided = anns_sheet(each(:accepted, :returned, :set_aside))
  was: Status = if decided.status is :set_aside { :accepted } else { :waiting }
  expect is_allowed("marta", was, current => save(edit current, 1, decided))
  expect not is_allowed(each("ann", "bo"), was, current => save(edit current, 1, decided))
  expect not is_allowed(each("ann", "bo"), current => save(edit current, 1, decided))

  withdrawn = anns_sheet(:withdrawn)
  expect is_allowed("ann", current => save(edit current, 1, withdrawn))
  expect not is_allowed("bo", current => save(edit current, 1, withdrawn))
  expect not is_allowed("ann", :accepted, current => save(edit current, 1, withdrawn))
}

test "new figures wait for the head miller, and accepted ones don't change" {
  own = Sheet { ..anns_sheet(:waiting), author_id: "marta" }
  expect is_allowed("marta", current => save(edit current, 2, own))
  expect not is_allowed("marta", current => save(edit current, 2, Sheet {
    ..own,
    status: :accepted,
  }))

  // Only this rule stops the head miller from changing a sheet of their own.
  deeper = Sheet { ..own, figures: Figures { ..written, depth: 11 } }
  expect new_figures_wait(Sheet { ..own, status: :returned }, deeper)
  expect not new_figures_wait(Sheet { ..own, status: each(:accepted, :set_aside) }, deeper)
  expect not new_figures_wait(own, Sheet { ..deeper, status: :accepted })
}

test "every change to a sheet is in its history, which never changes" {
  unrecorded = Sheet { ..anns_sheet(:accepted), revision: each(1, 2) }
  expect not is_allowed("marta", current => current.sheets.put(1, unrecorded))
  expect not is_allowed("marta", current => current.history.remove((1, 1)))
}

test "only the head miller writes in a logbook, and nobody changes what's there" {
  expect is_allowed("marta", current => current.logbook.put(("north", "2"), log_entry))
  expect not is_allowed("ann", current => current.logbook.put(("north", "2"), log_entry))
  expect not is_allowed("marta", current => current.logbook.remove(("north", "1")))
}

test "no silo is emptied in the future, or before it was last empty" {
  expect is_allowed("marta", current => current.silos.put("north", emptied(north, now)))
  expect not is_allowed("ann", current => current.silos.put("north", emptied(north, now)))
  expect not is_allowed("marta", current => current.silos.put("north", emptied(north, now + 1ms)))

  once = emptied(north, now - 1h)
  expect not empties_in_order(once, emptied(once, now - each(1h, 2h)), now)
}

test "a silo's emptyings are in order" {
  twice = emptied(emptied(north, now - 2h), now - 1h)
  expect north.has_fills_in_order() and twice.has_fills_in_order()
  expect not emptied(twice, now - each(1h, 2h)).has_fills_in_order()
  expect not Silo { ..twice, fill: north.fill }.has_fills_in_order()
  expect not Silo { ..twice, earlier_fills: twice.earlier_fills[1..] }.has_fills_in_order()
}

test "an earlier fill never changes, and nor does how a fill began" {
  corrected = Silo { ..east, fill: Fill { ..east.fill, wheat: "Durum" } }
  taken_back = emptied(north, now - 4h)
  expect is_allowed("marta", current => current.silos.put("east", each(corrected, taken_back)))

  var regauged = copy east, recorrected = copy east
  regauged.earlier_fills[0].gauge.weight_per_meter = 41
  recorrected.earlier_fills[1].corrections = 5
  next = emptied(east, now)
  rewritten = each(
    Silo { ..east, fill: Fill { ..east.fill, began: now + 1h } },
    Silo { ..east, fill: Fill { ..east.fill, began: now - 1h } },
    Silo { ..east, fill: Fill { ..east.fill, opening_book: 5 } },
    regauged,
    recorrected,
    emptied(regauged, now),
    emptied(emptied(east, now - 1h), now),
    Silo { ..next, fill: Fill { ..next.fill, opening_book: 5 } },
    Silo { ..next, fill: Fill { ..next.fill, corrections: 5 } },
    Silo { ..taken_back, fill: Fill { ..taken_back.fill, corrections: 5 } },
    north,
  )

  expect broken_rule("marta", current => current.silos.put("east", rewritten))
    .contains("earlier fill")
}

test "a new silo has no past" {
  with_a_past = each(
    east,
    Silo { ..north, fill: Fill { ..north.fill, began: now + 1h } },
    Silo { ..north, fill: Fill { ..north.fill, corrections: 5 } },
  )

  expect broken_rule("marta", current => current.silos.put("new", with_a_past))
    .contains("earlier fill")
}

// What Ann or the head miller may make of Ann's sheet.
table next_statuses(user_id: Str, status: Status) -> List<Status> {
  "ann"   | :waiting   => [:withdrawn]
  "ann"   | :returned  => [:waiting, :withdrawn]
  "marta" | :waiting   => [:returned, :accepted]
  "marta" | :returned  => [:withdrawn]
  "marta" | :accepted  => [:returned, :set_aside]
  "marta" | :set_aside => [:returned, :accepted]
  _       | _          => []
}

test "a sheet's status moves one step at a time" {
  for user_id in ["ann", "bo", "marta"] {
    for was in Status.all {
      allowed = Status.all.filter(next => {
        next != was and is_allowed(user_id, was, current => save(edit current, 1, anns_sheet(next)))
      })

      expect allowed == next_statuses(user_id, was)
    }
  }
}
