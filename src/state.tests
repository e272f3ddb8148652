// These tests break each rule in `State.rules` on purpose. The mutations never do, so nothing else
// would notice if a rule were weakened or removed.
import ./mill { usual_gauge }

const north = Silo { name: "North", fill: Fill { wheat: "", gauge: usual_gauge, opening_book: 0 } }

const written = Figures {
  measured_at: Moment.epoch(),
  depth: 10,
  moved_in: 0,
  moved_out: 0,
  note: "",
}

fn anns_sheet(status: Status) -> Sheet {
  Sheet { silo_id: "north", author_id: "ann", figures: written, status }
}

// Returns whether the rules let `user_id` make this edit. Marta is the head miller, and sheet 1 is
// Ann's, with the given status.
fn is_allowed(user_id: Str, status: Status = :waiting, make_edit: fn(edit State)) -> Bool {
  var before = State {}
  before.silos.insert("north", north)
  before.sheets.insert(1, anns_sheet(status))
  role: Role = if user_id == "marta" { :head_miller } else { :hand }
  var after = copy before, tx = saved_state.fake_tx(user_id, Moment.epoch(), role.rank())
  make_edit(edit after)
  saved_state.run_rules(before, after, edit tx)
  tx.broken_rule is none
}

test "only the head miller sets someone else's name" {
  expect is_allowed(each("ann", "marta"), current => current.names.put("ann", "Ann"))
  expect not is_allowed("bo", current => current.names.put("ann", "Ann"))
}

test "only the head miller changes a silo, and nobody deletes one" {
  (id, renamed) = (each("north", "new"), Silo { ..north, name: "South" })
  expect is_allowed("marta", current => current.silos.put(id, renamed))
  expect not is_allowed("ann", current => current.silos.put(id, renamed))
  expect not is_allowed("marta", current => current.silos.remove("north"))
}

test "only its author writes a sheet's figures, and nobody deletes or moves a sheet" {
  (number, sheet) = (each(1, 2), anns_sheet(:waiting))
  deeper = Sheet { ..sheet, figures: Figures { ..written, depth: 11 } }
  expect is_allowed("ann", current => current.sheets.put(number, deeper))
  expect not is_allowed(each("bo", "marta"), current => current.sheets.put(number, deeper))

  expect not is_allowed("bo", current => current.sheets.put(1, Sheet { ..sheet, author_id: "bo" }))
  expect not is_allowed("ann", current => current.sheets.put(1, Sheet { ..sheet, silo_id: "east" }))
  expect not is_allowed(each("ann", "marta"), current => current.sheets.remove(1))
}

test "nothing is measured in the future" {
  early = Figures { ..written, measured_at: Moment.epoch() + 1ms }
  sheet = Sheet { ..anns_sheet(:waiting), figures: early }
  expect not is_allowed("ann", current => current.sheets.put(each(1, 2), sheet))
}
