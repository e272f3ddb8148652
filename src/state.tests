// These tests break each rule in `State.rules` on purpose. The mutations never do, so nothing else
// would notice if a rule were weakened or removed.
import ./mill { usual_gauge }

const north = Silo { name: "North", fill: Fill { wheat: "", gauge: usual_gauge, opening_book: 0 } }

// Returns whether the rules let `user_id` make this edit. Marta is the head miller.
fn is_allowed(user_id: Str, make_edit: fn(edit State)) -> Bool {
  var before = State {}
  before.silos.insert("north", north)
  role: Role = if user_id == "marta" { :head_miller } else { :hand }
  var after = copy before, tx = saved_state.fake_tx(user_id, Moment.epoch(), role.rank())
  make_edit(edit after)
  saved_state.run_rules(before, after, edit tx)
  tx.broken_rule is none
}

test "only the head miller sets someone else's name" {
  expect is_allowed(each("ann", "marta"), current => current.names.put("ann", "Ann"))
  expect not is_allowed("bo", current => current.names.put("ann", "Ann"))
}

test "only the head miller changes a silo, and nobody deletes one" {
  (id, renamed) = (each("north", "new"), Silo { ..north, name: "South" })
  expect is_allowed("marta", current => current.silos.put(id, renamed))
  expect not is_allowed("ann", current => current.silos.put(id, renamed))
  expect not is_allowed("marta", current => current.silos.remove("north"))
}
