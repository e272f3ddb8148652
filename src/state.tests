// These tests break each rule in `State.rules` on purpose. The mutations never do, so nothing else
// would notice if a rule were weakened or removed.
import ./account
import ./mill { usual_gauge }

const north = Silo {
  name: "North",
  fill: Fill { began: none, wheat: "", gauge: usual_gauge, opening_book: 0 },
}

const written = Figures {
  measured_at: Moment.epoch(),
  depth: 10,
  moved_in: 0,
  moved_out: 0,
  note: "",
}

fn anns_sheet(status: Status) -> Sheet {
  Sheet { silo_id: "north", author_id: "ann", figures: written, status }
}

const log_entry = LogEntry { at: Moment.epoch(), by_id: "marta", decision: :counted_again(1) }

fn emptied(silo: Silo, at: Moment) -> Silo {
  next = Fill { ..silo.fill, began: at, opening_book: 0, corrections: 0 }
  Silo { ..silo, fill: next, earlier_fills: silo.fills() }
}

const now = Moment.epoch()

// This is in its third fill.
const east = emptied(emptied(north, now - 4h), now - 2h)

// Returns the first rule that `user_id` would break by this edit, or "" if there's none. Marta is
// the head miller, and sheet 1 is Ann's, with the given status.
fn broken_rule(user_id: Str, status: Status = :waiting, make_edit: fn(edit State)) -> Text {
  var before = State {}
  before.silos.insert("north", north)
  before.silos.insert("east", east)
  before.silos.insert("unused", Silo { ..north, is_in_use: false })
  before.logbook.insert(("north", "1"), log_entry)
  save(edit before, 1, anns_sheet(status))
  role: Role = if user_id == "marta" { :head_miller } else { :hand }
  var after = copy before, tx = saved_state.fake_tx(user_id, now, role.rank())
  make_edit(edit after)
  saved_state.run_rules(before, after, edit tx)
  if tx.broken_rule is some(broken) { "{broken.text()}" } else { "" }
}

fn is_allowed(user_id: Str, status: Status = :waiting, make_edit: fn(edit State)) -> Bool {
  broken_rule(user_id, status, make_edit) == ""
}

// `words` are from the rule's name, so that another rule can't hide that this one let a change by.
fn breaks(words: Str, user_id: Str, status: Status = :waiting, make_edit: fn(edit State)) -> Bool {
  broken_rule(user_id, status, make_edit).contains(words)
}

// Saves a sheet as its author, with a line of history that has its figures.
fn save(edit current: State, number: Int, sheet: Sheet) {
  is_new = not current.sheets.has(number)
  step: Step = if is_new { :handed_in(sheet.figures) } else { :corrected(sheet.figures) }
  save_with(edit current, number, sheet, Event { at: now, by_id: sheet.author_id, step })
}

fn save_with(edit current: State, number: Int, sheet: Sheet, event: Event) {
  revision = (current.sheets.get(number)?.revision else 0) + 1
  current.sheets.put(number, Sheet { ..sheet, revision })
  current.history.put((number, revision), Private(sheet.author_id, event))
}

fn log(edit current: State, silo_id: Str, decision: Decision) {
  current.logbook.put((silo_id, "new"), LogEntry { ..log_entry, decision })
}

// Saves a silo with a new line in its logbook.
fn save_silo(edit current: State, id: Str, silo: Silo, decision: Decision) {
  current.silos.put(id, silo)
  log(edit current, id, decision)
}

// Gives Ann's sheet a status, with a true line in its history.
fn mark_unlogged(edit current: State, by_id: Str, status: Status) {
  step: Step = match status {
    :waiting => :corrected(written)
    :returned => :returned("Why not")
    :withdrawn => :withdrawn
    :accepted if current.sheets.get(1)?.status == :set_aside => :counted_again
    :accepted => :accepted
    :set_aside => :set_aside("Why not")
  }

  save_with(edit current, 1, anns_sheet(status), Event { at: now, by_id, step })
}

// The same, with any line that the logbook needs.
fn mark(edit current: State, by_id: Str, status: Status) {
  was = current.sheets.get(1)?.status
  mark_unlogged(edit current, by_id, status)
  if status is :set_aside { log(edit current, "north", :set_aside(1, "Why not")) }
  if was == :set_aside and status is :accepted { log(edit current, "north", :counted_again(1)) }
}

test "only the head miller sets someone else's name" {
  expect is_allowed(each("ann", "marta"), current => current.names.put("ann", "Ann"))
  expect breaks("else's name", "bo", current => current.names.put("ann", "Ann"))
}

test "nobody takes a name that looks like someone else's" {
  expect breaks("nobody takes a name", "marta", current => {
    current.names.put("ann", "Ann")
    current.names.put("bo", "ann ")
  })
}

test "no new name is unseen, or changes the direction of writing" {
  (rule, name) = ("direction of writing", each("\u{2800}", "Ann\u{202e}"))
  expect breaks(rule, "ann", current => current.names.put("ann", name))
  expect breaks(rule, "marta", current => current.silos.put("north", Silo { ..north, name }))
}

test "a name that was saved before it would have been refused still works" {
  name = each("North\u{2800}", "\u{202e}htroN\u{202c}", "\u{ad}")
  var before = State {}, tx = saved_state.fake_tx("marta", now, Role.head_miller.rank())
  before.names.insert("marta", "North")
  before.names.insert("ann", name)
  before.silos.insert("north", north)
  before.silos.insert("other", Silo { ..north, name })

  var after = copy before
  account.set_name(edit after, "ann", name)
  save_silo(edit after, "other", emptied(Silo { ..north, name }, now), :declared_empty(now))
  saved_state.run_rules(before, after, edit tx)
  expect tx.broken_rule is none
}

// ## Sheets

test "only its author writes a sheet's figures, and nobody deletes or moves a sheet" {
  (rule, number, sheet) = ("only its author", each(1, 2), anns_sheet(:waiting))
  deeper = Sheet { ..sheet, figures: Figures { ..written, depth: 11 } }
  expect is_allowed("ann", current => save(edit current, number, deeper))
  expect breaks(rule, each("bo", "marta"), current => save(edit current, number, deeper))

  expect breaks(rule, "bo", current => save(edit current, 1, Sheet { ..sheet, author_id: "bo" }))
  expect breaks(rule, "ann", current => save(edit current, 1, Sheet { ..sheet, silo_id: "east" }))
  expect breaks(rule, each("ann", "marta"), current => current.sheets.remove(1))
}

test "nothing is measured in the future" {
  early = Sheet { ..anns_sheet(:waiting), figures: Figures { ..written, measured_at: now + 1ms } }
  expect breaks("in the future", "ann", current => save(edit current, each(1, 2), early))
}

fn measured(sheet: Sheet, ago: Duration) -> Sheet {
  Sheet { ..sheet, figures: Figures { ..written, measured_at: now - ago } }
}

// Whether Ann may move her sheet 2 from three hours ago to `ago`, with this other one saved.
fn may_move_to(ago: Duration, other_number: Int, other: Sheet) -> Bool {
  var before = State {}, tx = saved_state.fake_tx("ann", now, Role.hand.rank())
  before.silos.insert("north", north)
  save(edit before, 2, measured(anns_sheet(:returned), 3h))
  save(edit before, other_number, other)
  var after = copy before
  save(edit after, 2, measured(anns_sheet(:waiting), ago))
  saved_state.run_rules(before, after, edit tx)
  broken = tx.broken_rule else return true
  expect "{broken.text()}".contains("past another")
  false
}

test "no sheet is moved later past another of its silo's" {
  other = measured(anns_sheet(each(:waiting, :returned, :accepted, :set_aside)), 2h)
  expect not may_move_to(1h, each(1, 3), other)
  expect may_move_to(150m, 1, other) and may_move_to(5h, 1, measured(other, 4h))
  expect may_move_to(1h, 1, Sheet { ..other, status: :withdrawn })
  expect may_move_to(1h, 1, Sheet { ..other, silo_id: "east" })

  // Two from the same moment count in the order of their numbers.
  expect may_move_to(2h, 3, other) and not may_move_to(2h, 1, other)
  expect may_move_to(1h, 1, measured(other, 3h)) and not may_move_to(1h, 3, measured(other, 3h))
}

test "a new sheet is for a silo that's in use" {
  sheet = Sheet { ..anns_sheet(:waiting), silo_id: each("unused", "nowhere") }
  expect breaks("in use", "ann", current => save(edit current, 2, sheet))
}

test "no depth is put below a silo's floor" {
  (rule, number) = ("floor", each(1, 2))
  at_the_floor = Sheet { ..anns_sheet(:waiting), figures: Figures { ..written, depth: 20 } }
  below = Sheet { ..at_the_floor, figures: Figures { ..written, depth: 20.01 } }
  expect is_allowed("ann", current => save(edit current, number, at_the_floor))
  expect breaks(rule, "ann", current => save(edit current, number, below))

  // Ann's sheet has a depth of 10 m.
  fitting = with_fill(north, fill => { fill.gauge.height = 10 })
  too_low = with_fill(north, fill => { fill.gauge.height = 9.99 })
  expect is_allowed(
    "marta",
    current => save_silo(edit current, "north", fitting, :changed_gauge(fitting.fill.gauge)),
  )
  expect breaks(rule, "marta", current => current.silos.put("north", too_low))
}

test "only the head miller accepts or returns a sheet, or sets a reading aside" {
  (rule, decided) = ("only the head miller accepts", each(Status.accepted, :returned, :set_aside))
  was: Status = if decided is :set_aside { :accepted } else { :waiting }
  expect is_allowed("marta", was, current => mark(edit current, "marta", decided))
  expect breaks(
    rule,
    each("ann", "bo"),
    each(was, :waiting),
    current => save(edit current, 1, anns_sheet(decided)),
  )

  expect is_allowed("ann", current => mark(edit current, "ann", :withdrawn))
  expect breaks(rule, "bo", current => mark(edit current, "bo", :withdrawn))
  expect breaks(rule, "ann", :accepted, current => mark(edit current, "ann", :withdrawn))
}

// What Ann or the head miller may make of Ann's sheet.
table next_statuses(user_id: Str, status: Status) -> List<Status> {
  "ann"   | :waiting   => [:withdrawn]
  "ann"   | :returned  => [:waiting, :withdrawn]
  "marta" | :waiting   => [:returned, :accepted]
  "marta" | :returned  => [:withdrawn]
  "marta" | :accepted  => [:returned, :set_aside]
  "marta" | :set_aside => [:returned, :accepted]
  _       | _          => []
}

test "a sheet's status moves one step at a time" {
  (user_id, was, next) = (each("ann", "bo", "marta"), each(Status.all), each(Status.all))
  if next == was { return }
  broken = broken_rule(user_id, was, current => mark(edit current, user_id, next))
  expect (broken == "") == next_statuses(user_id, was).has(next)
  expect broken == "" or user_id != "marta" or broken.contains("one step at a time")
}

test "new figures wait for the head miller, and accepted ones don't change" {
  own = Sheet { ..anns_sheet(:waiting), author_id: "marta" }
  expect is_allowed("marta", current => save(edit current, 2, own))
  accepted = Sheet { ..own, status: :accepted }
  expect breaks("new figures wait", "marta", current => save(edit current, 2, accepted))

  // Only this rule stops the head miller from changing a sheet of their own.
  deeper = Sheet { ..own, figures: Figures { ..written, depth: 11 } }
  expect new_figures_wait(Sheet { ..own, status: :returned }, deeper)
  expect not new_figures_wait(Sheet { ..own, status: each(:accepted, :set_aside) }, deeper)
  expect not new_figures_wait(own, Sheet { ..deeper, status: :accepted })
}

test "every change to a sheet is in its history, which never changes" {
  unrecorded = Sheet { ..anns_sheet(:accepted), revision: each(1, 2) }
  expect breaks("in its history", "marta", current => current.sheets.put(1, unrecorded))
  expect breaks("in its history", "marta", current => current.history.remove((1, 1)))
}

test "a history's line says what was done, by whom and when" {
  (rule, accepted) = ("what was done", anns_sheet(:accepted))
  true_line = Event { at: now, by_id: "marta", step: :accepted }
  expect is_allowed("marta", current => save_with(edit current, 1, accepted, true_line))
  false_line = each(
    Event { ..true_line, by_id: "ann" },
    Event { ..true_line, at: now - 1h },
    Event {
      ..true_line,
      step: each(:withdrawn, :counted_again, :returned("No"), :set_aside("No")),
    },
    Event { ..true_line, step: each(:handed_in(written), :corrected(written)) },
  )

  expect breaks(rule, "marta", current => save_with(edit current, 1, accepted, false_line))
}

test "a history has the figures that were saved, and a line for each revision and no more" {
  rule = "what was done"
  other = Figures { ..written, depth: 11 }
  (number, step): (Int, Step) = each((1, :corrected(other)), (2, :handed_in(other)))
  line = Event { at: now, by_id: "ann", step }
  expect breaks(rule, "ann", current => save_with(edit current, number, anns_sheet(:waiting), line))

  withdrawal = Private("ann", Event { ..line, step: :withdrawn })
  expect breaks(rule, "ann", current => current.history.put((1, 2), withdrawal))
  expect breaks(rule, "ann", current => {
    current.sheets.put(1, Sheet { ..anns_sheet(:withdrawn), revision: 3 })
    current.history.put((1, 3), withdrawal)
  })
}

test "a sheet's history belongs to its author" {
  line = Event { at: now, by_id: "marta", step: :returned("Why not") }
  expect breaks("belongs to its author", "marta", current => {
    current.sheets.put(1, Sheet { ..anns_sheet(:returned), revision: 2 })
    current.history.put((1, 2), Private("bo", line))
  })
}

// ## Silos

test "only the head miller changes a silo, and nobody deletes one" {
  (id, renamed) = (each("north", "new"), Silo { ..north, name: "South" })
  expect is_allowed("marta", current => save_silo(edit current, id, renamed, :set_up(usual_gauge)))
  expect breaks("changes a silo", "ann", current => current.silos.put(id, renamed))
  expect breaks("changes a silo", "marta", current => current.silos.remove("north"))
}

test "no silo is emptied in the future, or before it was last empty" {
  (rule, at) = ("last empty", each(now + 1ms, now - 2h, now - 3h))
  expect breaks(rule, "marta", current => current.silos.put("east", emptied(east, at)))
  expect breaks(rule, "marta", current => current.silos.put("north", emptied(north, now + 1ms)))
  expect breaks("changes a silo", "ann", current => current.silos.put("north", emptied(north, now)))
  expect is_allowed(
    "marta",
    current => save_silo(edit current, "north", emptied(north, now), :declared_empty(now)),
  )
}

test "a silo's emptyings are in order" {
  expect north.has_fills_in_order() and east.has_fills_in_order()
  expect not emptied(east, now - each(2h, 3h)).has_fills_in_order()
  expect not Silo { ..east, fill: north.fill }.has_fills_in_order()
  expect not Silo { ..east, earlier_fills: east.earlier_fills[1..] }.has_fills_in_order()
}

fn with_fill(silo: Silo, change: fn(edit Fill)) -> Silo {
  var changed = copy silo
  change(edit changed.fill)
  changed
}

test "an earlier fill never changes, and nor does how a fill began" {
  var regauged = copy east, recorrected = copy east
  regauged.earlier_fills[0].gauge.weight_per_meter = 41
  recorrected.earlier_fills[1].corrections = 5
  rewritten = each(
    with_fill(east, fill => { fill.began = now + 1h }),
    with_fill(east, fill => { fill.began = now - 1h }),
    with_fill(east, fill => { fill.opening_book = 5 }),
    regauged,
    recorrected,
    emptied(regauged, now),
    emptied(emptied(east, now - 1h), now),
    with_fill(emptied(east, now), fill => { fill.opening_book = 5 }),
    with_fill(emptied(east, now), fill => { fill.corrections = 5 }),
    with_fill(emptied(north, now - 4h), fill => { fill.corrections = 5 }),
    north,
  )

  expect breaks("earlier fill", "marta", current => current.silos.put("east", rewritten))
  expect is_allowed("marta", current => current.silos.put("east", with_fill(east, fill => {
    fill.wheat = "Durum"
  })))
}

// The silo emptied just now, with a change to the fill that ends.
fn emptied_with(silo: Silo, change: fn(edit Fill)) -> Silo {
  Silo { ..emptied(silo, now), earlier_fills: with_fill(silo, change).fills() }
}

const for_the_new_wheat: Decision = :emptied_with_changes(now, :new_wheat)

test "an emptying only moves a change if it says so, and never loses or doubles a correction" {
  written_off = emptied_with(east, fill => { fill.corrections = -5 })
  moved = each(
    with_fill(written_off, fill => { fill.corrections = 5 }),
    emptied_with(east, fill => { fill.gauge = looser }),
  )

  expect is_allowed("marta", current => save_silo(edit current, "east", moved, for_the_new_wheat))
  untrue: Decision = each(
    :declared_empty(now),
    :emptied_with_changes(now, :old_wheat),
    :emptied_with_changes(now - 1h, :new_wheat),
  )
  expect breaks(
    "decision on a silo",
    "marta",
    current => save_silo(edit current, "east", moved, untrue),
  )

  spoiled = each(written_off, emptied_with(east, fill => { fill.opening_book = 5 }))
  expect breaks(
    "earlier fill",
    "marta",
    current => save_silo(edit current, "east", spoiled, for_the_new_wheat),
  )
}

test "an emptying puts no depth below the floor of the fill that ends" {
  // Ann's sheet has a depth of 10 m.
  fitting = emptied_with(north, fill => { fill.gauge.height = 10 })
  too_low = emptied_with(north, fill => { fill.gauge.height = 9.99 })
  expect is_allowed(
    "marta",
    current => save_silo(edit current, "north", fitting, for_the_new_wheat),
  )
  expect breaks(
    "floor",
    "marta",
    current => save_silo(edit current, "north", too_low, for_the_new_wheat),
  )
}

test "no silo takes a name that looks like another's" {
  (id, renamed) = (each("north", "new"), Silo { ..north, name: "NORTH" })
  expect breaks("no silo takes a name", "marta", current => current.silos.put(id, renamed))
}

test "a new silo has no past" {
  with_a_past = each(
    east,
    with_fill(north, fill => { fill.began = now + 1h }),
    with_fill(north, fill => { fill.corrections = 5 }),
  )

  expect breaks("earlier fill", "marta", current => current.silos.put("new", Silo {
    ..with_a_past,
    name: "South",
  }))
}

// ## The logbook

test "only the head miller writes in a logbook, and nobody changes what's there" {
  rule = "writes in a logbook"
  expect is_allowed("marta", current => current.logbook.put(("north", "2"), log_entry))
  expect breaks(rule, "ann", current => current.logbook.put(("north", "2"), log_entry))
  expect breaks(rule, "marta", current => current.logbook.remove(("north", "1")))
}

test "a logbook's line says who wrote it, and when" {
  forged = each(LogEntry { ..log_entry, by_id: "ann" }, LogEntry { ..log_entry, at: now - 1h })
  expect breaks("who wrote it", "marta", current => current.logbook.put(("north", "2"), forged))
}

const looser = Gauge { ..usual_gauge, measuring_error: 1 }

// A silo's id, what's made of it, the line that says so, and one that's nearly right.
const decisions: List<(Text, Silo, Decision, Decision)> = [
  ("new", Silo { ..north, name: "South" }, :set_up(usual_gauge), :set_up(looser)),
  ("east", Silo { ..east, is_in_use: false }, :put_in_use(false), :put_in_use(true)),
  ("east", emptied(east, now), :declared_empty(now), :declared_empty(now - 1h)),
  ("east", emptied(north, now - 4h), :took_back_emptying(now - 2h), :took_back_emptying(now - 4h)),
  (
    "east",
    with_fill(east, fill => { fill.gauge = looser }),
    :changed_gauge(looser),
    :changed_gauge(usual_gauge),
  ),
  (
    "east",
    with_fill(east, fill => { fill.corrections = 5 }),
    :corrected_book(0, 5, "Why not"),
    :corrected_book(5, 0, "Why not"),
  ),
]

test "each decision on a silo is in its logbook" {
  (rule, (id, silo, line, wrong_line)) = ("decision on a silo", each(decisions))
  expect is_allowed("marta", current => save_silo(edit current, id, silo, line))
  expect breaks(rule, "marta", current => current.silos.put(id, silo))
  expect breaks(rule, "marta", current => save_silo(edit current, id, silo, wrong_line))
  expect breaks(rule, "marta", current => {
    current.silos.put(id, silo)
    log(edit current, "north", line)
  })
}

test "a reading that's set aside or counted again is in its silo's logbook" {
  (was, next) = each((Status.accepted, Status.set_aside), (Status.set_aside, Status.accepted))
  expect breaks(
    "counted again",
    "marta",
    was,
    current => mark_unlogged(edit current, "marta", next),
  )

  (silo_id, number) = each(("east", 1), ("north", 2))
  expect breaks("counted again", "marta", was, current => {
    mark_unlogged(edit current, "marta", next)
    log(
      edit current,
      silo_id,
      if next is :set_aside { :set_aside(number, "Why not") } else { :counted_again(number) },
    )
  })
}

test "a reading that's counted again after a return is in its silo's logbook too" {
  var before = State {}, tx = saved_state.fake_tx("marta", now, Role.head_miller.rank())
  before.silos.insert("north", north)
  save(edit before, 1, anns_sheet(:waiting))
  before.logbook.insert(("north", "1"), LogEntry {
    ..log_entry,
    decision: :set_aside(1, "Why not"),
  })

  var after = copy before
  mark_unlogged(edit after, "marta", :accepted)
  is_logged = each(false, true)
  if is_logged { log(edit after, "north", :counted_again(1)) }
  saved_state.run_rules(before, after, edit tx)
  expect (tx.broken_rule is none) == is_logged
}
