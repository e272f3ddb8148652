// Three people make random moves at two silos, some of which they may not. After each move, the
// whole server has to agree with src/plain_mill.tests on whether it was allowed, and on every fill.
import calls { Edit }
import random
import time
import server/scenarios { TestClient, kill, start, wait }
import ../share/figures { Status }
import ../share/gauge { Gauge, Tolerances }
import ../share/units { Meters, Percent, Tonnes }
import ./account { joined, signed_in }
import ./basis { FillBasis }
import ./fills
import ./logbook
import ./main { play }
import ./mill {
  accept_sheet, ago, correct_sheet, count_reading_again, empty_silo, report_of, return_sheet,
  seen_fill, seen_loads, set_book, set_reading_aside, take_back_emptying, withdraw_sheet,
}
import ./placing
import ./plain_mill {
  Move, Person, PlainChoice, PlainFigures, PlainFill, PlainGauge, PlainMill, PlainReading,
  PlainSheet, PlainSilo, PlainView,
}
import ./sheet_details
import ./sheets { Entry }
import ./silos { Settings }
import ./state { WhichWheat }
import ./stock { Report }

// ## Choosing a move

// The depths are near enough to agree often, and the lowest height is among them.
fn any_figures(edit dice: random.Rng) -> PlainFigures {
  PlainFigures {
    hour: dice.below(8),  // few enough for many ties
    depth: 1_000 + dice.below(60),
    moved_in: any_weight(edit dice),
    moved_out: any_weight(edit dice),
  }
}

fn any_weight(edit dice: random.Rng) -> Int {
  if dice.below(3) == 0 { 0 } else { dice.below(700) }
}

fn any_gauge(edit dice: random.Rng) -> PlainGauge {
  PlainGauge {
    height: [1_035, 1_500, 2_000][dice.below(3)],
    per_meter: 3_500 + dice.below(1_000),
    error: 15 + dice.below(20),
    tolerances: (any_tolerance(edit dice), any_tolerance(edit dice), any_tolerance(edit dice)),
  }
}

// Most are 0 or small, so that readings still conflict.
fn any_tolerance(edit dice: random.Rng) -> Int {
  most = [0, 0, 50, 1_000][dice.below(4)]
  dice.below(most + 1)
}

fn any_choice(edit dice: random.Rng) -> PlainChoice {
  [PlainChoice.no_choice, :old_wheat, :old_wheat, :new_wheat, :new_wheat][dice.below(5)]
}

// Returns a sheet's number, and usually that of one with this status.
fn any_sheet(model: PlainMill, likely: Status, edit dice: random.Rng) -> Int {
  fitting = model.sheets.filter(sheet => sheet.status == likely)
  if fitting.is_empty() or dice.below(4) == 0 { return 1 + dice.below(model.sheets.size) }
  fitting[dice.below(fitting.size)].number
}

// A move is usually made by someone who could.
fn any_move(model: PlainMill, edit dice: random.Rng) -> (Person, Move) {
  (silo, anyone) = (dice.below(2), Person.all[dice.below(3)])
  if model.sheets.is_empty() or dice.below(5) == 0 {
    return (anyone, :hand_in(silo, any_figures(edit dice)))
  }

  open = [Status.waiting, :returned][dice.below(2)]
  move: Move = match dice.below(20) {
    0..=1 => :correct(any_sheet(model, open, edit dice), any_figures(edit dice))
    2 => :withdraw(any_sheet(model, open, edit dice))
    3..=8 => :accept(any_sheet(model, :waiting, edit dice))
    9 => :send_back(any_sheet(model, :accepted, edit dice))
    10..=11 => :set_aside(any_sheet(model, :accepted, edit dice))
    12..=13 => :count_again(any_sheet(model, :set_aside, edit dice))
    14..=15 => :change_settings(silo, any_gauge(edit dice), dice.below(5) > 0)
    16 => :correct_book(silo, dice.below(50_000))
    17..=18 => :declare_empty(silo, dice.below(7), any_choice(edit dice))
    else => :take_back_emptying(silo)
  }

  usual = match move {
    :correct(number, _) | :withdraw(number) => model.sheets[number - 1].author
    else => Person.marta
  }

  (if dice.below(6) == 0 { anyone } else { usual }, move)
}

// One of the head miller's moves at the first silo, with a time from the last few hours.
fn any_recent_move(model: PlainMill, edit dice: random.Rng) -> Move {
  hour = max(model.hour - dice.below(8), 0)
  match dice.below(12) {
    0..=1 => :hand_in(0, PlainFigures { ..any_figures(edit dice), hour })
    2 if not model.sheets.is_empty() => :accept(any_sheet(model, :waiting, edit dice))
    2..=4 => :change_settings(0, any_gauge(edit dice), true)
    5..=6 => :correct_book(0, dice.below(50_000))
    7..=9 => :declare_empty(0, hour, any_choice(edit dice))
    else => :take_back_emptying(0)
  }
}

// ## Making it on the server

const silo_names: List<Text> = ["North", "South"]

// `people` are in the order of `Person`, and `midnight` is hour 0.
data RealMill { people: List<TestClient>, silo_ids: List<Text>, midnight: Moment }

fn real_gauge(plain: PlainGauge) -> Gauge {
  Gauge {
    height: Meters.units(plain.height),
    weight_per_meter: Tonnes.units(plain.per_meter),
    measuring_error: Meters.units(plain.error),
    tolerances: Tolerances {
      per_meter: Percent.units(plain.tolerances.0),
      moved_in: Percent.units(plain.tolerances.1),
      moved_out: Percent.units(plain.tolerances.2),
    },
  }
}

table real_choice(plain: PlainChoice) -> WhichWheat? {
  :no_choice => none
  :old_wheat => some(:old_wheat)
  :new_wheat => some(:new_wheat)
}

// Adds a silo to the model too.
fn RealMill.add_silo(edit self, name: Str, edit model: PlainMill, edit dice: random.Rng) {
  first = PlainFill { began: -1, gauge: any_gauge(edit dice), opening: dice.below(50_000) }
  settings = Settings { name, wheat: "", gauge: real_gauge(first.gauge) }
  @silo_ids.push(@people[0].send(Server.silos.add(settings, Tonnes.units(first.opening))))
  model.silos.push(PlainSilo { fills: [first] })
}

fn RealMill.entry(self, plain: PlainFigures) -> Entry {
  Entry {
    depth: Meters.units(plain.depth),
    moved_in: Tonnes.units(plain.moved_in),
    moved_out: Tonnes.units(plain.moved_out),
    measured_at: @midnight + 1h * plain.hour,
  }
}

fn RealMill.make(self, person: Person, move: Move) {
  client = @people[Int(person)]
  match move {
    :hand_in(silo, figures) =>
      _ = client.send(Server.sheets.hand_in(seen_loads(client, @silo_ids[silo]), @entry(figures)))
    :correct(number, figures) => correct_sheet(client, number, _ => @entry(figures))
    :withdraw(number) => withdraw_sheet(client, number)
    :accept(number) => accept_sheet(client, number)
    :send_back(number) => return_sheet(client, number)
    :set_aside(number) => set_reading_aside(client, number)
    :count_again(number) => count_reading_again(client, number)
    :change_settings(silo, gauge, is_in_use) => {
      was = @people[0].send(Server.silos.settings_of(@silo_ids[silo]))
      changed = Settings { ..was, gauge: real_gauge(gauge), is_in_use }
      _ = client.send(Server.silos.change(@silo_ids[silo], Edit.of(was, changed)))
    }
    :correct_book(silo, figure) => set_book(client, @silo_ids[silo], Tonnes.units(figure))
    :declare_empty(silo, hour, choice) =>
      empty_silo(client, @silo_ids[silo], @midnight + 1h * hour, real_choice(choice))
    :take_back_emptying(silo) => take_back_emptying(client, @silo_ids[silo])
  }
}

// A mutation has to refuse with its own reason. One that's only stopped by a saved rule gets 500.
fn RealMill.allows(self, person: Person, move: Move) -> Bool {
  @make(person, move) catch refusal {
    expect refusal.kind is :forbidden | :invalid
    return false
  }

  true
}

// ## Comparing the two

fn ends_of(standing: Standing) -> (Int, Int)? {
  match standing.verdict {
    :unmeasured => none
    :agreed(range) => (range.low.units, range.high.units)
    :conflict(conflict) => (conflict.higher.range.low.units, conflict.lower.range.high.units)
  }
}

fn view_of(report: Report) -> PlainView {
  PlainView {
    ends: ends_of(report.silo.standing),
    capacity: report.silo.standing.capacity.units,
    estimate: report.silo.standing.estimate()?.units,
    book: report.silo.standing.book.units,
    drift: report.drift?.units,
    carried: report.readings.map(it => PlainReading {
      number: it.sheet.number,
      allowance: it.allowance.units,
      low: it.carried.range.low.units,
      high: it.carried.range.high.units,
      is_set_aside: it.carried.is_set_aside,
    }),
    open: report.open.map(sheet => sheet.number),
    withdrawn: report.withdrawn.map(sheet => sheet.number),
  }
}

fn RealMill.expect_silos_like(self, model: PlainMill, viewer: Person) {
  client = @people[Int(viewer)]
  board = client.send(Server.stock.board())
  for silo, id in @silo_ids {
    present = report_of(client, id)
    expect present.silo == board[silo] and present.all_fills.size == model.silos[silo].fills.size
    expect view_of(present) == model.view(silo, model.present(silo))
    for fill in 0..model.present(silo) {
      expect view_of(report_of(client, id, fill + 1)) == model.view(silo, fill)
    }
  }
}

// A sheet's own screen has its fill's settings, and what the fill would be with it accepted. It
// warns of a next sheet that was handed in first.
fn RealMill.expect_sheet_like(self, model: PlainMill, number: Int) {
  (plain, details) =
    (model.sheets[number - 1], @people[0].send(Server.sheet_details.of_sheet(number)))
  fill = model.fill_of(plain)
  expect details.sheet.status == plain.status and details.entry == @entry(plain.figures)
  expect details.gauge == real_gauge(model.silos[plain.silo].fills[fill].gauge)
  expected = model.after(:marta, :accept(number)).map(it => it.view(plain.silo, fill))
  expect details.outlook.map(it => (ends_of(it.then), it.then.book.units))
    == expected.map(it => (it.ends, it.book))

  next = model.later_than(number).first()
  may_repeat = plain.status is :waiting
    and plain.figures.moved_in + plain.figures.moved_out > 0
    and next is some(other)
    and other < number
  expect details.outlook?.may_repeat?.number == if may_repeat { next } else { none }
}

// The logbook never says that a reading which counts is set aside, or the other way round.
fn RealMill.expect_logbooks_like(self, model: PlainMill) {
  for silo, id in @silo_ids {
    var is_set_aside = Map<Int, Bool>()
    for line in @people[0].send(Server.logbook.lines(id)).reversed() {
      if line.decision is :set_aside(number, _) { is_set_aside[number] = true }
      if line.decision is :counted_again(number) {
        expect is_set_aside.get(number) == true
        is_set_aside[number] = false
      }
    }

    for sheet in model.sheets.filter(
      it => it.silo == silo and it.status is :accepted | :set_aside
    ) {
      expect (is_set_aside.get(sheet.number) else false) == (sheet.status is :set_aside)
    }
  }
}

// Before an emptying, the head miller is shown each later change, what would move to the new
// fill's book, and any weight out on what would be the new fill's first sheet.
fn RealMill.expect_preview_like(self, model: PlainMill, silo: Int, hour: Int) {
  emptied = model.after(:marta, :declare_empty(silo, hour, :old_wheat)) else return
  at = @midnight + 1h * hour
  preview = @people[0].send(Server.fills.preview_emptying(@silo_ids[silo], at))
  expect preview.changes.map(
    line => (
      line.at.round_down(1h),
      if line.decision is :corrected_book(was, now, _) { now.units - was.units } else { 0 },
    )
  ) == model.changes_after(silo, hour).map(it => (@midnight + 1h * it.hour, it.correction))

  if model.after(:marta, :declare_empty(silo, hour, :new_wheat)) is some(moved) {
    expect (preview.corrections?.units else 0)
      == moved.silos[silo].fills[moved.present(silo)].corrections
  }

  first =
    emptied.sheets_of(silo, emptied.present(silo)).first_where(it => it.status is not :withdrawn)
  expect preview.spanning?.number
    == if first?.figures.moved_out != 0 { first?.number } else { none }
}

// Before a sheet is handed in or corrected, its form names the one before it in its fill, and the
// one after it in any.
fn RealMill.expect_place_like(self, model: PlainMill, move: Move) {
  var moved = copy model
  (number, place) = match move {
    :hand_in(silo, figures) => {
      moved.sheets.push(PlainSheet { number: model.sheets.size + 1, silo, author: :marta, figures })
      at = @entry(figures).measured_at
      (moved.sheets.size, @people[0].send(Server.placing.of_new_sheet(@silo_ids[silo], at)))
    }
    :correct(which, figures) => {
      moved.sheets[which - 1].figures = figures
      (which, @people[0].send(Server.placing.of_correction(which, @entry(figures).measured_at)))
    }
    else => return
  }

  (sheet, later) = (moved.sheets[number - 1], moved.later_than(number))
  others = moved.sheets_of(sheet.silo, moved.fill_of(sheet))
    .filter(it => it.number != number and it.status is not :withdrawn)
  expect place.previous?.number == others.last_where(it => not later.has(it.number))?.number
  expect place.next?.number == later.first()
}

// An earlier screen's basis passes for the present one only if it showed the same emptying,
// settings and changes. `shown` has each one so far, with the fill that it was of.
fn RealMill.expect_a_telling_basis(
  self,
  model: PlainMill,
  silo: Int,
  edit shown: List<(FillBasis, PlainFill)>,
) {
  basis = seen_fill(@people[0], @silo_ids[silo]).value
  fill = model.silos[silo].fills[model.present(silo)]
  for (earlier, its_fill) in shown {
    if earlier == basis {
      expect (its_fill.began, its_fill.gauge, its_fill.changes)
        == (fill.began, fill.gauge, fill.changes)
    }
  }

  shown.push((basis, fill))
}

test "the server agrees with a plain model after every move of a random day" with scenarios {
  set_time_limit(5m)
  seed = each(0..16)
  play(() => {
    var dice = random.new(u64(seed)), model = PlainMill { hour: 33, silos: [] }
    var real = RealMill {
      people: [signed_in("admin"), joined("ann"), joined("bo")],
      silo_ids: [],
      midnight: time.date(ago(24h)).start_of_day(),
    }

    for name in silo_names { real.add_silo(name, edit model, edit dice) }
    var shown = List<(FillBasis, PlainFill)>()
    for step in 1..=150 {
      (person, move) = any_move(model, edit dice)
      if move is :declare_empty(silo, hour, _) { real.expect_preview_like(model, silo, hour) }
      real.expect_place_like(model, move)
      expected = model.after(person, move)
      expect (move, real.allows(person, move)) == (move, expected is not none)
      if expected is some(changed) { model = changed }
      if step == 100 {
        kill()
        start([])
      }

      real.expect_silos_like(model, viewer: person)
      if move is :accept(_) | :set_aside(_) | :count_again(_) { real.expect_logbooks_like(model) }
      if move is :change_settings(silo, _, _)
          | :declare_empty(silo, _, _)
          | :take_back_emptying(silo) {
        real.expect_a_telling_basis(model, silo, edit shown)
      }

      if not model.sheets.is_empty() {
        real.expect_sheet_like(model, 1 + dice.below(model.sheets.size))
      }
    }
  })
}

// In the day above, every change is later than any emptying. Here they fall on both sides, and may
// have been moved, left or dropped by the emptyings before.
test "the server agrees with the model on which fill has each change, as the hours go by"
    with scenarios {
  set_time_limit(5m)
  seed = each(0..12)
  play(() => {
    var dice = random.new(u64(seed)), model = PlainMill { hour: 9, silos: [] }
    var real = RealMill {
      people: [signed_in("admin")],
      silo_ids: [],
      midnight: time.date(Clock.now()).start_of_day(),
    }

    real.add_silo("North", edit model, edit dice)
    wait(30m)
    var shown = List<(FillBasis, PlainFill)>()
    for _ in 0..80 {
      move = any_recent_move(model, edit dice)
      if move is :declare_empty(silo, hour, _) { real.expect_preview_like(model, silo, hour) }
      expected = model.after(:marta, move)
      expect (move, real.allows(:marta, move)) == (move, expected is not none)
      if expected is some(changed) { model = changed }
      real.expect_silos_like(model, viewer: :marta)
      real.expect_a_telling_basis(model, 0, edit shown)
      if dice.below(2) == 0 {
        wait(1h)
        model.hour += 1
      }
    }
  })
}
