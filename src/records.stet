// The rows that the server saves.
part of state

// A form shows the message that follows each `where`.
pub type UserName = Text
  where not it.is_blank() and it.char_count() <= 100, "Enter a name of up to 100 characters."

// The wheat that a silo holds, from one emptying to the next. `began` is when the silo was empty,
// which the first fill doesn't have. `corrections` is the sum of the head miller's changes to its
// book figure.
pub data Fill {
  began: Moment?,
  wheat: Wheat,
  gauge: Gauge,
  opening_book: Weight,
  corrections: Tonnes = 0,
}

// `earlier_fills` has the oldest first.
pub data Silo { name: SiloName, fill: Fill, earlier_fills: List<Fill> = [], is_in_use: Bool = true }

// A fill's number is one more than its position in this list.
pub fn Silo.fills(self) -> List<Fill> { @earlier_fills + [@fill] }

pub fn Silo.fill_count(self) -> Int { @earlier_fills.size + 1 }

pub fn Silo.numbered_fill(self, fill_number: Int) -> read Fill {
  require 1 <= fill_number <= @fill_count()

  @earlier_fills.get(fill_number - 1) else @fill
}

// The code and src/meaning.stet both call those two, so only this would notice a mistake in them.
pub proof fn fills_are_numbered_from_the_oldest(silo: Silo) {
  claim silo.fill_count() == silo.earlier_fills.size + 1
  claim identical(silo.numbered_fill(silo.fill_count()), silo.fill)
  claim every at, earlier in silo.earlier_fills { identical(silo.numbered_fill(at + 1), earlier) }
}

// A fill ended when the next one began, so the present one has no end.
pub fn Silo.end_of_fill(self, fill_number: Int) -> Moment? {
  require 1 <= fill_number <= @fill_count()

  if fill_number < @fill_count() { @numbered_fill(fill_number + 1).began } else { none }
}

// Every fill but the first began with an emptying, which was later than the one before.
pub fn Silo.has_fills_in_order(self) -> Bool {
  @numbered_fill(1).began is none and every number in 1..@fill_count() {
    @numbered_fill(number + 1).began is some(ended) and @numbered_fill(number).began_before(ended)
  }
}

pub fn Fill.began_before(self, moment: Moment) -> Bool {
  not (@began is some(began) and moment <= began)
}

// A fill runs from just after one emptying up to and including the next, since a sheet from the
// very moment of an emptying shows the last of the old wheat going out.
pub spec fn Silo.is_during(self, fill_number: Int, moment: Moment) -> Bool {
  if not (1 <= fill_number <= @fill_count()) { return false }
  if @numbered_fill(fill_number).began is some(began) and moment <= began { return false }
  if fill_number == @fill_count() { return true }
  not (@numbered_fill(fill_number + 1).began is some(ended) and ended < moment)
}

// The number of the fill that a sheet belongs to.
pub fn Silo.fill_number_at(self, measured_at: Moment) -> Int {
  claim 1 <= result <= @fill_count()

  // Every moment is in exactly one fill, so no sheet is lost, or counted in two.
  claim if @has_fills_in_order() {
    every number in 1..=@fill_count() { @is_during(number, measured_at) == (number == result) }
  }

  proof later_fills_begin_later(self)
  for number in reverse 2..=@fill_count() {
    if @numbered_fill(number).began_before(measured_at) { return number }
  }

  1
}

proof fn later_fills_begin_later(silo: Silo) {
  claim if silo.has_fills_in_order() {
    every later in 2..=silo.fill_count() {
      every earlier in 1..later {
        silo.numbered_fill(later).began is some(began)
          and silo.numbered_fill(earlier).began_before(began)
      }
    }
  }
}

pub fn Silo.gauge_at(self, measured_at: Moment) -> Gauge {
  claim if @has_fills_in_order() {
    every number in 1..=@fill_count() {
      if @is_during(number, measured_at) { result == @numbered_fill(number).gauge }
    }
  }

  @numbered_fill(@fill_number_at(measured_at)).gauge
}

// `revision` counts the lines of its history.
pub data Sheet {
  silo_id: Text,
  author_id: Text,
  figures: Figures,
  status: Status,
  revision: Int = 0,
}

// `measured` has each silo's sheets in the order that they count, and leaves out withdrawn ones.
// `withdrawn` has those, in the same order. `open` has the mill's open sheets, by when they were
// measured.
pub data SheetIndexes {
  measured: store.Index<(Text, Moment)>,
  withdrawn: store.Index<(Text, Moment)>,
  open: store.Index<Moment>,
}

pub SheetIndexes is store.Indexes<Int, Sheet> {
  fn add_keys(edit self, _number: Int, sheet: Sheet) {
    place = (sheet.silo_id, sheet.figures.measured_at)
    if sheet.status is :withdrawn { @withdrawn.add(place) } else { @measured.add(place) }
    if sheet.status.is_open() { @open.add(sheet.figures.measured_at) }
  }
}

pub type Step =
  | handed_in(Figures)
  | corrected(Figures)
  | withdrawn
  | accepted
  | returned(Reason)
  | set_aside(Reason)
  | counted_again

// A line of a sheet's history.
pub data Event { at: Moment, by_id: Text, step: Step }

// Which wheat the changes were for, if a fill's settings or book were changed after the time that
// it's declared empty.
pub type WhichWheat = old_wheat | new_wheat

// What a silo's logbook records.
pub type Decision =
  | set_up(Gauge)
  | changed_gauge(Gauge)
  | put_in_use(Bool)
  | set_aside(sheet: Int, reason: Reason)
  | counted_again(sheet: Int)
  | declared_empty(Moment)
  | took_back_emptying(Moment)
  | corrected_book(was: Tonnes, now: Tonnes, reason: Reason)
  | emptied_with_changes(at: Moment, changes_for: WhichWheat)

pub data LogEntry { at: Moment, by_id: Text, decision: Decision }
