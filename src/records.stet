// The rows that the server saves.
part of state

// A form shows the message that follows each `where`.
pub type UserName = Text
  where not it.is_blank() and it.char_count() <= 100, "Enter a name of up to 100 characters."

// The wheat that a silo holds, from one emptying to the next. `began` is when the silo was empty,
// which the first fill doesn't have. `corrections` is the sum of the head miller's changes to its
// book figure.
pub data Fill {
  began: Moment?,
  wheat: Wheat,
  gauge: Gauge,
  opening_book: Weight,
  corrections: Tonnes = 0,
}

// `earlier_fills` has the oldest first.
pub data Silo { name: SiloName, fill: Fill, earlier_fills: List<Fill> = [], is_in_use: Bool = true }

// A fill's number is one more than its position in this list.
pub fn Silo.fills(self) -> List<Fill> { @earlier_fills + [@fill] }

// The number of the fill that a sheet belongs to. One from the very moment of an emptying shows the
// last of the old wheat going out.
pub fn Silo.fill_number_at(self, measured_at: Moment) -> Int {
  1 + @fills().count(fill => fill.began is some(began) and began < measured_at)
}

pub fn Silo.gauge_at(self, measured_at: Moment) -> Gauge {
  @fills()[@fill_number_at(measured_at) - 1].gauge
}

// `revision` counts the lines of its history.
pub data Sheet {
  silo_id: Text,
  author_id: Text,
  figures: Figures,
  status: Status,
  revision: Int = 0,
}

// `measured` has each silo's sheets in the order that they count, and leaves out withdrawn ones.
// `open` has the mill's open sheets, by when they were measured.
pub data SheetIndexes { measured: store.Index<(Text, Moment, Int)>, open: store.Index<Moment> }

pub SheetIndexes is store.Indexes<Int, Sheet> {
  fn add_keys(edit self, number: Int, sheet: Sheet) {
    if sheet.status is :withdrawn { return }
    @measured.add((sheet.silo_id, sheet.figures.measured_at, number))
    if sheet.status.is_open() { @open.add(sheet.figures.measured_at) }
  }
}

pub type Step =
  | handed_in(Figures)
  | corrected(Figures)
  | withdrawn
  | accepted
  | returned(Reason)
  | set_aside(Reason)
  | counted_again

// A line of a sheet's history.
pub data Event { at: Moment, by_id: Text, step: Step }

// What a silo's logbook records.
pub type Decision =
  | set_up(Gauge)
  | changed_gauge(Gauge)
  | put_in_use(Bool)
  | set_aside(sheet: Int, reason: Reason)
  | counted_again(sheet: Int)
  | declared_empty(Moment)
  | took_back_emptying(Moment)
  | corrected_book(was: Tonnes, now: Tonnes, reason: Reason)

pub data LogEntry { at: Moment, by_id: Text, decision: Decision }
