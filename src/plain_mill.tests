// A slow, plain model of the mill, written from NOTES.md. It calls none of the server's code.
// Times are in hours, lengths in centimeters and weights in tens of kilograms.
import ../share/figures { Status }

pub type Person = marta | ann | bo  // Marta is the head miller.

// The tolerances are on the weight per meter, weights in and weights out, in parts per 10,000.
pub data PlainGauge { height: Int, per_meter: Int, error: Int, tolerances: (Int, Int, Int) }

// New settings or a correction, with what it would take to undo it. It was made some time after
// `hour` struck.
pub data PlainChange { hour: Int, gauge_before: PlainGauge, correction: Int = 0 }

// The first fill began at hour -1, which is before any sheet.
pub data PlainFill {
  began: Int,
  gauge: PlainGauge,
  opening: Int = 0,
  corrections: Int = 0,
  changes: List<PlainChange> = [],
}

pub data PlainSilo { fills: List<PlainFill>, is_in_use: Bool = true }
pub data PlainFigures { hour: Int, depth: Int, moved_in: Int, moved_out: Int }

pub data PlainSheet {
  number: Int,
  silo: Int,
  author: Person,
  figures: PlainFigures,
  status: Status = :waiting,
}

// `hour` is the last that has struck.
pub data PlainMill { hour: Int, silos: List<PlainSilo>, sheets: List<PlainSheet> = [] }

pub type PlainChoice = no_choice | old_wheat | new_wheat

pub type Move =
  | hand_in(silo: Int, figures: PlainFigures)
  | correct(number: Int, figures: PlainFigures)
  | withdraw(number: Int)
  | accept(number: Int)
  | send_back(number: Int)
  | set_aside(number: Int)
  | count_again(number: Int)
  | change_settings(silo: Int, gauge: PlainGauge, is_in_use: Bool)
  | correct_book(silo: Int, figure: Int)
  | declare_empty(silo: Int, hour: Int, choice: PlainChoice)
  | take_back_emptying(silo: Int)

// Returns the mill after the move, or none if it has to be refused.
pub fn PlainMill.after(take self, person: Person, move: Move) -> PlainMill? {
  is_allowed = @make(person, move)
  if is_allowed and @sheets.all(sheet => @is_above_the_floor(sheet)) { self } else { none }
}

fn PlainMill.is_above_the_floor(self, sheet: PlainSheet) -> Bool {
  height = @silos[sheet.silo].fills[@fill_of(sheet)].gauge.height
  sheet.status is :withdrawn or sheet.figures.depth <= height
}

// Makes the move whatever happens, and returns whether it was allowed.
fn PlainMill.make(edit self, person: Person, move: Move) -> Bool {
  is_marta = person is :marta
  match move {
    :hand_in(silo, figures) => {
      @sheets.push(PlainSheet { number: @sheets.size + 1, silo, author: person, figures })
      @silos[silo].is_in_use
    }
    :correct(number, figures) => {
      were_later = @later_than(number)
      @sheets[number - 1].figures = figures
      @mark(number, :waiting) is :waiting | :returned
        and @sheets[number - 1].author == person
        and were_later.all(other => @later_than(number).has(other))
    }
    :withdraw(number) => match @mark(number, :withdrawn) {
      :waiting => @sheets[number - 1].author == person
      :returned => @sheets[number - 1].author == person or is_marta
      else => false
    }
    :accept(number) => @mark(number, :accepted) is :waiting and is_marta
    :send_back(number) => @mark(number, :returned) is not :returned | :withdrawn and is_marta
    :set_aside(number) => @mark(number, :set_aside) is :accepted and is_marta
    :count_again(number) => @mark(number, :accepted) is :set_aside and is_marta
    :change_settings(silo, gauge, is_in_use) => {
      if gauge != @silos[silo].fills[@present(silo)].gauge { @note_change(silo) }
      @silos[silo].fills[@present(silo)].gauge = gauge
      @silos[silo].is_in_use = is_in_use
      is_marta
    }
    :correct_book(silo, figure) => {
      fill = @present(silo)
      difference = figure - @view(silo, fill).book
      @note_change(silo, correction: difference)
      @silos[silo].fills[fill].corrections += difference
      is_marta and difference != 0
    }
    :declare_empty(silo, hour, choice) => {
      (fill, later) = (@present(silo), @changes_after(silo, hour))
      edit last = @silos[silo].fills[fill]
      is_allowed = is_marta and hour > last.began and (later.is_empty() or choice is not :no_choice)
      var next = PlainFill { began: hour, gauge: last.gauge }
      if choice is :new_wheat {
        for change in reverse later {
          _ = last.changes.pop()
          last.gauge = change.gauge_before
          last.corrections -= change.correction
          next.corrections += change.correction
        }

        next.changes = later
      }

      @silos[silo].fills.push(next)
      is_allowed
    }
    :take_back_emptying(silo) => {
      _ = @silos[silo].fills.pop()
      is_marta and not @silos[silo].fills.is_empty()
    }
  }
}

fn PlainMill.note_change(edit self, silo: Int, correction: Int = 0) {
  (hour, present) = (copy @hour, @present(silo))
  edit fill = @silos[silo].fills[present]
  fill.changes.push(PlainChange { hour, gauge_before: fill.gauge, correction })
}

pub fn PlainMill.changes_after(self, silo: Int, hour: Int) -> List<PlainChange> {
  @silos[silo].fills[@present(silo)].changes.filter(change => change.hour >= hour)
}

// Returns the status that the sheet had.
fn PlainMill.mark(edit self, number: Int, status: Status) -> Status {
  replace(edit @sheets[number - 1].status, status)
}

// Fills are counted from 0 here.
pub fn PlainMill.present(self, silo: Int) -> Int { @silos[silo].fills.size - 1 }

pub fn PlainMill.fill_of(self, sheet: PlainSheet) -> Int {
  @silos[sheet.silo].fills.find_last_where(fill => fill.began < sheet.figures.hour)
    else panic("the first fill began before any sheet")
}

// In the order that they were measured, with those that were withdrawn.
pub fn PlainMill.sheets_of(self, silo: Int, fill: Int) -> List<PlainSheet> {
  @sheets
    .filter(it => it.silo == silo and @fill_of(it) == fill)
    .sorted_by(it => (it.figures.hour, it.number))
}

// The numbers of the silo's sheets that count after this one, in order, whichever fill they're in.
pub fn PlainMill.later_than(self, number: Int) -> List<Int> {
  sheet = @sheets[number - 1]
  @sheets
    .filter(it => it.silo == sheet.silo and it.status is not :withdrawn)
    .filter(it => (it.figures.hour, it.number) > (sheet.figures.hour, number))
    .sorted_by(it => (it.figures.hour, it.number))
    .map(it => it.number)
}

pub data PlainReading { number: Int, allowance: Int, low: Int, high: Int, is_set_aside: Bool }

// What a silo's screen has to say about one fill. `ends` are the stated range's, and cross if
// there's a conflict. The lists are in the order that their sheets were measured.
pub data PlainView {
  ends: (Int, Int)?,
  capacity: Int,
  estimate: Int?,
  book: Int,
  drift: Int?,
  carried: List<PlainReading>,
  open: List<Int>,
  withdrawn: List<Int>,
}

pub fn PlainMill.view(self, silo: Int, fill: Int) -> PlainView {
  PlainFill { gauge, opening, corrections, changes, .. } = @silos[silo].fills[fill]
  sheets = @sheets_of(silo, fill)
  (packing, weighing_in, weighing_out) = gauge.tolerances
  var book = opening + corrections, drift = 0, carried = List<PlainReading>()
  for sheet in sheets.filter(it => it.status is :accepted | :set_aside) {
    moved = sheet.figures.moved_in - sheet.figures.moved_out
    allowance = (
      sheet.figures.moved_in * weighing_in + sheet.figures.moved_out * weighing_out + 9_999
    ) / 10_000
    book += moved
    if changes.all(it => it.correction == 0 or it.hour < sheet.figures.hour) { drift += allowance }
    for edit earlier in carried {
      earlier.low += moved - allowance
      earlier.high += moved + allowance
    }

    level = gauge.height - sheet.figures.depth
    (lightest, heaviest) =
      (gauge.per_meter * (10_000 - packing), gauge.per_meter * (10_000 + packing))
    carried.push(PlainReading {
      number: sheet.number,
      allowance,
      low: max(level - gauge.error, 0) * lightest / 1_000_000,
      high: (min(level + gauge.error, gauge.height) * heaviest + 999_999) / 1_000_000,
      is_set_aside: sheet.status is :set_aside,
    })
  }

  var ends: (Int, Int)? = none
  for reading in carried.filter(it => not it.is_set_aside) {
    (low, high) = ends else (reading.low, reading.high)
    ends = (max(low, reading.low), min(high, reading.high))
  }

  var estimate: Int? = none
  capacity = (gauge.height * gauge.per_meter * (10_000 + packing) + 999_999) / 1_000_000
  if ends is some((low, high)) and low <= high and high >= 0 and low <= capacity {
    estimate = (max(low, 0) + min(high, capacity)) / 2
  }

  open = sheets.filter(it => it.status is :waiting | :returned).map(it => it.number)
  withdrawn = sheets
    .filter(it => it.status is :withdrawn and it.figures.moved_in + it.figures.moved_out > 0)
    .map(it => it.number)
  PlainView {
    ends,
    capacity,
    estimate,
    book,
    drift: if weighing_in + weighing_out > 0 { drift } else { none },
    carried,
    open,
    withdrawn,
  }
}
