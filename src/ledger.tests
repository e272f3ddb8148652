// The proofs start from a list of readings. This tests what comes before that, by comparing the
// whole server with a plain model of which sheets count, and in what order.
import calls { Seen }
import random
import time
import server/scenarios { TestClient }
import ../share/figures { Status }
import ./account { signed_in }
import ./main { play }
import ./mill
import ./review
import ./sheets { Entry }
import ./stock

// Times are in hours, and there are few enough for many ties. Weights are in whole tonnes, and
// `middle` is that of the depth's range.
data ModelSheet { number: Int, hour: Int, moved: Int, middle: Int, status: Status }
data Model { sheets: List<ModelSheet> = [], emptied: Int? = none }

// Returns the stated range's ends, which cross if there's a conflict, and the book figure.
fn Model.expected(self) -> ((Int, Int)?, Int) {
  counted =
    @sheets.filter(it => it.status is :accepted | :set_aside and it.hour > (@emptied else -1))
  var middles = List<Int>()
  for sheet in counted {
    later = counted.filter(other => (other.hour, other.number) > (sheet.hour, sheet.number))
    if sheet.status is :accepted { middles.push(sheet.middle + later.sum(other => other.moved)) }
  }

  book = (if @emptied is none { 400 } else { 0 }) + counted.sum(sheet => sheet.moved)
  (some(highest), some(lowest)) = (middles.max(), middles.min()) else return (none, book)
  ((highest - 10, lowest + 10), book)
}

fn stated(miller: TestClient) -> ((Int, Int)?, Int) {
  Standing { verdict, book } = miller.send(Server.stock.board())[0].standing
  ends: (Tonnes, Tonnes)? = match verdict {
    :unmeasured => none
    :agreed(range) => (range.low, range.high)
    :conflict(conflict) => (conflict.higher.range.low, conflict.lower.range.high)
  }

  (ends.map(((low, high)) => (low.units / 100, high.units / 100)), book.units / 100)
}

fn Model.hand_in(
  edit self,
  miller: TestClient,
  silo_id: Str,
  start: Moment,
  edit dice: random.Rng,
) {
  (hour, moved_in, moved_out, tenths) = (dice.below(8), dice.below(7), dice.below(7), dice.below(5))
  entry = Entry {
    depth: units.Meters.units(1_000 + tenths * 10),
    moved_in: Tonnes(moved_in),
    moved_out: Tonnes(moved_out),
    measured_at: start + 1h * hour,
  }

  starting = Seen.of(miller.send(Server.sheets.blank(silo_id)).starting)
  number = miller.send(Server.sheets.hand_in(starting, entry))
  middle = 400 - tenths * 4
  @sheets.push(ModelSheet { number, hour, moved: moved_in - moved_out, middle, status: :waiting })
}

// Takes a sheet one step further, in one of the ways that its status allows.
fn ModelSheet.move_on(edit self, miller: TestClient, is_lucky: Bool) {
  seen = mill.as_seen(miller, @number)
  (call, next) = match (@status, is_lucky) {
    (:waiting, _) => (Server.review.accept(seen), Status.accepted)
    (:accepted, true) => (Server.review.set_aside(seen, "Why not"), Status.set_aside)
    (:set_aside, true) => (Server.review.count_again(seen), Status.accepted)
    (:accepted | :set_aside, false) => (Server.review.send_back(seen, "Why not"), Status.returned)
    (:returned, _) => (Server.sheets.withdraw(seen), Status.withdrawn)
    (:withdrawn, _) => return
  }

  miller.send(call)
  @status = next
}

test "the board agrees with a plain model after every step of a random day" with scenarios {
  set_time_limit(3m)
  seed = each(0..8)
  play(() => {
    (miller, start) = (signed_in("admin"), time.date(Clock.now() - 24h).start_of_day())
    north = mill.add_silo(miller, "North", opening_book: 400)
    var model = Model {}, dice = random.new(u64(seed))
    for step in 1..=48 {
      if step % 20 == 0 {
        hour = (model.emptied else 0) + 1 + dice.below(2)
        mill.empty_silo(miller, north, at: start + 1h * hour)
        model.emptied = hour
      } else if step % 3 == 1 {
        model.hand_in(miller, north, start, edit dice)
      } else {
        at = if step % 3 == 2 { model.sheets.size - 1 } else { dice.below(model.sheets.size) }
        model.sheets[at].move_on(miller, is_lucky: dice.below(3) > 0)
      }

      expect stated(miller) == model.expected()
    }
  })
}
