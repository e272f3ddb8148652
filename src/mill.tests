// What the scenes share for making calls to the server, as a screen that's up to date would.
import calls { Edit, Seen }
import server/scenarios { TestClient }
import ../share/gauge { Gauge, Tolerances }
import ../share/texts { Note }
import ../share/units { Depth, Tolerance, Tonnes, Weight }
import ./account { UserName }
import ./basis { FillBasis, LoadsBasis, SheetBasis }
import ./fills
import ./review
import ./sheet_details
import ./sheet_list { ShownSheet }
import ./sheets { Entry }
import ./silos { Settings }
import ./state { WhichWheat }
import ./stock { Report }

// A scene starts just after 9:00, so `today(7h)` is two hours before that.
pub fn today(time_of_day: Duration) -> Moment { Clock.now().round_down(24h) + time_of_day }

pub fn ago(time: Duration) -> Moment { Clock.now() - time }

pub fn renamed(take person: TestClient, name: UserName) -> TestClient {
  old_name: UserName = person.send(Server.account.me()).name
  _ = person.send(Server.account.rename(Edit.of(old_name, name)))
  person
}

// ## Silos

// With these round numbers, a depth of 10 m means 400 t, give or take 10.
pub const usual_gauge = Gauge { height: 20, weight_per_meter: 40, measuring_error: 0.25 }

pub const largest_gauge = Gauge {
  height: 100,
  weight_per_meter: 10_000,
  measuring_error: 5,
  tolerances: Tolerances { per_meter: 10, moved_in: 10, moved_out: 10 },
}

pub fn usual_settings(name: Str) -> Settings {
  Settings { name, wheat: "Hard red", gauge: usual_gauge }
}

// Returns its id.
pub fn add_silo(miller: TestClient, name: Str, opening_book: Weight = 400) -> Text {
  miller.send(Server.silos.add(usual_settings(name), opening_book))
}

pub fn change_settings(miller: TestClient, silo_id: Str, change: fn(Settings) -> Settings) {
  was = miller.send(Server.silos.settings_of(silo_id))
  _ = miller.send(Server.silos.change(silo_id, Edit.of(was, change(was))))
}

pub fn set_gauge(miller: TestClient, silo_id: Str, gauge: Gauge) {
  change_settings(miller, silo_id, was => Settings { ..was, gauge })
}

pub fn set_tolerances(
  miller: TestClient,
  silo_id: Str,
  per_meter: Tolerance,
  moved_in: Tolerance,
  moved_out: Tolerance,
) {
  tolerances = Tolerances { per_meter, moved_in, moved_out }
  change_settings(miller, silo_id, was => Settings {
    ..was,
    gauge: Gauge { ..was.gauge, tolerances },
  })
}

// ## Sheets

pub fn seen_loads(hand: TestClient, silo_id: Str) -> Seen<LoadsBasis> {
  Seen.of(hand.send(Server.sheets.blank(silo_id)).basis)
}

// Returns the sheet's number. With no time, it was measured just now.
pub fn hand_in_sheet(
  hand: TestClient,
  silo_id: Str,
  depth: Depth,
  moved_in: Weight = 0,
  moved_out: Weight = 0,
  at: Moment? = none,
  note: Note = "",
) -> Int {
  entry = Entry { depth, moved_in, moved_out, measured_at: at, note }
  hand.send(Server.sheets.hand_in(seen_loads(hand, silo_id), entry))
}

// Has the head miller hand in a sheet and accept it. Returns its number.
pub fn measure(
  miller: TestClient,
  silo_id: Str,
  depth: Depth,
  moved_in: Weight = 0,
  moved_out: Weight = 0,
  at: Moment? = none,
) -> Int {
  number = hand_in_sheet(miller, silo_id, depth, moved_in, moved_out, at)
  accept_sheet(miller, number)
  number
}

pub fn shown_sheet(viewer: TestClient, number: Int) -> ShownSheet {
  viewer.send(Server.sheet_details.of_sheet(number)).sheet
}

// The one that a new sheet would count from.
pub fn last_sheet(hand: TestClient, silo_id: Str) -> ShownSheet {
  hand.send(Server.sheets.blank(silo_id)).place.previous else panic("there's no sheet")
}

pub fn seen_sheet(viewer: TestClient, number: Int) -> Seen<SheetBasis> {
  Seen.of(shown_sheet(viewer, number).basis)
}

pub fn correct_sheet(hand: TestClient, number: Int, change: fn(Entry) -> Entry) {
  was = hand.send(Server.sheet_details.of_sheet(number)).entry
  _ = hand.send(Server.sheets.correct(number, Edit.of(was, change(was))))
}

pub fn correct_depth(hand: TestClient, number: Int, depth: Depth) {
  correct_sheet(hand, number, was => Entry { ..was, depth })
}

pub fn withdraw_sheet(person: TestClient, number: Int) {
  person.send(Server.sheets.withdraw(seen_sheet(person, number)))
}

pub fn accept_sheet(miller: TestClient, number: Int) {
  miller.send(Server.review.accept(seen_sheet(miller, number)))
}

pub fn return_sheet(miller: TestClient, number: Int, reason: Str = "Measure it again.") {
  miller.send(Server.review.send_back(seen_sheet(miller, number), reason))
}

// Has the head miller return a sheet and then withdraw it.
pub fn discard_sheet(miller: TestClient, number: Int) {
  return_sheet(miller, number, reason: "That depth was guessed.")
  withdraw_sheet(miller, number)
}

pub fn set_reading_aside(miller: TestClient, number: Int, reason: Str = "The tape snagged.") {
  miller.send(Server.review.set_aside(seen_sheet(miller, number), reason))
}

pub fn count_reading_again(miller: TestClient, number: Int) {
  miller.send(Server.review.count_again(seen_sheet(miller, number)))
}

// ## Fills

// With no `fill`, this is about the present one.
pub fn report_of(viewer: TestClient, silo_id: Str, fill: Int? = none) -> Report {
  viewer.send(Server.stock.report(silo_id, fill))
}

pub fn fill_count(viewer: TestClient, silo_id: Str) -> Int {
  report_of(viewer, silo_id).all_fills.size
}

pub fn book_of(viewer: TestClient, silo_id: Str) -> Tonnes {
  report_of(viewer, silo_id).silo.standing.book
}

// The numbers of a fill's accepted sheets, in the order that they count.
pub fn accepted_in(viewer: TestClient, silo_id: Str, fill: Int) -> List<Int> {
  report_of(viewer, silo_id, fill).readings.map(reading => reading.sheet.number)
}

pub fn seen_fill(viewer: TestClient, silo_id: Str) -> Seen<FillBasis> {
  Seen.of(report_of(viewer, silo_id).basis)
}

pub fn set_book(miller: TestClient, silo_id: Str, figure: Weight, reason: Str = "Stocktake") {
  miller.send(Server.fills.correct_book(seen_fill(miller, silo_id), figure, reason))
}

pub fn empty_silo(
  miller: TestClient,
  silo_id: Str,
  at: Moment? = none,
  changes_for: WhichWheat? = none,
) {
  miller.send(Server.fills.declare_empty(seen_fill(miller, silo_id), at, changes_for))
}

pub fn take_back_emptying(miller: TestClient, silo_id: Str) {
  report = report_of(miller, silo_id)
  miller.send(Server.fills.take_back_emptying(Seen.of(report.basis), Seen.of(report.warning_basis)))
}
