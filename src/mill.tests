// What the scenes share.
import calls { Edit, Seen }
import test_tabs { css }
import server/scenarios { TestClient }
import ../share/gauge { Gauge, Tolerances }
import ../share/texts { Note }
import ../share/units { Depth, Tolerance, Weight }
import ./account { UserName }
import ./fills
import ./review
import ./sheet_list { ShownSheet, Version }
import ./sheets { Entry }
import ./silos { Settings }
import ./state { WhichWheat }
import ./stock { Snapshot }

// With these round numbers, a depth of 10 m means 400 t, give or take 10.
pub const usual_gauge = Gauge { height: 20, weight_per_meter: 40, measuring_error: 0.25 }

pub fn usual_settings(name: Str) -> Settings {
  Settings { name, wheat: "Hard red", gauge: usual_gauge }
}

// Returns its id.
pub fn add_silo(miller: TestClient, name: Str, opening_book: Weight = 400) -> Text {
  miller.send(Server.silos.add(usual_settings(name), opening_book))
}

// A scene starts just after 9:00, so `today(7h)` is two hours before that.
pub fn today(time_of_day: Duration) -> Moment { Clock.now().round_down(24h) + time_of_day }

// Returns the sheet's number.
pub fn hand_in_sheet(
  hand: TestClient,
  silo_id: Str,
  depth: Depth,
  moved_in: Weight = 0,
  moved_out: Weight = 0,
  ago: Duration? = none,
  note: Note = "",
  at: Moment? = none,
) -> Int {
  starting = hand.send(Server.sheets.blank(silo_id)).starting
  measured_at = if ago is some(time) { some(Clock.now() - time) } else { at }
  entry = Entry { depth, moved_in, moved_out, measured_at, note }
  hand.send(Server.sheets.hand_in(Seen.of(starting), entry))
}

pub fn shown_sheet(viewer: TestClient, number: Int) -> ShownSheet {
  viewer.send(Server.sheets.details(number)).sheet
}

// The sheet's version as it is now, as a screen that's up to date would send it.
pub fn as_seen(viewer: TestClient, number: Int) -> Seen<Version> {
  Seen.of(shown_sheet(viewer, number).version)
}

pub fn accept_sheet(miller: TestClient, number: Int) {
  miller.send(Server.review.accept(as_seen(miller, number)))
}

pub fn return_sheet(miller: TestClient, number: Int, reason: Str = "Measure it again.") {
  miller.send(Server.review.send_back(as_seen(miller, number), reason))
}

pub fn correct_depth(hand: TestClient, number: Int, depth: Depth) {
  entry = hand.send(Server.sheets.details(number)).entry
  _ = hand.send(Server.sheets.correct(number, Edit.of(entry, Entry { ..entry, depth })))
}

// Has the head miller hand in a sheet and accept it. Returns its number.
pub fn measure(
  miller: TestClient,
  silo_id: Str,
  depth: Depth,
  moved_in: Weight = 0,
  moved_out: Weight = 0,
  ago: Duration? = none,
  at: Moment? = none,
) -> Int {
  number = hand_in_sheet(miller, silo_id, depth, moved_in, moved_out, ago, at: at)
  accept_sheet(miller, number)
  number
}

pub fn set_reading_aside(miller: TestClient, number: Int) {
  miller.send(Server.review.set_aside(as_seen(miller, number), "The tape snagged."))
}

// The silo's present fill, as a screen that's up to date would send it.
pub fn silo_as_seen(viewer: TestClient, silo_id: Str) -> Seen<Snapshot> {
  Seen.of(viewer.send(Server.stock.report(silo_id, none)).snapshot)
}

pub fn empty_silo(
  miller: TestClient,
  silo_id: Str,
  at: Moment? = none,
  changes_for: WhichWheat? = none,
) {
  miller.send(Server.fills.declare_empty(silo_as_seen(miller, silo_id), at, changes_for))
}

pub fn take_back_emptying(miller: TestClient, silo_id: Str) {
  report = miller.send(Server.stock.report(silo_id, none))
  miller.send(Server.fills.take_back_emptying(Seen.of(report.snapshot), report.first_sheet))
}

pub fn set_gauge(miller: TestClient, silo_id: Str, gauge: Gauge) {
  was = miller.send(Server.silos.settings_of(silo_id))
  _ = miller.send(Server.silos.change(silo_id, Edit.of(was, Settings { ..was, gauge })))
}

pub fn set_tolerances(
  miller: TestClient,
  silo_id: Str,
  per_meter: Tolerance,
  moved_in: Tolerance,
  moved_out: Tolerance,
) {
  was = miller.send(Server.silos.settings_of(silo_id)).gauge
  set_gauge(miller, silo_id, Gauge {
    ..was,
    tolerances: Tolerances { per_meter, moved_in, moved_out },
  })
}

// Has the head miller return a sheet and then withdraw it.
pub fn discard_sheet(miller: TestClient, number: Int) {
  return_sheet(miller, number, reason: "That depth was guessed.")
  miller.send(Server.sheets.withdraw(as_seen(miller, number)))
}

pub fn renamed(take person: TestClient, name: UserName) -> TestClient {
  old_name: UserName = person.send(Server.account.me()).name
  _ = person.send(Server.account.rename(Edit.of(old_name, name)))
  person
}

// What the board says of each silo.
pub fn on_the_board(viewer: TestClient) -> List<Text> {
  viewer.open_tab("/").texts(css(".silo-card :is(.stated, .estimate, .book, .status)"))
}
