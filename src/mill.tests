// What the scenes share.
import calls { Seen }
import server/scenarios { TestClient }
import ../share/gauge { Gauge }
import ../share/units { Depth, Weight }
import ./sheets { Entry }
import ./silos { Settings }

// With these round numbers, a depth of 10 m means 400 t, give or take 10.
pub const usual_gauge = Gauge { height: 20, weight_per_meter: 40, measuring_error: 0.25 }

pub fn usual_settings(name: Str) -> Settings {
  Settings { name, wheat: "Hard red", gauge: usual_gauge }
}

// Returns its id.
pub fn add_silo(miller: TestClient, name: Str, opening_book: Weight = 400) -> Text {
  miller.send(Server.silos.add(usual_settings(name), opening_book))
}

// Returns the sheet's number.
pub fn hand_in_sheet(
  hand: TestClient,
  silo_id: Str,
  depth: Depth,
  moved_in: Weight = 0,
  moved_out: Weight = 0,
  ago: Duration? = none,
) -> Int {
  starting = hand.send(Server.sheets.blank(silo_id)).starting
  entry = Entry { depth, moved_in, moved_out, measured_at: ago.map(it => Clock.now() - it) }
  hand.send(Server.sheets.hand_in(Seen.of(starting), entry))
}
