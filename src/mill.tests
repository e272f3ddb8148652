// What the scenes share.
import server/scenarios { TestClient }
import ../share/gauge { Gauge }
import ../share/units { Weight }
import ./silos { Settings }

// With these round numbers, a depth of 10 m means 400 t, give or take 10.
pub const usual_gauge = Gauge { height: 20, weight_per_meter: 40, measuring_error: 0.25 }

pub fn usual_settings(name: Str) -> Settings {
  Settings { name, wheat: "Hard red", gauge: usual_gauge }
}

// Returns its id.
pub fn add_silo(miller: TestClient, name: Str, opening_book: Weight = 400) -> Text {
  miller.send(Server.silos.add(usual_settings(name), opening_book))
}
