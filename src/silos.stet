// How the head miller sets up a silo.
import calls
import unicode
import server/backend { Tx }
import ../share/gauge { Gauge }
import ../share/texts { SiloName, Wheat }
import ../share/units { Weight }
import ./access
import ./logbook
import ./state { Fill, Silo, State }

pub data Settings { name: SiloName, wheat: Wheat, gauge: Gauge }

// Returns the new silo's id.
export mutation add(edit db: State, edit tx: Tx, settings: Settings, opening_book: Weight) -> Text {
  access.permit(tx, :set_up_silo)
  id = tx.new_id()
  check_name_is_free(db, id, settings.name)
  fill = Fill { began: none, wheat: settings.wheat, gauge: settings.gauge, opening_book }
  db.silos.insert(id, Silo { name: settings.name, fill })
  logbook.write(edit db, edit tx, id, :set_up(settings.gauge))
  id
}

// A hand picks a silo by its name, so two mustn't look alike.
fn check_name_is_free(db: State, id: Str, name: Str) {
  for row in db.silos.all() {
    if row.key() != id and unicode.name_key(row.value().name) == unicode.name_key(name) {
      fail calls.invalid("Another silo has that name.", field: "name")
    }
  }
}
