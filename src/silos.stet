// How the head miller sets up a silo.
import calls { Edit }
import server/backend { Tx, User }
import ../share/gauge { Gauge }
import ../share/texts { SiloName, Wheat }
import ../share/units { Weight }
import ./access
import ./floor
import ./logbook
import ./naming
import ./state { Fill, Silo, State }

pub data Settings { name: SiloName, wheat: Wheat, gauge: Gauge, is_in_use: Bool = true }

fn Settings.new(silo: Silo) -> Settings {
  Settings {
    name: silo.name,
    wheat: silo.fill.wheat,
    gauge: silo.fill.gauge,
    is_in_use: silo.is_in_use,
  }
}

// Returns the new silo's id.
export mutation add(edit db: State, edit tx: Tx, settings: Settings, opening_book: Weight) -> Text {
  access.permit(tx.role, :set_up_silo)
  id = tx.new_id()
  check_new_name(db, id, settings.name)
  fill = Fill { began: none, wheat: settings.wheat, gauge: settings.gauge, opening_book }
  db.silos.insert(id, Silo { name: settings.name, fill, is_in_use: settings.is_in_use })
  logbook.write(edit db, edit tx, id, :set_up(settings.gauge))
  id
}

export query settings_of(user: User, db: State, id: Text) -> Settings {
  access.permit(user.role, :set_up_silo)
  Settings(access.silo(db, user, id))
}

export mutation change(
  user: User,
  edit db: State,
  edit tx: Tx,
  id: Text,
  edited: Edit<Settings>,
) -> Settings {
  access.permit(tx.role, :set_up_silo)
  saved = access.silo(db, user, id)
  Settings { name, wheat, gauge, is_in_use } = edited.over(Settings(saved))
  if name != saved.name { check_new_name(db, id, name) }
  if gauge != saved.fill.gauge {
    floor.check_depths_fit(access.present_ledger(db, user, id), gauge.height, :new_settings)
    logbook.write(edit db, edit tx, id, :changed_gauge(gauge))
  }

  if is_in_use != saved.is_in_use { logbook.write(edit db, edit tx, id, :put_in_use(is_in_use)) }
  changed = Silo { ..saved, name, is_in_use, fill: Fill { ..saved.fill, wheat, gauge } }
  db.silos.put(id, changed)
  Settings(changed)
}

// A hand picks a silo by its name, so two mustn't look alike.
fn check_new_name(db: State, id: Str, name: Str) {
  if naming.refusal(name) is some(reason) { fail calls.invalid(reason, field: "name") }
  for row in db.silos.all() {
    if row.key() != id and naming.look_alike(row.value().name, name) {
      fail calls.invalid("Another silo has that name.", field: "name")
    }
  }
}
