// What the screens show about the wheat in each silo.
import server/backend { User }
import ../share/gauge { Gauge }
import ../share/units { Tonnes }
import ./access
import ./state { State }

pub data SiloSummary { key id: Text, name: Text, wheat: Text, gauge: Gauge, book: Tonnes }

export query board(user: User, db: State) -> List<SiloSummary> {
  access.silos(db, user).map(((id, silo)) => SiloSummary {
    id,
    name: silo.name,
    wheat: silo.fill.wheat,
    gauge: silo.fill.gauge,
    book: silo.fill.opening_book,
  })
}
