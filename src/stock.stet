// What the screens show about the wheat in each silo.
import server/backend { User }
import ../share/gauge { Gauge }
import ../share/standing { Standing }
import ./access
import ./ledger { Ledger }
import ./state { Silo, State }

// `as_of` is when the last accepted sheet was measured.
pub data SiloSummary {
  key id: Text,
  name: Text,
  wheat: Text,
  gauge: Gauge,
  standing: Standing,
  as_of: Moment?,
  open_sheets: Int,
}

export query board(user: User, db: State) -> List<SiloSummary> {
  access.silos(db, user).map(((id, silo)) => summary(id, silo, access.ledger(db, user, id)))
}

fn summary(id: Str, silo: Silo, ledger: Ledger) -> SiloSummary {
  SiloSummary {
    id,
    name: silo.name,
    wheat: ledger.fill.wheat,
    gauge: ledger.fill.gauge,
    standing: ledger.standing(),
    as_of: ledger.accepted().last().map(((_, sheet)) => sheet.figures.measured_at),
    open_sheets: ledger.open().size,
  }
}
