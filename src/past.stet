// The time that someone gives for something that has already happened at a silo.
import calls
import server/backend { User }
import ./access
import ./ledger { Ledger }
import ./state { State }

const oldest_allowed = 24h * 366

// A blank time means just now, and a typed minute may mean any moment in it.
pub spec fn is_as_typed(moment: Moment, typed: Moment?, now: Moment) -> Bool {
  moment == (typed else now) or moment.round_down(1m) == typed
}

// `field` is where the form shows a refusal.
pub fn checked(
  db: State,
  user: User,
  silo_id: Str,
  typed: Moment?,
  now: Moment,
  field: Str,
) -> Moment {
  claim if succeeds { is_as_typed(result, typed, now) and result <= now }

  moment = typed else return now
  if moment > now { fail calls.invalid("That time hasn't come yet.", field) }
  if now - moment > oldest_allowed {
    fail calls.invalid("That's over a year ago. Check the date.", field)
  }

  meant_by(moment, access.ledger_at(db, user, silo_id, moment), now)
}

// A blank time is saved with its seconds, which no screen shows and no field takes. So a typed
// minute ties with the last sheet in it, and doesn't go before that.
pub fn meant_by(typed: Moment, ledger: Ledger, now: Moment) -> Moment {
  times = ledger.sheets.map(((_, sheet)) => sheet.figures.measured_at)
  times.last_where(time => time.round_down(1m) == typed and time <= now) else typed
}
