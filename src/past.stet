// The time that someone gives for something that has already happened at a silo.
import calls
import server/backend { User }
import ./access
import ./state { State }

const oldest_allowed = 24h * 366

// A blank time means just now, and a typed minute may mean any moment in it.
pub spec fn is_as_typed(moment: Moment, typed: Moment?, now: Moment) -> Bool {
  moment == (typed else now) or moment.round_down(1m) == typed
}

// `field` is where the form shows a refusal.
pub fn checked(
  db: State,
  user: User,
  silo_id: Str,
  typed: Moment?,
  now: Moment,
  field: Str,
) -> Moment {
  claim if succeeds { is_as_typed(result, typed, now) and result <= now }

  moment = typed else return now
  if moment > now { fail calls.invalid("That time hasn't come yet.", field) }
  if now - moment > oldest_allowed {
    fail calls.invalid("That's over a year ago. Check the date.", field)
  }

  // A blank time is saved with its seconds, which no screen shows and no field takes. So a typed
  // minute ties with the last sheet in it, and doesn't go before that.
  fill_number = access.silo(db, user, silo_id).fill_number_at(moment)
  times = access.ledger(db, user, silo_id, fill_number).sheets
    .map(((_, sheet)) => sheet.figures.measured_at)
  times.last_where(time => time.round_down(1m) == moment and time <= now) else moment
}
