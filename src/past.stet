// What the time in a form means, for something that has already happened at a silo.
import calls
import server/backend { User }
import ./access
import ./ledger { Ledger }
import ./state { State }

const oldest_allowed = 24h * 366

// A blank time means just now, and a typed minute may mean any moment in it.
pub spec fn is_as_typed(moment: Moment, typed: Moment?, now: Moment) -> Bool {
  moment == (typed else now) or moment.round_down(1m) == typed
}

// A form is told where `moment` would go even while it has a `refusal`. A mutation uses `checked`.
pub data Meant { moment: Moment, refusal: Text? = none }

// `field` is where the form shows a refusal.
pub fn Meant.checked(self, field: Str) -> Moment {
  claim succeeds == (@refusal is none)
  claim if succeeds { result == @moment }

  if @refusal is some(reason) { fail calls.invalid(reason, field) }
  @moment
}

// `saved` is the time that a form which is being corrected began with.
pub fn meant(
  db: State,
  user: User,
  silo_id: Str,
  typed: Moment?,
  now: Moment,
  saved: Moment? = none,
) -> Meant {
  claim if succeeds and result.refusal is none {
    is_as_typed(result.moment, typed, now) and (result.moment <= now or result.moment == saved)
  }

  given = typed else return Meant { moment: now }

  // A time that's left alone keeps its place. It was checked when it was typed, and may since have
  // grown old.
  if given == saved { return Meant { moment: given } }
  Meant {
    moment: meant_in(access.ledger_at(db, user, silo_id, given), given, now),
    refusal: refusal_of(given, now),
  }
}

// A blank time is saved with its seconds, which no screen shows and no field takes. So a typed
// minute ties with the fill's last sheet in it, and doesn't go before that.
pub fn meant_in(ledger: Ledger, typed: Moment, now: Moment) -> Moment {
  times = ledger.sheets.map(((_, sheet)) => sheet.figures.measured_at)
  times.last_where(time => time.round_down(1m) == typed and time <= now) else typed
}

fn refusal_of(typed: Moment, now: Moment) -> Text? {
  if typed > now { return "That time hasn't come yet." }
  if now - typed > oldest_allowed { return "That's over a year ago. Check the date." }
  none
}
