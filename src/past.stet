// The time that someone gives for something that has already happened.
import calls

const oldest_allowed = 24h * 366

// A blank time means just now. `field` is where the form shows a refusal.
pub fn checked(typed: Moment?, now: Moment, field: Str) -> Moment {
  moment = typed else return now
  if moment > now { fail calls.invalid("That time hasn't come yet.", field) }
  if now - moment > oldest_allowed {
    fail calls.invalid("That's over a year ago. Check the date.", field)
  }

  moment
}
