// Stops a press once if its basis has changed under the screen, even while its session had ended.
// src/basis.stet says what a basis is, and how this fits with the other checks.
//
// `calls.deciding_on` takes whatever comes with the answer to a save for the person's own change,
// and signing in again is a save. So screens use this in its place.
import calls { Seen }

const usual_message = "That wasn't saved, because this has changed while you were signed out. Please check it and try again."

type Phase<T> = idle | signed_out_on(basis: T, activity: Int) | changed | stopped

// `activity` is the silo's. A sheet's basis needs none, since it can't change back.
pub helper watch<T: Owned + Copy + Equal>(
  basis: T,
  activity: Int = 0,
  message: Str = usual_message,
) {
  live while_signed_in = calls.deciding_on(basis)
  var phase: Phase<T> = :idle

  task remember {
    run while Server.session_ended

    if @phase is :idle | :stopped { @phase = :signed_out_on(basis, activity) }
  }

  // `seen` can't do this, since after a question it has the values from when that was asked.
  task compare {
    restart on basis, activity

    match @phase {
      // Of two changes, the second may have undone the first, which stops an open screen too.
      :signed_out_on(was, its_activity) if basis != was or activity >= its_activity + 2 =>
        @phase = :changed
      :stopped => @phase = :idle
      else => {}
    }
  }

  // For a press to pass to its mutation. This fails if the press has to be stopped.
  pub fn seen() -> Seen<T> {
    if @phase is :changed {
      @phase = :stopped
      fail calls.invalid(message)
    }

    // The library may have noticed the same change, and one stop is enough.
    // allow(unchecked-edit): `compare` ends this state at the next change.
    if @phase is :stopped { return Seen.of(basis) }
    @phase = :idle
    @while_signed_in.seen
  }
}
