// Stops a press once if what it rests on has changed, even while its session had ended.
//
// `calls.deciding_on` takes whatever comes with the answer to a save for the person's own change,
// and signing in again is a save. So screens use this in its place.
import calls { Seen }

const usual_message = "That wasn't saved, because this has changed while you were signed out. Please check it and try again."

type Watch<T> = idle | signed_out_on(shown: T, revision: Int) | changed | stopped

// `revision` counts the changes that could alter `shown`, unless that has a count of its own.
pub helper deciding_on<T: Owned + Copy + Equal>(
  shown: T,
  revision: Int = 0,
  message: Str = usual_message,
) {
  live while_signed_in = calls.deciding_on(shown)
  var watch: Watch<T> = :idle

  task remember {
    run while Server.session_ended

    if @watch is :idle | :stopped { @watch = :signed_out_on(shown, revision) }
  }

  // `seen` can't do this, since after a question it has the values from when that was asked.
  task compare {
    restart on shown, revision

    match @watch {
      // Of two changes, the second may have undone the first, which stops an open screen too.
      :signed_out_on(was, its_revision) if shown != was or revision >= its_revision + 2 =>
        @watch = :changed
      :stopped => @watch = :idle
      else => {}
    }
  }

  // For a press to pass to its mutation. This fails if the press has to be stopped.
  pub fn seen() -> Seen<T> {
    if @watch is :changed {
      @watch = :stopped
      fail calls.invalid(message)
    }

    // The library may have noticed the same change, and one stop is enough.
    // allow(unchecked-edit): `compare` ends this state at the next change.
    if @watch is :stopped { return Seen.of(shown) }
    @watch = :idle
    @while_signed_in.seen
  }
}
