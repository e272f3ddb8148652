// What's written on a sheet, and how far the sheet has got.
import ./texts { Note }
import ./units { Depth, Weight }

// The weights are those that were moved after the silo's previous sheet, and before this depth.
pub data Figures {
  measured_at: Moment,
  depth: Depth,
  moved_in: Weight,
  moved_out: Weight,
  note: Note,
}

pub fn Figures.has_weights(self) -> Bool { @moved_in > 0 or @moved_out > 0 }

// A sheet that's `set_aside` is still accepted, but its depth is left out of the stated range.
pub type Status = waiting | returned | withdrawn | accepted | set_aside

// Whether the sheet may still be corrected or withdrawn.
pub fn Status.is_open(self) -> Bool {
  claim result == (self == :waiting or self == :returned)

  self is :waiting | :returned
}
