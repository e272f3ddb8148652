// The texts that people type. A form shows the message that follows each `where`.

pub type SiloName = Text
  where not it.is_blank() and it.char_count() <= 40, "Enter a name of up to 40 characters."

pub type Wheat = Text where it.char_count() <= 60, "Name the wheat in up to 60 characters."

pub type Note = Text where it.char_count() <= 500, "Keep the note to 500 characters."

pub type Reason = Text
  where not it.is_blank() and it.char_count() <= 500, "Give a reason, in up to 500 characters."

// What a hand is told when their sheet is stopped, whether by the server or by the page.
pub const check_the_weights = "This silo's sheets have changed meanwhile, or it has been emptied. Check that no load is counted twice or missed, and hand yours in again."
