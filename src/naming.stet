// People tell each other apart by their names, and silos too, so no two may look alike.
import unicode

// How a page shows a character. A `filler` is a blank in some fonts, and nothing in others.
type Look = ink | blank | nothing | filler

fn look_of(character: Char) -> Look {
  match character {
    _ if character.is_space() => :blank

    // The empty Braille cell, two Egyptian blanks and music's null notehead.
    '\u{2800}' | '\u{13441}' | '\u{13442}' | '\u{1d159}' => :blank

    // Hangul's fillers, and the stand-in for an object.
    '\u{115f}' | '\u{1160}' | '\u{3164}' | '\u{ffa0}' | '\u{fffc}' => :filler
    _ if unicode.category(character) is :control => :filler

    // The marks around an annotation.
    '\u{fff9}'..='\u{fffb}' => :nothing
    _ if unicode.is_default_ignorable(character) => :nothing
    else => :ink
  }
}

// Unicode's Bidi_Control.
fn changes_direction(character: Char) -> Bool {
  character is '\u{61c}' | '\u{200e}' | '\u{200f}' | '\u{202a}'..='\u{202e}'
    | '\u{2066}'..='\u{2069}'
}

// Why nobody may take this name, whatever the others are. It isn't a `where` on the names' types,
// since those that were saved before still have to open.
pub fn refusal(name: Str) -> Str? {
  if name.chars.list().any(changes_direction) {
    return "Leave out the mark that changes the direction of writing."
  }

  if key(name).is_empty() { "Enter a name that can be seen." } else { none }
}

// This ignores capitals, spacing, characters that don't show and other forms of the same letter. It
// can't tell that a letter from another alphabet has the same shape.
pub fn look_alike(one: Str, other: Str) -> Bool {
  if has_filler(one) or has_filler(other) {
    return key(one).replace(" ", "") == key(other).replace(" ", "")
  }

  key(one) == key(other)
}

fn has_filler(name: Str) -> Bool { name.chars.list().any(it => look_of(it) is :filler) }

fn key(name: Str) -> Text {
  var visible = ""
  for character in unicode.nfkc(name).chars {
    match look_of(character) {
      :ink => visible.push_char(character)
      :blank | :filler => visible.push(' ')
      :nothing => {}
    }
  }

  unicode.name_key(visible.words().list().join(" "))
}

test "names look alike if a page would show them so" {
  alike = each(
    "josé lind",
    " José  Lind ",
    "José\tLind",
    "José\u{a0}Lind",
    "Jo\u{200b}sé Lind",
    "Jose\u{301} Lind",
    "\u{ff2a}osé Lind",
  )

  expect look_alike("José Lind", alike)
  expect not look_alike("José Lind", each("Jose Lind", "JoséLind", "José Lind 2"))
}
