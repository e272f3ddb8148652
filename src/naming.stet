// People tell each other apart by their names, and silos too, so no two may look alike.
import unicode

// This ignores capitals, spacing, characters that don't show and other forms of the same letter. It
// can't tell that a letter from another alphabet has the same shape.
pub fn look_alike(one: Str, other: Str) -> Bool { key(one) == key(other) }

fn key(name: Str) -> Text {
  var visible = ""
  for character in unicode.nfkc(name).chars {
    if not unicode.is_default_ignorable(character) { visible.push_char(character) }
  }

  unicode.name_key(visible.words().list().join(" "))
}

test "names look alike if a page would show them so" {
  alike = each(
    "josé lind",
    " José  Lind ",
    "José\tLind",
    "José\u{a0}Lind",
    "Jo\u{200b}sé Lind",
    "Jose\u{301} Lind",
    "\u{ff2a}osé Lind",
  )

  expect look_alike("José Lind", alike)
  expect not look_alike("José Lind", each("Jose Lind", "JoséLind", "José Lind 2"))
}
