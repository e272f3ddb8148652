// No two people, and no two silos, have names that look alike.
import calls
import test_tabs { css }
import server/scenarios { TestClient }
import ../share/texts { SiloName }
import ./account { UserName, joined, signed_in }
import ./main { play }
import ./mill { add_silo, change_settings, hand_in_sheet, renamed, shown_sheet }
import ./people
import ./silos { Settings }

const turned_around = "Leave out the mark that changes the direction of writing."

test "a hand can't hand in a sheet under someone else's name" with scenarios, test_tabs {
  play(() => {
    (miller, _, bo) = (signed_in("admin"), joined("ann"), joined("bo"))
    tab = bo.open_tab("/account")
    tab.type("Your name", "ann")
    tab.click("Change name")
    number = hand_in_sheet(bo, add_silo(miller, "North"), 10)
    expect shown_sheet(miller, number).author == "bo"
    expect tab.is_visible("Someone else has that name.")
  })
}

test "nobody is invited under a name that's taken, though an invitation can be sent again"
    with scenarios {
  play(() => {
    miller = signed_in("admin")
    for _ in 0..2 {
      miller.send(Server.people.invite("Ann", "ann@example.com", :hand))
    }

    expect miller.send(Server.people.invite("ann", "other@example.com", :hand)) fails e
      and e.message == "Someone else has that name."
    expect miller.send(Server.people.list()).size == 2
  })
}

test "a hand can't take a name that looks exactly like the head miller's"
    with scenarios, test_tabs {
  play(() => {
    (name, refusal): (Str, Str?) = each(
      ("Marta Lind\u{2800}", "Someone else has that name."),
      ("Marta\u{2800}Lind", "Someone else has that name."),
      ("\u{202e}dniL atraM\u{202c}", turned_around),
      ("Marta Lund", none),
      ("سلمى", none),
    )

    (_, ann) = (renamed(signed_in("admin"), "Marta Lind"), joined("ann"))
    tab = ann.open_tab("/account")
    tab.type("Your name", name)
    tab.click("Change name")
    expect ann.send(Server.account.me()).name == if refusal is none { name } else { "ann" }
    expect tab.texts(css(".form-error")).first() == refusal
  })
}

test "two silos can't have names that look alike" with scenarios {
  play(() => {
    miller = signed_in("admin")
    _ = add_silo(miller, "North")
    expect add_silo(miller, " north") fails e and e.message == "Another silo has that name."

    // A page shows two spaces as one.
    _ = add_silo(miller, "Silo 1")
    expect add_silo(miller, "Silo  1") fails e and e.message == "Another silo has that name."
  })
}

test "a silo can't take a name that looks exactly like another's" with scenarios {
  play(() => {
    miller = signed_in("admin")
    _ = add_silo(miller, "North")
    expect add_silo(miller, "North\u{2800}") fails e and e.message == "Another silo has that name."
    expect add_silo(miller, "\u{202e}htroN") fails e and e.message == turned_around
  })
}

// ## Every such character, wherever a name is given

// The first and last of each run of characters that Unicode gives this property.
fn having(property: Str) -> List<Char> {
  ends = unicode.property_ranges(property) else panic("that's a property")
  ends.map(code => Char.of(code) else panic("that's a character"))
}

// Names that a page could show as "Old Mill", or as nothing, or that turn around what follows them.
fn disguises() -> List<Text> {
  // Unicode has no property for these, so they're from its charts and from measuring in Chromium.
  blank = having("White_Space") + "\u{2800}\u{13441}\u{13442}\u{1d159}".chars.list()
  unseen = having("Default_Ignorable_Code_Point") + "\u{fff9}\u{fffa}\u{fffb}".chars.list()
  up_to_the_font = "\u{1}\u{7f}\u{115f}\u{1160}\u{3164}\u{ffa0}\u{fffc}".chars.list()

  var names = List<Text>()
  for it in blank + unseen + up_to_the_font { names.extend(["{it}", "{it}Old {it}Mill{it}"]) }
  for it in blank + up_to_the_font { names.push("Old{it}Mill") }
  for it in unseen + up_to_the_font { names.push("Ol{it}d Mill") }
  for it in up_to_the_font { names.push("Ol{it}d{it}Mill") }
  for it in having("Bidi_Control") { names.extend(["{it}lliM dlO", "New Mill{it}"]) }
  names
}

type Way = own_name | invitation | new_silo | renamed_silo

fn give_name(way: Way, miller: TestClient, silo_id: Str, name: Str) {
  if way is :own_name | :invitation {
    typed = UserName.of(name) else fail calls.invalid("The form refuses it.")
    if way is :own_name { _ = renamed(copy miller, typed) }
    if way is :invitation {
      miller.send(Server.people.invite(typed, "bo@example.com", :hand))
    }

    return
  }

  typed = SiloName.of(name) else fail calls.invalid("The form refuses it.")
  if way is :new_silo { _ = add_silo(miller, typed) }
  if way is :renamed_silo {
    change_settings(miller, silo_id, was => Settings { ..was, name: typed })
  }
}

test "no name that could pass for another or for none is saved, however it's given" with scenarios {
  set_time_limit(3m)
  way = each(Way.all)
  play(() => {
    (miller, _) = (signed_in("admin"), renamed(joined("ann"), "Old Mill"))
    (north, _) = (add_silo(miller, "North"), add_silo(miller, "Old Mill"))
    for name in disguises() {
      expect give_name(way, miller, north, name) fails e and e.kind is :invalid
    }

    // A joiner doesn't show either, but Persian needs it.
    give_name(way, miller, north, each("OldMill", "Old\u{2800}Mills", "علی\u{200c}رضا"))
  })
}
