import calls { Edit }
import test_tabs { css }
import server/scenarios
import ./account { joined, signed_in }
import ./main { play }
import ./mill { add_silo, renamed }

const turned_around = "Leave out the mark that changes the direction of writing."

test "a hand can't take a name that looks exactly like the head miller's"
    with scenarios, test_tabs {
  play(() => {
    (name, refusal): (Str, Str?) = each(
      ("Marta Lind\u{2800}", "Someone else has that name."),
      ("Marta\u{2800}Lind", "Someone else has that name."),
      ("\u{202e}dniL atraM\u{202c}", turned_around),
      ("Marta Lund", none),
      ("سلمى", none),
    )

    (_, ann) = (renamed(signed_in("admin"), "Marta Lind"), joined("ann"))
    tab = ann.open_tab("/account")
    tab.type("Your name", name)
    tab.click("Change name")
    expect ann.send(Server.account.me()).name == if refusal is none { name } else { "ann" }
    expect tab.texts(css(".field-error")).first() == refusal
  })
}

test "a silo can't take a name that looks exactly like another's" with scenarios {
  play(() => {
    miller = signed_in("admin")
    _ = add_silo(miller, "North")
    expect add_silo(miller, "North\u{2800}") fails e and e.message == "Another silo has that name."
    expect add_silo(miller, "\u{202e}htroN") fails e and e.message == turned_around
  })
}
