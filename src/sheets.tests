// Handing in a sheet, and withdrawing it.
import test_tabs { css }
import server/scenarios { kill, start, wait }
import ./account { joined, signed_in }
import ./main { play }
import ./mill { add_silo, ago, hand_in_sheet, last_sheet }

test "a hand sees what a depth means as they type, and hands the sheet in"
    with scenarios, test_tabs {
  play(() => {
    (ann, north) = (joined("ann"), add_silo(signed_in("admin"), "North"))
    tab = ann.open_tab("/")
    tab.click("Hand in a sheet for North")
    tab.type("Empty depth (m)", "20.01")
    tab.click("Hand in")
    expect tab.is_visible("That's below the floor. North is 20.00\u{a0}m high.")

    tab.type("Empty depth (m)", "7.5")
    expect tab.texts(css("output strong")) == ["490.00 – 510.00 t"]
    tab.type("Moved in (t)", "125.5")
    tab.type("Moved out (t)", "20")
    tab.type("Measured at", "2027-03-01T06:30")
    tab.click("Hand in")
    expect tab.is_visible("Sheet 1 is with the head miller.")
    expect last_sheet(ann, north).status is :waiting and last_sheet(ann, north).figures.depth == 7.5

    tab.click("Hand in a sheet for North")
    expect tab.texts(css(".previous")) == [
      "Count from sheet 1, which ann measured on Mar 1, 2027, 6:30 AM. It had 125.50 t in and 20.00 t out.",
    ]
  })
}

test "a sheet can't be from the future, from long ago, or for a silo that isn't there"
    with scenarios {
  play(() => {
    (ann, north) = (joined("ann"), add_silo(signed_in("admin"), "North"))
    expect hand_in_sheet(ann, north, 10, at: ago(-1m)) fails e
      and e.message == "That time hasn't come yet."
    expect hand_in_sheet(ann, north, 10, at: ago(24h * 367)) fails e
      and e.message.contains("over a year ago")
    nowhere = Seen.of(LoadsBasis { silo_id: "nowhere" })
    expect ann.send(Server.sheets.hand_in(nowhere, Entry { depth: 10 })) fails e
      and e.kind is :not_found
  })
}

test "a sheet is saved once whatever the network does, and outlasts a crash"
    with scenarios, test_tabs {
  play(() => {
    (ann, north) = (joined("ann"), add_silo(signed_in("admin"), "North"))
    tab = ann.open_tab("/silos/{north}/hand-in")
    tab.type("Empty depth (m)", "9")
    tab.set_network(each(:lost_request(1), :lost_reply(1), :repeat(5s)))
    tab.click("Hand in")
    wait(45s)
    expect tab.address() == "/"
    kill()
    start([])
    expect last_sheet(ann, north).number == 1
  })
}

test "a hand withdraws a sheet, and the next one doesn't count from it" with scenarios, test_tabs {
  play(() => {
    (ann, north) = (joined("ann"), add_silo(signed_in("admin"), "North"))
    phone = ann.open_tab("/sheets/{hand_in_sheet(ann, north, 10)}")
    phone.click("Withdraw sheet 1")
    phone.click(css("dialog button", text: "Withdraw"))
    expect phone.texts(css("h1")) == ["Sheet 1 Withdrawn"]
    expect ann.send(Server.sheets.blank(north)).place.previous is none
  })
}
