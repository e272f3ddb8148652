import tasks
import test_tabs { css }
import server/scenarios { TestClient, wait }
import ./access { SheetAction }
import ./account { joined, signed_in }
import ./main { play }
import ./mill {
  accept_sheet, add_silo, ago, as_seen, correct_depth, count_reading_again, hand_in_sheet, measure,
  return_sheet, set_reading_aside, shown_sheet, withdraw_sheet,
}
import ./screens { fill_figures, fill_working }
import ./sheets

test "the head miller never accepts figures that they haven't seen" with scenarios {
  play(() => {
    (miller, ann) = (signed_in("admin"), joined("ann"))
    number = hand_in_sheet(ann, add_silo(miller, "North"), 10)
    seen = as_seen(miller, number)
    correct_depth(ann, number, 2)
    expect miller.send(Server.review.accept(seen)) fails e and e.code == "changed_elsewhere"
    expect shown_sheet(ann, number).status is :waiting
  })
}

test "an accepted sheet has to be returned before it's corrected" with scenarios {
  play(() => {
    (miller, ann) = (signed_in("admin"), joined("ann"))
    number = hand_in_sheet(ann, add_silo(miller, "North"), 10)
    accept_sheet(miller, number)
    expect correct_depth(ann, number, 11) fails e
      and e.message == "This sheet has been accepted. Ask the head miller to return it."
    return_sheet(miller, number)
    correct_depth(ann, number, 11)
    expect shown_sheet(ann, number).status is :waiting
    expect shown_sheet(ann, number).figures.depth == 11
  })
}

test "if a sheet is accepted and withdrawn at once, just one of those happens" with scenarios {
  play(() => {
    (miller, ann) = (signed_in("admin"), joined("ann"))
    seen = as_seen(miller, hand_in_sheet(ann, add_silo(miller, "North"), 10))
    moves = [(miller, Server.review.accept(seen)), (copy ann, Server.sheets.withdraw(seen))]
    worked = simulate(only: [], () => {
      tasks.map_index(2, i => moves[i].0.post_call(moves[i].1).status() < 300)
    })

    expect worked[0] != worked[1]
    expect shown_sheet(ann, 1).status == if worked[0] { :accepted } else { :withdrawn }
  })
}

test "a sheet is accepted once, even if the server crashes or its disk fails" with scenarios {
  play(() => {
    miller = signed_in("admin")
    seen = as_seen(miller, hand_in_sheet(miller, add_silo(miller, "North"), 10))
    same_call = miller.with_header("idempotency-key", "accepting")
    _ = simulate(() => same_call.post_call(Server.review.accept(seen)))
    same_call.send(Server.review.accept(seen))
    expect miller.send(Server.sheets.details(1)).history.size == 2
  })
}

fn act(person: TestClient, action: SheetAction, number: Int) {
  match action {
    :correct => correct_depth(person, number, 12)
    :withdraw => withdraw_sheet(person, number)
    :accept => accept_sheet(person, number)
    :send_back => return_sheet(person, number)
    :set_aside => set_reading_aside(person, number)
    :count_again => count_reading_again(person, number)
  }
}

// What may be done to Ann's sheet, after the head miller or Ann has done `last` to it.
table expected_actions(person: Str, last: SheetAction) -> List<SheetAction> {
  "ann"    | :correct or :send_back  => [:correct, :withdraw]
  "miller" | :correct                => [:accept, :send_back]
  "miller" | :send_back              => [:withdraw]
  "miller" | :accept or :count_again => [:send_back, :set_aside]
  "miller" | :set_aside              => [:send_back, :count_again]
  _        | _                       => []
}

test "each person is offered what they may do to a sheet, and refused the rest" with scenarios {
  set_time_limit(2m)
  play(() => {
    (miller, ann, bo) = (signed_in("admin"), joined("ann"), joined("bo"))
    north = add_silo(miller, "North")
    for (name, person) in [("miller", copy miller), ("ann", copy ann), ("bo", bo)] {
      for last in SheetAction.all {
        number = hand_in_sheet(ann, north, 10)
        if last is :set_aside | :count_again { accept_sheet(miller, number) }
        if last is :count_again { set_reading_aside(miller, number) }
        act(if last is :correct | :withdraw { ann } else { miller }, last, number)
        expected = expected_actions(name, last)
        expect shown_sheet(person, number).actions == expected
        for action in SheetAction.all.filter(it => not expected.has(it)) {
          expect act(person, action, number) fails e and e.kind is :forbidden
        }
      }
    }
  })
}

// ## Through the page

test "a sheet is returned, corrected and accepted, and its history tells the story"
    with scenarios, test_tabs {
  play(() => {
    (miller, ann) = (signed_in("admin"), joined("ann"))
    _ = hand_in_sheet(ann, add_silo(miller, "North"), 10, moved_in: 250, moved_out: 3, at: ago(1h))
    office = miller.open_tab("/sheets/1")
    expect office.texts(css(".stats dd"))
      == ["10.00 m", "Means 390.00 – 410.00 t", "250.00 t", "3.00 t"]
    office.click("Return sheet 1")
    office.type("Reason", "That was 25, surely.")
    office.click("Return it")
    expect office.is_visible("Returned") and not office.is_visible("Return it")

    phone = ann.open_tab("/sheets/1")
    expect not phone.is_visible("Accept sheet 1")
    phone.click("Correct sheet 1")
    expect phone.is_visible("Head miller returned it: That was 25, surely.")
    phone.type("Moved in (t)", "25")
    phone.click("Hand in again")

    office.reload()
    office.click("Accept sheet 1")
    expect office.texts(css(".history p")) == [
      "Handed in with a depth of 10.00 m on Mar 1, 2027, 8:00 AM, and 250.00 t in and 3.00 t out",
      "Returned: That was 25, surely.",
      "Handed in again with a depth of 10.00 m on Mar 1, 2027, 8:00 AM, and 25.00 t in and 3.00 t out",
      "Accepted",
    ]
    expect joined("bo").open_tab("/sheets/1").count(css(".history")) == 0
  })
}

test "a correction that leaves the time alone keeps it exactly" with scenarios, test_tabs {
  play(() => {
    miller = signed_in("admin")
    north = add_silo(miller, "North")
    wait(31_234ms)
    measured_at = shown_sheet(miller, hand_in_sheet(miller, north, 10)).figures.measured_at
    tab = miller.open_tab("/sheets/1/correct")
    tab.type("Empty depth (m)", "11")
    tab.click("Hand in again")
    expect tab.address() == "/sheets/1"
    expect shown_sheet(miller, 1).figures.measured_at == measured_at
  })
}

test "Accept is stopped once if the figures changed on the screen" with scenarios, test_tabs {
  play(() => {
    (miller, ann) = (signed_in("admin"), joined("ann"))
    _ = hand_in_sheet(ann, add_silo(miller, "North"), 10)
    office = miller.open_tab("/sheets/1")
    correct_depth(ann, 1, 2)
    wait(15s)
    office.click("Accept sheet 1")
    expect shown_sheet(ann, 1).status is :waiting and office.is_visible("2.00\u{a0}m")
    office.click("Accept sheet 1")
    expect shown_sheet(ann, 1).status is :accepted
  })
}

test "a hand withdraws a sheet, and the next one doesn't count from it" with scenarios, test_tabs {
  play(() => {
    (ann, north) = (joined("ann"), add_silo(signed_in("admin"), "North"))
    phone = ann.open_tab("/sheets/{hand_in_sheet(ann, north, 10)}")
    phone.click("Withdraw sheet 1")
    phone.click(css("dialog button", text: "Withdraw"))
    expect phone.texts(css("h1")) == ["Sheet 1 Withdrawn"]
    expect ann.send(Server.sheets.blank(north)).place.previous is none
  })
}

test "the head miller settles a conflict by setting a reading aside, and can count it again"
    with scenarios, test_tabs {
  play(() => {
    (miller, ann) = (signed_in("admin"), joined("ann"))
    north = add_silo(miller, "North")
    _ = (measure(miller, north, 10), measure(miller, north, 9.9))  // 390 to 410, and 394 to 414
    _ = measure(miller, north, 13.5, moved_out: 100)               // 250 to 270
    (office, phone) = (miller.open_tab("/silos/{north}"), ann.open_tab("/silos/{north}"))
    expect phone.texts(css(".without")) == [
      "Without this depth, the rest still conflict.",
      "Without this depth, the rest agree on 294.00 – 310.00 t.",
    ]
    expect phone.count(css(".suspect button")) == 0

    office.click("Set aside sheet 3")
    office.type("Reason", "The tape snagged.")
    office.click("Set it aside")
    expect fill_figures(office) == ["294.00 – 310.00 t", "About 302.00 t", "300.00 t"]
    expect fill_working(office)
      == ["16.00 t wide, from 2 readings", "400.00 t at the start, 0.00 t in, 100.00 t out"]
    expect office.texts(css("tbody td:last-child"))[0] == "Set aside"
    expect office.count(css(".bar.aside")) == 1 and office.count(css("dialog")) == 0
    expect office.count(css("#notices")) == 0

    office.visit("/sheets/3")
    office.click("Count sheet 3 again")
    phone.reload()
    expect phone.is_visible("Readings conflict")
    expect phone.texts(css(".logbook p")) == [
      "Counted the reading on sheet 3 again",
      "Set aside the reading on sheet 3: The tape snagged.",
      "Set up as 20.00 m high · 40.00 t per meter · ± 0.25 m",
    ]
  })
}

test "a reading that was set aside and then returned doesn't count again without a word"
    with scenarios, test_tabs {
  play(() => {
    miller = signed_in("admin")
    north = add_silo(miller, "North")
    _ = measure(miller, north, 10)                               // 390 to 410
    set_reading_aside(miller, measure(miller, north, 10.4, 50))  // 374 to 394
    return_sheet(miller, 2, reason: "Nothing came in.")
    tab = miller.open_tab("/sheets/2/correct")
    tab.type("Moved in (t)", "0")
    tab.click("Hand in again")
    expect tab.texts(css(".outlook.warning p")) == [
      "It fits. The range would be 390.00 – 394.00 t, 16.00 t narrower.",
      "The book would be too high by at least 6.00 t.",
      "Accepting it counts its reading again, which was set aside: The tape snagged.",
    ]

    tab.click("Accept sheet 2")
    tab.visit("/silos/{north}")
    expect tab.texts(css(".logbook p"))[0] == "Counted the reading on sheet 2 again"
  })
}

test "a returned sheet is handed in again with its true time, though that's now over a year ago"
    with scenarios, test_tabs {
  play(() => {
    miller = signed_in("admin")
    _ = measure(miller, add_silo(miller, "North"), 10, moved_in: 250, at: ago(24h * 365))
    wait(48h)
    return_sheet(miller, 1, reason: "That was 25, surely.")
    tab = miller.open_tab("/sheets/1/correct")
    tab.type("Moved in (t)", "25")
    tab.click("Hand in again")
    expect tab.texts(css("h1")) == ["Sheet 1 Waiting"]

    tab.click("Correct sheet 1")
    tab.type("Measured at", "2026-02-01T09:00")
    tab.click("Hand in again")
    expect tab.is_visible("That's over a year ago. Check the date.")
  })
}

test "a note that was corrected can still be read in the sheet's history"
    with scenarios, test_tabs {
  play(() => {
    miller = signed_in("admin")
    tab = miller.open_tab("/silos/{add_silo(miller, "North")}/hand-in")
    tab.type("Empty depth (m)", "10")
    tab.type("Note", "Ticket 441")
    tab.click("Hand in")
    tab.visit("/sheets/1/correct")
    tab.type("Note", "Ticket 999")
    tab.click("Hand in again")
    expect tab.texts(css(".history blockquote")) == ["Ticket 441", "Ticket 999"]
  })
}

test "whichever field is corrected, the history shows a difference" with scenarios, test_tabs {
  play(() => {
    miller = signed_in("admin")
    _ = hand_in_sheet(miller, add_silo(miller, "North"), 10)
    tab = miller.open_tab("/sheets/1/correct")
    changes = [
      ("Empty depth (m)", "11"),
      ("Moved in (t)", "1"),
      ("Moved out (t)", "1"),
      ("Measured at", "2027-03-01T08:00"),
      ("Note", "Ticket 441"),
    ]

    expect tab.count(css("form input, form textarea")) == changes.size  // so that none is missed
    tab.type("Empty depth (m)", "10.5")
    tab.click("Hand in again")
    for (field, text) in changes {
      tab.click("Correct sheet 1")
      tab.type(field, text)
      tab.click("Hand in again")
      lines = tab.texts(css(".history li > div > :not(small)"))
        .join(" ")
        .split_text("Handed in again")
        .list()
      expect (field, lines[lines.size - 1].trim()) != (field, lines[lines.size - 2].trim())
    }
  })
}
