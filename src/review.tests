// Who may do what to a sheet, and the head miller's decisions on one.
import tasks
import test_tabs { css }
import server/scenarios { TestClient }
import ./access { SheetAction }
import ./account { joined, signed_in }
import ./main { play }
import ./mill {
  accept_sheet, add_silo, correct_depth, count_reading_again, hand_in_sheet, measure, return_sheet,
  seen_sheet, set_reading_aside, shown_sheet, withdraw_sheet,
}
import ./screens { fill_figures, fill_working }
import ./sheet_details
import ./sheets

test "if a sheet is accepted and withdrawn at once, just one of those happens" with scenarios {
  play(() => {
    (miller, ann) = (signed_in("admin"), joined("ann"))
    seen = seen_sheet(miller, hand_in_sheet(ann, add_silo(miller, "North"), 10))
    moves = [(miller, Server.review.accept(seen)), (copy ann, Server.sheets.withdraw(seen))]
    worked = simulate(only: [], () => {
      tasks.map_index(2, i => moves[i].0.post_call(moves[i].1).status() < 300)
    })

    expect worked[0] != worked[1]
    expect shown_sheet(ann, 1).status == if worked[0] { :accepted } else { :withdrawn }
  })
}

test "a sheet is accepted once, even if the server crashes or its disk fails" with scenarios {
  play(() => {
    miller = signed_in("admin")
    seen = seen_sheet(miller, hand_in_sheet(miller, add_silo(miller, "North"), 10))
    same_call = miller.with_header("idempotency-key", "accepting")
    _ = simulate(() => same_call.post_call(Server.review.accept(seen)))
    same_call.send(Server.review.accept(seen))
    expect miller.send(Server.sheet_details.of_sheet(1)).history.size == 2
  })
}

fn act(person: TestClient, action: SheetAction, number: Int) {
  match action {
    :correct => correct_depth(person, number, 12)
    :withdraw => withdraw_sheet(person, number)
    :accept => accept_sheet(person, number)
    :send_back => return_sheet(person, number)
    :set_aside => set_reading_aside(person, number)
    :count_again => count_reading_again(person, number)
  }
}

// What may be done to Ann's sheet, after the head miller or Ann has done `last` to it.
table expected_actions(person: Str, last: SheetAction) -> List<SheetAction> {
  "ann"    | :correct or :send_back  => [:correct, :withdraw]
  "miller" | :correct                => [:accept, :send_back]
  "miller" | :send_back              => [:withdraw]
  "miller" | :accept or :count_again => [:send_back, :set_aside]
  "miller" | :set_aside              => [:send_back, :count_again]
  _        | _                       => []
}

test "each person is offered what they may do to a sheet, and refused the rest" with scenarios {
  set_time_limit(2m)
  play(() => {
    (miller, ann, bo) = (signed_in("admin"), joined("ann"), joined("bo"))
    north = add_silo(miller, "North")
    for (name, person) in [("miller", copy miller), ("ann", copy ann), ("bo", bo)] {
      for last in SheetAction.all {
        number = hand_in_sheet(ann, north, 10)
        if last is :set_aside | :count_again { accept_sheet(miller, number) }
        if last is :count_again { set_reading_aside(miller, number) }
        act(if last is :correct | :withdraw { ann } else { miller }, last, number)
        expected = expected_actions(name, last)
        expect shown_sheet(person, number).actions == expected
        for action in SheetAction.all.filter(it => not expected.has(it)) {
          expect act(person, action, number) fails e and e.kind is :forbidden
        }
      }
    }
  })
}

// ## Setting a reading aside

test "the head miller settles a conflict by setting a reading aside, and can count it again"
    with scenarios, test_tabs {
  play(() => {
    (miller, ann) = (signed_in("admin"), joined("ann"))
    north = add_silo(miller, "North")
    _ = (measure(miller, north, 10), measure(miller, north, 9.9))  // 390 to 410, and 394 to 414
    _ = measure(miller, north, 13.5, moved_out: 100)               // 250 to 270
    (office, phone) = (miller.open_tab("/silos/{north}"), ann.open_tab("/silos/{north}"))
    expect phone.texts(css(".without")) == [
      "Without this depth, the rest still conflict.",
      "Without this depth, the rest agree on 294.00 – 310.00 t.",
    ]
    expect phone.count(css(".suspect button")) == 0

    office.click("Set aside sheet 3")
    office.type("Reason", "The tape snagged.")
    office.click("Set it aside")
    expect fill_figures(office) == ["294.00 – 310.00 t", "About 302.00 t", "300.00 t"]
    expect fill_working(office)
      == ["16.00 t wide, from 2 readings", "400.00 t at the start, 0.00 t in, 100.00 t out"]
    expect office.texts(css("tbody td:last-child"))[0] == "Set aside"
    expect office.count(css(".bar.aside")) == 1 and office.count(css("dialog")) == 0
    expect office.count(css("#notices")) == 0

    office.visit("/sheets/3")
    office.click("Count sheet 3 again")
    phone.reload()
    expect phone.is_visible("Readings conflict")
    expect phone.texts(css(".logbook p")) == [
      "Counted the reading on sheet 3 again",
      "Set aside the reading on sheet 3: The tape snagged.",
      "Set up as 20.00 m high · 40.00 t per meter · ± 0.25 m",
    ]
  })
}

test "a reading that was set aside and then returned doesn't count again without a word"
    with scenarios, test_tabs {
  play(() => {
    miller = signed_in("admin")
    north = add_silo(miller, "North")
    _ = measure(miller, north, 10)                               // 390 to 410
    set_reading_aside(miller, measure(miller, north, 10.4, 50))  // 374 to 394
    return_sheet(miller, 2, reason: "Nothing came in.")
    tab = miller.open_tab("/sheets/2/correct")
    tab.type("Moved in (t)", "0")
    tab.click("Hand in again")
    expect tab.texts(css(".outlook.warning p")) == [
      "It fits. The range would be 390.00 – 394.00 t, 16.00 t narrower.",
      "The book would be too high by at least 6.00 t.",
      "Accepting it counts its reading again, which was set aside: The tape snagged.",
    ]

    tab.click("Accept sheet 2")
    tab.visit("/silos/{north}")
    expect tab.texts(css(".logbook p"))[0] == "Counted the reading on sheet 2 again"
  })
}
