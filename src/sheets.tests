import tasks
import test_tabs { css }
import server/scenarios { TestClient, kill, start, wait }
import ./account { joined, signed_in }
import ./inbox
import ./main { play }
import ./mill {
  accept_sheet, add_silo, ago, correct_depth, correct_sheet, empty_silo, hand_in_sheet, report_of,
  set_gauge, take_back_emptying, today, usual_gauge, withdraw_sheet,
}
import ./stock

fn last_sheet(hand: TestClient, silo_id: Str) -> ShownSheet {
  hand.send(Server.sheets.blank(silo_id)).place.previous else panic("there's no sheet")
}

test "a hand sees what a depth means as they type, and hands the sheet in"
    with scenarios, test_tabs {
  play(() => {
    (ann, north) = (joined("ann"), add_silo(signed_in("admin"), "North"))
    tab = ann.open_tab("/")
    tab.click("Hand in a sheet for North")
    tab.type("Empty depth (m)", "20.01")
    tab.click("Hand in")
    expect tab.is_visible("That's below the floor. North is 20.00\u{a0}m high.")

    tab.type("Empty depth (m)", "7.5")
    expect tab.texts(css("output strong")) == ["490.00 – 510.00 t"]
    tab.type("Moved in (t)", "125.5")
    tab.type("Moved out (t)", "20")
    tab.type("Measured at", "2027-03-01T06:30")
    tab.click("Hand in")
    expect tab.is_visible("Sheet 1 is with the head miller.")
    expect last_sheet(ann, north).status is :waiting and last_sheet(ann, north).figures.depth == 7.5

    tab.click("Hand in a sheet for North")
    expect tab.texts(css(".previous")) == [
      "Count from sheet 1, which ann measured on Mar 1, 2027, 6:30 AM. It had 125.50 t in and 20.00 t out.",
    ]
  })
}

test "a sheet can't be from the future, from long ago, or for a silo that isn't there"
    with scenarios {
  play(() => {
    (ann, north) = (joined("ann"), add_silo(signed_in("admin"), "North"))
    expect hand_in_sheet(ann, north, 10, at: ago(-1m)) fails e
      and e.message == "That time hasn't come yet."
    expect hand_in_sheet(ann, north, 10, at: ago(24h * 367)) fails e
      and e.message.contains("over a year ago")
    nowhere = Seen.of(Starting { silo_id: "nowhere" })
    expect ann.send(Server.sheets.hand_in(nowhere, Entry { depth: 10 })) fails e
      and e.kind is :not_found
  })
}

test "of three hands who hand in the same load at once, two are asked to check" with scenarios {
  play(() => {
    north = add_silo(signed_in("admin"), "North")
    hands = ["ann", "bo", "cy"].map(name => joined(name))
    starting = Seen.of(Starting { silo_id: north })
    call = Server.sheets.hand_in(starting, Entry { depth: 10, moved_in: 25 })
    replies = simulate(only: [], () => tasks.map_index(hands.size, i => hands[i].post_call(call)))
    expect replies.count(reply => reply.status() == 200) == 1
    expect replies.count(reply => reply.contains("no load is counted twice")) == 2
  })
}

test "a hand is stopped once if a sheet arrives while they type" with scenarios, test_tabs {
  play(() => {
    (ann, bo, north) = (joined("ann"), joined("bo"), add_silo(signed_in("admin"), "North"))
    tab = ann.open_tab("/silos/{north}/hand-in")
    tab.type("Empty depth (m)", "9")
    _ = hand_in_sheet(bo, north, 10, moved_in: 25)
    wait(15s)
    tab.click("Hand in")
    expect tab.has_text(css(".previous"), "It had 25.00\u{a0}t in.")
    expect last_sheet(ann, north).author == "bo"
    tab.click("Hand in")
    expect last_sheet(ann, north).author == "ann"
  })
}

test "a sheet is saved once whatever the network does, and outlasts a crash"
    with scenarios, test_tabs {
  play(() => {
    (ann, north) = (joined("ann"), add_silo(signed_in("admin"), "North"))
    tab = ann.open_tab("/silos/{north}/hand-in")
    tab.type("Empty depth (m)", "9")
    tab.set_network(each(:lost_request(1), :lost_reply(1), :repeat(5s)))
    tab.click("Hand in")
    wait(45s)
    expect tab.address() == "/"
    kill()
    start([])
    expect last_sheet(ann, north).number == 1
  })
}

test "a hand is stopped if a late sheet arrives while they type" with scenarios, test_tabs {
  play(() => {
    (ann, bo, north) = (joined("ann"), joined("bo"), add_silo(signed_in("admin"), "North"))
    _ = hand_in_sheet(bo, north, 10, at: ago(1h))
    tab = ann.open_tab("/silos/{north}/hand-in")
    tab.type("Empty depth (m)", "10")
    tab.type("Moved in (t)", "25")
    tab.type("Measured at", "2027-03-01T06:00")
    _ = hand_in_sheet(bo, north, 10, moved_in: 25, at: ago(3h))
    wait(15s)
    tab.click("Hand in")
    expect ann.send(Server.stock.board())[0].open_sheets == 2
  })
}

test "weights that were typed before another sheet arrived aren't put back by a reload"
    with scenarios, test_tabs {
  play(() => {
    (ann, bo, north) = (joined("ann"), joined("bo"), add_silo(signed_in("admin"), "North"))
    tab = ann.open_tab("/silos/{north}/hand-in")
    tab.type("Empty depth (m)", "9")
    tab.type("Moved in (t)", "25")
    _ = hand_in_sheet(bo, north, 9, moved_in: 25)
    tab.reload()
    tab.click("Hand in")
    expect last_sheet(ann, north).author == "bo"
    expect tab.screen().contains("You had typed: “9 25”")
  })
}

test "a hand whose sheet is late is told to count from the one before it, and of the one after"
    with scenarios, test_tabs {
  play(() => {
    (ann, bo, north) = (joined("ann"), joined("bo"), add_silo(signed_in("admin"), "North"))
    _ = hand_in_sheet(bo, north, 10, at: ago(5h))
    _ = hand_in_sheet(bo, north, 9.8, moved_in: 8, at: ago(1h))
    tab = ann.open_tab("/silos/{north}/hand-in")
    tab.type("Measured at", "2027-03-01T06:00")
    expect tab.texts(css(".previous"))
      == ["Count from sheet 1, which bo measured on Mar 1, 2027, 4:00 AM. It had nothing moved."]
    expect tab.texts(css(".next")) == [
      "Sheet 2 was measured after this, on Mar 1, 2027, 8:00 AM, and has 8.00 t in. If that counts any of your loads too, say so in your note, so that the head miller can return it.",
    ]
  })
}

// ## Whatever happens while a sheet is half typed

type Meanwhile =
  | new_sheet
  | late_sheet
  | sheet_in_an_earlier_fill
  | weight_corrected
  | time_corrected
  | withdrawn
  | emptied
  | emptying_taken_back
  | depth_corrected
  | accepted

// The silo has been emptied, and has sheets 1 and 2 since then.
fn bring_about(miller: TestClient, silo_id: Str, event: Meanwhile) {
  match event {
    :new_sheet => _ = hand_in_sheet(miller, silo_id, 10)
    :late_sheet => _ = hand_in_sheet(miller, silo_id, 10, at: ago(3h))
    :sheet_in_an_earlier_fill => _ = hand_in_sheet(miller, silo_id, 10, at: ago(6h))
    :weight_corrected => correct_sheet(miller, 1, entry => Entry { ..entry, moved_out: 5 })
    :time_corrected => correct_sheet(miller, 2, entry => Entry { ..entry, measured_at: none })
    :withdrawn => withdraw_sheet(miller, 1)
    :emptied => empty_silo(miller, silo_id, at: ago(3h))
    :emptying_taken_back => take_back_emptying(miller, silo_id)
    :depth_corrected => correct_depth(miller, 2, 11)
    :accepted => accept_sheet(miller, 2)
  }
}

type Absence = stays | reloads | goes_back | follows_links | reopens

test "a half-typed sheet goes through exactly if nothing has changed which loads are written down"
    with scenarios, test_tabs {
  set_time_limit(5m)
  (event, absence) = (each(Meanwhile.all), each(Absence.all))
  play(() => {
    (miller, ann) = (signed_in("admin"), joined("ann"))
    north = add_silo(miller, "North")
    empty_silo(miller, north, at: ago(5h))
    for time in [4h, 2h] {
      _ = hand_in_sheet(miller, north, 10, moved_in: 10, at: ago(time))
    }

    var tab = ann.open_tab("/silos/{north}/hand-in")
    tab.type("Empty depth (m)", "9")
    tab.type("Moved in (t)", "25")
    if absence is :goes_back | :follows_links { tab.click("Silos") }
    if absence is :reopens { tab.close() }
    bring_about(miller, north, event)
    wait(15s)
    match absence {
      :stays => {}
      :reloads => tab.reload()
      :goes_back => tab.back()
      :follows_links => tab.click("Hand in a sheet for North")
      :reopens => tab = ann.open_tab("/silos/{north}/hand-in")
    }

    wait(2s)
    tab.click("Hand in")
    is_saved = not ann.send(Server.inbox.list()).with_others.is_empty()
    expect is_saved == (event is :depth_corrected | :accepted)
  })
}

// ## Whenever a sheet was measured

test "the form tells of the sheets and the settings that its sheet then really has"
    with scenarios, test_tabs {
  set_time_limit(5m)
  hour = each(0..=8)
  play(() => {
    miller = signed_in("admin")
    north = add_silo(miller, "North")
    for hours in [1h, 3h, 6h, 7h] { _ = hand_in_sheet(miller, north, 10, at: today(hours + 30s)) }

    empty_silo(miller, north, at: today(4h))
    set_gauge(miller, north, Gauge { ..usual_gauge, weight_per_meter: 30 })

    tab = miller.open_tab("/silos/{north}/hand-in")
    tab.type("Empty depth (m)", "10")
    tab.type("Measured at", "2027-03-01T0{hour}:00")
    (told, meant) = (tab.texts(css(".previous, .next")), tab.texts(css("output strong"))[0])
    tab.click("Hand in")

    fill = if hour <= 4 { 1 } else { 2 }
    order = report_of(miller, north, fill).open.map(sheet => sheet.number)
    at = order.find(5) else panic("it's in that fill")
    expect told[0].starts_with(
      if at > 0 {
        "Count from sheet {order[at - 1]},"
      } else if fill == 1 {
        "This is the silo's first sheet"
      } else {
        "The silo was empty"
      }
    )
    later = order[at + 1..].list() + if fill == 1 { [3, 4] } else { [] }
    expect told.get(1).map(it => Text(it.cut_text(" was").0))
      == later.first().map(number => "Sheet {number}")
    tab.visit("/sheets/5")
    expect tab.texts(css(".stats dd")).has("Means {meant}")

    // The same goes for a correction, which here moves a sheet to that time.
    tab.visit("/sheets/4/correct")
    tab.type("Measured at", "2027-03-01T0{hour}:00")
    expect tab.texts(css("output strong")) == [meant]
  })
}
