// Correcting a sheet, and the times that a correction may give it.
import calls { Edit }
import tasks
import test_tabs { BrowserTab, css }
import server/scenarios { TestClient, wait }
import ../share/gauge { Gauge }
import ./account { joined, signed_in }
import ./main { play }
import ./mill {
  accept_sheet, accepted_in, add_silo, ago, correct_depth, correct_sheet, discard_sheet, empty_silo,
  hand_in_sheet, measure, return_sheet, seen_loads, set_gauge, set_reading_aside, shown_sheet,
  today, usual_gauge,
}
import ./screens { card, fill_figures, neighbors }
import ./sheet_details
import ./sheets { Entry }

test "an accepted sheet has to be returned before it's corrected" with scenarios {
  play(() => {
    (miller, ann) = (signed_in("admin"), joined("ann"))
    number = hand_in_sheet(ann, add_silo(miller, "North"), 10)
    accept_sheet(miller, number)
    expect correct_depth(ann, number, 11) fails e
      and e.message == "This sheet has been accepted. Ask the head miller to return it."
    return_sheet(miller, number)
    correct_depth(ann, number, 11)
    expect shown_sheet(ann, number).status is :waiting
    expect shown_sheet(ann, number).figures.depth == 11
  })
}

test "a sheet is returned, corrected and accepted, and its history tells the story"
    with scenarios, test_tabs {
  play(() => {
    (miller, ann) = (signed_in("admin"), joined("ann"))
    _ = hand_in_sheet(ann, add_silo(miller, "North"), 10, moved_in: 250, moved_out: 3, at: ago(1h))
    office = miller.open_tab("/sheets/1")
    expect office.texts(css(".stats dd"))
      == ["10.00 m", "Means 390.00 – 410.00 t", "250.00 t", "3.00 t"]
    office.click("Return sheet 1")
    office.type("Reason", "That was 25, surely.")
    office.click("Return it")
    expect office.is_visible("Returned") and not office.is_visible("Return it")

    phone = ann.open_tab("/sheets/1")
    expect not phone.is_visible("Accept sheet 1")
    phone.click("Correct sheet 1")
    expect phone.is_visible("Head miller returned it: That was 25, surely.")
    phone.type("Moved in (t)", "25")
    phone.click("Hand in again")

    office.reload()
    office.click("Accept sheet 1")
    expect office.texts(css(".history p")) == [
      "Handed in with a depth of 10.00 m on Mar 1, 2027, 8:00 AM, and 250.00 t in and 3.00 t out",
      "Returned: That was 25, surely.",
      "Handed in again with a depth of 10.00 m on Mar 1, 2027, 8:00 AM, and 25.00 t in and 3.00 t out",
      "Accepted",
    ]
    expect joined("bo").open_tab("/sheets/1").count(css(".history")) == 0
  })
}

test "a note that was corrected can still be read in the sheet's history"
    with scenarios, test_tabs {
  play(() => {
    miller = signed_in("admin")
    tab = miller.open_tab("/silos/{add_silo(miller, "North")}/hand-in")
    tab.type("Empty depth (m)", "10")
    tab.type("Note", "Ticket 441")
    tab.click("Hand in")
    tab.visit("/sheets/1/correct")
    tab.type("Note", "Ticket 999")
    tab.click("Hand in again")
    expect tab.texts(css(".history blockquote")) == ["Ticket 441", "Ticket 999"]
  })
}

test "whichever field is corrected, the history shows a difference" with scenarios, test_tabs {
  play(() => {
    miller = signed_in("admin")
    _ = hand_in_sheet(miller, add_silo(miller, "North"), 10)
    tab = miller.open_tab("/sheets/1/correct")
    changes = [
      ("Empty depth (m)", "11"),
      ("Moved in (t)", "1"),
      ("Moved out (t)", "1"),
      ("Measured at", "2027-03-01T08:00"),
      ("Note", "Ticket 441"),
    ]

    expect tab.count(css("form input, form textarea")) == changes.size  // so that none is missed
    tab.type("Empty depth (m)", "10.5")
    tab.click("Hand in again")
    for (field, text) in changes {
      tab.click("Correct sheet 1")
      tab.type(field, text)
      tab.click("Hand in again")
      lines = tab.texts(css(".history li > div > :not(small)"))
        .join(" ")
        .split_text("Handed in again")
        .list()
      expect (field, lines[lines.size - 1].trim()) != (field, lines[lines.size - 2].trim())
    }
  })
}

// ## Moving a sheet

// Ann's sheet 2 has a misread depth and has been returned. Bo's sheet 3 counts from it, and is
// waiting. The silo holds 380 t. Returns the head miller, Ann and the silo's id.
fn return_a_misread_depth() -> (TestClient, TestClient, Text) {
  (miller, ann, bo) = (signed_in("admin"), joined("ann"), joined("bo"))
  north = add_silo(miller, "North")
  _ = measure(miller, north, 10, at: today(6h))
  return_sheet(miller, hand_in_sheet(ann, north, 12, moved_out: 15, at: today(7h)))
  _ = hand_in_sheet(bo, north, 10.5, moved_out: 5, at: today(8h))
  (miller, ann, north)
}

fn past_sheet(number: Int) -> Text {
  "That time would move it past sheet {number}. Keep the time as it was, ask the head miller to set your depth aside, and put the new depth on a new sheet."
}

fn hand_in_again_at(tab: BrowserTab, typed: Str) {
  tab.type("Measured at", typed)
  tab.click("Hand in again")
}

test "a sheet that's measured again can't pass a later one, so the new depth goes on a new sheet"
    with scenarios, test_tabs {
  play(() => {
    (miller, ann, north) = return_a_misread_depth()
    accept_sheet(miller, 3)
    was = shown_sheet(ann, 2)
    tab = ann.open_tab("/sheets/2/correct")
    tab.type("Empty depth (m)", "10.50")
    tab.type("Moved out (t)", each("15", ""))
    hand_in_again_at(tab, "")
    expect shown_sheet(ann, 2) == was
    expect tab.texts(css(".field-error")) == [past_sheet(3)]

    tab.type("Empty depth (m)", "12")
    tab.type("Moved out (t)", "15")
    hand_in_again_at(tab, "2027-03-01T07:00")
    expect shown_sheet(ann, 2).figures == was.figures
    accept_sheet(miller, 2)
    set_reading_aside(miller, 2)
    accept_sheet(miller, hand_in_sheet(ann, north, 10.5))
    expect card(ann.open_tab("/"))
      == ["370.00 – 390.00 t", "About 380.00 t", "Book 380.00 t", "The book can be right"]
  })
}

test "the form for a correction names the sheet before, and warns of the one after"
    with scenarios, test_tabs {
  play(() => {
    (miller, ann, _) = return_a_misread_depth()
    accept_sheet(miller, 3)
    tab = ann.open_tab("/sheets/2/correct")
    between: List<Text> = [
      "Count from sheet 1, which Head miller measured on Mar 1, 2027, 6:00 AM. It had nothing moved.",
      "Sheet 3 was measured after this, on Mar 1, 2027, 8:00 AM, and has 5.00 t out. If that counts any of your loads too, say so in your note, so that the head miller can return it.",
    ]

    expect neighbors(tab) == between
    tab.type("Measured at", each("2027-03-01T06:30", "2027-03-01T07:30", "2027-03-01T08:00"))
    expect neighbors(tab) == between

    tab.type("Measured at", "2027-03-01T05:00")
    expect neighbors(tab)[0].starts_with("This is the silo's first sheet")
    expect neighbors(tab)[1].starts_with("Sheet 1 was measured after this")
  })
}

test "a sheet may move earlier, or up to the time of a later one that has a higher number"
    with scenarios, test_tabs {
  play(() => {
    (typed, time, order): (Str, Duration, List<Int>) =
      each(("07:30", 450m, [1, 2, 3]), ("08:00", 8h, [1, 2, 3]), ("05:00", 5h, [2, 1, 3]))
    (miller, ann, north) = return_a_misread_depth()
    accept_sheet(miller, 3)
    hand_in_again_at(ann.open_tab("/sheets/2/correct"), "2027-03-01T{typed}")
    accept_sheet(miller, 2)
    expect shown_sheet(ann, 2).figures.measured_at == today(time)
    expect accepted_in(ann, north, 1) == order
  })
}

type Later = accepted | waiting | in_a_later_fill | withdrawn

test "any later sheet is in the way, unless it has been withdrawn" with scenarios, test_tabs {
  play(() => {
    (later, typed) = (each(Later.all), each("2027-03-01T08:01", ""))
    (miller, ann, north) = return_a_misread_depth()
    if later is :accepted | :in_a_later_fill { accept_sheet(miller, 3) }
    if later is :in_a_later_fill { empty_silo(miller, north, at: today(450m)) }
    if later is :withdrawn { discard_sheet(miller, 3) }
    tab = ann.open_tab("/sheets/2/correct")
    hand_in_again_at(tab, typed)
    sheet = shown_sheet(ann, 2)
    if later is :withdrawn {
      expect sheet.status is :waiting and sheet.figures.measured_at > today(8h)
    } else {
      expect sheet.status is :returned and tab.texts(css(".field-error")) == [past_sheet(3)]
    }
  })
}

test "a sheet stops short of the first one that it would pass, even at that one's very time"
    with scenarios, test_tabs {
  play(() => {
    (miller, ann) = (signed_in("admin"), joined("ann"))
    north = add_silo(miller, "North")
    for time in [6h, 8h] { _ = measure(miller, north, 10, at: today(time)) }
    _ = hand_in_sheet(ann, north, 10, at: today(7h))
    discard_sheet(miller, hand_in_sheet(miller, north, 10, at: today(7h + 30m)))
    _ = measure(miller, north, 10, at: today(8h + 30m))

    typed = each("07:59", "08:00", "08:45")
    tab = ann.open_tab("/sheets/3/correct")
    tab.type("Measured at", "2027-03-01T{typed}")
    named = neighbors(tab)
    tab.click("Hand in again")
    if typed == "07:59" {
      expect named[0].starts_with("Count from sheet 1,")
      expect named[1].starts_with("Sheet 2 was measured after this")
      expect shown_sheet(ann, 3).figures.measured_at == today(7h + 59m)
    } else {
      expect tab.texts(css(".field-error")) == [past_sheet(2)]
      expect shown_sheet(ann, 3).figures.measured_at == today(7h)
    }
  })
}

test "a sheet that's moved past an emptying goes in the new fill, and has its settings"
    with scenarios, test_tabs {
  play(() => {
    (miller, ann) = (signed_in("admin"), joined("ann"))
    north = add_silo(miller, "North")
    _ = measure(miller, north, 10, at: today(6h))
    _ = hand_in_sheet(ann, north, 15, moved_in: 180, at: today(7h))
    empty_silo(miller, north, at: today(7h + 30m))
    set_gauge(miller, north, Gauge { ..usual_gauge, weight_per_meter: 36 })

    tab = ann.open_tab("/sheets/2/correct")
    tab.type("Measured at", "2027-03-01T07:30")
    expect tab.texts(css("output strong")) == ["190.00 – 210.00 t"]
    expect neighbors(tab)[0].starts_with("Count from sheet 1,")
    tab.type("Measured at", "2027-03-01T07:31")
    expect tab.texts(css("output strong")) == ["171.00 – 189.00 t"]
    expect neighbors(tab)[0].starts_with("The silo was empty on Mar 1, 2027, 7:30 AM.")
    tab.click("Hand in again")

    accept_sheet(miller, 2)
    tab.visit("/silos/{north}")
    expect fill_figures(tab) == ["171.00 – 189.00 t", "About 180.00 t", "180.00 t"]
    tab.visit("/silos/{north}?fill=1")
    expect fill_figures(tab) == ["390.00 – 410.00 t", "About 400.00 t", "400.00 t"]
  })
}

test "if a sheet is handed in while an earlier one is moved past its time, they never change places"
    with scenarios {
  play(() => {
    (ann, bo, north) = (joined("ann"), joined("bo"), add_silo(signed_in("admin"), "North"))
    was = ann.send(
      Server.sheet_details.of_sheet(hand_in_sheet(ann, north, 12, at: today(7h)))
    ).entry
    correction = Server.sheets.correct(1, Edit.of(was, Entry { depth: 10 }))
    loads = seen_loads(bo, north)
    handing_in = Server.sheets.hand_in(loads, Entry { depth: 10, measured_at: today(8h) })
    worked = simulate(only: [], () => tasks.map_index(2, i => {
      (if i == 0 { ann.post_call(correction) } else { bo.post_call(handing_in) }).status() == 200
    }))

    expect worked[0] != worked[1]
  })
}

// ## A time that's left alone

test "a correction that leaves the time alone keeps it exactly" with scenarios, test_tabs {
  play(() => {
    miller = signed_in("admin")
    north = add_silo(miller, "North")
    wait(31_234ms)
    measured_at = shown_sheet(miller, hand_in_sheet(miller, north, 10)).figures.measured_at
    tab = miller.open_tab("/sheets/1/correct")
    tab.type("Empty depth (m)", "11")
    tab.click("Hand in again")
    expect tab.address() == "/sheets/1"
    expect shown_sheet(miller, 1).figures.measured_at == measured_at
  })
}

test "a time that's left alone keeps its place, even before another sheet from that minute"
    with scenarios, test_tabs {
  play(() => {
    miller = signed_in("admin")
    north = add_silo(miller, "North")
    for seconds in [30s, 0s] {
      _ = hand_in_sheet(miller, north, 10, at: today(7h) + seconds + 1s)
    }

    tab = miller.open_tab("/sheets/2/correct")
    expect neighbors(tab)[1].starts_with("Sheet 1 was measured after this")
    tab.type("Empty depth (m)", "11")
    tab.click("Hand in again")
    expect shown_sheet(miller, 2).figures.depth == 11
  })
}

test "a returned sheet is handed in again with its true time, though that's now over a year ago"
    with scenarios, test_tabs {
  play(() => {
    miller = signed_in("admin")
    _ = measure(miller, add_silo(miller, "North"), 10, moved_in: 250, at: ago(24h * 365))
    wait(48h)
    return_sheet(miller, 1, reason: "That was 25, surely.")
    tab = miller.open_tab("/sheets/1/correct")
    tab.type("Moved in (t)", "25")
    tab.click("Hand in again")
    expect tab.texts(css("h1")) == ["Sheet 1 Waiting"]

    tab.click("Correct sheet 1")
    tab.type("Measured at", "2026-02-01T09:00")
    tab.click("Hand in again")
    expect tab.is_visible("That's over a year ago. Check the date.")
  })
}

test "a time that's typed again isn't left alone, even if it means the same moment" with scenarios {
  play(() => {
    miller = signed_in("admin")
    minute = ago(24h * 365).round_down(1m)
    _ = hand_in_sheet(miller, add_silo(miller, "North"), 10, at: minute + 30s)
    wait(48h)
    expect correct_sheet(miller, 1, was => Entry { ..was, measured_at: minute }) fails e
      and e.message == "That's over a year ago. Check the date."
  })
}
