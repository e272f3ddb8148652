// Where a correction may put a sheet among its silo's others, and what its form says of them.
import calls { Edit, Seen }
import tasks
import test_tabs { BrowserTab, css }
import server/scenarios { TestClient }
import ./account { joined, signed_in }
import ./main { play }
import ./mill {
  accept_sheet, accepted_in, add_silo, discard_sheet, empty_silo, hand_in_sheet, measure,
  return_sheet, set_reading_aside, shown_sheet, today,
}
import ./screens { card }
import ./sheets { Entry }

// Ann's sheet 2 has a misread depth and has been returned. Bo's sheet 3 counts from it, and is
// waiting. The silo holds 380 t. Returns the head miller, Ann and the silo's id.
fn return_a_misread_depth() -> (TestClient, TestClient, Text) {
  (miller, ann, bo) = (signed_in("admin"), joined("ann"), joined("bo"))
  north = add_silo(miller, "North")
  _ = measure(miller, north, 10, at: today(6h))
  return_sheet(miller, hand_in_sheet(ann, north, 12, moved_out: 15, at: today(7h)))
  _ = hand_in_sheet(bo, north, 10.5, moved_out: 5, at: today(8h))
  (miller, ann, north)
}

const past_sheet_3 = "That time would move it past sheet 3. Keep the time as it was, ask the head miller to set your depth aside, and put the new depth on a new sheet."

fn hand_in_again_at(tab: BrowserTab, typed: Str) {
  tab.type("Measured at", typed)
  tab.click("Hand in again")
}

// The sheets that the form names.
fn neighbors(tab: BrowserTab) -> List<Text> { tab.texts(css(".previous, .next")) }

test "a sheet that's measured again can't pass a later one, so the new depth goes on a new sheet"
    with scenarios, test_tabs {
  play(() => {
    (miller, ann, north) = return_a_misread_depth()
    accept_sheet(miller, 3)
    was = shown_sheet(ann, 2)
    tab = ann.open_tab("/sheets/2/correct")
    tab.type("Empty depth (m)", "10.50")
    tab.type("Moved out (t)", each("15", ""))
    hand_in_again_at(tab, "")
    expect shown_sheet(ann, 2) == was
    expect tab.texts(css(".field-error")) == [past_sheet_3]

    tab.type("Empty depth (m)", "12")
    tab.type("Moved out (t)", "15")
    hand_in_again_at(tab, "2027-03-01T07:00")
    expect shown_sheet(ann, 2).figures == was.figures
    accept_sheet(miller, 2)
    set_reading_aside(miller, 2)
    accept_sheet(miller, hand_in_sheet(ann, north, 10.5))
    expect card(ann.open_tab("/"))
      == ["370.00 – 390.00 t", "About 380.00 t", "Book 380.00 t", "The book can be right"]
  })
}

test "the form for a correction names the sheet before, and warns of the one after"
    with scenarios, test_tabs {
  play(() => {
    (miller, ann, _) = return_a_misread_depth()
    accept_sheet(miller, 3)
    tab = ann.open_tab("/sheets/2/correct")
    between: List<Text> = [
      "Count from sheet 1, which Head miller measured on Mar 1, 2027, 6:00 AM. It had nothing moved.",
      "Sheet 3 was measured after this, on Mar 1, 2027, 8:00 AM, and has 5.00 t out. If that counts any of your loads too, say so in your note, so that the head miller can return it.",
    ]

    expect neighbors(tab) == between
    tab.type("Measured at", each("2027-03-01T06:30", "2027-03-01T07:30", "2027-03-01T08:00"))
    expect neighbors(tab) == between

    tab.type("Measured at", "2027-03-01T05:00")
    expect neighbors(tab)[0].starts_with("This is the silo's first sheet")
    expect neighbors(tab)[1].starts_with("Sheet 1 was measured after this")
  })
}

test "a sheet may move earlier, or up to the time of a later one that has a higher number"
    with scenarios, test_tabs {
  play(() => {
    (typed, time, order): (Str, Duration, List<Int>) =
      each(("07:30", 450m, [1, 2, 3]), ("08:00", 8h, [1, 2, 3]), ("05:00", 5h, [2, 1, 3]))
    (miller, ann, north) = return_a_misread_depth()
    accept_sheet(miller, 3)
    hand_in_again_at(ann.open_tab("/sheets/2/correct"), "2027-03-01T{typed}")
    accept_sheet(miller, 2)
    expect shown_sheet(ann, 2).figures.measured_at == today(time)
    expect accepted_in(ann, north, 1) == order
  })
}

type Later = accepted | waiting | in_a_later_fill | withdrawn

test "any later sheet is in the way, unless it has been withdrawn" with scenarios, test_tabs {
  play(() => {
    (later, typed) = (each(Later.all), each("2027-03-01T08:01", ""))
    (miller, ann, north) = return_a_misread_depth()
    if later is :accepted | :in_a_later_fill { accept_sheet(miller, 3) }
    if later is :in_a_later_fill { empty_silo(miller, north, at: today(450m)) }
    if later is :withdrawn { discard_sheet(miller, 3) }
    tab = ann.open_tab("/sheets/2/correct")
    hand_in_again_at(tab, typed)
    sheet = shown_sheet(ann, 2)
    if later is :withdrawn {
      expect sheet.status is :waiting and sheet.figures.measured_at > today(8h)
    } else {
      expect sheet.status is :returned and tab.texts(css(".field-error")) == [past_sheet_3]
    }
  })
}

test "a time that's left alone keeps its place, even before another sheet from that minute"
    with scenarios, test_tabs {
  play(() => {
    miller = signed_in("admin")
    north = add_silo(miller, "North")
    for seconds in [30s, 0s] {
      _ = hand_in_sheet(miller, north, 10, at: today(7h) + seconds + 1s)
    }

    tab = miller.open_tab("/sheets/2/correct")
    expect neighbors(tab)[1].starts_with("Sheet 1 was measured after this")
    tab.type("Empty depth (m)", "11")
    tab.click("Hand in again")
    expect shown_sheet(miller, 2).figures.depth == 11
  })
}

test "if a sheet is handed in while an earlier one is moved past its time, they never change places"
    with scenarios {
  play(() => {
    (ann, bo, north) = (joined("ann"), joined("bo"), add_silo(signed_in("admin"), "North"))
    was = ann.send(Server.sheets.details(hand_in_sheet(ann, north, 12, at: today(7h)))).entry
    correction = Server.sheets.correct(1, Edit.of(was, Entry { depth: 10 }))
    starting = Seen.of(bo.send(Server.sheets.blank(north)).starting)
    handing_in = Server.sheets.hand_in(starting, Entry { depth: 10, measured_at: today(8h) })
    worked = simulate(only: [], () => tasks.map_index(2, i => {
      (if i == 0 { ann.post_call(correction) } else { bo.post_call(handing_in) }).status() == 200
    }))

    expect worked[0] != worked[1]
  })
}
