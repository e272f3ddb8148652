// Where a sheet goes among its silo's others, and what its hand and the head miller are told of
// them.
import random
import test_tabs { css }
import server/scenarios
import ../share/figures { Status }
import ../share/gauge { Gauge }
import ../share/units { Weight }
import ./account { joined, signed_in }
import ./main { play }
import ./mill {
  accept_sheet, add_silo, ago, discard_sheet, empty_silo, hand_in_sheet, measure, report_of,
  return_sheet, set_gauge, shown_sheet, today, usual_gauge,
}
import ./screens { card, neighbors, outlook_of }

test "sheets count in the order that they were measured, not handed in" with scenarios, test_tabs {
  play(() => {
    miller = signed_in("admin")
    north = add_silo(miller, "North")
    _ = measure(miller, north, 12.3, moved_out: 100, at: ago(1h))
    _ = measure(miller, north, 10, at: ago(5h))
    tab = miller.open_tab("/")
    expect card(tab)
      == ["298.00 – 310.00 t", "About 304.00 t", "Book 300.00 t", "The book can be right"]
    expect tab.is_visible("1 hour ago")
  })
}

// ## What a form says

test "a hand whose sheet is late is told to count from the one before it, and of the one after"
    with scenarios, test_tabs {
  play(() => {
    (ann, bo, north) = (joined("ann"), joined("bo"), add_silo(signed_in("admin"), "North"))
    _ = hand_in_sheet(bo, north, 10, at: ago(5h))
    _ = hand_in_sheet(bo, north, 9.8, moved_in: 8, at: ago(1h))
    tab = ann.open_tab("/silos/{north}/hand-in")
    tab.type("Measured at", "2027-03-01T06:00")
    expect tab.texts(css(".previous"))
      == ["Count from sheet 1, which bo measured on Mar 1, 2027, 4:00 AM. It had nothing moved."]
    expect tab.texts(css(".next")) == [
      "Sheet 2 was measured after this, on Mar 1, 2027, 8:00 AM, and has 8.00 t in. If that counts any of your loads too, say so in your note, so that the head miller can return it.",
    ]
  })
}

test "the form tells of the sheets and the settings that its sheet then really has"
    with scenarios, test_tabs {
  set_time_limit(5m)
  hour = each(0..=8)
  play(() => {
    miller = signed_in("admin")
    north = add_silo(miller, "North")
    for hours in [1h, 3h, 6h, 7h] { _ = hand_in_sheet(miller, north, 10, at: today(hours + 30s)) }

    empty_silo(miller, north, at: today(4h))
    set_gauge(miller, north, Gauge { ..usual_gauge, weight_per_meter: 30 })

    tab = miller.open_tab("/silos/{north}/hand-in")
    tab.type("Empty depth (m)", "10")
    tab.type("Measured at", "2027-03-01T0{hour}:00")
    (told, meant) = (neighbors(tab), tab.texts(css("output strong"))[0])
    tab.click("Hand in")

    fill = if hour <= 4 { 1 } else { 2 }
    order = report_of(miller, north, fill).open.map(sheet => sheet.number)
    at = order.find(5) else panic("it's in that fill")
    expect told[0].starts_with(
      if at > 0 {
        "Count from sheet {order[at - 1]},"
      } else if fill == 1 {
        "This is the silo's first sheet"
      } else {
        "The silo was empty"
      }
    )
    later = order[at + 1..].list() + if fill == 1 { [3, 4] } else { [] }
    expect told.get(1).map(it => Text(it.cut_text(" was").0))
      == later.first().map(number => "Sheet {number}")
    tab.visit("/sheets/5")
    expect tab.texts(css(".stats dd")).has("Means {meant}")

    // The same goes for a correction, which here moves a sheet to that time.
    tab.visit("/sheets/4/correct")
    tab.type("Measured at", "2027-03-01T0{hour}:00")
    expect tab.texts(css("output strong")) == [meant]
  })
}

// ## A load that may be on the next sheet too

test "the head miller is warned that a late sheet's load may be on the next sheet too"
    with scenarios, test_tabs {
  play(() => {
    (miller, ann) = (signed_in("admin"), joined("ann"))
    north = add_silo(miller, "North")
    _ = (
      measure(miller, north, 10, at: ago(5h)),
      measure(miller, north, 10.4, moved_out: 16, at: ago(1h)),
    )
    _ = hand_in_sheet(ann, north, 10.2, moved_out: 8, at: ago(3h))
    tab = miller.open_tab(each("/inbox", "/sheets/3"))
    expect tab.texts(css(".outlook.warning p")) == [
      "It fits. The range would be 374.00 – 386.00 t, 8.00 t narrower.",
      "It came in after sheet 2, which was measured next, with 16.00 t out. That may hold the same load, which would then be counted twice.",
    ]

    tab.click("Accept sheet 3")
    tab.click("Silos")
    expect card(tab)
      == ["374.00 – 386.00 t", "About 380.00 t", "Book 376.00 t", "The book can be right"]
  })
}

test "a late sheet with no weights gets no such warning" with scenarios, test_tabs {
  play(() => {
    miller = signed_in("admin")
    north = add_silo(miller, "North")
    _ = (
      measure(miller, north, 10, at: ago(5h)),
      measure(miller, north, 10.4, moved_out: 16, at: ago(1h)),
    )
    _ = hand_in_sheet(miller, north, 10.2, at: ago(3h))
    expect miller.open_tab(each("/inbox", "/sheets/3")).texts(css(".outlook.success p"))
      == ["It fits. The range would be 374.00 – 386.00 t, 8.00 t narrower."]
  })
}

test "a late sheet's hand and the head miller are warned of the next one, across an emptying"
    with scenarios, test_tabs {
  play(() => {
    (miller, ann) = (signed_in("admin"), joined("ann"))
    north = add_silo(miller, "North")
    _ = measure(miller, north, 10, at: today(6h))
    _ = measure(miller, north, 15, moved_in: 200, moved_out: 400, at: today(8h))
    empty_silo(miller, north, at: today(7h + 40m))
    is_withdrawn = each(false, true)
    if is_withdrawn { discard_sheet(miller, 2) }

    phone = ann.open_tab("/silos/{north}/hand-in")
    phone.type("Empty depth (m)", "20")
    phone.type("Moved out (t)", "400")
    phone.type("Measured at", "2027-03-01T07:35")
    expect phone.has_text(css(".previous"), "Count from sheet 1,")
    to_ann = phone.texts(css(".next"))
    phone.click("Hand in")

    office = miller.open_tab("/inbox")
    to_miller = outlook_of(office, 3).filter(said => said.contains("the same load"))
    expected: List<Text> = [
      "Sheet 2 was measured after this, on Mar 1, 2027, 8:00 AM, and has 200.00 t in and 400.00 t out. If that counts any of your loads too, say so in your note, so that the head miller can return it.",
      "It came in after sheet 2, which was measured next, with 200.00 t in and 400.00 t out. That may hold the same load, which would then be counted twice.",
    ]

    expect to_ann + to_miller == if is_withdrawn { [] } else { expected }
    office.click("Accept sheet 3")
    expect shown_sheet(ann, 3).status is :accepted
  })
}

data Drawn { number: Int, hour: Int, has_weights: Bool, status: Status }

// The silo is emptied at hour 2, so a sheet's next one may be in the other fill.
test "just the waiting sheets with weights that came in after their next one are warned of"
    with scenarios, test_tabs {
  set_time_limit(2m)
  seed = each(0..8)
  play(() => {
    var dice = random.new(u64(seed)), drawn = List<Drawn>()
    miller = signed_in("admin")
    north = add_silo(miller, "North")
    empty_silo(miller, north, at: today(2h))
    for _ in 0..10 {
      (hour, moved_in, moved_out) = (dice.below(6), dice.below(2), dice.below(2))
      at = today(1h * hour)
      number = hand_in_sheet(miller, north, 10, Weight(moved_in), Weight(moved_out), at)
      status = [Status.waiting, :waiting, :waiting, :accepted, :returned, :withdrawn][dice.below(6)]
      if status is :accepted { accept_sheet(miller, number) }
      if status is :returned { return_sheet(miller, number) }
      if status is :withdrawn { discard_sheet(miller, number) }
      drawn.push(Drawn { number, hour, has_weights: moved_in + moved_out > 0, status })
    }

    tab = miller.open_tab("/inbox")
    for sheet in drawn.filter(it => it.status is :waiting) {
      next = drawn
        .filter(it => it.status is not :withdrawn)
        .filter(it => (it.hour, it.number) > (sheet.hour, sheet.number))
        .min_by(it => (it.hour, it.number))?.number
      warnings = outlook_of(tab, sheet.number).filter(said => said.contains("the same load"))
      expected: List<Text> = if sheet.has_weights
          and next is some(number)
          and number < sheet.number {
        ["It came in after sheet {number}"]
      } else {
        []
      }

      expect warnings.map(said => Text(said.cut(',').0)) == expected
    }
  })
}
