import random
import test_tabs { BrowserTab, css }
import server/scenarios { wait }
import ../share/figures { Status }
import ../share/units { Weight }
import ./account { joined, signed_in }
import ./main { play }
import ./mill {
  accept_sheet, add_silo, ago, discard_sheet, empty_silo, hand_in_sheet, measure, return_sheet,
  shown_sheet, today,
}
import ./screens { card }

fn outlook_of(tab: BrowserTab, number: Int) -> List<Text> {
  tab.texts(css("article:has([href='/sheets/{number}']) .outlook p"))
}

test "the head miller is told what each sheet would do, and then it does"
    with scenarios, test_tabs {
  play(() => {
    (miller, ann) = (signed_in("admin"), joined("ann"))
    north = add_silo(miller, "North", opening_book: 392)
    _ = measure(miller, north, 10, at: ago(5h))                       // 390 to 410
    _ = hand_in_sheet(ann, north, 13.5, moved_out: 50, at: ago(1h))   // 250 to 270
    _ = hand_in_sheet(ann, north, 12.3, moved_out: 100, at: ago(2h))  // 298 to 318
    tab = miller.open_tab("/inbox")
    expect tab.texts(css(".yours h3 a")) == ["Sheet 3 for North", "Sheet 2 for North"]
    expect tab.texts(css(".figures"))[0] == "12.30 m empty, 100.00 t out"
    expect tab.texts(css("nav .badge")) == ["2"]
    expect outlook_of(tab, 3) == [
      "It fits. The range would be 298.00 – 310.00 t, 8.00 t narrower.",
      "The book would be too low by at least 6.00 t.",
      "It came in after sheet 2, which was measured next, with 50.00 t out. That may hold the same load, which would then be counted twice.",
    ]
    expect outlook_of(tab, 2) == [
      "Sheets 1 and 2 would conflict, by 70.00 t.",
      "That leaves out the earlier weights on sheet 3, so settle those first if you can.",
    ]

    tab.click("Accept sheet 3")
    expect outlook_of(tab, 2)[0]
      == "It fits. The range would be 250.00 – 260.00 t, 2.00 t narrower."
    tab.click("Accept sheet 2")
    expect tab.is_visible("No sheet is waiting for you.") and tab.count(css("nav .badge")) == 0
    tab.click("Silos")
    expect card(tab)
      == ["250.00 – 260.00 t", "About 255.00 t", "Book 242.00 t", "Too low by at least 8.00 t"]
  })
}

test "a late sheet with the missing load settles a conflict, and one from an old fill says so"
    with scenarios, test_tabs {
  play(() => {
    miller = signed_in("admin")
    north = add_silo(miller, "North")
    _ = (measure(miller, north, 10, at: ago(5h)), measure(miller, north, 12.5, at: ago(1h)))
    tab = miller.open_tab(
      "/sheets/{hand_in_sheet(miller, north, 12.4, moved_out: 100, at: ago(3h))}"
    )
    settled = "It would settle the conflict, with a range of 294.00 – 310.00 t."
    expect tab.texts(css(".outlook p")) == [
      settled,
      "It came in after sheet 2, which was measured next, with nothing moved. That may hold the same load, which would then be counted twice.",
    ]

    empty_silo(miller, north)
    tab.reload()
    expect tab.texts(css(".outlook p"))[0] == settled
    expect tab.has_text(css(".outlook"), "only changes an earlier fill")
  })
}

test "a hand's inbox has their own sheets, and why one was returned" with scenarios, test_tabs {
  play(() => {
    (miller, ann, bo) = (signed_in("admin"), joined("ann"), joined("bo"))
    north = add_silo(miller, "North")
    for hand in [copy ann, copy ann, bo] { _ = hand_in_sheet(hand, north, 10) }
    return_sheet(miller, 3, reason: "Not Ann's business.")
    phone = ann.open_tab("/inbox")
    expect phone.is_visible("No sheet is waiting for you.") and phone.count(css(".outlook")) == 0

    return_sheet(miller, 2, reason: "Which hatch was this?")
    wait(15s)
    expect phone.texts(css("nav .badge")) == ["1"]
    expect phone.texts(css(".yours .alert")) == ["Returned: Which hatch was this?"]
    expect phone.texts(css(".with-others h3 a")) == ["Sheet 1 for North"]
    expect miller.open_tab("/inbox").texts(css(".with-others h3 a"))
      == ["Sheet 2 for North", "Sheet 3 for North"]
  })
}

test "the head miller is warned that a late sheet's load may be on the next sheet too"
    with scenarios, test_tabs {
  play(() => {
    (miller, ann) = (signed_in("admin"), joined("ann"))
    north = add_silo(miller, "North")
    _ = (
      measure(miller, north, 10, at: ago(5h)),
      measure(miller, north, 10.4, moved_out: 16, at: ago(1h)),
    )
    _ = hand_in_sheet(ann, north, 10.2, moved_out: 8, at: ago(3h))
    tab = miller.open_tab(each("/inbox", "/sheets/3"))
    expect tab.texts(css(".outlook.warning p")) == [
      "It fits. The range would be 374.00 – 386.00 t, 8.00 t narrower.",
      "It came in after sheet 2, which was measured next, with 16.00 t out. That may hold the same load, which would then be counted twice.",
    ]

    tab.click("Accept sheet 3")
    tab.click("Silos")
    expect card(tab)
      == ["374.00 – 386.00 t", "About 380.00 t", "Book 376.00 t", "The book can be right"]
  })
}

test "a late sheet with no weights gets no such warning" with scenarios, test_tabs {
  play(() => {
    miller = signed_in("admin")
    north = add_silo(miller, "North")
    _ = (
      measure(miller, north, 10, at: ago(5h)),
      measure(miller, north, 10.4, moved_out: 16, at: ago(1h)),
    )
    _ = hand_in_sheet(miller, north, 10.2, at: ago(3h))
    expect miller.open_tab(each("/inbox", "/sheets/3")).texts(css(".outlook.success p"))
      == ["It fits. The range would be 374.00 – 386.00 t, 8.00 t narrower."]
  })
}

test "a late sheet's hand and the head miller are warned of the next one, across an emptying"
    with scenarios, test_tabs {
  play(() => {
    (miller, ann) = (signed_in("admin"), joined("ann"))
    north = add_silo(miller, "North")
    _ = measure(miller, north, 10, at: today(6h))
    _ = measure(miller, north, 15, moved_in: 200, moved_out: 400, at: today(8h))
    empty_silo(miller, north, at: today(7h + 40m))
    is_withdrawn = each(false, true)
    if is_withdrawn { discard_sheet(miller, 2) }

    phone = ann.open_tab("/silos/{north}/hand-in")
    phone.type("Empty depth (m)", "20")
    phone.type("Moved out (t)", "400")
    phone.type("Measured at", "2027-03-01T07:35")
    expect phone.has_text(css(".previous"), "Count from sheet 1,")
    to_ann = phone.texts(css(".next"))
    phone.click("Hand in")

    office = miller.open_tab("/inbox")
    to_miller = outlook_of(office, 3).filter(said => said.contains("the same load"))
    expected: List<Text> = [
      "Sheet 2 was measured after this, on Mar 1, 2027, 8:00 AM, and has 200.00 t in and 400.00 t out. If that counts any of your loads too, say so in your note, so that the head miller can return it.",
      "It came in after sheet 2, which was measured next, with 200.00 t in and 400.00 t out. That may hold the same load, which would then be counted twice.",
    ]

    expect to_ann + to_miller == if is_withdrawn { [] } else { expected }
    office.click("Accept sheet 3")
    expect shown_sheet(ann, 3).status is :accepted
  })
}

data Drawn { number: Int, hour: Int, has_weights: Bool, status: Status }

// The silo is emptied at hour 2, so a sheet's next one may be in the other fill.
test "just the waiting sheets with weights that came in after their next one are warned of"
    with scenarios, test_tabs {
  set_time_limit(2m)
  seed = each(0..8)
  play(() => {
    var dice = random.new(u64(seed)), drawn = List<Drawn>()
    miller = signed_in("admin")
    north = add_silo(miller, "North")
    empty_silo(miller, north, at: today(2h))
    for _ in 0..10 {
      (hour, moved_in, moved_out) = (dice.below(6), dice.below(2), dice.below(2))
      at = today(1h * hour)
      number = hand_in_sheet(miller, north, 10, Weight(moved_in), Weight(moved_out), at)
      status = [Status.waiting, :waiting, :waiting, :accepted, :returned, :withdrawn][dice.below(6)]
      if status is :accepted { accept_sheet(miller, number) }
      if status is :returned { return_sheet(miller, number) }
      if status is :withdrawn { discard_sheet(miller, number) }
      drawn.push(Drawn { number, hour, has_weights: moved_in + moved_out > 0, status })
    }

    tab = miller.open_tab("/inbox")
    for sheet in drawn.filter(it => it.status is :waiting) {
      next = drawn
        .filter(it => it.status is not :withdrawn)
        .filter(it => (it.hour, it.number) > (sheet.hour, sheet.number))
        .min_by(it => (it.hour, it.number))?.number
      warnings = outlook_of(tab, sheet.number).filter(said => said.contains("the same load"))
      expected: List<Text> = if sheet.has_weights
          and next is some(number)
          and number < sheet.number {
        ["It came in after sheet {number}"]
      } else {
        []
      }

      expect warnings.map(said => Text(said.cut(',').0)) == expected
    }
  })
}
