// Whose inbox has a sheet, and what the head miller is told that accepting it would do.
import test_tabs { css }
import server/scenarios { wait }
import ./account { joined, signed_in }
import ./main { play }
import ./mill { add_silo, ago, empty_silo, hand_in_sheet, measure, return_sheet }
import ./screens { card, outlook_of }

test "the head miller is told what each sheet would do, and then it does"
    with scenarios, test_tabs {
  play(() => {
    (miller, ann) = (signed_in("admin"), joined("ann"))
    north = add_silo(miller, "North", opening_book: 392)
    _ = measure(miller, north, 10, at: ago(5h))                       // 390 to 410
    _ = hand_in_sheet(ann, north, 13.5, moved_out: 50, at: ago(1h))   // 250 to 270
    _ = hand_in_sheet(ann, north, 12.3, moved_out: 100, at: ago(2h))  // 298 to 318
    tab = miller.open_tab("/inbox")
    expect tab.texts(css(".yours h3 a")) == ["Sheet 3 for North", "Sheet 2 for North"]
    expect tab.texts(css(".figures"))[0] == "12.30 m empty, 100.00 t out"
    expect tab.texts(css("nav .badge")) == ["2"]
    expect outlook_of(tab, 3) == [
      "It fits. The range would be 298.00 – 310.00 t, 8.00 t narrower.",
      "The book would be too low by at least 6.00 t.",
      "It came in after sheet 2, which was measured next, with 50.00 t out. That may hold the same load, which would then be counted twice.",
    ]
    expect outlook_of(tab, 2) == [
      "Sheets 1 and 2 would conflict, by 70.00 t.",
      "That leaves out the earlier weights on sheet 3, so settle those first if you can.",
    ]

    tab.click("Accept sheet 3")
    expect outlook_of(tab, 2)[0]
      == "It fits. The range would be 250.00 – 260.00 t, 2.00 t narrower."
    tab.click("Accept sheet 2")
    expect tab.is_visible("No sheet is waiting for you.") and tab.count(css("nav .badge")) == 0
    tab.click("Silos")
    expect card(tab)
      == ["250.00 – 260.00 t", "About 255.00 t", "Book 242.00 t", "Too low by at least 8.00 t"]
  })
}

test "a late sheet with the missing load settles a conflict, and one from an old fill says so"
    with scenarios, test_tabs {
  play(() => {
    miller = signed_in("admin")
    north = add_silo(miller, "North")
    _ = (measure(miller, north, 10, at: ago(5h)), measure(miller, north, 12.5, at: ago(1h)))
    tab = miller.open_tab(
      "/sheets/{hand_in_sheet(miller, north, 12.4, moved_out: 100, at: ago(3h))}"
    )
    settled = "It would settle the conflict, with a range of 294.00 – 310.00 t."
    expect tab.texts(css(".outlook p")) == [
      settled,
      "It came in after sheet 2, which was measured next, with nothing moved. That may hold the same load, which would then be counted twice.",
    ]

    empty_silo(miller, north)
    tab.reload()
    expect tab.texts(css(".outlook p"))[0] == settled
    expect tab.has_text(css(".outlook"), "only changes an earlier fill")
  })
}

test "a hand's inbox has their own sheets, and why one was returned" with scenarios, test_tabs {
  play(() => {
    (miller, ann, bo) = (signed_in("admin"), joined("ann"), joined("bo"))
    north = add_silo(miller, "North")
    for hand in [copy ann, copy ann, bo] { _ = hand_in_sheet(hand, north, 10) }
    return_sheet(miller, 3, reason: "Not Ann's business.")
    phone = ann.open_tab("/inbox")
    expect phone.is_visible("No sheet is waiting for you.") and phone.count(css(".outlook")) == 0

    return_sheet(miller, 2, reason: "Which hatch was this?")
    wait(15s)
    expect phone.texts(css("nav .badge")) == ["1"]
    expect phone.texts(css(".yours .alert")) == ["Returned: Which hatch was this?"]
    expect phone.texts(css(".with-others h3 a")) == ["Sheet 1 for North"]
    expect miller.open_tab("/inbox").texts(css(".with-others h3 a"))
      == ["Sheet 2 for North", "Sheet 3 for North"]
  })
}
