// Correcting the book, and whether the weighing could account for one that's wrong.
import tasks
import test_tabs { css, open_blank_tab }
import server/scenarios { TestClient, wait }
import ../share/gauge { Gauge }
import ../share/units { Tolerance, Weight }
import ./account { joined, signed_in }
import ./fills
import ./main { play }
import ./mill {
  add_silo, ago, book_of, empty_silo, hand_in_sheet, measure, report_of, seen_fill, seen_sheet,
  set_book, set_gauge, set_reading_aside, set_tolerances, take_back_emptying, usual_gauge,
}
import ./review
import ./screens { card, fill_figures, fill_working, open_book_form }

test "the head miller corrects a book that can't be right, and the range stays where it is"
    with scenarios, test_tabs {
  play(() => {
    miller = signed_in("admin")
    north = add_silo(miller, "North", opening_book: 430)
    _ = measure(miller, north, 10)
    tab = miller.open_tab("/silos/{north}")
    expect tab.count(css(".finding")) == 1
    open_book_form(tab)
    tab.type("New book figure (t)", "405")
    tab.type("Reason", "Dried out over the summer.")
    tab.click("Correct it")
    expect tab.count(css(".finding")) == 0
    expect tab.texts(css(".logbook p"))[0]
      == "Corrected the book from 430.00 t to 405.00 t: Dried out over the summer."

    set_book(miller, north, 408, reason: "Too much.")
    _ = measure(miller, north, 12.5, moved_out: 100)
    tab.reload()
    expect fill_figures(tab) == ["290.00 – 310.00 t", "About 300.00 t", "308.00 t"]
    expect fill_working(tab) == [
      "20.00 t wide, from 2 readings",
      "430.00 t at the start, 0.00 t in, 100.00 t out, 22.00 t written off",
    ]
    empty_silo(miller, north)
    expect book_of(miller, north) == 0
  })
}

test "the book isn't corrected by a hand, or from a figure that has since moved" with scenarios {
  play(() => {
    miller = signed_in("admin")
    north = add_silo(miller, "North")
    correction = Server.fills.correct_book(seen_fill(miller, north), 380, "Shrinkage")
    expect joined("ann").send(correction) fails e
      and e.message == "Only the head miller can correct the book."
    _ = measure(miller, north, 12.5, moved_out: 100)
    expect miller.send(correction) fails e and e.code == "changed_elsewhere"
  })
}

test "a load that's accepted while the book is corrected is never lost from it" with scenarios {
  play(() => {
    screens = [signed_in("admin"), signed_in("admin")]
    north = add_silo(screens[0], "North", opening_book: 400)
    sheet = seen_sheet(screens[0], hand_in_sheet(screens[0], north, 12.5, moved_out: 100))
    seen = seen_fill(screens[0], north)
    moves = [Server.review.accept(sheet), Server.fills.correct_book(seen, 380, "Shrinkage")]
    replies = simulate(only: [], () => tasks.map_index(2, i => screens[i].post_call(moves[i])))
    is_refused = replies[1].contains("changed since you saw them")
    expect replies[0].status() == 200 and (is_refused or replies[1].status() == 200)
    book = book_of(screens[0], north)
    expect book == if is_refused { 300 } else { 280 }
  })
}

// ## The estimate that the form offers

const figure_field = "New book figure (t)"
const offer = `dialog button:not(footer *)`

test "one press fills in the estimate, and the book only changes when that's sent with a reason"
    with scenarios, test_tabs {
  play(() => {
    miller = signed_in("admin")
    north = add_silo(miller, "North")
    set_tolerances(miller, north, 0, 0.5, 1)
    _ = (measure(miller, north, 10), measure(miller, north, 10.6, moved_in: 600, moved_out: 600))
    tab = miller.open_tab("/silos/{north}")
    expect fill_figures(tab) == ["381.00 – 386.00 t", "About 383.50 t", "400.00 t"]
    open_book_form(tab)
    expect tab.value(figure_field) == ""
    expect tab.texts(css(offer)) == ["Use the estimate, 383.50 t"]
    tab.click(css(offer))
    expect tab.value(figure_field) == "383.50" and book_of(miller, north) == 400
    tab.click("Correct it")
    expect tab.count(css(".field-error")) == 1 and book_of(miller, north) == 400

    tab.type("Reason", "Stocktake")
    tab.click("Correct it")
    expect tab.texts(css(".logbook p"))[0]
      == "Corrected the book from 400.00 t to 383.50 t: Stocktake"
    tab.click("Silos")
    expect card(tab)
      == ["381.00 – 386.00 t", "About 383.50 t", "Book 383.50 t", "The book can be right"]
  })
}

test "the estimate replaces a typed figure without sending the form, and is gone after Cancel"
    with scenarios, test_tabs {
  play(() => {
    miller = signed_in("admin")
    north = add_silo(miller, "North")
    _ = (measure(miller, north, 10), measure(miller, north, 10.4))
    tab = miller.open_tab("/silos/{north}")
    open_book_form(tab)
    tab.type(figure_field, "391")
    tab.type("Reason", "Stocktake")
    tab.click(css(offer))
    expect tab.value(figure_field) == "392.00" and tab.value("Reason") == "Stocktake"
    tab.click("Cancel")
    open_book_form(tab)
    expect tab.value(figure_field) == "" and book_of(miller, north) == 400
  })
}

test "an estimate that has moved since it was filled in isn't saved unnoticed"
    with scenarios, test_tabs {
  play(() => {
    miller = signed_in("admin")
    north = add_silo(miller, "North")
    _ = (measure(miller, north, 10), measure(miller, north, 10.4))
    tab = miller.open_tab("/silos/{north}")
    open_book_form(tab)
    tab.click(css(offer))
    tab.type("Reason", "Stocktake")
    _ = measure(miller, north, 10.45)
    wait(each(0s, 15s))
    tab.click("Correct it")
    expect tab.count(css(".form-error")) == 1 and book_of(miller, north) == 400
    expect tab.texts(css(offer)) == ["Use the estimate, 391.00 t"]

    tab.click(css(offer))
    tab.click("Correct it")
    expect book_of(miller, north) == 391
  })
}

test "the estimate that's offered is the one that's saved, however the reader writes numbers"
    with scenarios, test_tabs {
  play(() => {
    miller = signed_in("admin")
    north = add_silo(miller, "North", opening_book: 0)
    set_gauge(miller, north, Gauge { ..usual_gauge, height: 40 })
    _ = measure(miller, north, 30)
    set_reading_aside(miller, measure(miller, north, 0, moved_in: 834.5))
    _ = miller.open_tab("/", browser: "office")  // This signs the browser in.
    tab = open_blank_tab("office")
    (language, written) = each(("en-US", "1,234.50"), ("en-DE", "1.234,50"))
    tab.set_language(language)
    tab.visit("/silos/{north}")
    open_book_form(tab)
    tab.click("Use the estimate, {written}\u{a0}t")
    tab.type("Reason", "Stocktake")
    tab.click("Correct it")
    expect book_of(miller, north) == 1_234.5
  })
}

test "an estimate that's more than may be typed is refused like any such figure"
    with scenarios, test_tabs {
  play(() => {
    miller = signed_in("admin")
    north = add_silo(miller, "North", opening_book: 0)
    set_gauge(miller, north, Gauge { height: 100, weight_per_meter: 10_000, measuring_error: 0.01 })

    set_tolerances(miller, north, 10, 0, 0)
    _ = measure(miller, north, 99.96)  // 270 to 550
    set_reading_aside(miller, measure(miller, north, 0, moved_in: 999_990))
    tab = miller.open_tab("/silos/{north}")
    open_book_form(tab)
    tab.click(css(offer))
    tab.type("Reason", "Stocktake")
    tab.click("Correct it")
    expect tab.value(figure_field) == "1000400.00"
    expect tab.texts(css(".field-error")) == ["Enter a weight from 0 to 1,000,000 tonnes."]
  })
}

// ## What the weighing could account for

// Its stated range is 381 to 386 t, and its allowances add up to 9 t.
fn add_drifting_silo(miller: TestClient, opening_book: Weight) -> Text {
  north = add_silo(miller, "North", opening_book)
  set_tolerances(miller, north, 0, 0.5, 1)
  _ = (measure(miller, north, 10), measure(miller, north, 10.6, moved_in: 600, moved_out: 600))
  north
}

test "the weighing could account for a book that's off by no more than the allowances"
    with scenarios, test_tabs {
  play(() => {
    (opening_book, wrong_by, could): (Weight, Str, Str) = each(
      (400, "14.00 t more than the silo can", "can't"),
      (395, "9.00 t more than the silo can", "could"),
      (372, "9.00 t less than the silo must", "could"),
      (371.99, "9.01 t less than the silo must", "can't"),
    )

    north = add_drifting_silo(signed_in("admin"), opening_book)
    expect joined("ann").open_tab("/silos/{north}").texts(css(".finding")) == [
      "The book can't be right. It's at least {wrong_by} be holding. The weighing {could} account for that: the allowances in this fill add up to 9.00 t.",
    ]
  })
}

test "only the sheets since the latest correction account for a wrong book"
    with scenarios, test_tabs {
  play(() => {
    miller = signed_in("admin")
    north = add_drifting_silo(miller, 395)
    set_book(miller, north, 386)
    wait(1h)
    _ = measure(miller, north, 13.15, moved_out: 100)
    tab = miller.open_tab("/silos/{north}")
    expect fill_figures(tab) == ["280.00 – 284.00 t", "About 282.00 t", "286.00 t"]
    expect tab.texts(css(".finding")) == [
      "The book can't be right. It's at least 2.00 t more than the silo can be holding. The weighing can't account for that: the allowances since the last correction add up to 1.00 t.",
    ]

    // The two corrections cancel out, but this one is still the latest.
    set_book(miller, north, 295)
    tab.reload()
    expect tab.texts(css(".finding"))[0].ends_with("since the last correction add up to 0.00 t.")
  })
}

test "a correction only restarts the sum of the fill that has it" with scenarios {
  play(() => {
    miller = signed_in("admin")
    north = add_drifting_silo(miller, 395)
    wait(2h)
    _ = measure(miller, north, 15, moved_in: 200)
    set_book(miller, north, 590)
    is_new = each(true, false)
    empty_silo(miller, north, ago(1h), if is_new { :new_wheat } else { :old_wheat })
    expect report_of(miller, north, 1).drift == some(if is_new { 9 } else { 0 })
    expect report_of(miller, north, 2).drift == some(if is_new { 0 } else { 1 })

    take_back_emptying(miller, north)
    expect report_of(miller, north, 1).drift == some(if is_new { 10 } else { 0 })
  })
}

test "nothing is said of the weighing if both of its tolerances are 0" with scenarios, test_tabs {
  play(() => {
    (moved_in, moved_out): (Tolerance, Tolerance) = each((0, 0), (0.01, 0), (0, 0.01))
    miller = signed_in("admin")
    north = add_silo(miller, "North")
    set_tolerances(miller, north, 2, moved_in, moved_out)
    _ = measure(miller, north, 15)
    said = miller.open_tab("/silos/{north}").texts(css(".finding"))[0]
    expect said.contains("weighing") == (moved_in > 0 or moved_out > 0)
  })
}
