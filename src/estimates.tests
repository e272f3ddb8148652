// The one figure that the screens give for a stocktake.
import test_tabs { BrowserTab, css, open_blank_tab }
import server/scenarios { TestClient, wait }
import ../share/gauge { Gauge }
import ../share/units { Tonnes, Weight }
import ./account { joined, signed_in }
import ./main { play }
import ./mill {
  accept_sheet, add_silo, book_of, change_settings, empty_silo, hand_in_sheet, largest_gauge,
  measure, set_gauge, set_reading_aside, set_tolerances, usual_gauge,
}
import ./screens { card, fill_figures, mill_total, open_book_form }
import ./silos { Settings }

test "a hand sees the estimate on the board and the silo's screen, from accepted sheets alone"
    with scenarios, test_tabs {
  play(() => {
    (miller, ann) = (signed_in("admin"), joined("ann"))
    north = add_silo(miller, "North")
    _ = measure(miller, north, 10)
    tab = ann.open_tab("/")
    expect card(tab)
      == ["390.00 – 410.00 t", "About 400.00 t", "Book 400.00 t", "The book can be right"]

    number = hand_in_sheet(ann, north, 10.4)
    tab.reload()
    expect card(tab)
      == ["390.00 – 410.00 t", "About 400.00 t", "Book 400.00 t", "The book can be right"]

    accept_sheet(miller, number)
    wait(15s)
    expect card(tab)
      == ["390.00 – 394.00 t", "About 392.00 t", "Book 400.00 t", "Too high by at least 6.00 t"]
    tab.click("North")
    expect fill_figures(tab) == ["390.00 – 394.00 t", "About 392.00 t", "400.00 t"]
  })
}

test "an estimate leaves out the readings that are set aside" with scenarios, test_tabs {
  play(() => {
    miller = signed_in("admin")
    north = add_silo(miller, "North")
    set_tolerances(miller, north, 0, 0.5, 1)
    _ = (measure(miller, north, 10), measure(miller, north, 8.2, moved_in: 100.3, moved_out: 20.21))
    tab = miller.open_tab("/silos/{north}")
    expect fill_figures(tab) == ["469.38 – 482.00 t", "About 475.69 t", "480.09 t"]

    set_reading_aside(miller, 2)
    tab.reload()
    expect fill_figures(tab) == ["469.38 – 490.80 t", "About 480.09 t", "480.09 t"]

    set_reading_aside(miller, 1)
    tab.reload()
    expect fill_figures(tab) == ["No reading yet", "480.09 t"]
    open_book_form(tab)
    expect tab.texts(css("dialog button")) == ["Correct it", "Cancel"]
  })
}

test "an estimate counts from zero, and a range that's wholly below zero has none"
    with scenarios, test_tabs {
  play(() => {
    (moved_out, shown, total): (Weight, List<Text>, List<Text>) = each(
      (
        15,
        ["-15.00 – 5.00 t", "About 2.50 t"],
        ["0.00 – 5.00 t", "About 2.50 t", "In every silo that's in use"],
      ),
      (
        20,
        ["-20.00 – 0.00 t", "About 0.00 t"],
        ["0.00 – 0.00 t", "About 0.00 t", "In every silo that's in use"],
      ),
      (20.01, ["-20.01 – -0.01 t"], ["Not known", "Not counting North"]),
      (50, ["-50.00 – -30.00 t"], ["Not known", "Not counting North"]),
    )

    miller = signed_in("admin")
    north = add_silo(miller, "North")
    _ = measure(miller, north, 19.75)
    set_reading_aside(miller, measure(miller, north, 20, moved_out: moved_out))
    tab = miller.open_tab("/")
    book: Text = "{400 - moved_out} t"
    expect card(tab) == shown + ["Book {book}", "Too high by at least 380.00 t"]
    expect mill_total(tab) == total
    tab.click("North")
    expect fill_figures(tab) == shown + [book]
  })
}

test "conflicting readings aren't averaged into an estimate" with scenarios, test_tabs {
  play(() => {
    miller = signed_in("admin")
    north = add_silo(miller, "North")
    _ = (measure(miller, north, 10), measure(miller, north, 9))
    tab = miller.open_tab("/")
    expect card(tab) == ["Readings conflict", "Book 400.00 t", "Sheets 1 and 2 can't both be right"]
    expect mill_total(tab) == ["Not known", "Not counting North"]
    tab.click("North")
    expect fill_figures(tab) == ["Readings conflict", "400.00 t"]
    open_book_form(tab)
    expect tab.texts(css("dialog button")) == ["Correct it", "Cancel"]

    set_reading_aside(miller, 2)
    tab.reload()
    expect fill_figures(tab) == ["390.00 – 410.00 t", "About 400.00 t", "400.00 t"]
  })
}

// ## The mill's estimate

test "the mill's estimate adds up the rounded ones that are shown" with scenarios, test_tabs {
  play(() => {
    miller = signed_in("admin")
    for name in ["North", "South"] {
      id = add_silo(miller, name)
      _ = (measure(miller, id, 10), measure(miller, id, 10.4, moved_out: 0.01))
    }

    tab = joined("ann").open_tab("/")
    expect card(tab, 1)
      == ["389.99 – 394.00 t", "About 391.99 t", "Book 399.99 t", "Too high by at least 5.99 t"]
    expect card(tab, 2) == card(tab, 1)
    expect mill_total(tab) == ["779.98 – 788.00 t", "About 783.98 t", "In every silo that's in use"]
  })
}

test "a silo that's out of use and an earlier fill keep their estimates, but not in the mill's"
    with scenarios, test_tabs {
  play(() => {
    miller = signed_in("admin")
    (north, _, river) =
      (add_silo(miller, "North"), add_silo(miller, "South"), add_silo(miller, "River"))
    _ = (measure(miller, north, 10), measure(miller, north, 10.4), measure(miller, river, 5))
    change_settings(miller, river, was => Settings { ..was, is_in_use: false })
    tab = joined("ann").open_tab("/")
    expect mill_total(tab) == ["390.00 – 394.00 t", "About 392.00 t", "Not counting South"]
    tab.click("River")
    expect fill_figures(tab) == ["590.00 – 610.00 t", "About 600.00 t", "400.00 t"]

    empty_silo(miller, north)
    tab.visit("/")
    expect card(tab, 1) == ["No reading yet", "Book 0.00 t"]
    expect card(tab, 2) == ["No reading yet", "Book 400.00 t"] and card(tab, 3) == []
    expect mill_total(tab) == ["Not known", "Not counting North and South"]
    tab.visit("/silos/{north}?fill=1")
    expect fill_figures(tab) == ["390.00 – 394.00 t", "About 392.00 t", "400.00 t"]
  })
}

// ## Correcting the book

const figure_field = "New book figure (t)"
const offer = `dialog button:not(footer *)`

test "one press fills in the estimate, and the book only changes when that's sent with a reason"
    with scenarios, test_tabs {
  play(() => {
    miller = signed_in("admin")
    north = add_silo(miller, "North")
    set_tolerances(miller, north, 0, 0.5, 1)
    _ = (measure(miller, north, 10), measure(miller, north, 10.6, moved_in: 600, moved_out: 600))
    tab = miller.open_tab("/silos/{north}")
    expect fill_figures(tab) == ["381.00 – 386.00 t", "About 383.50 t", "400.00 t"]
    open_book_form(tab)
    expect tab.value(figure_field) == ""
    expect tab.texts(css(offer)) == ["Use the estimate, 383.50 t"]
    tab.click(css(offer))
    expect tab.value(figure_field) == "383.50" and book_of(miller, north) == 400
    tab.click("Correct it")
    expect tab.count(css(".field-error")) == 1 and book_of(miller, north) == 400

    tab.type("Reason", "Stocktake")
    tab.click("Correct it")
    expect tab.texts(css(".logbook p"))[0]
      == "Corrected the book from 400.00 t to 383.50 t: Stocktake"
    tab.click("Silos")
    expect card(tab)
      == ["381.00 – 386.00 t", "About 383.50 t", "Book 383.50 t", "The book can be right"]
  })
}

test "the estimate replaces a typed figure without sending the form, and is gone after Cancel"
    with scenarios, test_tabs {
  play(() => {
    miller = signed_in("admin")
    north = add_silo(miller, "North")
    _ = (measure(miller, north, 10), measure(miller, north, 10.4))
    tab = miller.open_tab("/silos/{north}")
    open_book_form(tab)
    tab.type(figure_field, "391")
    tab.type("Reason", "Stocktake")
    tab.click(css(offer))
    expect tab.value(figure_field) == "392.00" and tab.value("Reason") == "Stocktake"
    tab.click("Cancel")
    open_book_form(tab)
    expect tab.value(figure_field) == "" and book_of(miller, north) == 400
  })
}

test "an estimate that has moved since it was filled in isn't saved unnoticed"
    with scenarios, test_tabs {
  play(() => {
    miller = signed_in("admin")
    north = add_silo(miller, "North")
    _ = (measure(miller, north, 10), measure(miller, north, 10.4))
    tab = miller.open_tab("/silos/{north}")
    open_book_form(tab)
    tab.click(css(offer))
    tab.type("Reason", "Stocktake")
    _ = measure(miller, north, 10.45)
    wait(each(0s, 15s))
    tab.click("Correct it")
    expect tab.count(css(".form-error")) == 1 and book_of(miller, north) == 400
    expect tab.texts(css(offer)) == ["Use the estimate, 391.00 t"]

    tab.click(css(offer))
    tab.click("Correct it")
    expect book_of(miller, north) == 391
  })
}

test "the estimate that's offered is the one that's saved, however the reader writes numbers"
    with scenarios, test_tabs {
  play(() => {
    miller = signed_in("admin")
    north = add_silo(miller, "North", opening_book: 0)
    set_gauge(miller, north, Gauge { ..usual_gauge, height: 40 })
    _ = measure(miller, north, 30)
    set_reading_aside(miller, measure(miller, north, 0, moved_in: 834.5))
    _ = miller.open_tab("/", browser: "office")  // This signs the browser in.
    tab = open_blank_tab("office")
    (language, written) = each(("en-US", "1,234.50"), ("en-DE", "1.234,50"))
    tab.set_language(language)
    tab.visit("/silos/{north}")
    open_book_form(tab)
    tab.click("Use the estimate, {written}\u{a0}t")
    tab.type("Reason", "Stocktake")
    tab.click("Correct it")
    expect book_of(miller, north) == 1_234.5
  })
}

test "an estimate that's more than may be typed is refused like any such figure"
    with scenarios, test_tabs {
  play(() => {
    miller = signed_in("admin")
    north = add_silo(miller, "North", opening_book: 0)
    set_gauge(miller, north, Gauge { height: 100, weight_per_meter: 10_000, measuring_error: 0.01 })

    set_tolerances(miller, north, 10, 0, 0)
    _ = measure(miller, north, 99.96)  // 270 to 550
    set_reading_aside(miller, measure(miller, north, 0, moved_in: 999_990))
    tab = miller.open_tab("/silos/{north}")
    open_book_form(tab)
    tab.click(css(offer))
    tab.type("Reason", "Stocktake")
    tab.click("Correct it")
    expect tab.value(figure_field) == "1000400.00"
    expect tab.texts(css(".field-error")) == ["Enter a weight from 0 to 1,000,000 tonnes."]
  })
}

// ## On a phone

test "the largest silo's estimate fits a phone, below its range and smaller"
    with scenarios, test_tabs {
  set_time_limit(2m)
  play(() => {
    miller = signed_in("admin")
    north = add_silo(miller, "North")
    set_gauge(miller, north, largest_gauge)
    _ = measure(miller, north, 0)
    shown: List<Text> = ["855,000.00 – 1,100,000.00 t", "About 977,500.00 t"]
    tab = miller.open_tab("/")
    tab.resize(360, 740)
    expect card(tab) == shown + ["Book 400.00 t", "Too low by at least 854,600.00 t"]
    expect mill_total(tab) == shown + ["In every silo that's in use"]
    expect_smaller_below(tab, ".silo-card .estimate", ".stated")
    expect_smaller_below(tab, ".stats .estimate", ".stats > :first-child dt + dd")
    expect not tab.overflows_horizontally(css("html, main, .card, .estimate"))

    tab.click("North")
    expect fill_figures(tab) == shown + ["400.00 t"]
    expect_smaller_below(tab, ".stats .estimate", ".stats > :first-child dt + dd")
    expect not tab.overflows_horizontally(css("html, main, .estimate"))

    open_book_form(tab)
    tab.click("Use the estimate, 977,500.00\u{a0}t")
    expect tab.value(figure_field) == "977500.00"
    expect not tab.overflows_horizontally(css("html, dialog, dialog form, dialog button"))
  })
}

fn expect_smaller_below(tab: BrowserTab, estimate: Str, range: Str) {
  (lower, upper) = (tab.bounding_box(css(estimate)), tab.bounding_box(css(range)))
  expect lower.y >= upper.y + upper.height and 0.0 < lower.height < upper.height
}
