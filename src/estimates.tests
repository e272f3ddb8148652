// The one figure that the screens give for a stocktake.
import test_tabs { BrowserTab, css }
import server/scenarios { wait }
import ./account { joined, signed_in }
import ./main { play }
import ./mill {
  accept_sheet, add_silo, change_settings, empty_silo, hand_in_sheet, largest_gauge, measure,
  set_gauge, set_reading_aside, set_tolerances,
}
import ./screens { card, fill_figures, mill_total, open_book_form }
import ./silos { Settings }

test "a hand sees the estimate on the board and the silo's screen, from accepted sheets alone"
    with scenarios, test_tabs {
  play(() => {
    (miller, ann) = (signed_in("admin"), joined("ann"))
    north = add_silo(miller, "North")
    _ = measure(miller, north, 10)
    tab = ann.open_tab("/")
    expect card(tab)
      == ["390.00 – 410.00 t", "About 400.00 t", "Book 400.00 t", "The book can be right"]

    number = hand_in_sheet(ann, north, 10.4)
    tab.reload()
    expect card(tab)
      == ["390.00 – 410.00 t", "About 400.00 t", "Book 400.00 t", "The book can be right"]

    accept_sheet(miller, number)
    wait(15s)
    expect card(tab)
      == ["390.00 – 394.00 t", "About 392.00 t", "Book 400.00 t", "Too high by at least 6.00 t"]
    tab.click("North")
    expect fill_figures(tab) == ["390.00 – 394.00 t", "About 392.00 t", "400.00 t"]
  })
}

test "an estimate leaves out the readings that are set aside" with scenarios, test_tabs {
  play(() => {
    miller = signed_in("admin")
    north = add_silo(miller, "North")
    set_tolerances(miller, north, 0, 0.5, 1)
    _ = (measure(miller, north, 10), measure(miller, north, 8.2, moved_in: 100.3, moved_out: 20.21))
    tab = miller.open_tab("/silos/{north}")
    expect fill_figures(tab) == ["469.38 – 482.00 t", "About 475.69 t", "480.09 t"]

    set_reading_aside(miller, 2)
    tab.reload()
    expect fill_figures(tab) == ["469.38 – 490.80 t", "About 480.09 t", "480.09 t"]

    set_reading_aside(miller, 1)
    tab.reload()
    expect fill_figures(tab) == ["No reading yet", "480.09 t"]
    open_book_form(tab)
    expect tab.texts(css("dialog button")) == ["Correct it", "Cancel"]
  })
}

test "conflicting readings aren't averaged into an estimate" with scenarios, test_tabs {
  play(() => {
    miller = signed_in("admin")
    north = add_silo(miller, "North")
    _ = (measure(miller, north, 10), measure(miller, north, 9))
    tab = miller.open_tab("/")
    expect card(tab) == ["Readings conflict", "Book 400.00 t", "Sheets 1 and 2 can't both be right"]
    expect mill_total(tab) == ["Not known", "Not counting North"]
    tab.click("North")
    expect fill_figures(tab) == ["Readings conflict", "400.00 t"]
    open_book_form(tab)
    expect tab.texts(css("dialog button")) == ["Correct it", "Cancel"]

    set_reading_aside(miller, 2)
    tab.reload()
    expect fill_figures(tab) == ["390.00 – 410.00 t", "About 400.00 t", "400.00 t"]
  })
}

// ## The mill's estimate

test "the mill's estimate adds up the rounded ones that are shown" with scenarios, test_tabs {
  play(() => {
    miller = signed_in("admin")
    for name in ["North", "South"] {
      id = add_silo(miller, name)
      _ = (measure(miller, id, 10), measure(miller, id, 10.4, moved_out: 0.01))
    }

    tab = joined("ann").open_tab("/")
    expect card(tab, 1)
      == ["389.99 – 394.00 t", "About 391.99 t", "Book 399.99 t", "Too high by at least 5.99 t"]
    expect card(tab, 2) == card(tab, 1)
    expect mill_total(tab) == ["779.98 – 788.00 t", "About 783.98 t", "In every silo that's in use"]
  })
}

test "a silo that's out of use and an earlier fill keep their estimates, but not in the mill's"
    with scenarios, test_tabs {
  play(() => {
    miller = signed_in("admin")
    (north, _, river) =
      (add_silo(miller, "North"), add_silo(miller, "South"), add_silo(miller, "River"))
    _ = (measure(miller, north, 10), measure(miller, north, 10.4), measure(miller, river, 5))
    change_settings(miller, river, was => Settings { ..was, is_in_use: false })
    tab = joined("ann").open_tab("/")
    expect mill_total(tab) == ["390.00 – 394.00 t", "About 392.00 t", "Not counting South"]
    tab.click("River")
    expect fill_figures(tab) == ["590.00 – 610.00 t", "About 600.00 t", "400.00 t"]

    empty_silo(miller, north)
    tab.visit("/")
    expect card(tab, 1) == ["No reading yet", "Book 0.00 t"]
    expect card(tab, 2) == ["No reading yet", "Book 400.00 t"] and card(tab, 3) == []
    expect mill_total(tab) == ["Not known", "Not counting North and South"]
    tab.visit("/silos/{north}?fill=1")
    expect fill_figures(tab) == ["390.00 – 394.00 t", "About 392.00 t", "400.00 t"]
  })
}

// ## On a phone

test "the largest silo's estimate fits a phone, below its range and smaller"
    with scenarios, test_tabs {
  set_time_limit(2m)
  play(() => {
    miller = signed_in("admin")
    north = add_silo(miller, "North")
    set_gauge(miller, north, largest_gauge)
    _ = measure(miller, north, 0)
    shown: List<Text> = ["855,000.00 – 1,100,000.00 t", "About 977,500.00 t"]
    tab = miller.open_tab("/")
    tab.resize(360, 740)
    expect card(tab) == shown + ["Book 400.00 t", "Too low by at least 854,600.00 t"]
    expect mill_total(tab) == shown + ["In every silo that's in use"]
    expect_smaller_below(tab, ".silo-card .estimate", ".stated")
    expect_smaller_below(tab, ".stats .estimate", ".stats > :first-child dt + dd")
    expect not tab.overflows_horizontally(css("html, main, .card, .estimate"))

    tab.click("North")
    expect fill_figures(tab) == shown + ["400.00 t"]
    expect_smaller_below(tab, ".stats .estimate", ".stats > :first-child dt + dd")
    expect not tab.overflows_horizontally(css("html, main, .estimate"))

    open_book_form(tab)
    tab.click("Use the estimate, 977,500.00\u{a0}t")
    expect tab.value("New book figure (t)") == "977500.00"
    expect not tab.overflows_horizontally(css("html, dialog, dialog form, dialog button"))
  })
}

fn expect_smaller_below(tab: BrowserTab, estimate: Str, range: Str) {
  (lower, upper) = (tab.bounding_box(css(estimate)), tab.bounding_box(css(range)))
  expect lower.y >= upper.y + upper.height and 0.0 < lower.height < upper.height
}
