// What the board and a silo's own screen show.
import test_tabs { BrowserTab, css }
import server/scenarios { wait }
import ./account { joined, signed_in }
import ./main { play }
import ./mill {
  accept_sheet, add_silo, ago, discard_sheet, empty_silo, hand_in_sheet, measure, return_sheet,
  set_reading_aside,
}
import ./screens { card, fill_figures, fill_working, mill_to_do, mill_total }

test "the board states each silo's range, judges its book, and adds up those that it can"
    with scenarios, test_tabs {
  play(() => {
    miller = signed_in("admin")
    north = add_silo(miller, "North", opening_book: 400)
    _ = measure(miller, north, 10)  // 390 to 410, which is 290 to 310 after the next sheet
    _ = measure(miller, north, 12.3, moved_in: 20, moved_out: 120)  // 298 to 318
    _ = measure(miller, add_silo(miller, "South", opening_book: 225), 15)
    _ = measure(miller, add_silo(miller, "East", opening_book: 0), 19)
    west = add_silo(miller, "West")
    _ = (measure(miller, west, 10), measure(miller, west, 9))
    _ = hand_in_sheet(miller, add_silo(miller, "Yard"), 10)

    tab = joined("ann").open_tab("/")
    expect card(tab, 1)
      == ["298.00 – 310.00 t", "About 304.00 t", "Book 300.00 t", "The book can be right"]
    expect card(tab, 2)
      == ["190.00 – 210.00 t", "About 200.00 t", "Book 225.00 t", "Too high by at least 15.00 t"]
    expect card(tab, 3)
      == ["30.00 – 50.00 t", "About 40.00 t", "Book 0.00 t", "Too low by at least 30.00 t"]
    expect card(tab, 4)
      == ["Readings conflict", "Book 400.00 t", "Sheets 5 and 6 can't both be right"]
    expect card(tab, 5) == ["No reading yet", "Book 400.00 t"]
    expect mill_total(tab) == ["518.00 – 570.00 t", "About 544.00 t", "Not counting West and Yard"]
    expect mill_to_do(tab) == ["3", "South, East, and West", "1"]
  })
}

test "the mill's total isn't known while no silo has a range" with scenarios, test_tabs {
  play(() => {
    miller = signed_in("admin")
    _ = add_silo(miller, "North")
    expect mill_total(miller.open_tab("/")) == ["Not known", "Not counting North"]
  })
}

test "a silo is drawn with its wheat, its range and its book at the right heights"
    with scenarios, test_tabs {
  play(() => {
    miller = signed_in("admin")
    _ = measure(miller, add_silo(miller, "North", opening_book: 600), 15)  // 190 to 210 of 800
    tab = miller.open_tab("/")
    layers = [".certain", ".possible"].map(layer => {
      (tab.attribute(css(layer), "y") else "", tab.attribute(css(layer), "height") else "")
    })

    expect layers == [("76.25", "23.75"), ("73.75", "2.5")]
    expect tab.attribute(css(".book-mark"), "d") is some(path) and path.starts_with("M50 25")
  })
}

test "a sheet only counts while it's accepted, and an open board follows"
    with scenarios, test_tabs {
  play(() => {
    (miller, ann) = (signed_in("admin"), joined("ann"))
    north = add_silo(miller, "North")
    _ = measure(miller, north, 10)
    number = hand_in_sheet(ann, north, 12.3, moved_out: 100)
    tab = ann.open_tab("/")
    without_it = card(tab)
    expect without_it
      == ["390.00 – 410.00 t", "About 400.00 t", "Book 400.00 t", "The book can be right"]
    expect tab.is_visible("1 sheet not counted yet")

    accept_sheet(miller, number)
    wait(15s)
    expect card(tab)
      == ["298.00 – 310.00 t", "About 304.00 t", "Book 300.00 t", "The book can be right"]
    return_sheet(miller, number)
    wait(15s)
    expect card(tab) == without_it
  })
}

// ## A silo's own screen

test "a silo's screen shows the working behind its range and its book" with scenarios, test_tabs {
  play(() => {
    miller = signed_in("admin")
    north = add_silo(miller, "North", opening_book: 420)
    _ = measure(miller, north, 10, moved_in: 5, at: ago(3h))
    _ = measure(miller, north, 12.3, moved_in: 20, moved_out: 120, at: ago(2h))
    _ = hand_in_sheet(miller, north, 13, moved_out: 30)
    tab = joined("ann").open_tab("/")
    tab.click("North")
    expect fill_figures(tab) == ["298.00 – 310.00 t", "About 304.00 t", "325.00 t"]
    expect fill_working(tab)
      == ["12.00 t wide, from 2 readings", "420.00 t at the start, 25.00 t in, 120.00 t out"]
    expect tab.texts(css(".stats dt"))[0] == "Stated range, as of Mar 1, 2027, 7:00 AM"
    expect tab.texts(css(".finding"))
      == ["The book can't be right. It's at least 15.00 t more than the silo can be holding."]
    expect tab.texts(css(".open-sheets p")) == ["Sheet 3 is waiting, with 30.00 t out."]
    expect tab.texts(css("tbody tr:first-child td"))[2..5] == ["20.00 t", "120.00 t", "12.30 m"]
    expect tab.texts(css("tbody td:nth-child(6)")) == ["298.00 – 318.00 t", "390.00 – 410.00 t"]
    expect tab.texts(css("tbody td:nth-child(7)")) == ["298.00 – 318.00 t", "290.00 – 310.00 t"]
  })
}

// The percentages in an element's style, which say how far it is from the chart's bottom and top.
fn placed(tab: BrowserTab, selector: Str) -> List<F64> {
  style = tab.attribute(css(selector), "style") else ""
  style.split(';')
    .list()
    .filter_map(rule => (try rule.cut(':').1).replace("%", "").trim().to_float())
}

test "the chart draws each range, the overlap so far and the book" with scenarios, test_tabs {
  play(() => {
    miller = signed_in("admin")
    north = add_silo(miller, "North", opening_book: 402)
    _ = (measure(miller, north, 10), measure(miller, north, 12.3, moved_out: 100))
    tab = miller.open_tab("/silos/{north}")
    expect tab.texts(css(".tick")) == ["280 t", "290 t", "300 t", "310 t", "320 t"]
    (first, second) = (".slot:has([href='/sheets/1'])", ".slot:has([href='/sheets/2'])")
    expect placed(tab, "{first} .bar") == [25.0, 25.0]
      and placed(tab, "{first} .so-far") == [25.0, 25.0]
    expect placed(tab, "{second} .bar") == [45.0, 5.0]
      and placed(tab, "{second} .so-far") == [45.0, 25.0]
    expect placed(tab, ".book-line") == [55.0]
  })
}

test "a conflict names its two readings, and no range is stated" with scenarios, test_tabs {
  play(() => {
    miller = signed_in("admin")
    north = add_silo(miller, "North")
    _ = (measure(miller, north, 10), measure(miller, north, 9.9))  // 390 to 410, and 394 to 414
    _ = measure(miller, north, 13.5, moved_out: 100)               // 250 to 270
    tab = miller.open_tab("/silos/{north}")
    expect fill_figures(tab) == ["Readings conflict", "300.00 t"]
    expect tab.texts(css(".conflict h2")) == ["Sheets 2 and 3 can't both be right"]
    expect tab.has_text(css(".conflict"), "their ranges are 24.00\u{a0}t apart")
    expect tab.texts(css(".suspect strong")) == ["294.00 – 314.00 t", "250.00 – 270.00 t"]
    expect tab.texts(css(".named")) == ["2", "3"] and tab.count(css(".so-far")) == 2
  })
}

test "a fill's working is downloaded as a spreadsheet" with scenarios, test_tabs {
  play(() => {
    miller = signed_in("admin")
    north = add_silo(miller, "North")
    _ = measure(miller, north, 10, at: ago(2h))
    set_reading_aside(
      miller,
      measure(miller, north, 12.3, moved_in: 20, moved_out: 120, at: ago(1h)),
    )
    tab = miller.open_tab("/silos/{north}")
    tab.click("Download")
    file = tab.downloads()[0]
    expect file.name == "North fill 1.csv"
    expect file.text().lines()[1..] == [
      `1,"Mar 1, 2027, 7:00 AM",Head miller,0.00,0.00,10.00,390.00,410.00,290.00,310.00,no,,0.00`,
      `2,"Mar 1, 2027, 8:00 AM",Head miller,20.00,120.00,12.30,298.00,318.00,298.00,318.00,yes,,0.00`,
    ]
  })
}

test "a long fill's chart has the last 30 sheets, and an overlap that counts them all"
    with scenarios, test_tabs {
  set_time_limit(2m)
  play(() => {
    miller = signed_in("admin")
    north = add_silo(miller, "North", opening_book: 0)
    _ = measure(miller, north, 10.25)                  // 380 to 400
    for _ in 0..30 { _ = measure(miller, north, 10) }  // 390 to 410
    tab = miller.open_tab("/silos/{north}")
    expect tab.count(css(".bar")) == 30 and tab.count(css(".slot [href='/sheets/1']")) == 0
    expect tab.texts(css(".tick"))
      == ["385 t", "390 t", "395 t", "400 t", "405 t", "410 t", "415 t"]
    expect placed(tab, ".slot:last-child .so-far")[1] == 50.0
    expect tab.count(css(".book-line")) == 0 and tab.has_text(css(".key.book"), "off the chart")
  })
}

// ## Withdrawn sheets

test "a withdrawn sheet's loads are listed for everyone, and a wrong book points to them"
    with scenarios, test_tabs {
  play(() => {
    miller = signed_in("admin")
    north = add_silo(miller, "North")
    _ = measure(miller, north, 10)
    _ = measure(miller, north, 10.3, moved_out: 12)
    _ = measure(miller, north, 11.3, moved_out: 40)
    tab = joined("ann").open_tab("/silos/{north}")
    expect fill_figures(tab) == ["338.00 – 358.00 t", "About 348.00 t", "348.00 t"]
    expect fill_working(tab)
      == ["20.00 t wide, from 3 readings", "400.00 t at the start, 0.00 t in, 52.00 t out"]
    expect tab.count(css(".withdrawn-sheets")) == 0

    discard_sheet(miller, 2)
    discard_sheet(miller, hand_in_sheet(miller, north, 11.3))
    tab.reload()
    expect fill_figures(tab) == ["350.00 – 358.00 t", "About 354.00 t", "360.00 t"]
    expect fill_working(tab)
      == ["8.00 t wide, from 2 readings", "400.00 t at the start, 0.00 t in, 40.00 t out"]
    expect tab.texts(css(".withdrawn-sheets :is(strong, p)"))
      == ["Withdrawn, and not counted", "Sheet 2 had 12.00 t out."]
    expect tab.texts(css(".finding")) == [
      "The book can't be right. It's at least 2.00 t more than the silo can be holding. One possible cause is that the weights on withdrawn sheet 2 aren't counted.",
    ]
    expect not tab.received_text().contains("guessed")
  })
}

test "a conflict points to the withdrawn sheets of its own fill" with scenarios, test_tabs {
  play(() => {
    miller = signed_in("admin")
    north = add_silo(miller, "North")
    _ = (measure(miller, north, 10, at: ago(5h)), measure(miller, north, 12.5, at: ago(2h)))
    discard_sheet(miller, hand_in_sheet(miller, north, 11, moved_in: 5, moved_out: 45, at: ago(4h)))
    discard_sheet(miller, hand_in_sheet(miller, north, 12, moved_out: 60, at: ago(3h)))
    empty_silo(miller, north, at: ago(1h))
    discard_sheet(miller, hand_in_sheet(miller, north, 18, moved_in: 80))
    tab = joined("ann").open_tab("/silos/{north}?fill=1")
    expect tab.texts(css(".withdrawn-sheets p"))
      == ["Sheet 3 had 5.00 t in and 45.00 t out.", "Sheet 4 had 60.00 t out."]
    expect tab.has_text(css(".conflict"), "the weights on withdrawn sheets 3 and 4 aren't counted.")

    tab.click("Go to the present fill")
    expect tab.texts(css(".withdrawn-sheets p")) == ["Sheet 5 had 80.00 t in."]
  })
}
