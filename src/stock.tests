import test_tabs { BrowserTab, css }
import server/scenarios { wait }
import ./account { joined, signed_in }
import ./main { play }
import ./mill { accept_sheet, add_silo, hand_in_sheet, measure, return_sheet }

fn card(tab: BrowserTab, position: Int) -> List<Text> {
  tab.texts(css(".silo-card:nth-child({position}) :is(.stated, .book, .status)"))
}

test "the board states each silo's range, judges its book, and adds up those that it can"
    with scenarios, test_tabs {
  play(() => {
    miller = signed_in("admin")
    north = add_silo(miller, "North", opening_book: 400)
    _ = measure(miller, north, 10)  // 390 to 410, which is 290 to 310 after the next sheet
    _ = measure(miller, north, 12.3, moved_in: 20, moved_out: 120)  // 298 to 318
    _ = measure(miller, add_silo(miller, "South", opening_book: 225), 15)
    _ = measure(miller, add_silo(miller, "East", opening_book: 0), 19)
    west = add_silo(miller, "West")
    _ = (measure(miller, west, 10), measure(miller, west, 9))
    _ = hand_in_sheet(miller, add_silo(miller, "Yard"), 10)

    tab = joined("ann").open_tab("/")
    expect card(tab, 1) == ["298.00 – 310.00 t", "Book 300.00 t", "The book can be right"]
    expect card(tab, 2) == ["190.00 – 210.00 t", "Book 225.00 t", "Too high by at least 15.00 t"]
    expect card(tab, 3) == ["30.00 – 50.00 t", "Book 0.00 t", "Too low by at least 30.00 t"]
    expect card(tab, 4)
      == ["Readings conflict", "Book 400.00 t", "Sheets 5 and 6 can't both be right"]
    expect card(tab, 5) == ["No reading yet", "Book 400.00 t"]
    expect tab.texts(css(".stats dd"))
      == ["518.00 – 570.00 t", "Not counting West and Yard", "3", "South, East, and West", "1"]
  })
}

test "a silo is drawn with its wheat, its range and its book at the right heights"
    with scenarios, test_tabs {
  play(() => {
    miller = signed_in("admin")
    _ = measure(miller, add_silo(miller, "North", opening_book: 600), 15)  // 190 to 210 of 800
    tab = miller.open_tab("/")
    layers = [".certain", ".possible"].map(layer => {
      (tab.attribute(css(layer), "y") else "", tab.attribute(css(layer), "height") else "")
    })

    expect layers == [("76.25", "23.75"), ("73.75", "2.5")]
    expect tab.attribute(css(".book-mark"), "d") is some(path) and path.starts_with("M50 25")
  })
}

test "a sheet only counts while it's accepted, and an open board follows"
    with scenarios, test_tabs {
  play(() => {
    (miller, ann) = (signed_in("admin"), joined("ann"))
    north = add_silo(miller, "North")
    _ = measure(miller, north, 10)
    number = hand_in_sheet(ann, north, 12.3, moved_out: 100)
    tab = ann.open_tab("/")
    expect card(tab, 1)[..2] == ["390.00 – 410.00 t", "Book 400.00 t"]
    expect tab.is_visible("1 sheet not counted yet")

    accept_sheet(miller, number)
    wait(15s)
    expect card(tab, 1)[..2] == ["298.00 – 310.00 t", "Book 300.00 t"]
    return_sheet(miller, number)
    wait(15s)
    expect card(tab, 1)[..2] == ["390.00 – 410.00 t", "Book 400.00 t"]
  })
}

test "sheets count in the order that they were measured, not handed in" with scenarios, test_tabs {
  play(() => {
    miller = signed_in("admin")
    north = add_silo(miller, "North")
    _ = measure(miller, north, 12.3, moved_out: 100, ago: 1h)
    _ = measure(miller, north, 10, ago: 5h)
    tab = miller.open_tab("/")
    expect card(tab, 1)[0] == "298.00 – 310.00 t" and tab.is_visible("1 hour ago")
  })
}
