// What a fill's tolerances do to its ranges, and what the screens say about them.
import test_tabs { BrowserTab, css }
import server/scenarios
import ../share/gauge { Gauge }
import ./account { joined, signed_in }
import ./main { play }
import ./mill { add_silo, hand_in_sheet, measure, set_reading_aside, set_tolerances }

fn range_and_book(tab: BrowserTab) -> List<Text> { tab.texts(css(".stats dt + dd")) }

test "the head miller is told that a sheet would widen the range, and a hand isn't"
    with scenarios, test_tabs {
  play(() => {
    (miller, ann) = (signed_in("admin"), joined("ann"))
    north = add_silo(miller, "North")
    set_tolerances(miller, north, 0, 0.5, 1)
    _ = (measure(miller, north, 10), measure(miller, north, 10.4))
    _ = hand_in_sheet(ann, north, 5.2, moved_in: 300, moved_out: 100)
    address = each("/inbox", "/sheets/3")
    phone = ann.open_tab(address)
    expect phone.count(css(".outlook")) == 0 and not phone.received_text().contains("587.5")
    phone.click("Silos")
    expect phone.texts(css(".stated")) == ["390.00 – 394.00 t"]

    tab = miller.open_tab(address)
    expect tab.texts(css(".outlook p"))[0]
      == "It fits. The range would be 587.50 – 596.50 t, 5.00 t wider."
    expect tab.received_text().contains("587.5")
    tab.click("Accept sheet 3")
    tab.click("Silos")
    expect tab.texts(css(".stated")) == ["587.50 – 596.50 t"]
    expect tab.texts(css(".stats dd"))[0] == "587.50 – 596.50 t"
  })
}

test "an allowance counts while its reading is set aside, but not once it's returned"
    with scenarios, test_tabs {
  play(() => {
    miller = signed_in("admin")
    north = add_silo(miller, "North")
    set_tolerances(miller, north, 0, 0.5, 1)
    _ = measure(miller, north, 10)
    set_reading_aside(miller, measure(miller, north, 8, moved_in: 100.3, moved_out: 20.21))
    tab = miller.open_tab("/silos/{north}")
    expect range_and_book(tab) == ["469.38 – 490.80 t", "480.09 t"]

    mill.return_sheet(miller, 2)
    tab.reload()
    expect range_and_book(tab) == ["390.00 – 410.00 t", "400.00 t"]
  })
}

test "the largest silo takes the largest tolerances and loads" with scenarios, test_tabs {
  play(() => {
    miller = signed_in("admin")
    north = add_silo(miller, "North")
    mill.set_gauge(miller, north, Gauge {
      height: 100,
      weight_per_meter: 10_000,
      measuring_error: 5,
    })

    set_tolerances(miller, north, 10, 10, 10)
    tab = miller.open_tab("/sheets/{measure(miller, north, 0)}")
    expect tab.is_visible("Means 855,000.00 – 1,100,000.00\u{a0}t")
    tab.click("North")
    expect range_and_book(tab)[0] == "855,000.00 – 1,100,000.00 t"

    set_reading_aside(miller, measure(miller, north, 0, moved_in: 1_000_000, moved_out: 1_000_000))
    tab.reload()
    expect range_and_book(tab)[0] == "655,000.00 – 1,300,000.00 t"
  })
}
