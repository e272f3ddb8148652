// Declaring a silo empty, and which fill each sheet then belongs to.
import test_tabs { css }
import server/scenarios
import ./account { joined, signed_in }
import ./main { play }
import ./mill { accepted_in, add_silo, ago, empty_silo, measure, shown_sheet }
import ./screens { card, fill_figures, manage }

test "an emptying starts the range and the book afresh, and keeps the earlier fill"
    with scenarios, test_tabs {
  play(() => {
    miller = signed_in("admin")
    north = add_silo(miller, "North")
    _ = measure(miller, north, 10, at: ago(5h))
    tab = miller.open_tab("/silos/{north}")
    manage(tab, "Declare it empty…")
    expect tab.is_visible("At its last accepted sheet, it still held 390.00 – 410.00\u{a0}t.")
    tab.type("Empty at", "2027-03-01T07:00")
    tab.click("Declare empty")
    expect fill_figures(tab) == ["No reading yet", "0.00 t"]
    expect tab.texts(css(".logbook p"))[0] == "Declared it empty as of Mar 1, 2027, 7:00 AM"

    tab.click("Hand in a sheet")
    expect tab.has_text(css(".previous"), "The silo was empty on Mar 1, 2027, 7:00 AM.")
    _ = measure(miller, north, 17, moved_in: 125)
    tab.visit("/")
    expect card(tab)
      == ["110.00 – 130.00 t", "About 120.00 t", "Book 125.00 t", "The book can be right"]

    tab.click("North")
    tab.click("Fills")
    tab.click("Fill 1")
    expect fill_figures(tab) == ["390.00 – 410.00 t", "About 400.00 t", "400.00 t"]
    expect tab.has_text(css(".ended"), "Mar 1, 2027, 7:00 AM") and not tab.is_visible("Manage")
  })
}

test "a sheet belongs to the fill that it was measured in, whenever it's handed in" with scenarios {
  play(() => {
    miller = signed_in("admin")
    (north, south) = (add_silo(miller, "North"), add_silo(miller, "South"))
    at_the_floor = measure(miller, north, 20, moved_out: 400, at: ago(3h))
    refilled = measure(miller, north, 17, moved_in: 125, at: ago(1h))
    elsewhere = measure(miller, south, 10, at: ago(4h))
    empty_silo(miller, north, at: shown_sheet(miller, at_the_floor).figures.measured_at)
    late = measure(miller, north, 10, at: ago(4h))
    expect accepted_in(miller, north, 1) == [late, at_the_floor]
    expect accepted_in(miller, north, 2) == [refilled]
      and accepted_in(miller, south, 1) == [elsewhere]

    empty_silo(miller, north)
    expect accepted_in(miller, north, 2) == [refilled] and accepted_in(miller, north, 3).is_empty()
    expect accepted_in(miller, north, each(-1, 0, 4)) fails e and e.kind is :not_found
  })
}

test "a silo isn't emptied by a hand, in the future, or before it was last empty"
    with scenarios, test_tabs {
  play(() => {
    (miller, ann) = (signed_in("admin"), joined("ann"))
    north = add_silo(miller, "North")
    expect not ann.open_tab("/silos/{north}").is_visible("Manage")
    expect empty_silo(ann, north) fails e
      and e.message == "Only the head miller can declare a silo empty."
    expect empty_silo(miller, north, at: Clock.now() + 1m) fails e
      and e.message == "That time hasn't come yet."
    empty_silo(miller, north, at: ago(1h))
    expect empty_silo(miller, north, at: ago(2h)) fails e
      and e.message == "That isn't after the last time that it was empty."
  })
}

test "however the present fill was reached, its screen stays on the present one"
    with scenarios, test_tabs {
  play(() => {
    miller = signed_in("admin")
    north = add_silo(miller, "North")
    for time in [2h, 1h] { empty_silo(miller, north, at: ago(time)) }
    tab = miller.open_tab("/silos/{north}?fill=1")
    way = each(
      ["Go to the present fill"].list(),
      ["Silos", "North"].list(),
      ["Fills", "Fill 3, from Mar 1, 2027"].list(),
    )
    (item, button, fills) = each(
      ("Declare it empty…", "Declare empty", "Fill 4 of 4"),
      ("Take back the last emptying…", "Take it back", "Fill 2 of 2"),
    )

    for target in way + ["Manage", item, button] { tab.click(target) }
    expect tab.screen().contains(fills)
  })
}
