// Adding a silo, and changing its settings.
import test_tabs { css }
import server/scenarios { anonymous }
import ./account { joined, signed_in }
import ./main { play }
import ./mill { add_silo, empty_silo, hand_in_sheet, measure, usual_gauge, usual_settings }
import ./screens { fill_figures, manage, mill_total }
import ./stock

test "the head miller adds a silo, once its settings make sense" with scenarios, test_tabs {
  play(() => {
    tab = signed_in("admin").open_tab("/")
    expect tab.has_text(css("main"), "No silo is in use yet.")
    tab.click("Add a silo")
    tab.type("Name", "North")
    tab.type("Height (m)", "20")
    tab.type("Weight per meter (t)", "40")
    tab.type("Measuring error (± m)", "0")
    tab.type("Opening book figure (t)", "1250.5")
    tab.click("Add silo")
    expect tab.is_visible("Enter an error from 0.01 to 5\u{a0}meters.")

    tab.type("Measuring error (± m)", "0.25")
    tab.click("Add silo")
    expect tab.texts(css("hgroup > *")) == ["North", "20.00 m high · 40.00 t per meter · ± 0.25 m"]
    expect fill_figures(tab) == ["No reading yet", "1,250.50 t"]
  })
}

test "a hand sees the silos but can't add one, and a visitor can't see them"
    with scenarios, test_tabs {
  play(() => {
    (ann, _) = (joined("ann"), add_silo(signed_in("admin"), "North"))
    tab = ann.open_tab("/")
    expect tab.is_visible("North") and not tab.is_visible("Add a silo")
    expect add_silo(ann, "South") fails e and e.message == "Only the head miller can set up a silo."
    expect anonymous().send(Server.stock.board()) fails e and e.kind is :signed_out
  })
}

test "new settings apply to every depth of the present fill, and to no earlier one"
    with scenarios, test_tabs {
  play(() => {
    miller = signed_in("admin")
    north = add_silo(miller, "North")
    earlier = measure(miller, north, 10)
    empty_silo(miller, north)
    _ = measure(miller, north, 15, moved_in: 200)
    tab = miller.open_tab("/silos/{north}")
    manage(tab, "Settings")
    tab.type("Height (m)", "14")
    tab.click("Save")
    expect tab.texts(css(".field-error"))
      == ["Sheet 2 has a depth of 15.00 m, which would be below the floor."]

    tab.type("Height (m)", "20")
    tab.type("Weight per meter (t)", "38")
    tab.type("Measuring error (± m)", "0.5")
    tab.click("Save")
    expect fill_figures(tab) == ["171.00 – 209.00 t", "About 190.00 t", "200.00 t"]
    expect tab.texts(css(".logbook p"))[0]
      == "Changed its settings to 20.00 m high · 38.00 t per meter · ± 0.50 m"
    tab.visit("/silos/{north}?fill=1")
    expect fill_figures(tab) == ["390.00 – 410.00 t", "About 400.00 t", "400.00 t"]
    tab.visit("/sheets/{earlier}")
    expect tab.is_visible("Means 390.00 – 410.00\u{a0}t")
  })
}

test "settings aren't changed by a hand, or from a form that's out of date" with scenarios {
  play(() => {
    (miller, was) = (signed_in("admin"), usual_settings("North"))
    north = add_silo(miller, "North")
    looser = Settings { ..was, gauge: Gauge { ..usual_gauge, measuring_error: 2 } }
    expect joined("ann").send(Server.silos.change(north, Edit.of(was, looser))) fails e
      and e.kind is :forbidden
    _ = miller.send(Server.silos.change(north, Edit.of(was, looser)))
    expect miller.send(Server.silos.change(north, Edit.of(was, usual_settings("Big")))) fails e
      and e.code == "changed_elsewhere"
  })
}

test "a silo that's out of use takes no sheets, and isn't in the total" with scenarios, test_tabs {
  play(() => {
    miller = signed_in("admin")
    (north, south) = (add_silo(miller, "North"), add_silo(miller, "South"))
    _ = (measure(miller, north, 10), measure(miller, south, 15))
    tab = miller.open_tab("/silos/{north}/settings")
    tab.click("In use")
    tab.click("Save")
    expect not tab.is_visible("Hand in a sheet")
    expect hand_in_sheet(miller, north, 10) fails e and e.message.contains("out of use")
    tab.visit("/")
    expect mill_total(tab) == ["190.00 – 210.00 t", "About 200.00 t", "In every silo that's in use"]
    expect tab.texts(css(".board h2")) == ["South"] and tab.texts(css(".unused a")) == ["North"]
  })
}
