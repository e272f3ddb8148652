// What a fill's tolerances do to its ranges, and what the screens say about them.
import calls { Edit }
import test_tabs { BrowserTab, css }
import server/scenarios { wait }
import ../share/units { Depth, Tolerance, Weight }
import ./account { joined, signed_in }
import ./main { play, play_on }
import ./mill {
  add_silo, ago, hand_in_sheet, largest_gauge, measure, return_sheet, set_gauge, set_reading_aside,
  set_tolerances, usual_gauge, usual_settings,
}
import ./screens { card, fill_figures, mill_total }
import ./silos
import ./stock

test "the head miller is told that a sheet would widen the range, and a hand isn't"
    with scenarios, test_tabs {
  play(() => {
    (miller, ann) = (signed_in("admin"), joined("ann"))
    north = add_silo(miller, "North")
    set_tolerances(miller, north, 0, 0.5, 1)
    _ = (measure(miller, north, 10), measure(miller, north, 10.4))
    _ = hand_in_sheet(ann, north, 5.2, moved_in: 300, moved_out: 100)
    address = each("/inbox", "/sheets/3")
    phone = ann.open_tab(address)
    expect phone.count(css(".outlook")) == 0 and not phone.received_text().contains("587.5")
    phone.click("Silos")
    expect card(phone)
      == ["390.00 – 394.00 t", "About 392.00 t", "Book 400.00 t", "Too high by at least 6.00 t"]

    tab = miller.open_tab(address)
    expect tab.texts(css(".outlook p"))[0]
      == "It fits. The range would be 587.50 – 596.50 t, 5.00 t wider."
    expect tab.received_text().contains("587.5")
    tab.click("Accept sheet 3")
    tab.click("Silos")
    expect card(tab)
      == ["587.50 – 596.50 t", "About 592.00 t", "Book 600.00 t", "Too high by at least 3.50 t"]
    expect mill_total(tab) == ["587.50 – 596.50 t", "About 592.00 t", "In every silo that's in use"]
  })
}

test "an allowance counts while its reading is set aside, but not once it's returned"
    with scenarios, test_tabs {
  play(() => {
    miller = signed_in("admin")
    north = add_silo(miller, "North")
    set_tolerances(miller, north, 0, 0.5, 1)
    _ = measure(miller, north, 10)
    set_reading_aside(miller, measure(miller, north, 8, moved_in: 100.3, moved_out: 20.21))
    tab = miller.open_tab("/silos/{north}")
    expect fill_figures(tab) == ["469.38 – 490.80 t", "About 480.09 t", "480.09 t"]

    return_sheet(miller, 2)
    tab.reload()
    expect fill_figures(tab) == ["390.00 – 410.00 t", "About 400.00 t", "400.00 t"]
  })
}

test "the largest silo takes the largest tolerances and loads" with scenarios, test_tabs {
  play(() => {
    miller = signed_in("admin")
    north = add_silo(miller, "North")
    set_gauge(miller, north, largest_gauge)
    tab = miller.open_tab("/sheets/{measure(miller, north, 0)}")
    expect tab.is_visible("Means 855,000.00 – 1,100,000.00\u{a0}t")
    tab.click("North")
    expect fill_figures(tab) == ["855,000.00 – 1,100,000.00 t", "About 977,500.00 t", "400.00 t"]

    set_reading_aside(miller, measure(miller, north, 0, moved_in: 1_000_000, moved_out: 1_000_000))
    tab.reload()
    expect fill_figures(tab) == ["655,000.00 – 1,300,000.00 t", "About 877,500.00 t", "400.00 t"]
  })
}

// ## Setting them

const labels: List<Text> = [
  "Tolerance on weight per meter (± %)",
  "Tolerance on weights in (± %)",
  "Tolerance on weights out (± %)",
]

const usual_words = "20.00 m high · 40.00 t per meter · ± 0.25 m"
const weighing_words = "± 0.50% on weights in · ± 1.00% on weights out"

fn save_tolerances(tab: BrowserTab, silo_id: Str, typed: [Str]) {
  tab.visit("/silos/{silo_id}/settings")
  for at, label in labels { tab.type(label, typed[at]) }
  tab.click("Save")
}

test "tolerances settle a conflict just if the allowance covers its gap" with scenarios, test_tabs {
  play(() => {
    (depth, gap, stated): (Depth, Str, List<Text>) = each(
      (10.6, "4.00", ["381.00 – 386.00 t", "About 383.50 t"]),
      (10.73, "9.20", ["Readings conflict"]),
    )

    miller = signed_in("admin")
    north = add_silo(miller, "North")
    _ = (measure(miller, north, 10), measure(miller, north, depth, moved_in: 600, moved_out: 600))
    tab = miller.open_tab("/silos/{north}")
    expect tab.has_text(css(".conflict"), "their ranges are {gap}\u{a0}t apart")
    expect tab.has_text(css(".conflict"), "A setting may also be wrong or too tight.")

    save_tolerances(tab, north, ["0", "0.5", "1"])
    expect tab.texts(css(".logbook p"))[0]
      == "Changed its settings to {usual_words} · {weighing_words}"
    expect tab.texts(css("tbody td:last-child"))[1] == "381.00 – 419.00 t"
    expect fill_figures(tab) == stated + ["400.00 t"]
    if depth == 10.73 {
      expect tab.has_text(css(".conflict"), "their ranges are 0.20\u{a0}t apart")
    }
  })
}

test "a blank tolerance is 0, for a new silo and in place of a saved one"
    with scenarios, test_tabs {
  play(() => {
    miller = signed_in("admin")
    tab = miller.open_tab("/silos/new")
    tab.type("Name", "North")
    tab.type("Height (m)", "20")
    tab.type("Weight per meter (t)", "40")
    tab.type("Measuring error (± m)", "0.25")
    tab.type(labels[0], "2")
    tab.type(labels[1], "")
    tab.press("tab")
    expect tab.texts(css(".field-error")) == []
    tab.click("Add silo")
    expect tab.texts(css("hgroup p")) == ["{usual_words} · ± 2.00% on weight per meter"]

    north = miller.send(Server.stock.board())[0].id
    save_tolerances(tab, north, ["", "", ""])
    expect tab.texts(css("hgroup p")) == [usual_words]

    // Neither of these is a change.
    save_tolerances(tab, north, ["0", "0.00", ""])
    save_tolerances(tab, north, ["", " ", "0"])
    expect tab.texts(css(".logbook p")) == [
      "Changed its settings to {usual_words}",
      "Set up as {usual_words} · ± 2.00% on weight per meter",
    ]
  })
}

test "a tolerance that was cleared before a reload is still 0" with scenarios, test_tabs {
  play(() => {
    miller = signed_in("admin")
    north = add_silo(miller, "North")
    set_tolerances(miller, north, 2, 0.5, 1)
    tab = miller.open_tab("/silos/{north}/settings")
    tab.type(labels[0], "")
    tab.reload()
    expect tab.value(labels[0]) == ""
    tab.press_in(labels[0], "enter")
    expect tab.texts(css("hgroup p")) == ["Hard red · {usual_words} · {weighing_words}"]
  })
}

test "a tolerance that's out of range or too fine is refused at its field"
    with scenarios, test_tabs {
  play(() => {
    miller = signed_in("admin")
    north = add_silo(miller, "North")
    tab = miller.open_tab("/silos/{north}/settings")
    label = each(labels)
    for (typed, refusal) in [
      ("10.01", "Enter a tolerance from 0 to 10%."),
      ("-1", "Enter a tolerance from 0 to 10%."),
      ("0.005", "Enter a plain number such as 1.50, with at most 2 decimal places."),
    ] {
      tab.type(label, typed)
      tab.click("Save")
      expect tab.texts(css(".field:has(.field-error) :is(label, .field-error)")) == [label, refusal]
    }

    expect miller.send(Server.stock.board())[0].gauge == usual_gauge
  })
}

test "a hand can't change a tolerance" with scenarios {
  play(() => {
    (north, was) = (add_silo(signed_in("admin"), "North"), usual_settings("North"))
    var looser = copy was
    looser.gauge.tolerances.moved_out = 1
    expect joined("ann").send(Server.silos.change(north, Edit.of(was, looser))) fails e
      and e.kind is :forbidden
  })
}

// ## The working

test "the list of accepted sheets and the download give each one's allowance"
    with scenarios, test_tabs {
  play(() => {
    miller = signed_in("admin")
    north = add_silo(miller, "North")
    _ = measure(miller, north, 10, at: ago(2h))
    set_reading_aside(
      miller,
      measure(miller, north, 8, moved_in: 100.3, moved_out: 20.21, at: ago(1h)),
    )
    tab = joined("ann").open_tab("/silos/{north}")
    expect not tab.has_text(css("thead"), "Allowance")

    set_tolerances(miller, north, 0, 0.5, 1)
    wait(15s)
    expect tab.texts(css("thead th"))[2..5] == ["In", "Out", "Allowance"]
    expect tab.texts(css("tbody td:nth-child(5)")) == ["0.71 t", "–"]

    tab.click("Download")
    lines = tab.downloads()[0].text().lines().map(line => Text(line))
    expect lines[0].ends_with("Set aside,Note,Allowance (t)")
    expect lines[1..] == [
      `1,"Mar 1, 2027, 7:00 AM",Head miller,0.00,0.00,10.00,390.00,410.00,469.38,490.80,no,,0.00`,
      `2,"Mar 1, 2027, 8:00 AM",Head miller,100.30,20.21,8.00,470.00,490.00,470.00,490.00,yes,,0.71`,
    ]
  })
}

// ## Older data

// The last build without tolerances wrote these, in a scene. They have a head miller, and a silo
// with two accepted sheets: a depth of 10.00, and one of 10.60 with 600 t in and 600 t out.
const old_state_0: [u8] = embed "before_tolerances/state.0"
const old_state_1: [u8] = embed "before_tolerances/state.1"
const old_state_end: [u8] = embed "before_tolerances/state.end"

test "a silo from before tolerances opens as it was, and then shows its working on a phone"
    with scenarios, test_tabs {
  set_time_limit(2m)
  files: [(Str, [u8])] = [
    ("data/state.0", old_state_0),
    ("data/state.1", old_state_1),
    ("data/state.end", old_state_end),
  ]
  play_on(files, () => {
    // Every scene's clients send the same idempotency keys, so the saved ones have to expire.
    wait(24h * 8)
    miller = signed_in("admin")
    north = miller.send(Server.stock.board())[0].id
    tab = miller.open_tab("/silos/{north}")
    expect fill_figures(tab) == ["Readings conflict", "400.00 t"]
    expect tab.has_text(css(".conflict"), "their ranges are 4.00\u{a0}t apart")
    expect tab.texts(css(".logbook p")) == ["Set up as {usual_words}"]

    save_tolerances(tab, north, ["0", "0.5", "1"])
    phone = joined("ann").open_tab("/silos/{north}")
    phone.resize(360, 740)
    expect phone.texts(css("hgroup p")) == ["Hard red · {usual_words} · {weighing_words}"]
    for (column, figure) in [(3, "600.00 t"), (4, "600.00 t"), (5, "9.00 t")] {
      cell = css("tbody tr:first-child td:nth-child({column})")
      expect phone.texts(cell) == [figure] and phone.bounding_box(cell).height > 0.0
    }

    expect not phone.overflows_horizontally(css("html, main, .data-table"))
  })
}
