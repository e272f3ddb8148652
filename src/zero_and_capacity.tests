// What's said of a range or a book that's below zero, or more than the silo holds.
import test_tabs { css }
import server/scenarios
import ../share/units { Tolerance, Weight }
import ./account { signed_in }
import ./main { play }
import ./mill { add_silo, measure, set_reading_aside, set_tolerances }
import ./screens { card, fill_figures, mill_to_do, mill_total }

const all_counted = "In every silo that's in use"

// ## Below zero

test "a book figure below zero is never called right, even inside the range"
    with scenarios, test_tabs {
  play(() => {
    miller = signed_in("admin")
    north = add_silo(miller, "North")
    _ = measure(miller, north, 10)
    set_reading_aside(miller, measure(miller, north, 20, moved_out: 403))
    tab = miller.open_tab("/")
    expect card(tab)
      == ["-13.00 – 7.00 t", "About 3.50 t", "Book -3.00 t", "Too low by at least 3.00 t"]

    set_reading_aside(miller, measure(miller, north, 20, moved_out: 8))
    tab.click("North")
    expect tab.texts(css(".finding"))[0].starts_with("More has gone out than the readings say")
  })
}

test "an estimate counts from zero, and a range that's wholly below zero has none"
    with scenarios, test_tabs {
  play(() => {
    (moved_out, shown, total): (Weight, List<Text>, List<Text>) = each(
      (15, ["-15.00 – 5.00 t", "About 2.50 t"], ["0.00 – 5.00 t", "About 2.50 t", all_counted]),
      (20, ["-20.00 – 0.00 t", "About 0.00 t"], ["0.00 – 0.00 t", "About 0.00 t", all_counted]),
      (20.01, ["-20.01 – -0.01 t"], ["Not known", "Not counting North"]),
      (50, ["-50.00 – -30.00 t"], ["Not known", "Not counting North"]),
    )

    miller = signed_in("admin")
    north = add_silo(miller, "North")
    _ = measure(miller, north, 19.75)
    set_reading_aside(miller, measure(miller, north, 20, moved_out: moved_out))
    tab = miller.open_tab("/")
    book: Text = "{400 - moved_out} t"
    expect card(tab) == shown + ["Book {book}", "Too high by at least 380.00 t"]
    expect mill_total(tab) == total
    tab.click("North")
    expect fill_figures(tab) == shown + [book]
  })
}

test "a range that's below zero takes nothing from the mill's total" with scenarios, test_tabs {
  play(() => {
    miller = signed_in("admin")
    _ = measure(miller, add_silo(miller, "North"), 10)
    south = add_silo(miller, "South", opening_book: 10)
    _ = measure(miller, south, 19.75)
    (moved_out, stated, total, about, counting): (Weight, Str, Str, Str, Str) = each(
      (210, "-210.00 – -190.00 t", "390.00 – 410.00 t", "400.00", "Not counting South"),
      (20, "-20.00 – 0.00 t", "390.00 – 410.00 t", "400.00", all_counted),
      (15, "-15.00 – 5.00 t", "390.00 – 415.00 t", "402.50", all_counted),
    )

    set_reading_aside(miller, measure(miller, south, 20, moved_out: moved_out))
    tab = miller.open_tab("/")
    expect card(tab, 2)[0] == stated
    expect mill_total(tab) == [total, "About {about} t", counting]
  })
}

// ## Above the capacity

// `total` has the figures at the top of the board, and `findings` those on the silo's screen.
data Case {
  moved_in: Weight,
  per_meter: Tolerance = 0,
  card: List<Text>,
  total: List<Text>,
  findings: List<Text> = [],
}

const cases: List<Case> = [
  Case {
    moved_in: 100,
    card: ["850.00 – 870.00 t", "Book 860.00 t", "Too high by at least 60.00 t"],
    total: ["Not known", "Not counting North"],
    findings: [
      "More has gone in than the readings say there was room for. The silo holds at most 800.00 t. Check the weights on the sheets whose readings are set aside.",
      "The book can't be right. It's at least 60.00 t more than the silo can be holding.",
    ],
  },
  Case {
    moved_in: 50,
    card: ["800.00 – 820.00 t", "About 800.00 t", "Book 810.00 t", "Too high by at least 10.00 t"],
    total: ["800.00 – 800.00 t", "About 800.00 t", all_counted],
    findings: ["The book can't be right. It's at least 10.00 t more than the silo can be holding."],
  },
  Case {
    moved_in: 40,
    card: ["790.00 – 810.00 t", "About 795.00 t", "Book 800.00 t", "The book can be right"],
    total: ["790.00 – 800.00 t", "About 795.00 t", all_counted],
  },
  Case {
    moved_in: 40,
    per_meter: 1,
    card: ["782.50 – 817.70 t", "About 795.25 t", "Book 800.00 t", "The book can be right"],
    total: ["782.50 – 808.00 t", "About 795.25 t", all_counted],
  },
]

test "a range is stated as it is, but nothing above the capacity is counted or called possible"
    with scenarios, test_tabs {
  wanted = each(cases)
  play(() => {
    miller = signed_in("admin")
    north = add_silo(miller, "North", opening_book: 760)
    set_tolerances(miller, north, wanted.per_meter, 0, 0)
    _ = measure(miller, north, 1)
    set_reading_aside(miller, measure(miller, north, 0, moved_in: wanted.moved_in))
    tab = miller.open_tab("/")
    expect card(tab) == wanted.card and mill_total(tab) == wanted.total
    expect mill_to_do(tab)
      == if wanted.findings.is_empty() { ["0", "", "0"] } else { ["1", "North", "0"] }
    tab.click("North")
    expect tab.texts(css(".finding")) == wanted.findings
  })
}

test "a silo is left out of the mill's total once all of its range is above the capacity"
    with scenarios, test_tabs {
  play(() => {
    miller = signed_in("admin")
    _ = measure(miller, add_silo(miller, "North"), 10)
    south = add_silo(miller, "South", opening_book: 760)
    _ = measure(miller, south, 1)
    moved_in: Weight = each(50, 50.01)
    set_reading_aside(miller, measure(miller, south, 0, moved_in))
    tab = miller.open_tab("/")
    if moved_in == 50 {
      expect mill_total(tab) == ["1,190.00 – 1,210.00 t", "About 1,200.00 t", all_counted]
      return
    }

    expect mill_total(tab) == ["390.00 – 410.00 t", "About 400.00 t", "Not counting South"]
    expect card(tab, 2) == ["800.01 – 820.01 t", "Book 810.01 t", "Too high by at least 10.01 t"]
    tab.click("South")
    expect tab.texts(css(".finding"))[0].starts_with("More has gone in than the readings say")
  })
}
