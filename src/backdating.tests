// Which fill gets the settings and corrections from after the time of an emptying.
import tasks
import test_tabs { BrowserTab, css }
import time
import server/scenarios { TestClient, wait }
import ../share/gauge { Gauge }
import ../share/units { Meters }
import ./account { signed_in }
import ./fills
import ./main { play }
import ./mill {
  add_silo, ago, book_of, fill_count, hand_in_sheet, measure, report_of, seen_fill, set_book,
  set_gauge, set_tolerances, take_back_emptying, today, usual_gauge,
}
import ./screens { fill_figures, open_emptying, open_take_back, weight_per_meter }

const monday = time.parse("2027-03-08T00:00:00Z") else panic("that's a time")
const tuesday = monday + 24h
const monday_evening = "2027-03-08T18:00"

fn wait_until(moment: Moment) { wait(moment - Clock.now()) }

// Returns the head miller and the silo's id.
fn add_north_on_monday() -> (TestClient, Text) {
  wait_until(monday + 7h)
  miller = signed_in("admin")
  north = add_silo(miller, "North")
  (miller, north)
}

// The old wheat runs out on Monday, and the new has come by Tuesday morning. That's when the head
// miller sets its weight per meter and corrects the book.
fn new_wheat_comes_overnight() -> (TestClient, Text) {
  (miller, north) = add_north_on_monday()
  wait_until(monday + 8h)
  _ = measure(miller, north, 10)
  wait_until(monday + 16h)
  _ = measure(miller, north, 20, moved_out: 400)
  wait_until(tuesday + 6h)
  _ = measure(miller, north, 15, moved_in: 180)
  wait_until(tuesday + 9h)
  set_gauge(miller, north, Gauge { ..usual_gauge, weight_per_meter: 36 })
  set_book(miller, north, 185, reason: "A missed load.")
  (miller, north)
}

fn empty_for(tab: BrowserTab, wheat: Str) {
  tab.click(wheat)
  tab.click("Declare empty")
}

test "a backdated emptying shows the later changes, and saves nothing without a choice"
    with scenarios, test_tabs {
  play(() => {
    (miller, north) = new_wheat_comes_overnight()
    tab = miller.open_tab("/silos/{north}")
    open_emptying(tab, monday_evening)
    shown = tab.texts(css("dialog li p"))
    tab.click("Declare empty")
    expect fill_count(miller, north) == 1
    expect shown == [
      "Changed its settings to 20.00 m high · 36.00 t per meter · ± 0.25 m",
      "Corrected the book from 180.00 t to 185.00 t: A missed load.",
    ]
    expect tab.count(css(".spanning")) == 0
  })
}

test "changes that were for the new wheat move to the new fill" with scenarios, test_tabs {
  play(() => {
    (miller, north) = new_wheat_comes_overnight()
    tab = miller.open_tab("/silos/{north}")
    open_emptying(tab, monday_evening)
    empty_for(tab, "The new wheat")
    expect tab.texts(css(".logbook p"))[0]
      == "Declared it empty as of Mar 8, 2027, 6:00 PM. The changes since then were for the new wheat."
    tab.visit("/silos/{north}?fill=1")
    expect weight_per_meter(tab) == "40.00 t per meter"
    expect fill_figures(tab) == ["0.00 – 10.00 t", "About 5.00 t", "0.00 t"]
    tab.visit("/silos/{north}?fill=2")
    expect weight_per_meter(tab) == "36.00 t per meter"
    expect fill_figures(tab) == ["171.00 – 189.00 t", "About 180.00 t", "185.00 t"]
  })
}

test "changes that were for the old wheat stay with the fill that ends" with scenarios, test_tabs {
  play(() => {
    (miller, north) = new_wheat_comes_overnight()
    tab = miller.open_tab("/silos/{north}")
    open_emptying(tab, monday_evening)
    empty_for(tab, "The old wheat")
    expect tab.texts(css(".logbook p"))[0]
      == "Declared it empty as of Mar 8, 2027, 6:00 PM. The changes since then were for the old wheat."
    tab.visit("/silos/{north}?fill=1")
    expect weight_per_meter(tab) == "36.00 t per meter"
    expect fill_figures(tab) == ["Readings conflict", "5.00 t"]
    expect tab.texts(css(".conflict h2")) == ["Sheets 1 and 2 can't both be right"]
    tab.visit("/silos/{north}?fill=2")
    expect weight_per_meter(tab) == "36.00 t per meter"
    expect fill_figures(tab) == ["171.00 – 189.00 t", "About 180.00 t", "180.00 t"]
  })
}

test "no choice is asked for if the time is blank, or is after the changes"
    with scenarios, test_tabs {
  play(() => {
    (miller, north) = new_wheat_comes_overnight()
    wait(1h)
    tab = miller.open_tab("/silos/{north}")
    open_emptying(tab, monday_evening)
    tab.type("Empty at", each("", "2027-03-09T09:01"))
    expect not tab.is_visible("The new wheat")
    tab.click("Declare empty")
    tab.visit("/silos/{north}?fill=1")
    expect weight_per_meter(tab) == "36.00 t per meter"
    expect fill_figures(tab) == ["Readings conflict", "185.00 t"]
    tab.visit("/silos/{north}?fill=2")
    expect weight_per_meter(tab) == "36.00 t per meter"
    expect fill_figures(tab) == ["No reading yet", "0.00 t"]
  })
}

test "changes that a take-back dropped are never shown or moved again" with scenarios, test_tabs {
  play(() => {
    (miller, north) = new_wheat_comes_overnight()
    tab = miller.open_tab("/silos/{north}")
    open_emptying(tab, monday_evening)
    empty_for(tab, "The new wheat")
    open_take_back(tab)
    tab.click("Take it back")
    tab.visit("/silos/{north}?fill=1")
    expect weight_per_meter(tab) == "40.00 t per meter"
    expect fill_figures(tab) == ["190.00 – 190.00 t", "About 190.00 t", "180.00 t"]

    again = miller.open_tab("/silos/{north}")
    open_emptying(again, monday_evening)
    expect again.count(css("dialog li")) == 0 and not again.is_visible("The new wheat")
    again.click("Declare empty")
    again.visit("/silos/{north}?fill=2")
    expect weight_per_meter(again) == "40.00 t per meter"
    expect fill_figures(again) == ["190.00 – 210.00 t", "About 200.00 t", "180.00 t"]
  })
}

test "a sheet that may span the emptying is named, and no depth is put below the old fill's floor"
    with scenarios, test_tabs {
  play(() => {
    (miller, north) = add_north_on_monday()
    wait_until(tuesday + 9h)
    set_gauge(miller, north, Gauge { ..usual_gauge, height: 24 })
    _ = hand_in_sheet(miller, north, 22, at: ago(21h))
    _ = hand_in_sheet(miller, north, 20, moved_in: 180, moved_out: 20, at: ago(3h))
    tab = miller.open_tab("/silos/{north}")
    open_emptying(tab, monday_evening)
    expect tab.texts(css(".spanning")) == [
      "Sheet 2 would be the new fill's first, and has 20.00 t out, which may be old wheat. The whole sheet goes in the new fill.",
    ]

    empty_for(tab, "The new wheat")
    expect tab.has_text(css("dialog"), "Sheet 1 has a depth of 22.00\u{a0}m")
    expect fill_count(miller, north) == 1
    empty_for(tab, "The old wheat")
    expect fill_count(miller, north) == 2
  })
}

test "a correction that's made while the silo is emptied is never lost or doubled" with scenarios {
  play(() => {
    (miller, north) = new_wheat_comes_overnight()
    (screens, seen) = ([miller, signed_in("admin")], seen_fill(miller, north))
    moves = [
      Server.fills.declare_empty(seen, monday + 18h, :new_wheat),
      Server.fills.correct_book(seen, 187, "Another load."),
    ]

    replies = simulate(only: [], () => tasks.map_index(2, i => screens[i].post_call(moves[i])))
    expect replies.count(reply => reply.contains("changed since you saw them")) == 1
    present = seen_fill(screens[0], north).value
    expect (present.fill_number, present.standing.book)
      == if replies[0].status() == 200 { (2, 185) } else { (1, 187) }
  })
}

test "tolerances go with the wheat that's chosen, even if the emptying is taken back"
    with scenarios, test_tabs {
  play(() => {
    (miller, north) = add_north_on_monday()
    wait_until(monday + 8h)
    _ = measure(miller, north, 10)
    wait_until(monday + 16h)
    _ = measure(miller, north, 20, moved_out: 380)
    wait_until(tuesday + 6h)
    _ = measure(miller, north, 15, moved_in: 200)
    wait_until(tuesday + 9h)
    set_tolerances(miller, north, 2, 0.5, 1)
    (wheat, old_fill, taken_back): (Str, List<Text>, List<Text>) = each(
      (
        "The new wheat",
        ["10.00 – 10.00 t", "About 10.00 t", "20.00 t"],
        ["210.00 – 210.00 t", "About 210.00 t", "220.00 t"],
      ),
      (
        "The old wheat",
        ["0.00 – 10.20 t", "About 5.10 t", "20.00 t"],
        ["199.00 – 211.20 t", "About 205.10 t", "220.00 t"],
      ),
    )

    tab = miller.open_tab("/silos/{north}")
    open_emptying(tab, monday_evening)
    empty_for(tab, wheat)
    tab.visit("/silos/{north}?fill=2")
    expect fill_figures(tab) == ["186.20 – 214.20 t", "About 200.20 t", "200.00 t"]
    tab.visit("/silos/{north}?fill=1")
    expect fill_figures(tab) == old_fill
    expect (report_of(miller, north, 1).silo.gauge == usual_gauge) == (wheat == "The new wheat")

    take_back_emptying(miller, north)
    tab.reload()
    expect fill_figures(tab) == taken_back
  })
}

// ## What the dialog says of the new fill's book

// What it says before the choice, and then of each wheat.
fn promises(tab: BrowserTab) -> List<Text> {
  tab.texts(css("dialog form > p.muted, dialog fieldset .field small"))
}

test "the dialog says what would move to the new fill's book, and promises it no zero"
    with scenarios, test_tabs {
  play(() => {
    (wheat, old_book, new_book): (Str, Str, Str) =
      each(("The new wheat", "8.00 t", "192.00 t"), ("The old wheat", "0.00 t", "200.00 t"))
    miller = signed_in("admin")
    north = add_silo(miller, "North")
    _ = measure(miller, north, 19.9, moved_out: 392, at: today(6h))
    _ = measure(miller, north, 15, moved_in: 200, at: today(8h))
    set_book(miller, north, 200, reason: "Left over.")
    tab = miller.open_tab("/silos/{north}")
    open_emptying(tab, "2027-03-01T07:00")
    expect promises(tab) == [
      "This starts a new fill, with no readings. The present one is kept, for looking back.",
      "They stay with the fill that ends. The new one has the present settings too.",
      "The fill that ends gets back the settings that it had then, and the corrections move to the new fill. That takes 8.00 t off the new fill's book.",
    ]

    empty_for(tab, wheat)
    expect fill_figures(tab) == ["190.00 – 210.00 t", "About 200.00 t", new_book]
    tab.visit("/silos/{north}?fill=1")
    expect fill_figures(tab) == ["0.00 – 14.00 t", "About 7.00 t", old_book]
  })
}

type Change = up | down | settings

// There are no sheets, so the new fill's book is just what it starts at.
test "whatever was changed since then, the new fill's book starts at what the dialog said"
    with scenarios, test_tabs {
  set_time_limit(3m)
  changes = [each(Change.all), each(Change.all)]
  hours_before = each(0..=2)
  play(() => {
    (miller, north) = add_north_on_monday()
    for at, change in changes {
      wait_until(monday + 8h + 1h * at + 30m)
      match change {
        :up => set_book(miller, north, book_of(miller, north) + 3)
        :down => set_book(miller, north, book_of(miller, north) - 3)
        :settings => set_gauge(miller, north, Gauge { ..usual_gauge, height: Meters(21 + at) })
      }
    }

    wait_until(monday + 11h)
    tab = miller.open_tab("/silos/{north}")
    open_emptying(tab, "2027-03-08T{(10 - hours_before).zero_pad(2)}:00")
    said = promises(tab).join(" ")
    if hours_before > 0 { tab.click("The new wheat") }
    tab.click("Declare empty")
    book = report_of(miller, north, 2).silo.standing.book
    is_moved = changes[2 - hours_before..].any(change => change is not :settings)
    expect said.contains("zero") == not is_moved and (is_moved or book == 0)
    expect said.contains("adds {book} t to the new fill's book") == (book > 0)
    expect said.contains("takes {-book} t off the new fill's book") == (book < 0)
    expect said.contains("They add up to 0.00 t") == (is_moved and book == 0)
  })
}

test "the dialog promises no zero until it has heard what would move" with scenarios, test_tabs {
  play(() => {
    (miller, north) = new_wheat_comes_overnight()
    tab = miller.open_tab("/silos/{north}")
    open_emptying(tab, "")
    expect promises(tab)[0].contains("zero")
    tab.set_network(:offline)
    tab.type("Empty at", monday_evening)
    expect not promises(tab)[0].contains("zero")
  })
}
