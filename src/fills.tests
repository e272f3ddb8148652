import calls { Edit }
import tasks
import test_tabs { css }
import server/scenarios { TestClient, wait }
import ../share/gauge { Gauge }
import ./account { joined, signed_in }
import ./main { play }
import ./mill {
  accepted_in, add_silo, ago, as_seen, book_of, discard_sheet, empty_silo, fill_count,
  hand_in_sheet, measure, set_book, set_gauge, shown_sheet, usual_gauge,
}
import ./screens {
  card, fill_figures, fill_working, manage, open_book_form, open_emptying, open_take_back,
}
import ./sheets { Entry }
import ./review

test "an emptying starts the range and the book afresh, and keeps the earlier fill"
    with scenarios, test_tabs {
  play(() => {
    miller = signed_in("admin")
    north = add_silo(miller, "North")
    _ = measure(miller, north, 10, at: ago(5h))
    tab = miller.open_tab("/silos/{north}")
    manage(tab, "Declare it empty…")
    expect tab.is_visible("At its last accepted sheet, it still held 390.00 – 410.00\u{a0}t.")
    tab.type("Empty at", "2027-03-01T07:00")
    tab.click("Declare empty")
    expect fill_figures(tab) == ["No reading yet", "0.00 t"]
    expect tab.texts(css(".logbook p"))[0] == "Declared it empty as of Mar 1, 2027, 7:00 AM"

    tab.click("Hand in a sheet")
    expect tab.has_text(css(".previous"), "The silo was empty on Mar 1, 2027, 7:00 AM.")
    _ = measure(miller, north, 17, moved_in: 125)
    tab.visit("/")
    expect card(tab)
      == ["110.00 – 130.00 t", "About 120.00 t", "Book 125.00 t", "The book can be right"]

    tab.click("North")
    tab.click("Fills")
    tab.click("Fill 1")
    expect fill_figures(tab) == ["390.00 – 410.00 t", "About 400.00 t", "400.00 t"]
    expect tab.has_text(css(".ended"), "Mar 1, 2027, 7:00 AM") and not tab.is_visible("Manage")
  })
}

test "a sheet belongs to the fill that it was measured in, whenever it's handed in" with scenarios {
  play(() => {
    miller = signed_in("admin")
    (north, south) = (add_silo(miller, "North"), add_silo(miller, "South"))
    at_the_floor = measure(miller, north, 20, moved_out: 400, at: ago(3h))
    refilled = measure(miller, north, 17, moved_in: 125, at: ago(1h))
    elsewhere = measure(miller, south, 10, at: ago(4h))
    empty_silo(miller, north, at: shown_sheet(miller, at_the_floor).figures.measured_at)
    late = measure(miller, north, 10, at: ago(4h))
    expect accepted_in(miller, north, 1) == [late, at_the_floor]
    expect accepted_in(miller, north, 2) == [refilled]
      and accepted_in(miller, south, 1) == [elsewhere]

    empty_silo(miller, north)
    expect accepted_in(miller, north, 2) == [refilled] and accepted_in(miller, north, 3).is_empty()
    expect accepted_in(miller, north, each(-1, 0, 4)) fails e and e.kind is :not_found
  })
}

test "a silo isn't emptied by a hand, in the future, or before it was last empty"
    with scenarios, test_tabs {
  play(() => {
    (miller, ann) = (signed_in("admin"), joined("ann"))
    north = add_silo(miller, "North")
    expect not ann.open_tab("/silos/{north}").is_visible("Manage")
    expect empty_silo(ann, north) fails e
      and e.message == "Only the head miller can declare a silo empty."
    expect empty_silo(miller, north, at: Clock.now() + 1m) fails e
      and e.message == "That time hasn't come yet."
    empty_silo(miller, north, at: ago(1h))
    expect empty_silo(miller, north, at: ago(2h)) fails e
      and e.message == "That isn't after the last time that it was empty."
  })
}

test "two screens that declare a silo empty at once start just one fill" with scenarios {
  play(() => {
    screens = [signed_in("admin"), signed_in("admin")]
    north = add_silo(screens[0], "North", opening_book: 0)
    call = Server.fills.declare_empty(mill.silo_as_seen(screens[0], north), none, none)
    replies = simulate(only: [], () => tasks.map_index(2, i => screens[i].post_call(call)))
    expect replies.count(reply => reply.contains("changed since you saw them")) == 1
    expect fill_count(screens[0], north) == 2
  })
}

test "a load that's accepted while the book is corrected is never lost from it" with scenarios {
  play(() => {
    screens = [signed_in("admin"), signed_in("admin")]
    north = add_silo(screens[0], "North", opening_book: 400)
    sheet = as_seen(screens[0], hand_in_sheet(screens[0], north, 12.5, moved_out: 100))
    seen = mill.silo_as_seen(screens[0], north)
    moves = [Server.review.accept(sheet), Server.fills.correct_book(seen, 380, "Shrinkage")]
    replies = simulate(only: [], () => tasks.map_index(2, i => screens[i].post_call(moves[i])))
    is_refused = replies[1].contains("changed since you saw them")
    expect replies[0].status() == 200 and (is_refused or replies[1].status() == 200)
    book = book_of(screens[0], north)
    expect book == if is_refused { 300 } else { 280 }
  })
}

test "a hand who was filling in a sheet is told of an emptying" with scenarios {
  play(() => {
    (miller, ann) = (signed_in("admin"), joined("ann"))
    north = add_silo(miller, "North")
    starting = Seen.of(ann.send(Server.sheets.blank(north)).starting)
    empty_silo(miller, north)
    expect ann.send(Server.sheets.hand_in(starting, Entry { depth: 20, moved_out: 400 })) fails e
      and e.code == "changed_elsewhere"
  })
}

test "a mistaken emptying is taken back, and the sheets on both sides of it count"
    with scenarios, test_tabs {
  play(() => {
    miller = signed_in("admin")
    north = add_silo(miller, "North")
    _ = measure(miller, north, 10)
    empty_silo(miller, north)
    _ = measure(miller, north, 12.3, moved_out: 100)
    tab = miller.open_tab("/silos/{north}")
    open_take_back(tab)
    tab.click("Take it back")
    expect fill_figures(tab) == ["298.00 – 310.00 t", "About 304.00 t", "300.00 t"]
    expect fill_working(tab)
      == ["12.00 t wide, from 2 readings", "400.00 t at the start, 0.00 t in, 100.00 t out"]
    expect mill.take_back_emptying(miller, north) fails e
      and e.message == "This silo has never been declared empty."
  })
}

test "an emptying isn't taken back while a later depth would be below the earlier fill's floor"
    with scenarios {
  play(() => {
    miller = signed_in("admin")
    north = add_silo(miller, "North")
    empty_silo(miller, north)
    set_gauge(miller, north, Gauge { ..usual_gauge, height: 30 })
    _ = measure(miller, north, 20)
    too_deep = measure(miller, north, 20.01)
    expect mill.take_back_emptying(miller, north) fails e
      and e.message.starts_with(
        "Sheet 2 has a depth of 20.01\u{a0}m, and the earlier fill's height"
      )

    discard_sheet(miller, too_deep)
    mill.take_back_emptying(miller, north)
    expect accepted_in(miller, north, 1) == [1]
  })
}

test "an emptying is taken back from the present fill as it's chosen in the menu"
    with scenarios, test_tabs {
  play(() => {
    miller = signed_in("admin")
    north = add_silo(miller, "North")
    empty_silo(miller, north)
    tab = miller.open_tab("/silos/{north}?fill=1")
    tab.click("Fills")
    tab.click("Fill 2, from Mar 1, 2027")
    open_take_back(tab)
    tab.click("Take it back")
    expect tab.texts(css("h1")) == ["North"]
  })
}

test "however the present fill was reached, its screen stays on the present one"
    with scenarios, test_tabs {
  play(() => {
    miller = signed_in("admin")
    north = add_silo(miller, "North")
    for time in [2h, 1h] { empty_silo(miller, north, at: ago(time)) }
    tab = miller.open_tab("/silos/{north}?fill=1")
    way = each(
      ["Go to the present fill"].list(),
      ["Silos", "North"].list(),
      ["Fills", "Fill 3, from Mar 1, 2027"].list(),
    )
    (item, button, fills) = each(
      ("Declare it empty…", "Declare empty", "Fill 4 of 4"),
      ("Take back the last emptying…", "Take it back", "Fill 2 of 2"),
    )

    for target in way + ["Manage", item, button] { tab.click(target) }
    expect tab.screen().contains(fills)
  })
}

test "a screen that's out of date doesn't take back an emptying that it never showed"
    with scenarios {
  play(() => {
    miller = signed_in("admin")
    north = add_silo(miller, "North")
    empty_silo(miller, north, at: ago(5h))
    taking_back = Server.fills.take_back_emptying(mill.silo_as_seen(miller, north), none)
    miller.send(taking_back)
    empty_silo(miller, north, at: ago(1h))
    expect miller.send(taking_back) fails e and e.code == "changed_elsewhere"
  })
}

test "the head miller corrects a book that can't be right, and the range stays where it is"
    with scenarios, test_tabs {
  play(() => {
    miller = signed_in("admin")
    north = add_silo(miller, "North", opening_book: 430)
    _ = measure(miller, north, 10)
    tab = miller.open_tab("/silos/{north}")
    expect tab.count(css(".finding")) == 1
    open_book_form(tab)
    tab.type("New book figure (t)", "405")
    tab.type("Reason", "Dried out over the summer.")
    tab.click("Correct it")
    expect tab.count(css(".finding")) == 0
    expect tab.texts(css(".logbook p"))[0]
      == "Corrected the book from 430.00 t to 405.00 t: Dried out over the summer."

    set_book(miller, north, 408, reason: "Too much.")
    _ = measure(miller, north, 12.5, moved_out: 100)
    tab.reload()
    expect fill_figures(tab) == ["290.00 – 310.00 t", "About 300.00 t", "308.00 t"]
    expect fill_working(tab) == [
      "20.00 t wide, from 2 readings",
      "430.00 t at the start, 0.00 t in, 100.00 t out, 22.00 t written off",
    ]
    empty_silo(miller, north)
    expect book_of(miller, north) == 0
  })
}

test "the book isn't corrected by a hand, or from a figure that has since moved" with scenarios {
  play(() => {
    miller = signed_in("admin")
    north = add_silo(miller, "North")
    correction = Server.fills.correct_book(mill.silo_as_seen(miller, north), 380, "Shrinkage")
    expect joined("ann").send(correction) fails e
      and e.message == "Only the head miller can correct the book."
    _ = measure(miller, north, 12.5, moved_out: 100)
    expect miller.send(correction) fails e and e.code == "changed_elsewhere"
  })
}

test "a silo that's declared empty as of the time on its last sheet keeps that sheet in the old fill"
    with scenarios, test_tabs {
  play(() => {
    miller = signed_in("admin")
    north = add_silo(miller, "North")
    wait(30s)
    _ = measure(miller, north, 20, moved_out: 400)
    wait(1h)
    tab = miller.open_tab("/silos/{north}")
    expect tab.texts(css("tbody td"))[1] == "Mar 1, 2027, 9:00 AM"
    open_emptying(tab, "2027-03-01T09:00")
    tab.click("Declare empty")
    expect fill_figures(tab) == ["No reading yet", "0.00 t"]
    expect accepted_in(miller, north, 1) == [1]
  })
}

// Screens show whole minutes, and a field takes no more, but a blank time is saved with its
// seconds.
test "within a minute, it makes no difference whether a time is typed or left blank"
    with scenarios {
  set_time_limit(2m)
  play(() => {
    miller = signed_in("admin")
    for choices in 0..16 {
      silo_id = add_silo(miller, "Silo {choices}")
      minute = Clock.now().round_up(1m)
      wait(minute - Clock.now())
      times: List<Moment?> =
        List.filled_by(4, step => if (choices >> step) % 2 == 1 { some(minute) } else { none })
      var expected = List<Int>()
      for typed in times[..3] { expected.push(measure_soon(miller, silo_id, typed)) }
      wait(5s)
      empty_silo(miller, silo_id, at: times[3])

      // Once it's empty, a blank time means after that, and the typed minute still means up to it.
      refilled = measure_soon(miller, silo_id, none)
      expected.push(measure_soon(miller, silo_id, minute))
      expect (choices, accepted_in(miller, silo_id, 1), accepted_in(miller, silo_id, 2))
        == (choices, expected, [refilled])
    }
  })
}

fn measure_soon(miller: TestClient, silo_id: Str, measured_at: Moment?) -> Int {
  wait(5s)
  measure(miller, silo_id, 10, at: measured_at)
}
