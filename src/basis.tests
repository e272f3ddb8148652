// A press is stopped if what it rests on has changed. src/sessions.tests ends the session too.
import calls { Seen }
import tasks
import test_tabs { css }
import server/scenarios { TestClient, wait }
import ../share/gauge { Gauge }
import ../share/units { Meters }
import ./account { joined, signed_in }
import ./fills
import ./inbox
import ./main { play }
import ./mill {
  accept_sheet, add_silo, ago, book_of, change_settings, correct_depth, correct_sheet, empty_silo,
  fill_count, hand_in_sheet, last_sheet, measure, seen_fill, seen_loads, seen_sheet, set_gauge,
  shown_sheet, take_back_emptying, today, usual_gauge, withdraw_sheet,
}
import ./review
import ./screens { follow, open_book_form, open_take_back }
import ./sessions { end_sessions, sign_in_again }
import ./sheets { Entry }
import ./silos { Settings }
import ./stock

// ## A decision on a sheet

test "the head miller never accepts figures that they haven't seen" with scenarios {
  play(() => {
    (miller, ann) = (signed_in("admin"), joined("ann"))
    number = hand_in_sheet(ann, add_silo(miller, "North"), 10)
    seen = seen_sheet(miller, number)
    correct_depth(ann, number, 2)
    expect miller.send(Server.review.accept(seen)) fails e and e.code == "changed_elsewhere"
    expect shown_sheet(ann, number).status is :waiting
  })
}

test "Accept is stopped once if the figures changed on the screen" with scenarios, test_tabs {
  play(() => {
    (miller, ann) = (signed_in("admin"), joined("ann"))
    _ = hand_in_sheet(ann, add_silo(miller, "North"), 10)
    office = miller.open_tab("/sheets/1")
    correct_depth(ann, 1, 2)
    wait(15s)
    office.click("Accept sheet 1")
    expect shown_sheet(ann, 1).status is :waiting and office.is_visible("2.00\u{a0}m")
    office.click("Accept sheet 1")
    expect shown_sheet(ann, 1).status is :accepted
  })
}

// ## A new sheet

test "of three hands who hand in the same load at once, two are asked to check" with scenarios {
  play(() => {
    north = add_silo(signed_in("admin"), "North")
    hands = ["ann", "bo", "cy"].map(name => joined(name))
    loads = Seen.of(LoadsBasis { silo_id: north })
    call = Server.sheets.hand_in(loads, Entry { depth: 10, moved_in: 25 })
    replies = simulate(only: [], () => tasks.map_index(hands.size, i => hands[i].post_call(call)))
    expect replies.count(reply => reply.status() == 200) == 1
    expect replies.count(reply => reply.contains("no load is counted twice")) == 2
  })
}

test "a hand is stopped once if a sheet arrives while they type" with scenarios, test_tabs {
  play(() => {
    (ann, bo, north) = (joined("ann"), joined("bo"), add_silo(signed_in("admin"), "North"))
    tab = ann.open_tab("/silos/{north}/hand-in")
    tab.type("Empty depth (m)", "9")
    _ = hand_in_sheet(bo, north, 10, moved_in: 25)
    wait(15s)
    tab.click("Hand in")
    expect tab.has_text(css(".previous"), "It had 25.00\u{a0}t in.")
    expect last_sheet(ann, north).author == "bo"
    tab.click("Hand in")
    expect last_sheet(ann, north).author == "ann"
  })
}

test "a hand is stopped if a late sheet arrives while they type" with scenarios, test_tabs {
  play(() => {
    (ann, bo, north) = (joined("ann"), joined("bo"), add_silo(signed_in("admin"), "North"))
    _ = hand_in_sheet(bo, north, 10, at: ago(1h))
    tab = ann.open_tab("/silos/{north}/hand-in")
    tab.type("Empty depth (m)", "10")
    tab.type("Moved in (t)", "25")
    tab.type("Measured at", "2027-03-01T06:00")
    _ = hand_in_sheet(bo, north, 10, moved_in: 25, at: ago(3h))
    wait(15s)
    tab.click("Hand in")
    expect ann.send(Server.stock.board())[0].open_sheets == 2
  })
}

test "a hand who was filling in a sheet is told of an emptying" with scenarios {
  play(() => {
    (miller, ann) = (signed_in("admin"), joined("ann"))
    north = add_silo(miller, "North")
    loads = seen_loads(ann, north)
    empty_silo(miller, north)
    expect ann.send(Server.sheets.hand_in(loads, Entry { depth: 20, moved_out: 400 })) fails e
      and e.code == "changed_elsewhere"
  })
}

test "weights that were typed before another sheet arrived aren't put back by a reload"
    with scenarios, test_tabs {
  play(() => {
    (ann, bo, north) = (joined("ann"), joined("bo"), add_silo(signed_in("admin"), "North"))
    tab = ann.open_tab("/silos/{north}/hand-in")
    tab.type("Empty depth (m)", "9")
    tab.type("Moved in (t)", "25")
    _ = hand_in_sheet(bo, north, 9, moved_in: 25)
    tab.reload()
    tab.click("Hand in")
    expect last_sheet(ann, north).author == "bo"
    expect tab.screen().contains("You had typed: “9 25”")
  })
}

type Meanwhile =
  | new_sheet
  | late_sheet
  | sheet_in_an_earlier_fill
  | weight_corrected
  | time_corrected
  | withdrawn
  | emptied
  | emptying_taken_back
  | depth_corrected
  | accepted

// The silo has been emptied, and has sheets 1 and 2 since then.
fn bring_about(miller: TestClient, silo_id: Str, event: Meanwhile) {
  match event {
    :new_sheet => _ = hand_in_sheet(miller, silo_id, 10)
    :late_sheet => _ = hand_in_sheet(miller, silo_id, 10, at: ago(3h))
    :sheet_in_an_earlier_fill => _ = hand_in_sheet(miller, silo_id, 10, at: ago(6h))
    :weight_corrected => correct_sheet(miller, 1, entry => Entry { ..entry, moved_out: 5 })
    :time_corrected => correct_sheet(miller, 2, entry => Entry { ..entry, measured_at: none })
    :withdrawn => withdraw_sheet(miller, 1)
    :emptied => empty_silo(miller, silo_id, at: ago(3h))
    :emptying_taken_back => take_back_emptying(miller, silo_id)
    :depth_corrected => correct_depth(miller, 2, 11)
    :accepted => accept_sheet(miller, 2)
  }
}

type Absence = stays | reloads | goes_back | follows_links | reopens

test "a half-typed sheet goes through exactly if nothing has changed which loads are written down"
    with scenarios, test_tabs {
  set_time_limit(5m)
  (event, absence) = (each(Meanwhile.all), each(Absence.all))
  play(() => {
    (miller, ann) = (signed_in("admin"), joined("ann"))
    north = add_silo(miller, "North")
    empty_silo(miller, north, at: ago(5h))
    for time in [4h, 2h] {
      _ = hand_in_sheet(miller, north, 10, moved_in: 10, at: ago(time))
    }

    var tab = ann.open_tab("/silos/{north}/hand-in")
    tab.type("Empty depth (m)", "9")
    tab.type("Moved in (t)", "25")
    if absence is :goes_back | :follows_links { tab.click("Silos") }
    if absence is :reopens { tab.close() }
    bring_about(miller, north, event)
    wait(15s)
    match absence {
      :stays => {}
      :reloads => tab.reload()
      :goes_back => tab.back()
      :follows_links => tab.click("Hand in a sheet for North")
      :reopens => tab = ann.open_tab("/silos/{north}/hand-in")
    }

    wait(2s)
    tab.click("Hand in")
    is_saved = not ann.send(Server.inbox.list()).with_others.is_empty()
    expect is_saved == (event is :depth_corrected | :accepted)
  })
}

// ## A decision on a fill

test "two screens that declare a silo empty at once start just one fill" with scenarios {
  play(() => {
    screens = [signed_in("admin"), signed_in("admin")]
    north = add_silo(screens[0], "North", opening_book: 0)
    call = Server.fills.declare_empty(seen_fill(screens[0], north), none, none)
    replies = simulate(only: [], () => tasks.map_index(2, i => screens[i].post_call(call)))
    expect replies.count(reply => reply.contains("changed since you saw them")) == 1
    expect fill_count(screens[0], north) == 2
  })
}

test "a choice doesn't stand for changes that its screen never showed, even if they cancel out"
    with scenarios {
  play(() => {
    miller = signed_in("admin")
    north = add_silo(miller, "North")
    seen = seen_fill(miller, north)
    wait(1h)
    for height in [24, 20] {
      set_gauge(miller, north, Gauge { ..usual_gauge, height: Meters(height) })
    }

    expect miller.send(Server.fills.declare_empty(seen, today(9h), :new_wheat)) fails e
      and e.code == "changed_elsewhere"
  })
}

type Elsewhere = harmless | undone | one_sheet_while_signed_out | two_sheets_while_signed_out

test "a correction to the book is only stopped by what may have changed its fill"
    with scenarios, test_tabs {
  play(() => {
    (miller, ann) = (signed_in("admin"), joined("ann"))
    north = add_silo(miller, "North")
    _ = measure(miller, north, 10)
    tab = miller.open_tab("/silos/{north}")
    open_book_form(tab)
    follow(tab, [("New book figure (t)", "395"), ("Reason", "Stocktake")])

    (event, is_stopped): (Elsewhere, Bool) = each(
      (:harmless, false),
      (:undone, true),
      (:one_sheet_while_signed_out, false),
      (:two_sheets_while_signed_out, true),
    )

    match event {
      :harmless => {
        for _ in 0..2 { _ = hand_in_sheet(ann, north, 10) }
        change_settings(signed_in("admin"), north, was => Settings { ..was, name: "Big" })
      }
      :undone => {
        set_gauge(signed_in("admin"), north, Gauge { ..usual_gauge, height: 24 })
        set_gauge(signed_in("admin"), north, usual_gauge)
      }
      :one_sheet_while_signed_out | :two_sheets_while_signed_out => {
        end_sessions("admin")
        _ = hand_in_sheet(ann, north, 10)
        if event is :two_sheets_while_signed_out { _ = hand_in_sheet(ann, north, 10) }
        sign_in_again(tab, "admin")
      }
    }

    wait(each(0s, 15s))
    tab.click("Correct it")
    if is_stopped {
      expect book_of(ann, north) == 400
      tab.click("Correct it")
    }

    expect book_of(ann, north) == 395
  })
}

test "a fill's first sheet stops no press if it came before any question about it"
    with scenarios, test_tabs {
  play(() => {
    miller = signed_in("admin")
    north = add_silo(miller, "North")
    empty_silo(miller, north, at: today(8h))
    tab = miller.open_tab("/silos/{north}")
    _ = hand_in_sheet(joined("ann"), north, 10)
    wait(15s)
    if each(true, false) {
      open_take_back(tab)
      tab.click("Take it back")
      expect fill_count(miller, north) == 1
    } else {
      open_book_form(tab)
      follow(tab, [("New book figure (t)", "5"), ("Reason", "Stocktake"), ("Correct it", "")])
      expect book_of(miller, north) == 5
    }
  })
}
