// Taking an emptying back, and what the head miller is asked before that.
import calls { Seen }
import random
import test_tabs { BrowserTab, css }
import server/scenarios { TestClient, wait }
import ../share/figures { Status }
import ../share/units { Weight }
import ./account { joined, signed_in }
import ./basis { WarningBasis }
import ./fills
import ./main { play }
import ./mill {
  accept_sheet, add_silo, ago, discard_sheet, empty_silo, fill_count, hand_in_sheet, measure,
  return_sheet, seen_fill, set_reading_aside, shown_sheet, take_back_emptying, today,
}
import ./placing
import ./screens { card, fill_figures, fill_working, open_take_back }

test "a mistaken emptying is taken back, and the sheets on both sides of it count"
    with scenarios, test_tabs {
  play(() => {
    miller = signed_in("admin")
    north = add_silo(miller, "North")
    _ = measure(miller, north, 10)
    empty_silo(miller, north)
    _ = measure(miller, north, 12.3, moved_out: 100)
    tab = miller.open_tab("/silos/{north}")
    open_take_back(tab)
    tab.click("Take it back")
    expect fill_figures(tab) == ["298.00 – 310.00 t", "About 304.00 t", "300.00 t"]
    expect fill_working(tab)
      == ["12.00 t wide, from 2 readings", "400.00 t at the start, 0.00 t in, 100.00 t out"]
    expect take_back_emptying(miller, north) fails e
      and e.message == "This silo has never been declared empty."
  })
}

test "an emptying is taken back from the present fill as it's chosen in the menu"
    with scenarios, test_tabs {
  play(() => {
    miller = signed_in("admin")
    north = add_silo(miller, "North")
    empty_silo(miller, north)
    tab = miller.open_tab("/silos/{north}?fill=1")
    tab.click("Fills")
    tab.click("Fill 2, from Mar 1, 2027")
    open_take_back(tab)
    tab.click("Take it back")
    expect tab.texts(css("h1")) == ["North"]
  })
}

test "a screen that's out of date doesn't take back an emptying that it never showed"
    with scenarios {
  play(() => {
    miller = signed_in("admin")
    north = add_silo(miller, "North")
    empty_silo(miller, north, at: ago(5h))
    no_warning = Seen.of(WarningBasis { first_sheet: none })
    taking_back = Server.fills.take_back_emptying(seen_fill(miller, north), no_warning)
    miller.send(taking_back)
    empty_silo(miller, north, at: ago(1h))
    expect miller.send(taking_back) fails e and e.code == "changed_elsewhere"
  })
}

// ## The warning of the first sheet

// Returns the head miller and the silo's id.
fn empty_by_mistake() -> (TestClient, Text) {
  miller = signed_in("admin")
  north = add_silo(miller, "North")
  _ = measure(miller, north, 10, at: today(6h))
  empty_silo(miller, north, at: today(8h))
  (miller, north)
}

// Returns what the question says of any sheet, which comes last.
fn ask_to_take_back(tab: BrowserTab) -> Text? {
  open_take_back(tab)
  tab.texts(css("dialog p"))[0].cut_text("moved to this fill. ").1.map(rest => Text(rest))
}

fn warning_of(number: Int) -> Text {
  "Sheet {number} is the first since the emptying, so it may lack loads from before that. If it does, return it afterwards, so that they can be added."
}

test "the head miller is warned that the first sheet since the emptying may lack earlier loads"
    with scenarios, test_tabs {
  play(() => {
    ((miller, north), ann) = (empty_by_mistake(), joined("ann"))
    accept_sheet(miller, hand_in_sheet(ann, north, 10.25, at: today(9h)))
    office = miller.open_tab("/silos/{north}")
    expect ask_to_take_back(office) == warning_of(2)
    office.click("Take it back")
    return_sheet(miller, 2, reason: "12 t went out before that.")

    phone = ann.open_tab("/sheets/2/correct")
    expect phone.has_text(css(".previous"), "Count from sheet 1,")
    phone.type("Moved out (t)", "12")
    phone.click("Hand in again")
    accept_sheet(miller, 2)
    expect card(ann.open_tab("/"))
      == ["380.00 – 398.00 t", "About 389.00 t", "Book 388.00 t", "The book can be right"]
  })
}

test "there's no warning with no sheet since the emptying, or only a withdrawn one"
    with scenarios, test_tabs {
  play(() => {
    (miller, north) = empty_by_mistake()
    if each(false, true) { discard_sheet(miller, hand_in_sheet(miller, north, 10.25)) }

    expect ask_to_take_back(miller.open_tab("/silos/{north}")) is none
  })
}

// ## Whichever sheets there are

// Hands in a sheet from either side of the emptying, with any status.
fn add_any_sheet(miller: TestClient, silo_id: Str, edit dice: random.Rng) {
  (moved_out, at) = (Weight(dice.below(2)), today(450m + 30m * dice.below(4)))
  number = hand_in_sheet(miller, silo_id, 10, moved_out: moved_out, at: at)
  status = Status.all[dice.below(Status.all.size)]
  if status is :accepted | :set_aside { accept_sheet(miller, number) }
  if status is :set_aside { set_reading_aside(miller, number) }
  if status is :returned { return_sheet(miller, number) }
  if status is :withdrawn { discard_sheet(miller, number) }
}

// The sheet whose own form says to count from the emptying.
fn counted_from_the_emptying(miller: TestClient, sheet_count: Int) -> Int? {
  for number in 1..=sheet_count {
    sheet = shown_sheet(miller, number)
    place = miller.send(Server.placing.of_correction(number, sheet.figures.measured_at))
    if sheet.status is not :withdrawn and place.previous is none and place.emptied_at is not none {
      return number
    }
  }

  none
}

test "no emptying is taken back without a warning of the sheet that was counted from it"
    with scenarios, test_tabs {
  set_time_limit(3m)
  seed = each(0..24)
  play(() => {
    var dice = random.new(u64(seed))
    ((miller, north), earlier) = (empty_by_mistake(), seed % 4)
    for _ in 0..earlier { add_any_sheet(miller, north, edit dice) }
    tab = miller.open_tab("/silos/{north}")
    asked = ask_to_take_back(tab)
    expect asked == counted_from_the_emptying(miller, 1 + earlier).map(warning_of)

    // Another arrives while the question is open, and the screen may not have heard of it yet.
    add_any_sheet(miller, north, edit dice)
    due = counted_from_the_emptying(miller, 2 + earlier).map(warning_of)
    wait(15s * dice.below(2))
    tab.click("Take it back")
    if fill_count(miller, north) == 1 {
      expect asked == due
    } else {
      expect ask_to_take_back(tab) == due
      tab.click("Take it back")
      expect fill_count(miller, north) == 1
    }
  })
}
