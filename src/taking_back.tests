// What the head miller is asked before an emptying is taken back.
import test_tabs { BrowserTab, css }
import server/scenarios { TestClient }
import ./account { joined, signed_in }
import ./main { play }
import ./mill { add_silo, empty_silo, hand_in_sheet, measure, today }

// Returns the head miller and the silo's id.
fn empty_by_mistake() -> (TestClient, Text) {
  miller = signed_in("admin")
  north = add_silo(miller, "North")
  _ = measure(miller, north, 10, at: today(6h))
  empty_silo(miller, north, at: today(8h))
  (miller, north)
}

// Returns what the question says of any sheet, which comes last.
fn ask_to_take_back(tab: BrowserTab) -> Text? {
  tab.click("Manage")
  tab.click("Take back the last emptying…")
  tab.texts(css("dialog p"))[0].cut_text("moved to this fill. ").1.map(rest => Text(rest))
}

fn warning_of(number: Int) -> Text {
  "Sheet {number} is the first since the emptying, so it may lack loads from before that. If it does, return it afterwards, so that they can be added."
}

test "the head miller is warned that the first sheet since the emptying may lack earlier loads"
    with scenarios, test_tabs {
  play(() => {
    ((miller, north), ann) = (empty_by_mistake(), joined("ann"))
    mill.accept_sheet(miller, hand_in_sheet(ann, north, 10.25, at: today(9h)))
    office = miller.open_tab("/silos/{north}")
    expect ask_to_take_back(office) == warning_of(2)
    office.click("Take it back")
    mill.return_sheet(miller, 2, reason: "12 t went out before that.")

    phone = ann.open_tab("/sheets/2/correct")
    expect phone.has_text(css(".previous"), "Count from sheet 1,")
    phone.type("Moved out (t)", "12")
    phone.click("Hand in again")
    mill.accept_sheet(miller, 2)
    expect mill.on_the_board(ann)
      == ["380.00 – 398.00 t", "About 389.00 t", "Book 388.00 t", "The book can be right"]
  })
}

test "there's no warning with no sheet since the emptying, or only a withdrawn one"
    with scenarios, test_tabs {
  play(() => {
    (miller, north) = empty_by_mistake()
    if each(false, true) {
      mill.discard_sheet(miller, hand_in_sheet(miller, north, 10.25))
    }

    expect ask_to_take_back(miller.open_tab("/silos/{north}")) is none
  })
}
