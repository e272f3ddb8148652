// A session ends under an open screen, and its owner signs in again at the dialog.
import test_tabs { BrowserTab, css }
import server/scenarios { TestClient, wait }
import ./account { joined, sign_in_by_form, signed_in }
import ./main { play }
import ./mill { add_silo, hand_in_sheet, measure, shown_sheet }
import ./stock

// Changes their password on another device, to what it was. That ends their other sessions.
// Returns a client on that device.
fn end_sessions(name: Str) -> TestClient {
  signed_in(name).send(Server.account.change_password("a-password", "a-password"))
  wait(15s)
  signed_in(name)
}

fn sign_in_again(tab: BrowserTab, name: Str) {
  expect tab.is_visible("Your session has ended.")
  sign_in_by_form(tab, name, "a-password")
  expect not tab.is_visible("Your session has ended.")
}

test "a hand who signs in again is stopped just if a sheet arrived meanwhile"
    with scenarios, test_tabs {
  play(() => {
    (miller, ann, bo) = (signed_in("admin"), joined("ann"), joined("bo"))
    north = add_silo(miller, "North")
    _ = measure(miller, north, 10)
    tab = ann.open_tab("/silos/{north}/hand-in")
    tab.type("Empty depth (m)", "10.30")
    tab.type("Moved out (t)", "12")
    _ = end_sessions("ann")
    has_arrived = each(true, false)
    if has_arrived { _ = hand_in_sheet(bo, north, 10.3, moved_out: 12) }
    sign_in_again(tab, "ann")
    tab.click("Hand in")
    expect miller.send(Server.stock.report(north, none)).open.map(sheet => copy sheet.author)
      == [if has_arrived { "bo" } else { "ann" }]
    if has_arrived {
      expect tab.has_text(css(".form-error"), "Check that no load is counted twice")
      expect tab.value("Empty depth (m)") == "10.30" and tab.value("Moved out (t)") == "12"
    }
  })
}

test "a head miller who signs in again doesn't accept a depth that changed meanwhile"
    with scenarios, test_tabs {
  play(() => {
    (miller, ann) = (signed_in("admin"), joined("ann"))
    _ = hand_in_sheet(ann, add_silo(miller, "North"), 10.3)
    tab = miller.open_tab("/inbox")
    _ = end_sessions("admin")
    mill.correct_depth(ann, 1, 10.4)
    sign_in_again(tab, "admin")
    tab.click("Accept sheet 1")
    expect shown_sheet(ann, 1).status is :waiting
    tab.click("Accept sheet 1")
    expect shown_sheet(ann, 1).status is :accepted and shown_sheet(ann, 1).figures.depth == 10.4
  })
}
