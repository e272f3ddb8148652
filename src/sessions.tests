// A session ends under an open screen, and its owner signs in again at the dialog.
import test_tabs { BrowserTab, css, open_tab }
import server/scenarios { TestClient, wait }
import ./account { joined, sign_in_by_form, signed_in }
import ./main { play }
import ./mill {
  accept_sheet, add_silo, correct_depth, correct_sheet, empty_silo, hand_in_sheet, measure, renamed,
  report_of, return_sheet, set_reading_aside, set_tolerances, shown_sheet, take_back_emptying,
  today, withdraw_sheet,
}
import ./screens { follow }
import ./sheets { Entry }
import ./stock { Report }

// Changes their password on another device, to what it was. That ends their other sessions.
pub fn end_sessions(name: Str) {
  signed_in(name).send(Server.account.change_password("a-password", "a-password"))
  wait(15s)
}

pub fn sign_in_again(tab: BrowserTab, name: Str) {
  expect tab.is_visible("Your session has ended.")
  sign_in_by_form(tab, name, "a-password")
  expect not tab.is_visible("Your session has ended.")
}

test "a hand who signs in again is stopped just if a sheet arrived meanwhile"
    with scenarios, test_tabs {
  play(() => {
    (miller, ann, bo) = (signed_in("admin"), joined("ann"), joined("bo"))
    north = add_silo(miller, "North")
    _ = measure(miller, north, 10)
    tab = ann.open_tab("/silos/{north}/hand-in")
    tab.type("Empty depth (m)", "10.30")
    tab.type("Moved out (t)", "12")
    end_sessions("ann")
    has_arrived = each(true, false)
    if has_arrived { _ = hand_in_sheet(bo, north, 10.3, moved_out: 12) }
    sign_in_again(tab, "ann")
    tab.click("Hand in")
    expect report_of(miller, north).open.map(sheet => copy sheet.author)
      == [if has_arrived { "bo" } else { "ann" }]
    if has_arrived {
      expect tab.has_text(css(".form-error"), "Check that no load is counted twice")
      expect tab.value("Empty depth (m)") == "10.30" and tab.value("Moved out (t)") == "12"
    }
  })
}

test "a head miller who signs in again doesn't accept a depth that changed meanwhile"
    with scenarios, test_tabs {
  play(() => {
    (miller, ann) = (signed_in("admin"), joined("ann"))
    _ = hand_in_sheet(ann, add_silo(miller, "North"), 10.3)
    tab = miller.open_tab("/inbox")
    end_sessions("admin")
    correct_depth(ann, 1, 10.4)
    sign_in_again(tab, "admin")
    tab.click("Accept sheet 1")
    expect shown_sheet(ann, 1).status is :waiting
    tab.click("Accept sheet 1")
    expect shown_sheet(ann, 1).status is :accepted and shown_sheet(ann, 1).figures.depth == 10.4
  })
}

// ## Every press that rests on what a screen shows

type Press =
  | hand_in
  | correct
  | withdraw
  | ask_and_withdraw
  | accept
  | send_back
  | set_aside
  | count_again
  | correct_book
  | declare_empty
  | take_back
  | ask_and_take_back
  | save_settings
  | rename

// Its present fill has the head miller's sheets 1, 2 and 3: accepted, set aside and waiting.
fn add_busy_silo(miller: TestClient) -> Text {
  north = add_silo(miller, "North")
  empty_silo(miller, north, at: today(1h))
  _ = measure(miller, north, 10)
  set_reading_aside(miller, measure(miller, north, 10))
  _ = hand_in_sheet(miller, north, 10.3, moved_out: 12)
  north
}

// The address, the steps that lead up to the press, and its button. A step with a value types that.
fn way_to(press: Press, silo: Str) -> (Text, List<(Text, Text)>, Text) {
  match press {
    :hand_in => ("{silo}/hand-in", [("Empty depth (m)", "11")], "Hand in")
    :correct => ("/sheets/3/correct", [("Moved in (t)", "1")], "Hand in again")
    :withdraw | :ask_and_withdraw =>
      ("/sheets/3", [("Withdraw sheet 3", "")], css("dialog button", text: "Withdraw"))
    :accept => ("/inbox", [], "Accept sheet 3")
    :send_back => ("/sheets/3", [("Return sheet 3", ""), ("Reason", "Why not")], "Return it")
    :set_aside => ("/sheets/1", [("Set aside sheet 1", ""), ("Reason", "Why not")], "Set it aside")
    :count_again => ("/sheets/2", [], "Count sheet 2 again")
    :correct_book => (
      silo,
      [("Manage", ""), ("Correct the book…", ""), ("New book figure (t)", "1"), ("Reason", "Why")],
      "Correct it",
    )
    :declare_empty => (silo, [("Manage", ""), ("Declare it empty…", "")], "Declare empty")
    :take_back | :ask_and_take_back =>
      (silo, [("Manage", ""), ("Take back the last emptying…", "")], "Take it back")
    :save_settings => ("{silo}/settings", [("Wheat", "Durum")], "Save")
    :rename => ("/account", [("Your name", "Marta")], "Change name")
  }
}

// On another device, changes what the press rests on.
fn undermine(press: Press, miller: TestClient, silo_id: Str) {
  match press {
    :hand_in => _ = hand_in_sheet(miller, silo_id, 10)
    :correct | :withdraw | :ask_and_withdraw | :accept | :send_back =>
      correct_depth(miller, 3, 10.4)
    :set_aside | :count_again => {
      number = if press is :set_aside { 1 } else { 2 }
      return_sheet(miller, number)
      correct_depth(miller, number, 10.1)
      accept_sheet(miller, number)
      if press is :count_again { set_reading_aside(miller, number) }
    }
    :correct_book | :declare_empty | :take_back | :ask_and_take_back => accept_sheet(miller, 3)
    :save_settings => set_tolerances(miller, silo_id, 1, 0, 0)
    :rename => _ = renamed(copy miller, "Marta Lind")
  }
}

// Each of the presses changes this when it's saved.
fn saved_state(miller: TestClient, silo_id: Str) -> (Report, Text) {
  (report_of(miller, silo_id), miller.send(Server.account.me()).name)
}

// Whether the press was saved. A question that isn't open is asked first.
fn goes_through(tab: BrowserTab, press: Press, silo_id: Str) -> Bool {
  (miller, (_, steps, button)) = (signed_in("admin"), way_to(press, ""))
  before = saved_state(miller, silo_id)
  if not tab.is_visible(button) {
    for (target, _) in steps { tab.click(target) }
  }

  if tab.is_visible("Keep mine") { tab.click("Keep mine") }
  tab.click(button)
  saved_state(miller, silo_id) != before
}

type Session =
  | lasts
  | ends_before_the_change
  | ends_after_the_change
  | ends_twice
  | ends_unnoticed
  | is_renewed_in_another_tab
  | is_renewed_on_a_bad_line

// Opens the screen, and does all but press the button.
fn lead_up_to(press: Press) -> (BrowserTab, Text) {
  miller = signed_in("admin")
  north = add_busy_silo(miller)
  (address, steps, _) = way_to(press, "/silos/{north}")
  tab = miller.open_tab(address, browser: "office")
  if press is :ask_and_withdraw | :ask_and_take_back { return (tab, north) }
  follow(tab, steps)
  (tab, north)
}

fn undermine_while(session: Session, tab: BrowserTab, press: Press, silo_id: Str) {
  if session is :ends_unnoticed { tab.set_network(:offline) }
  if session is not :lasts | :ends_after_the_change { end_sessions("admin") }
  undermine(press, signed_in("admin"), silo_id)
  wait(15s)
  match session {
    :lasts => {}
    :ends_before_the_change => sign_in_again(tab, "admin")
    :ends_after_the_change => {
      end_sessions("admin")
      sign_in_again(tab, "admin")
    }
    :ends_twice => {
      sign_in_again(tab, "admin")
      end_sessions("admin")
      sign_in_again(tab, "admin")
    }
    :ends_unnoticed => {
      tab.set_network(:ok)
      if not tab.is_visible("Your session has ended.") { tab.click(way_to(press, "").2) }
      sign_in_again(tab, "admin")
    }
    :is_renewed_in_another_tab => {
      sign_in_by_form(open_tab("/", browser: "office"), "admin", "a-password")
      wait(15s)
    }
    :is_renewed_on_a_bad_line => {
      tab.set_network(:lost_reply(3))
      sign_in_by_form(tab, "admin", "a-password")
      wait(30s)
    }
  }
}

test "whatever becomes of the session, a press is stopped once if what it rests on has changed"
    with scenarios, test_tabs {
  set_time_limit(10m)
  (press, session) = (each(Press.all), each(Session.all))
  play(() => {
    (tab, north) = lead_up_to(press)
    undermine_while(session, tab, press, north)
    expect not goes_through(tab, press, north)
    expect goes_through(tab, press, north)
  })
}

type Undone = sheet | weight | emptying | acceptance

fn do_and_undo(change: Undone, miller: TestClient, silo_id: Str) {
  for is_undoing in [false, true] {
    match change {
      :sheet if is_undoing => withdraw_sheet(miller, 4)
      :sheet => _ = hand_in_sheet(miller, silo_id, 10, moved_in: 5)
      :weight if is_undoing => correct_sheet(miller, 3, was => Entry { ..was, moved_in: 0 })
      :weight => correct_sheet(miller, 3, was => Entry { ..was, moved_in: 5 })
      :emptying if is_undoing => take_back_emptying(miller, silo_id)
      :emptying => empty_silo(miller, silo_id)
      :acceptance if is_undoing => return_sheet(miller, 3)
      :acceptance => accept_sheet(miller, 3)
    }

    wait(15s)
  }
}

test "a change that was undone stops a press too, whether or not the session lasted"
    with scenarios, test_tabs {
  set_time_limit(3m)
  (press, change): (Press, Undone) = each(
    (:hand_in, each(:sheet, :weight, :emptying)),
    (
      each(:correct_book, :declare_empty, :take_back, :ask_and_take_back),
      each(:acceptance, :emptying),
    ),
  )

  has_ended = each(false, true)
  play(() => {
    (tab, north) = lead_up_to(press)
    if has_ended { end_sessions("admin") }
    do_and_undo(change, signed_in("admin"), north)
    if has_ended { sign_in_again(tab, "admin") }
    expect not goes_through(tab, press, north)
    expect goes_through(tab, press, north)
  })
}

test "a hand who signs in again isn't stopped by an acceptance, which stops no open screen"
    with scenarios, test_tabs {
  play(() => {
    (tab, north) = lead_up_to(:hand_in)
    end_sessions("admin")
    accept_sheet(signed_in("admin"), 3)
    sign_in_again(tab, "admin")
    expect goes_through(tab, :hand_in, north)
  })
}

test "if nothing has changed, the first press after signing in again goes through"
    with scenarios, test_tabs {
  set_time_limit(3m)
  press = each(Press.all)
  play(() => {
    (tab, north) = lead_up_to(press)
    end_sessions("admin")
    sign_in_again(tab, "admin")
    expect goes_through(tab, press, north)
  })
}
