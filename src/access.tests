import calls { Edit }
import server/access_test { Customer }
import server/scenarios { TestClient, anonymous }
import server/two_worlds
import ./account { joined, signed_in }
import ./main { play }
import ./mill {
  accept_sheet, add_silo, ago, correct_depth, count_reading_again, empty_silo, hand_in_sheet,
  measure, return_sheet, seen_sheet, set_book, set_reading_aside, take_back_emptying,
  usual_settings,
}
import ./people { invited }
import ./review
import ./silos

// This finds each export by itself, and fails if a hand can use one that isn't listed as theirs.
// Everyone works on the same silos, so the routes are shared.
test "each route refuses those that it isn't for" with scenarios {
  set_time_limit(5m)
  access_test.run(play, set_up_users, [:shared("/*")])
}

// The test above lets a `:shared` route send anything. This one plays a scene twice, changing only
// a secret, and fails if any route then sends an outsider something different.
test "only the head miller can tell what a hand's email address is" with scenarios {
  set_time_limit(5m)
  two_worlds.run(play, worlds => {
    (admin, bo, cy) = (signed_in("admin"), joined("bo"), joined("cy"))
    _ = worlds.secretly_either(
      owner: admin,
      outsiders: [bo, cy, anonymous()],
      () => admin.post_call(Server.people.invite("Ann", "ann@example.com", :hand)),
      () => admin.post_call(Server.people.invite("Ann", "amy@example.com", :hand)),
    )

    try_changing_a_silo([bo, copy cy, anonymous()], add_silo(admin, "North"))
    change_password(cy)
  })
}

test "only its author and the head miller can tell why a sheet was returned" with scenarios {
  set_time_limit(5m)
  two_worlds.run(play, worlds => {
    (miller, ann, bo, cy) = (signed_in("admin"), joined("ann"), joined("bo"), joined("cy"))
    north = add_silo(miller, "North")
    seen = seen_sheet(miller, hand_in_sheet(ann, north, 10))
    _ = worlds.secretly_either(
      owner: miller,
      outsiders: [bo, cy, anonymous()],
      () => miller.post_call(Server.review.send_back(seen, "You guessed this one.")),
      () => miller.post_call(Server.review.send_back(seen, "The tape was twisted.")),
    )

    try_changing_a_silo([bo, copy cy, anonymous()], north)
    change_password(cy)
  })
}

// two_worlds makes every other call by itself, but can't find arguments for this one.
fn try_changing_a_silo(outsiders: [TestClient], silo_id: Str) {
  renaming = Edit.of(usual_settings("North"), usual_settings("South"))
  for outsider in outsiders {
    _ = outsider.post_call(Server.silos.change(silo_id, renaming))
  }
}

// Nor for this. It signs that client out, so it's for a second outsider, and the first goes on.
fn change_password(outsider: TestClient) {
  outsider.send(Server.account.change_password("a-password", "another-password"))
}

// What a hand may use follows `except`, so that a route that's added later has to be refused.
const only_for_the_head_miller = """
  /_calls/* except /_calls/account/* /_calls/reset/* /_calls/session /_calls/sign_out
  /_calls/inbox/* /_calls/logbook/lines /_calls/stock/* /_calls/sheets/* /_calls/sheet_list/*
  /_calls/placing/* /_calls/sheet_details/*
  """

const mill_routes =
  "/_calls/* except /_calls/account/* /_calls/reset/* /_calls/session /_calls/sign_out"

// This is called for each of two hands, on one server.
fn set_up_users(name: Str) -> Customer {
  (hand, signed_out, miller) = (joined(name), joined("old-{name}"), signed_in("admin"))
  expect signed_out.post("/_calls/sign_out", "").status() == 204
  (leaver, leaver_id) = invited("left-{name}")
  miller.send(Server.people.set_disabled(leaver_id, true))
  silo_id = add_silo(miller, name)
  accept_sheet(miller, hand_in_sheet(hand, silo_id, 10))
  doubted = measure(miller, silo_id, 10)
  set_reading_aside(miller, doubted)
  count_reading_again(miller, doubted)
  return_sheet(miller, hand_in_sheet(hand, silo_id, 10))
  correct_depth(hand, hand_in_sheet(hand, silo_id, 10), 11)
  set_book(miller, silo_id, 395, reason: "Shrinkage")
  empty_silo(miller, silo_id, at: ago(1h), changes_for: :old_wheat)
  take_back_emptying(miller, silo_id)
  Customer {
    people: [copy hand],
    staff: [miller],
    staff_only: ["/_calls/fills/*", "/_calls/people/*", "/_calls/review/*", "/_calls/silos/*"],
    refused: [(hand, only_for_the_head_miller), (signed_out, mill_routes), (leaver, mill_routes)],
  }
}
