// Signing in, and a user's own account. The other scenes get their users from `joined` and
// `signed_in`.
import test_tabs { BrowserTab, css, open_tab }
import server/scenarios {
  Checkpoint, TestClient, anonymous, as_user, becomes_true, checkpoint, last_as_reply, wait,
}
import ./main { play }
import ./people { invited }
import ./reset

// Returns a hand who has been invited, and has chosen a password.
pub fn joined(name: Str) -> TestClient { invited(name).0 }

// Returns the code that ends the link in the newest mail to them.
pub fn mailed_code(name: Str, since: Checkpoint) -> Text {
  to_them: Text = "MAIL {name.lower_ascii()}@example.com"
  expect becomes_true(20s, () => not since.outgoing_calls(to_them).is_empty())
  line = copy last_as_reply(since.outgoing_calls(to_them)).body.lines()[0]
  Text(line.cut('#').1 else panic("the mail starts with a link"))
}

// The settings in `play` add an admin, who is `signed_in("admin")`.
pub fn signed_in(name: Str) -> TestClient {
  signing_in = Server.account.sign_in("{name}@example.com", "a-password")
  as_user(name).with_login(anonymous().post_call(signing_in))
}

pub fn sign_in_by_form(tab: BrowserTab, name: Str, password: Str) {
  tab.type("Email", "{name}@example.com")
  tab.type("Password", password)
  tab.click("Sign in")
}

test "signing in takes the right password, which its owner can change" with scenarios, test_tabs {
  play(() => {
    (_, tab) = (joined("ann"), open_tab("/"))
    sign_in_by_form(tab, "ann", "a-wrong-one")
    expect tab.is_visible("Those details don't match an account.")
    sign_in_by_form(tab, "ann", "a-password")
    tab.visit("/account")
    tab.type("Current password", "a-password")
    tab.type("New password", "another-password")
    tab.click("Change password")
    expect tab.is_visible("Your password has been changed.")
  })
}

test "a stranger is told to ask for an invitation, and can't join without one"
    with scenarios, test_tabs {
  play(() => {
    (tab, since) = (open_tab("/"), checkpoint())
    expect tab.texts(css(".sign-in :is(button, a, small.muted:not([hidden]))"))
      == ["Sign in", "Forgot your password?", "New here? Ask the head miller to invite you."]

    request = `{"name": "Bo", "email": "bo@example.com", "password": "a-password", "code": null}`
    reply =
      anonymous().with_header("idempotency-key", "joining").post("/_calls/account/join", request)
    expect reply.status() == 400 and reply.text_at("kind") == "out_of_date"  // It has no such call.

    // Nor do the calls that an invitation uses let them in.
    expect anonymous().send(Server.people.invite("Bo", "bo@example.com", :hand)) fails e
      and e.kind is :signed_out
    anonymous().send(Server.reset.send_link("bo@example.com"))
    expect anonymous().send(Server.reset.set_password("a-guess", "a-password")) fails _
    wait(1m)
    expect since.outgoing_calls("MAIL bo@example.com").is_empty()
    expect signed_in("admin").send(Server.people.list()).map(person => copy person.email)
      == ["admin@example.com"]
    expect anonymous().send(Server.account.sign_in("bo@example.com", "a-password")) fails _
  })
}

test "someone changes the name that they go by" with scenarios, test_tabs {
  play(() => {
    tab = signed_in("admin").open_tab("/account")
    tab.type("Your name", "Marta Lind")
    tab.click("Change name")
    expect signed_in("admin").send(Server.account.me()).name == "Marta Lind"
  })
}
