// Scenes get the head guide from `signed_in`, and everyone else from `invited` in people.tests.
//
// `Server.FILE.NAME(…)` makes the call that the page would. A client's `send` sends it and returns
// the result, or fails as it would on the page. `post_call` returns the whole reply.
import test_tabs { BrowserTab, css, open_tab }
import server/scenarios { Checkpoint, TestClient, anonymous, as_user, becomes_true, last_as_reply }
import ./main { play }
import ./people { invited }

// Returns the code that ends the link in the newest mail to them.
pub fn mailed_code(name: Str, since: Checkpoint) -> Text {
  to_them: Text = "MAIL {name.lower_ascii()}@example.com"
  expect becomes_true(20s, () => not since.outgoing_calls(to_them).is_empty())
  line = copy last_as_reply(since.outgoing_calls(to_them)).body.lines()[0]
  Text(line.cut('#').1 else panic("the mail should start with a link"))
}

// The settings in `play` add a head guide, who is `signed_in("head")`.
pub fn signed_in(name: Str) -> TestClient {
  signing_in = Server.account.sign_in("{name}@example.com", "a-password")
  as_user(name).with_login(anonymous().post_call(signing_in))
}

pub fn sign_in_by_form(tab: BrowserTab, name: Str, password: Str) {
  tab.type("Email", "{name}@example.com")
  tab.type("Password", password)
  tab.click("Sign in")
}

test "signing in takes the right password, which its owner can change" with scenarios, test_tabs {
  play(() => {
    (_, tab) = (invited("ann"), open_tab("/"))
    sign_in_by_form(tab, "ann", "a-wrong-one")
    expect tab.is_visible("Those details don't match an account.")
    sign_in_by_form(tab, "ann", "a-password")
    tab.visit("/account")
    tab.type("Current password", "a-password")
    tab.type("New password", "another-password")
    tab.click("Change password")
    expect tab.is_visible("Your password has been changed.")
  })
}

test "a visitor is told to ask for an invitation, and can't join without one"
    with scenarios, test_tabs {
  play(() => {
    tab = open_tab("/")
    expect tab.is_visible("New here? Ask your head guide for an invitation.")
    expect tab.texts(css("button")) == ["Sign in"]

    for code in [none, some(Text(""))] {
      joining = Server.account.join("Ed", "ed@example.com", "a-password", code)
      expect ["name", "email", "password"].all(field => joining.body.contains("\"{field}\":"))
      expect anonymous().post_call(joining).status() == 403
      expect anonymous().send(joining) fails e and e.message == "You need an invitation to join."
    }

    expect anonymous().send(Server.account.sign_in("ed@example.com", "a-password")) fails _
  })
}

test "a guide changes their name, but can't take someone else's" with scenarios, test_tabs {
  play(() => {
    ((ann, _), _) = (invited("ann"), invited("bo"))
    tab = ann.open_tab("/account")
    tab.type("Your name, as other guides see it", "BO")
    tab.click("Save name")
    expect tab.is_visible("Someone else is already called BO.")
    tab.type("Your name, as other guides see it", "Ann Berg")
    tab.click("Save name")
    expect ann.send(Server.account.me()).name == "Ann Berg"
  })
}
