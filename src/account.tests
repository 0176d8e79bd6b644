import test_tabs { BrowserTab, open_tab }
import server/scenarios {
  Checkpoint, OutgoingCall, TestClient, anonymous, as_user, becomes_true, checkpoint, last_as_reply,
}
import ./main { play }
import ./people { invited }

// Returns the code in their newest link to choose a password.
pub fn mailed_code(name: Str, since: Checkpoint) -> Text {
  expect becomes_true(20s, () => not mail_with_codes(name, since).is_empty())
  line = copy last_as_reply(mail_with_codes(name, since)).body.lines()[0]
  Text(line.cut('#').1 else panic("that mail starts with its link"))
}

fn mail_with_codes(name: Str, since: Checkpoint) -> List<OutgoingCall> {
  to_them = since.outgoing_calls("MAIL {name.lower_ascii()}@example.com")
  to_them.filter(sent => sent.contains("/reset#"))
}

// The settings in `play` add an admin, who is `signed_in("admin")`.
pub fn signed_in(name: Str) -> TestClient {
  signing_in = Server.account.sign_in("{name}@example.com", "a-password")
  as_user(name).with_login(anonymous().post_call(signing_in))
}

pub fn sign_in_by_form(tab: BrowserTab, name: Str, password: Str) {
  tab.type("Email", "{name}@example.com")
  tab.type("Password", password)
  tab.click("Sign in")
}

test "signing in takes the right password, which its owner can change" with scenarios, test_tabs {
  play(() => {
    (_, tab) = (invited("ann"), open_tab("/"))
    sign_in_by_form(tab, "ann", "a-wrong-one")
    expect tab.is_visible("Those details don't match an account.")
    sign_in_by_form(tab, "ann", "a-password")
    tab.visit("/account")
    tab.type("Current password", "a-password")
    tab.type("New password", "another-password")
    tab.click("Change password")
    expect tab.is_visible("Your password has been changed.")
  })
}

test "a stranger can't join" with scenarios {
  play(() => {
    code: Text? = each(none, some(""), some("123456"))
    joining = Server.account.join("Bo", "bo@example.com", "a-password", code)
    expect anonymous().send(joining) fails e
      and e.kind is :forbidden
      and e.message == "You need an invitation to join."
    expect anonymous().send(Server.account.sign_in("bo@example.com", "a-password")) fails _
  })
}

test "the first admin gives herself a name" with scenarios, test_tabs {
  play(() => {
    admin = signed_in("admin")
    tab = admin.open_tab("/account")
    tab.type("Your name", "Rita Moreno")
    tab.click("Change name")
    expect admin.send(Server.account.my_name()) == "Rita Moreno"
  })
}
