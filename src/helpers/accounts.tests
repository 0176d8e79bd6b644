// Gives a scene its people, and reads their mail. Ann's address is ann@example.com, and so on.
import server/scenarios {
  Checkpoint, OutgoingCall, TestClient, anonymous, as_user, becomes_true, checkpoint, last_as_reply,
  wait,
}
import ../account
import ../people
import ../reset
import ../roles { Role }

// The settings in `play` add an admin, who is `signed_in("admin")`.
pub fn signed_in(name: Str) -> TestClient {
  signing_in = Server.account.sign_in("{name}@example.com", "a-password")
  as_user(name).with_login(anonymous().post_call(signing_in))
}

// Returns someone whom the admin has invited, and their account's id.
pub fn invited(name: Str, role: Role = :applicant) -> (TestClient, Text) {
  (admin, since) = (signed_in("admin"), checkpoint())
  admin.send(Server.people.invite(name, "{name}@example.com", role))
  anonymous().send(Server.reset.set_password(mailed_code(name, since), "a-password"))
  (signed_in(name), id_of(admin, name))
}

pub fn id_of(staff: TestClient, name: Str) -> Text {
  everyone = staff.send(Server.people.list())
  copy (everyone.first_where(it => it.email == "{name}@example.com") else panic("not listed")).id
}

// Returns the code in their newest link to choose a password.
pub fn mailed_code(name: Str, since: Checkpoint) -> Text {
  expect becomes_true(20s, () => not mail_with_codes(name, since).is_empty())
  line = copy last_as_reply(mail_with_codes(name, since)).body.lines()[0]
  Text(line.cut('#').1 else panic("that mail starts with its link"))
}

fn mail_with_codes(name: Str, since: Checkpoint) -> List<OutgoingCall> {
  to_them = since.outgoing_calls("MAIL {name.lower_ascii()}@example.com")
  to_them.filter(sent => sent.contains("/reset#"))
}

// The first line of each mail that they've been sent, which in a notice is its subject.
pub fn subjects_for(name: Str, since: Checkpoint) -> List<Text> {
  wait(1m)
  since.outgoing_calls("MAIL {name}@example.com").map(sent => Text(sent.body.lines()[0]))
}
