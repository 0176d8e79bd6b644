// What one agent or one adult does to an application, and what they read back. A helper that
// returns an ExportCall only makes the call that the page would. A client's `send` sends that, and
// returns the result or fails as it would on the page. Its `post_call` returns the whole reply.
import calls { Edit, ExportCall, Seen }
import email { Email }
import server/scenarios { TestClient, anonymous, checkpoint }
import ../../share/entries { Entry, Home, Question, Remark, Street }
import ../../share/samples { home_at }
import ../../share/timeline
import ../application { Property, Stage, Terms, UserName, Years }
import ../correcting
import ../invitations { Invitee }
import ../managing
import ../my_part
import ../opening
import ../reset
import ../reviewing { SubmittedPart, Version }
import ../submitting
import ./accounts { mailed_code, signed_in }

pub fn invitee(name: Str) -> Invitee {
  Invitee {
    name: UserName.of(name) else panic("not a name"),
    email: Email.read("{name}@example.com") else panic("not an address"),
  }
}

pub fn terms_for(property: Str = "Flat 4") -> Terms {
  Terms { property: Property.of(property) else panic("not a property"), years: 2 }
}

// Opens an application for adults who are new here. Returns its id, and a client for each of them.
pub fn open_for(
  agent: TestClient,
  names: [Text],
  terms: Terms = terms_for(),
) -> (Text, List<TestClient>) {
  since = checkpoint()
  id = agent.send(Server.opening.open(terms, names.map(name => invitee(name))))
  var adults = List<TestClient>()
  for name in names {
    anonymous().send(Server.reset.set_password(mailed_code(name, since), "a-password"))
    adults.push(signed_in(name))
  }

  (id, adults)
}

pub fn asking_for(id: Str, years: Years) -> ExportCall<Terms> {
  Server.managing.change_terms(id, Edit.of(terms_for(), Terms { ..terms_for(), years }))
}

pub fn removing(agent: TestClient, id: Str, position: Int) -> ExportCall<()> {
  contacts = agent.send(Server.reviewing.get(id)).contacts
  Server.managing.remove_adult(id, Seen.of(contacts[position]))
}

pub fn enter_homes(adult: TestClient, id: Str, homes: [Home]) {
  for home in homes { adult.send(Server.my_part.add_home(id, home)) }
}

pub fn entries_of(adult: TestClient, id: Str) -> List<Entry> {
  adult.send(Server.my_part.get(id)).entries
}

pub fn questions_for(adult: TestClient, id: Str) -> List<Question> {
  part = adult.send(Server.my_part.get(id))
  timeline.open_questions(part.entries, part.overview.period)
}

pub fn stage_for(adult: TestClient, id: Str) -> Stage {
  adult.send(Server.my_part.get(id)).overview.stage
}

// The call that "I've finished" makes, from the adult's screen as it is now.
pub fn finishing(adult: TestClient, id: Str) -> ExportCall<()> {
  Server.submitting.finish(id, Seen.of(adult.send(Server.my_part.get(id)).overview.edition))
}

// Enters one home that covers every month, and finishes.
pub fn finish_at(adult: TestClient, id: Str, street: Street) {
  adult.send(Server.my_part.add_home(id, home_at(street, "2024-01")))
  adult.send(finishing(adult, id))
}

pub fn seen_by(agent: TestClient, id: Str) -> Seen<Version> {
  Seen.of(agent.send(Server.reviewing.get(id)).version)
}

pub fn parts_for(agent: TestClient, id: Str) -> List<SubmittedPart> {
  agent.send(Server.reviewing.get(id)).submitted?.parts else []
}

// The call that returns the first adult's first entry.
pub fn returning(agent: TestClient, id: Str, note: Remark = "Which number?") -> ExportCall<()> {
  part = copy parts_for(agent, id)[0]
  Server.correcting.return_entry(id, part.email, Seen.of(part.entries[0]), note)
}

// The call that replies to the adult's first note.
pub fn replying(adult: TestClient, id: Str, text: Remark) -> ExportCall<()> {
  Server.correcting.reply(id, Seen.of(adult.send(Server.my_part.get(id)).returned[0]), text)
}

pub fn resubmit(adult: TestClient, id: Str) {
  adult.send(finishing(adult, id))
  adult.send(Server.submitting.submit(id))
}
