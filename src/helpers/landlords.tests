// What Rita does about a household's landlords, and what they do with their links.
import calls { Edit, ExportCall, Seen }
import server/scenarios { Checkpoint, anonymous, becomes_true, checkpoint }
import ../../share/answers { Answer, Status }
import ../../share/samples { tenant }
import ../applications
import ../landlord
import ../my_part
import ../references { Findings, Recorded }
import ./households { Household, shown }

pub fn asking(household: Household, street: Str) -> ExportCall<()> {
  (adult, seen) = shown(household, street)
  Server.references.ask(household.id, adult, seen)
}

pub fn recording(
  household: Household,
  street: Str,
  answer: Answer,
  was: Answer? = none,
) -> ExportCall<Answer?> {
  (adult, seen) = shown(household, street)
  Server.references.record(household.id, adult, seen, Edit<Answer?>.of(was, answer))
}

// Removes the answer that her screen shows now.
pub fn removing_record(household: Household, street: Str) -> ExportCall<()> {
  for adult in findings(household) {
    check = adult.checks.first_where(it => it.home.street == street) else continue
    seen = Seen.of(Recorded { entry_id: check.entry_id, response: check.response })
    return Server.references.remove_record(household.id, adult.email, seen)
  }

  panic("it isn't a rented home that was submitted")
}

pub fn findings(household: Household) -> List<Findings> {
  household.rita.send(Server.references.list(household.id))
}

// Each rented home's, in the order in which they were entered.
pub fn statuses(household: Household) -> List<Status> {
  findings(household).flat_map(adult => adult.checks.map(it => it.status))
}

// The codes of the links that this landlord has been mailed.
pub fn codes_for(landlord: Str, since: Checkpoint) -> List<Text> {
  since.outgoing_calls("MAIL {landlord}@example.com")
    .flat_map(sent => sent.body.lines().filter_map(line => Text(try line.cut_text("/landlord#").1)))
}

// Rita asks about a home, and this returns the code that its landlord gets.
pub fn ask(household: Household, street: Str, landlord: Str) -> Text {
  since = checkpoint()
  household.rita.send(asking(household, street))
  expect becomes_true(20s, () => not codes_for(landlord, since).is_empty())
  copy codes_for(landlord, since)[0]
}

pub fn answer_by_link(code: Str, answer: Answer) {
  anonymous().send(Server.landlord.respond(code, answer))
}

pub fn reply_to(code: Str) -> Text {
  reply = anonymous().post_call(Server.landlord.inquiry(code))
  "{reply.status()} {reply.body}"
}

// A link that doesn't open has to look just like a made-up one.
pub fn opens(code: Str) -> Bool {
  if reply_to(code).starts_with("200") { return true }
  expect reply_to(code) == reply_to("made-up")
  refusal = anonymous().post_call(Server.landlord.respond(code, tenant("2099-01")))
  expect "{refusal.status()} {refusal.body}" == reply_to("made-up")
  false
}

// All that the two adults can be sent about it.
pub fn sent_to_adults(household: Household) -> List<Text> {
  [copy household.ann, copy household.bo].flat_map(adult => [
    adult.post_call(Server.my_part.get(household.id)).body,
    adult.post_call(Server.applications.list(:household)).body,
    adult.post_call(Server.applications.unattended()).body,
    adult.post_call(Server.references.list(household.id)).body,
  ])
}
