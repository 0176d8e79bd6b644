// Takes an application through rounds of corrections, by steps that are drawn at random. Each home
// has a street of its own that's never edited, so the checks can tell homes apart without their
// ids.
import calls { Edit, Seen }
import server/scenarios { Call, TestClient }
import ../share/entries { Home, Landlord, Remark, Street }
import ../share/samples { home_at }
import ./correcting
import ./helpers/households { Household, submitted_household }
import ./helpers/steps { entries_of, finishing, invitee, parts_for, removing, stage_for }
import ./main { play }
import ./managing
import ./my_part
import ./reviewing { SubmittedPart }
import ./submitting

table Who | label: Str {
  ann     | "Ann"
  bo      | "Bo"
}

type Step =
  | return_home(Who)
  | correct_home(Who)
  | replace_home(Who)
  | rejoin(Who)
  | resubmit
  | resend_old_replies

type Steps = List<Step> where 6 <= it.size <= 12

type Rounds {
  id: Text,
  rita: TestClient,
  adults: List<TestClient>,
  step_count: Int = 0,
  old_replies: List<Call> = [],
}

fn Rounds.new() -> Rounds {
  Household { id, rita, ann, bo } = submitted_household()
  Rounds { id, rita, adults: [ann, bo] }
}

fn Rounds.take_step(edit self, step: Step) {
  @step_count += 1
  if stage_for(@adults[0], @id) is :submitted and step is not :return_home(_) { @return_home(:ann) }
  match step {
    :return_home(who) => @return_home(who)
    :correct_home(who) => @correct_home(@adults[Int(who)])
    :replace_home(who) => @replace_home(@adults[Int(who)])
    :rejoin(who) => @rejoin(who)
    :resubmit => @resubmit()
    :resend_old_replies => for reply in @old_replies { expect reply.send().status() < 500 }
  }
}

// She does this only if her screen offers it.
fn Rounds.return_home(self, who: Who) {
  part = parts_for(@rita, @id).first_where(it => it.name == who.label) else return
  if not part.returned.is_empty() { return }
  note = Remark.of("Note {@step_count}") else panic("that's short enough")
  @rita.send(Server.correcting.return_entry(@id, part.email, Seen.of(part.entries[0]), note))
}

fn Rounds.correct_home(self, adult: TestClient) {
  adult.send(Server.submitting.reopen(@id))
  entry = copy entries_of(adult, @id)[0]
  :home(home) = entry.content else panic("they enter only homes")
  landlord = Landlord.of("Landlord {@step_count}") else panic("that's short enough")
  _ = adult.send(Server.my_part.change_home(@id, entry.id, Edit.of(home, Home {
    ..home,
    landlord,
  })))
}

fn Rounds.replace_home(self, adult: TestClient) {
  adult.send(Server.submitting.reopen(@id))
  adult.send(Server.my_part.remove(@id, Seen.of(entries_of(adult, @id)[0])))
  @add_home(adult)
}

fn Rounds.add_home(self, adult: TestClient) {
  street = Street.of("{@step_count} New St") else panic("that's short enough")
  adult.send(Server.my_part.add_home(@id, home_at(street, "2024-01")))
}

fn Rounds.rejoin(self, who: Who) {
  contacts = @rita.send(Server.reviewing.get(@id)).contacts
  position = contacts.find_where(it => it.name == who.label) else panic("both are applying")
  @rita.send(removing(@rita, @id, position))
  @rita.send(Server.managing.add_adult(@id, invitee(who.label)))
  @add_home(@adults[Int(who)])
}

fn Rounds.resubmit(edit self) {
  for adult in @adults {
    for open in adult.send(Server.my_part.get(@id)).returned.filter(it => it.needs_answer()) {
      text = Remark.of("Re: {open.note else ""}") else panic("that's short enough")
      reply = Server.correcting.reply(@id, Seen.of(open), text)
      adult.send(reply)
      @old_replies.push(adult.new_call(reply))
    }

    adult.send(finishing(adult, @id))
  }

  read_before = parts_for(@rita, @id)
  @adults[0].send(Server.submitting.submit(@id))
  for part in parts_for(@rita, @id) {
    check_changes(read_before.first_where(it => it.email == part.email), part)
  }
}

// What she had read, and the list of changes, tell her all that's there now.
fn check_changes(earlier: SubmittedPart?, part: SubmittedPart) {
  untouched =
    (earlier?.entries else []).filter(entry => part.revisions.all(it => it.before != entry))
  expect untouched + part.revisions.filter_map(it => it.after) == part.entries
  expect part.revisions.filter_map(it => it.note) == (earlier?.returned else []).map(it => it.text)
}

// On either side's screen, a note or a change is about one home, and a reply is to its own note.
fn Rounds.check_revisions(self) {
  shown = parts_for(@rita, @id).flat_map(part => copy part.revisions)
    + @adults.flat_map(adult => adult.send(Server.my_part.get(@id)).returned)
  for revision in shown {
    expect revision.reply is none or revision.reply == "Re: {revision.note else ""}"
    if (revision.before, revision.after) is (some(before), some(after)) {
      expect before.title() == after.title()
    }
  }
}

test "each side is shown the right notes and changes, round after round" (steps: Steps)
    with scenarios {
  set_time_limit(5m)
  play(() => {
    var rounds = Rounds()
    for step in steps + [Step.resubmit] {
      rounds.take_step(step)
      rounds.check_revisions()
    }
  })
}
