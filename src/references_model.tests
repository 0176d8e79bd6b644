// Checks one home with its landlord, by steps that are drawn at random. After each, what the agent
// is shown and which links open have to agree with a plain model.
import server/scenarios { move_clock, set_peer, wait }
import ../share/answers { Answer, Status }
import ../share/entries { Home, Landlord }
import ../share/samples { never_my_tenant, tenant }
import ./correcting
import ./helpers/accounts { signed_in }
import ./helpers/homes { oak }
import ./helpers/households { change, Household, shown, submit, submitted_with_owner }
import ./helpers/landlords {
  answer_by_link, ask, asking, findings, opens, recording, removing_record,
}
import ./helpers/steps { replying }
import ./main { play }

type Step =
  | ask
  | ask_in_vain
  | record
  | remove_record
  | answer
  | wait_15_days
  | add_a_space
  | change_contact

type Steps = List<Step> where 6 <= it.size <= 12

// `unanswered` is what the home shows if it has no answer, and `open_code` is its link's.
data Model {
  unanswered: Status = :not_asked,
  open_code: Text? = none,
  requests_left: Int = 3,
  is_recorded: Bool = false,
  is_answered: Bool = false,
}

fn Model.end_link(edit self) {
  @open_code = none
  if @unanswered is :waiting { @unanswered = :no_answer }
}

type Checking {
  household: Household,
  home: Home = oak(),
  codes: List<Text> = [],
  set_aside: Int = 0,
  model: Model = Model {},
}

const street = "1 Oak"

fn mistake() -> Answer { tenant("2026-05") }

fn Checking.take_step(edit self, step: Step) {
  has_answer = @model.is_recorded or @model.is_answered
  match step {
    :ask | :ask_in_vain if has_answer or @model.requests_left == 0 =>
      expect @household.rita.send(asking(@household, street)) fails e and e.kind is :invalid
    :ask => {
      @codes.push(ask(@household, street, "lee"))
      @model = Model {
        unanswered: :waiting,
        open_code: @codes.last(),
        requests_left: @model.requests_left - 1,
      }
    }
    :ask_in_vain => {
      set_peer("smtp", :status(550))
      @household.rita.send(asking(@household, street))
      wait(5s)
      set_peer("smtp", :ok, optional: true)
      @model = Model { unanswered: :not_delivered, requests_left: @model.requests_left - 1 }
    }
    :record => if not has_answer {
      _ = @household.rita.send(recording(@household, street, mistake()))
      @model.is_recorded = true
      @model.end_link()
    }
    :remove_record => if @model.is_recorded {
      @household.rita.send(removing_record(@household, street))
      @model.is_recorded = false
    } else {
      expect @household.rita.send(removing_record(@household, street)) fails e
        and e.kind is :invalid
    }
    :answer => if @model.open_code is some(code) {
      answer_by_link(code, never_my_tenant())
      @model.is_answered = true
      @model.end_link()
    }
    :wait_15_days => {
      move_clock(24h * 15)
      @sign_in_again()
      @model.end_link()
    }
    :add_a_space => {
      @resubmit_with("{@home.landlord} ")
      @model.requests_left = 3
    }
    :change_contact => {
      @resubmit_with(if @home.landlord.starts_with("Lee") { "Kim" } else { "Lee" })
      if has_answer { @set_aside += 1 }
      @model = Model {}
    }
  }
}

// A session lasts 30 days.
fn Checking.sign_in_again(edit self) {
  @household = Household {
    ..@household,
    rita: signed_in("rita"),
    ann: signed_in("ann"),
    bo: signed_in("bo"),
  }
}

fn Checking.resubmit_with(edit self, contact: Text) {
  home = Home { ..@home, landlord: Landlord.of(contact) else panic("that's short enough") }
  (adult, seen) = shown(@household, "2 Ash")
  @household.rita.send(Server.correcting.return_entry(@household.id, adult, seen, "Really?"))
  @household.ann.send(replying(@household.ann, @household.id, "Yes."))
  change(@household, @home, home)
  submit(@household)
  @home = home
}

fn Checking.compare(self) {
  anns = copy findings(@household)[0]
  (status, backed) = match (@model.is_answered, @model.is_recorded) {
    (true, _) => (Status.denied, 0)
    (_, true) => (Status.differs, 2)
    else => (@model.unanswered, 0)
  }

  expect anns.checks[0].status == status and anns.backed == backed
  if status is not :denied | :differs {
    expect anns.checks[0].requests_left == @model.requests_left
  }

  expect anns.set_aside.size == @set_aside
  for code in @codes { expect opens(code) == (@model.open_code == code) }
}

test "a home shows what its landlord has said, and a link that has ended never opens again" (
  steps: Steps,
) with scenarios {
  set_time_limit(5m)
  play(() => {
    var checking = Checking { household: submitted_with_owner() }
    for step in steps {
      checking.take_step(step)
      checking.compare()
    }
  })
}
