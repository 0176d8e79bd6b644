import calls { Edit, Seen }
import server/access_test { Customer }
import server/scenarios { TestClient, anonymous, checkpoint, wait }
import server/two_worlds
import ../share/answers { Answer }
import ../share/entries { Remark, Street }
import ../share/samples { home_at, tenant }
import ./helpers/accounts { id_of, invited, signed_in }
import ./helpers/homes { let_by }
import ./helpers/landlords { answer_by_link, codes_for }
import ./helpers/steps {
  entries_of, finish_at, invitee, open_for, questions_for, removing, replying, resubmit, returning,
  seen_by, terms_for,
}
import ./landlord
import ./main { play }
import ./managing
import ./my_part
import ./opening
import ./people
import ./references { Recorded }
import ./reviewing
import ./roles { Role }
import ./search
import ./submitting

// This fails if a user can see or change what's another's, or use what's only for staff. It finds
// each export by itself, and the list has what's meant to be shared.
test "each route keeps users apart" with scenarios {
  set_time_limit(5m)
  access_test.run(play, set_up_users, [
    :shared("/_calls/account/join"),
    :shared("/_calls/reset/*"),
    :shared_input("/_calls/landlord/*", "code"),  // A link works for whoever has it.

    // Two agents may add the same person. The second renews an invitation that's still waiting.
    :shared_table("kit_people"),
  ])
}

// The test above lets a `:shared` route send anything, and this one doesn't. privacy.tests has more
// like it.
test "only an admin can tell what a member's email address is" with scenarios {
  set_time_limit(5m)
  role = each(Role.applicant, Role.agent)
  two_worlds.run(play, worlds => {
    (admin, (bo, _)) = (signed_in("admin"), invited("bo", role))
    _ = worlds.secretly_either(
      owner: admin,
      outsiders: [bo, anonymous()],
      () => admin.post_call(Server.people.invite("Ann", "ann@example.com", :applicant)),
      () => admin.post_call(Server.people.invite("Ann", "amy@example.com", :applicant)),
    )
  })
}

// This lists what an applicant may use, so that a route that's added later is refused too.
const not_for_applicants = """
  /_calls/* except /_calls/account/* /_calls/reset/* /_calls/session /_calls/sign_out
  /_calls/landlord/* /_calls/applications/* /_calls/my_part/* /_calls/submitting/* /_calls/correcting/reply
  """

// This is called for each of two agents, on one server. If the test can't make an export work, it
// prints a line to add here, and a release waits for that.
fn set_up_users(name: Str) -> Customer {
  ((agent, _), signed_out, admin) =
    (invited(name, :agent), invited("old-{name}").0, signed_in("admin"))
  expect signed_out.post("/_calls/sign_out", "").status() == 204
  (id, adults) = open_for(agent, ["adult-{name}", "left-{name}"], terms: terms_for("Flat {name}"))
  fill_in(adults[0], id, name)
  agent.send(Server.managing.add_adult(id, invitee("extra-{name}")))
  agent.send(removing(agent, id, 2))
  see_one_through(agent, adults[0], name)
  check_with_landlords(agent, adults[0], name)
  expect agent.send(Server.search.homes("{name} Lane")).size == 1
  leaver_id = id_of(admin, "left-{name}")
  Customer {
    people: [agent, copy adults[0]],
    staff: [copy admin],
    staff_only: ["/_calls/people/*"],
    refused: [(signed_out, "/_calls/account/my_name"), (adults[0], not_for_applicants)],
    leavers: [(adults[1], admin.new_call(Server.people.set_disabled(leaver_id, true)))],
  }
}

// Sends each of an adult's calls once, for the test to copy.
fn fill_in(adult: TestClient, id: Str, name: Str) {
  street = Street.of("{name} Street") else panic("that's short enough")
  text = Remark.of("Visiting {name}") else panic("that's short enough")
  (first, second) = (home_at(street, "2026-01"), home_at(street, "2026-02"))
  adult.send(Server.my_part.add_home(id, first))
  _ = adult.send(Server.my_part.change_home(id, 1, Edit.of(first, second)))
  adult.send(Server.my_part.explain(id, questions_for(adult, id)[0], text))
  _ = adult.send(Server.my_part.change_explanation(id, 2, Edit.of(text, text)))
  adult.send(Server.my_part.add_home(id, first))
  adult.send(Server.my_part.remove(id, Seen.of(entries_of(adult, id)[2])))
}

// Takes a second application through a correction to its acceptance.
fn see_one_through(agent: TestClient, adult: TestClient, name: Str) {
  text = Remark.of("About {name}") else panic("that's short enough")
  id = agent.send(Server.opening.open(terms_for("House {name}"), [invitee("adult-{name}")]))
  finish_at(adult, id, Street.of("{name} Road") else panic("that's short enough"))
  adult.send(Server.submitting.submit(id))
  agent.send(returning(agent, id, text))
  adult.send(replying(adult, id, text))
  resubmit(adult, id)
  agent.send(Server.reviewing.accept(seen_by(agent, id)))
}

// Leaves a third application submitted. One home is answered for by its landlord, one by phone, and
// one is waiting.
fn check_with_landlords(agent: TestClient, adult: TestClient, name: Str) {
  id = agent.send(Server.opening.open(terms_for("Loft {name}"), [invitee("adult-{name}")]))
  street = Street.of("{name} Lane") else panic("that's short enough")
  for (first, last) in [
    ("2024-01", none), ("2020-01", some("2020-12")), ("2021-01", some("2021-12")),
  ] {
    home = let_by("owner-{name}@example.com", home_at(street, first, last))
    adult.send(Server.my_part.add_home(id, home))
  }

  resubmit(adult, id)
  (address, homes) = ("adult-{name}@example.com", entries_of(adult, id).map(it => Seen.of(it)))
  comment = Remark.of("Knew {name}") else panic("that's short enough")
  (answer, since) = (Answer { ..tenant("2024-01"), comment }, checkpoint())
  recording = Server.references.record(id, address, homes[0], Edit<Answer?>.of(none, answer))
  _ = agent.send(recording)
  recorded = Recorded {
    entry_id: 1,
    response: agent.send(Server.references.list(id))[0].checks[0].response,
  }

  agent.send(Server.references.remove_record(id, address, Seen.of(recorded)))
  _ = agent.send(recording)
  for home in homes[1..] { agent.send(Server.references.ask(id, address, home)) }
  wait(1s)
  codes = codes_for("owner-{name}", since)
  answer_by_link(codes[0], answer)
  _ = anonymous().send(Server.landlord.inquiry(codes[1]))
}
