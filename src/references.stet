// An agent checks each rented home with its landlord. Each export's `id` is the application's, and
// its `email` is an adult's.
import calls { Edit, Seen }
import server/backend { Now, Tx, User }
import server/private_rows { Private }
import ../share/answers { Answer, Answered, backed_months, Status }
import ../share/entries { Entry, EntryId, Home }
import ./access
import ./application { Adult, Application }
import ./landlord_mail
import ./reference { check_answer, find_current, Link, max_requests, Reference, Request }
import ./state { State }

pub type Response = reference.Response

// Where one rented home of the latest submission stands.
pub data Check {
  key entry_id: EntryId,
  home: Home,
  status: Status,
  asked_at: Moment?,
  response: Response?,
  requests_left: Int?,  // in this round, or none if she couldn't ask anyway
  may_record: Bool,
}

pub data SetAside { home: Home, response: Response }

// One adult's part. `backed` is a number of months.
pub data Findings { key email: Text, checks: List<Check>, backed: Int, set_aside: List<SetAside> }

export query list(user: User, now: Now, db: State, id: Text) -> List<Findings> {
  saved = access.application_for(db, user, id, :agent)
  rounds = access.submissions_for(db, user, saved)
  latest = rounds.last() else return []
  still_applying = latest.statements.filter(statement => saved.still_has(statement.adult))
  still_applying.map(statement => {
    adult = statement.adult
    references = access.references_for(db, user, id, adult.id)
    checks = statement.history.entries.filter_map(entry => {
      home = try entry.rented_home()
      current = find_current(references, adult, entry.id, rounds).map(at => references[at])
        else Reference { entry_id: entry.id, since: saved.round }
      link = if home.address_to_ask() is some(address) {
        db.links.get((id, address, adult.id, entry.id))
      } else {
        none
      }

      Check(home, current, link, saved, now)
    })

    Findings {
      email: adult.email,
      checks,
      backed: backed_months(checks.filter_map(it => it.answered()), latest.period),
      set_aside: references.filter_map(it => SetAside {
        response: try it.response,
        home: try it.former_home(adult, rounds),
      }),
    }
  })
}

fn Check.new(
  home: Home,
  current: Reference,
  link: Link?,
  saved: Application,
  now: Moment,
) -> Check {
  may_contact = home.may_contact and not saved.stage.is_closed()
  may_ask = may_contact and home.landlord_email is not none and current.response is none
  is_waiting = link is some(latest) and current.is_waiting(latest, saved, now)
  Check {
    entry_id: current.entry_id,
    home,
    status: status_of(home, current, is_waiting),
    asked_at: current.request?.at,
    response: current.response,
    requests_left: if may_ask { max_requests - current.times_asked_in(saved.round) } else { none },
    may_record: may_contact and current.response?.is_by_phone != false,
  }
}

fn Check.answered(self) -> Answered? { Answered { home: @home, answer: (try @response).answer } }

fn status_of(home: Home, current: Reference, is_waiting: Bool) -> Status {
  if not home.may_contact { return :no_permission }
  if current.response is some(response) { return answers.compare(home, response.answer) }
  if current.request is none { return :not_asked }
  if is_waiting { :waiting } else { :no_answer }
}

// A home whose landlord she may contact. `references` is all of its adult's, and has its own at
// `position`.
data Permitted {
  saved: Application,
  adult: Adult,
  home: Home,
  references: List<Reference>,
  position: Int,
} where 0 <= position < references.size

fn permitted_home(db: State, user: User, id: Str, email: Str, seen: Seen<Entry>) -> Permitted {
  saved = access.application_for(db, user, id, :agent)
  saved.check_not_closed()
  if saved.stage is :open {
    fail calls.invalid("The household hasn't submitted anything yet.")
  }

  adult = saved.adult_with(email)
  rounds = access.submissions_for(db, user, saved)
  entry_id = seen.value.id
  home = rounds.last()?.home_of(adult, entry_id)
    else fail calls.invalid("That isn't one of the rented homes that {adult.name} has submitted.")
  seen.check_unchanged(Entry { id: entry_id, content: :home(home) })
  if not home.may_contact {
    fail calls.invalid("{adult.name} hasn't given permission to contact that landlord.")
  }

  var references = access.references_for(db, user, id, adult.id)
  position = find_current(references, adult, entry_id, rounds) else references.size
  if position == references.size { references.push(Reference { entry_id, since: saved.round }) }
  Permitted { saved, adult, home, references, position }
}

fn Permitted.save(self, edit db: State, changed: Reference) {
  var references = @references
  references[@position] = changed
  db.references.put((@saved.id, @adult.id), Private(@saved.id, references))
}

// Mails the landlord a link, which takes the place of any earlier one.
export mutation ask(
  user: User,
  edit db: State,
  edit tx: Tx,
  id: Text,
  email: Text,
  seen: Seen<Entry>,
) {
  permitted = permitted_home(db, user, id, email, seen)
  (saved, current) = (permitted.saved, permitted.references[permitted.position])
  address = permitted.home.address_to_ask()
    else fail calls.invalid("{permitted.adult.name} hasn't given that landlord's email.")
  if current.response is not none {
    fail calls.invalid("That home has already been answered for.")
  }

  if saved.has_address(address) {
    fail calls.invalid("{address} belongs to an adult on this application, so it can't be asked.")
  }

  times = current.times_asked_in(saved.round)
  if times >= max_requests {
    fail calls.invalid("You've asked about that home {max_requests} times since it was submitted.")
  }

  request = Request { round: saved.round, number: times + 1, at: tx.now }
  key = (id, address, permitted.adult.id, current.entry_id)
  permitted.save(edit db, Reference { ..current, request })
  db.links.put(key, Link { request })
  landlord_mail.queue(edit tx, key, request)
}

// Records what she was told by phone, or corrects that. The change begins from none if it's new.
export mutation record(
  user: User,
  now: Now,
  edit db: State,
  id: Text,
  email: Text,
  seen: Seen<Entry>,
  change: Edit<Answer?>,
) -> Answer? {
  permitted = permitted_home(db, user, id, email, seen)
  current = permitted.references[permitted.position]
  if current.response?.is_by_phone == false {
    fail calls.invalid("The landlord has answered, and that answer can't be changed.")
  }

  earlier = current.response?.answer
  answer = change.over(earlier) else fail calls.invalid("Enter what the landlord said.")
  if answer == earlier { return answer }
  check_answer(answer, now)
  response = Response { answer, at: now, is_by_phone: true }
  permitted.save(edit db, Reference { ..current, response })
  answer
}
