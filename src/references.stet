// An agent checks each rented home with its landlord. Each export's `id` is the application's, and
// its `email` is an adult's.
import calls { Edit, Seen }
import server/backend { Now, Tx, User }
import ../share/answers { Answer, Answered, backed_months, Status }
import ../share/entries { Entry, EntryId, Home }
import ../share/months { Span }
import ./access
import ./application { Adult, Application }
import ./landlord_homes { all_homes, current_home, SubmittedHome }
import ./landlord_mail
import ./landlord_rows { check_answer, Link, max_requests, Reference, Request, Standing }
import ./state { State }

pub type Response = landlord_rows.Response

// Where one rented home of the latest submission stands.
pub data Check {
  key entry_id: EntryId,
  home: Home,
  status: Status,
  asked_at: Moment?,
  response: Response?,
  requests_left: Int?,  // in this round, or none if she couldn't ask anyway
  may_record: Bool,
}

// What she's looking at as she removes her record.
pub data Recorded { key entry_id: EntryId, response: Response? }

pub data SetAside { home: Home, response: Response }

// One adult's part. `backed` is a number of months.
pub data Findings { key email: Text, checks: List<Check>, backed: Int, set_aside: List<SetAside> }

// A home, with all that's saved about it.
pub type Filed { submitted: SubmittedHome, reference: Reference, link: Link? }

export query list(user: User, now: Now, db: State, id: Text) -> List<Findings> {
  saved = access.application_for(db, user, id, :agent)
  rounds = access.submissions_for(db, user, saved)
  latest = rounds.last() else return []
  adults = latest.statements.map(it => it.adult).filter(adult => saved.still_has(adult))
  filed = adults.flat_map(adult => all_homes(adult, rounds)).map(it => Filed(db, user, id, it))
  adults.map(adult => Findings(adult, filed, saved, latest.period, now))
}

pub fn Filed.new(db: State, user: User, id: Str, submitted: SubmittedHome) -> Filed {
  Filed {
    submitted,
    reference: access.reference_for(db, user, submitted.key(id)),
    link: if submitted.link_key(id) is some(key) { db.links.get(key.stored()) } else { none },
  }
}

fn Findings.new(
  adult: Adult,
  filed: [Filed],
  saved: Application,
  period: Span,
  now: Moment,
) -> Findings {
  own = filed.filter(it => it.submitted.adult.id == adult.id)
  checks = own.filter(it => it.submitted.is_current).map(it => Check(it, saved, now))
  Findings {
    email: adult.email,
    checks,
    backed: backed_months(checks.filter_map(it => it.answered()), period),
    set_aside: own
      .filter(it => not it.submitted.is_current)
      .filter_map(it => SetAside { home: it.submitted.home, response: try it.reference.response }),
  }
}

fn Check.new(filed: Filed, saved: Application, now: Moment) -> Check {
  (home, current) = (filed.submitted.home, filed.reference)
  standing = current.standing()
  may_contact = home.may_contact and not saved.stage.is_closed()
  may_ask = may_contact and home.landlord_email is not none and standing.may_ask()
  has_open_link = filed.link is some(link) and link.is_open(current, saved, now)
  Check {
    entry_id: filed.submitted.entry_id,
    home,
    status: status_of(home, standing, has_open_link),
    asked_at: current.request?.at,
    response: current.response,
    requests_left: if may_ask { max_requests - current.times_asked_in(saved.round) } else { none },
    may_record: may_contact and standing.may_record(),
  }
}

fn Check.answered(self) -> Answered? { Answered { home: @home, answer: (try @response).answer } }

fn status_of(home: Home, standing: Standing, has_open_link: Bool) -> Status {
  if not home.may_contact { return :no_permission }
  match standing {
    :not_asked => :not_asked
    :asked if has_open_link => :waiting
    :asked | :record_removed => :no_answer
    :undelivered | :undelivered_record_removed => :not_delivered
    :recorded(answer) | :answered(answer) => answers.compare(home, answer)
  }
}

// Fails unless it's a rented home of the latest submission, and that's still to be decided.
fn submitted_home(
  db: State,
  user: User,
  saved: Application,
  email: Str,
  entry_id: EntryId,
) -> SubmittedHome {
  saved.check_under_review()
  adult = saved.adult_with(email)
  current_home(adult, entry_id, access.submissions_for(db, user, saved))
    else fail calls.invalid("That isn't one of the rented homes that {adult.name} has submitted.")
}

// Fails unless it's a home whose landlord she may contact now.
fn permitted_home(
  db: State,
  user: User,
  saved: Application,
  email: Str,
  seen: Seen<Entry>,
) -> SubmittedHome {
  found = submitted_home(db, user, saved, email, seen.value.id)
  seen.check_unchanged(Entry { id: found.entry_id, content: :home(found.home) })
  check_permission(found)
  found
}

fn check_permission(found: SubmittedHome) {
  if not found.home.may_contact {
    fail calls.invalid("{found.adult.name} hasn't given permission to contact that landlord.")
  }
}

fn check_not_landlords_own(current: Reference) {
  if not current.standing().may_record() {
    fail calls.invalid("The landlord has answered, and that answer can't be changed.")
  }
}

// Mails the landlord a link, which takes the place of any earlier one.
export mutation ask(
  user: User,
  edit db: State,
  edit tx: Tx,
  id: Text,
  email: Text,
  seen: Seen<Entry>,
) {
  saved = access.application_for(db, user, id, :agent)
  permitted = permitted_home(db, user, saved, email, seen)
  current = access.reference_for(db, user, permitted.key(id))
  key = permitted.link_key(id)
    else fail calls.invalid("{permitted.adult.name} hasn't given that landlord's email.")
  if not current.standing().may_ask() {
    fail calls.invalid("That home has already been answered for.")
  }

  if saved.has_address(key.address) {
    fail calls.invalid(
      "{key.address} belongs to an adult on this application, so it can't be asked."
    )
  }

  times = current.times_asked_in(saved.round)
  if times >= max_requests {
    fail calls.invalid("You've asked about that home {max_requests} times since it was submitted.")
  }

  request = Request { round: saved.round, number: times + 1, at: tx.now }
  access.save_reference(edit db, permitted.key(id), Reference.asked(request))
  db.links.put(key.stored(), Link { request })
  landlord_mail.queue(edit tx, key, request)
}

// Records what she was told by phone, or corrects that. The change begins from none if it's new.
export mutation record(
  user: User,
  now: Now,
  edit db: State,
  id: Text,
  email: Text,
  seen: Seen<Entry>,
  change: Edit<Answer?>,
) -> Answer? {
  saved = access.application_for(db, user, id, :agent)
  key = permitted_home(db, user, saved, email, seen).key(id)
  current = access.reference_for(db, user, key)
  check_not_landlords_own(current)
  earlier = current.response?.answer
  answer = change.over(earlier) else fail calls.invalid("Enter what the landlord said.")
  if answer == earlier { return answer }
  check_answer(answer, now)
  response = Response { answer, at: now, is_by_phone: true }
  access.save_reference(edit db, key, current.with_response(response))
  answer
}

// Takes back her record. The requests that she has used stay used.
export mutation remove_record(
  user: User,
  edit db: State,
  id: Text,
  email: Text,
  seen: Seen<Recorded>,
) {
  saved = access.application_for(db, user, id, :agent)
  found = submitted_home(db, user, saved, email, seen.value.entry_id)
  current = access.reference_for(db, user, found.key(id))
  seen.check_unchanged(Recorded { entry_id: found.entry_id, response: current.response })
  check_permission(found)
  check_not_landlords_own(current)
  if current.response is none { fail calls.invalid("Nothing is recorded for that home.") }
  access.save_reference(edit db, found.key(id), current.without_record())
}
