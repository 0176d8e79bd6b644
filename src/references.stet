// An agent checks each rented home with its landlord. Each export's `id` is the application's, and
// its `email` is an adult's.
import calls { Edit, Seen }
import server/backend { Now, User }
import server/private_rows { Private }
import ../share/answers { Answer, Answered, backed_months, Status }
import ../share/entries { Entry, EntryId, Home }
import ../share/months { Span }
import ./access
import ./application { Adult, Application }
import ./reference { check_answer, find_current, Reference }
import ./state { State }
import ./submission { Statement, Submission }

pub type Response = reference.Response

// Where one rented home of the latest submission stands.
pub data Check {
  key entry_id: EntryId,
  home: Home,
  status: Status,
  response: Response?,
  may_record: Bool,
}

pub data SetAside { home: Home, response: Response }

// One adult's part. `backed` is a number of months.
pub data Findings { key email: Text, checks: List<Check>, backed: Int, set_aside: List<SetAside> }

export query list(user: User, db: State, id: Text) -> List<Findings> {
  saved = access.application_for(db, user, id, :agent)
  rounds = access.submissions_for(db, user, saved)
  latest = rounds.last() else return []
  latest.statements
    .filter(statement => saved.still_has(statement.adult))
    .map(statement => findings_on(db, user, saved, rounds, statement, latest.period))
}

fn findings_on(
  db: State,
  user: User,
  saved: Application,
  rounds: [Submission],
  statement: Statement,
  period: Span,
) -> Findings {
  adult = statement.adult
  references = access.references_for(db, user, saved.id, adult.id)
  checks = statement.history.entries.filter_map(entry => {
    home = try entry.rented_home()
    response = find_current(references, adult, entry.id, rounds).map(at => references[at])?.response
    Check {
      entry_id: entry.id,
      home,
      status: status_of(home, response),
      response,
      may_record: home.may_contact
        and not saved.stage.is_closed()
        and response?.is_by_phone != false,
    }
  })

  answered = checks.filter_map(it => Answered { home: it.home, answer: (try it.response).answer })
  Findings {
    email: adult.email,
    checks,
    backed: backed_months(answered, period),
    set_aside: references.filter_map(it => SetAside {
      response: try it.response,
      home: try it.former_home(adult, rounds),
    }),
  }
}

fn status_of(home: Home, response: Response?) -> Status {
  if not home.may_contact { return :no_permission }
  if response is some(given) { answers.compare(home, given.answer) } else { :not_asked }
}

// A home whose landlord she may contact. `references` is all of its adult's, and has its own at
// `position`.
data Permitted {
  saved: Application,
  adult: Adult,
  home: Home,
  references: List<Reference>,
  position: Int,
} where 0 <= position < references.size

fn permitted_home(db: State, user: User, id: Str, email: Str, seen: Seen<Entry>) -> Permitted {
  saved = access.application_for(db, user, id, :agent)
  saved.check_not_closed()
  if saved.stage is :open {
    fail calls.invalid("The household hasn't submitted anything yet.")
  }

  adult = saved.adult_with(email)
  rounds = access.submissions_for(db, user, saved)
  entry_id = seen.value.id
  home = rounds.last()?.home_of(adult, entry_id)
    else fail calls.invalid("That isn't one of the rented homes that {adult.name} has submitted.")
  seen.check_unchanged(Entry { id: entry_id, content: :home(home) })
  if not home.may_contact {
    fail calls.invalid("{adult.name} hasn't given permission to contact that landlord.")
  }

  var references = access.references_for(db, user, id, adult.id)
  position = find_current(references, adult, entry_id, rounds) else references.size
  if position == references.size { references.push(Reference { entry_id, since: saved.round }) }
  Permitted { saved, adult, home, references, position }
}

fn Permitted.save(self, edit db: State, changed: Reference) {
  var references = @references
  references[@position] = changed
  db.references.put((@saved.id, @adult.id), Private(@saved.id, references))
}

// Records what she was told by phone, or corrects that. The change begins from none if it's new.
export mutation record(
  user: User,
  now: Now,
  edit db: State,
  id: Text,
  email: Text,
  seen: Seen<Entry>,
  change: Edit<Answer?>,
) -> Answer? {
  permitted = permitted_home(db, user, id, email, seen)
  current = permitted.references[permitted.position]
  if current.response?.is_by_phone == false {
    fail calls.invalid("The landlord has answered, and that answer can't be changed.")
  }

  earlier = current.response?.answer
  answer = change.over(earlier) else fail calls.invalid("Enter what the landlord said.")
  if answer == earlier { return answer }
  check_answer(answer, now)
  response = Response { answer, at: now, is_by_phone: true }
  permitted.save(edit db, Reference { ..current, response })
  answer
}
