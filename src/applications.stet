// What everyone on an application may know about it: its terms, its stage, and who has finished.
import server/backend { User }
import server/members { Members }
import ../share/months { Span }
import ./access
import ./account
import ./application { Application }
import ./state { database, State }

pub type Side = access.Side
pub type Stage = application.Stage
pub type Terms = application.Terms

// This is all that an applicant learns about a housemate. Nobody is sent an account's id, since it
// shows when the account was made, and so whether they had applied through another agent.
pub data Progress { name: Text, has_finished: Bool, is_me: Bool }

pub data Overview {
  key id: Text,
  terms: Terms,
  period: Span,
  agent: Text,
  adults: List<Progress>,
  stage: Stage,
  stage_since: Moment,
  edition: Int,
}

pub fn overview(db: State, user: User, saved: Application) -> Overview {
  Overview {
    id: saved.id,
    terms: saved.terms,
    period: saved.period(),
    agent: account.name_of(db, saved.agent_id),
    adults: saved.adults.map(adult => Progress {
      name: adult.name,
      has_finished: adult.has_finished,
      is_me: adult.id == user.id,
    }),
    stage: saved.stage,
    stage_since: saved.stage_since,
    edition: saved.edition,
  }
}

export query list(user: User, db: State, side: Side) -> List<Overview> {
  access.applications_of(db, user, side).map(saved => overview(db, user, saved))
}

// The ids of the user's own applications that nobody can answer. That depends on the accounts,
// which a query that takes `db` can't read, so it isn't part of an Overview.
export query unattended(user: User) -> List<Text> {
  find_unattended(user, database.state(), database.members())
}

pub fn find_unattended(user: User, db: State, accounts: Members) -> List<Text> {
  access.applications_of(db, user, :household)
    .filter(saved => not saved.stage.is_closed() and not saved.is_attended(accounts))
    .map(saved => saved.id)
}
