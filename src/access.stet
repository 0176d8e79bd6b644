// Who may see and do what. Queries and mutations get their rows from these functions, and don't
// test the user themselves.
import server/backend { User }
import ./application { Application }
import ./roles { Role }
import ./state { State }

// How someone is involved in an application. An agent may be an applicant on a colleague's.
pub type Side = agent | household

// An agent who has been demoted loses her applications.
pub fn side_of(user: User, saved: Application) -> Side? {
  if saved.has_adult(user.id) { return :household }
  if saved.agent_id == user.id and user.role >= Role.agent.rank() { :agent } else { none }
}

// The newest comes first.
pub fn applications_of(db: State, user: User, side: Side) -> List<Application> {
  involved = db.applications.all_with_key(it => it.person, user.id).reversed().values()
  involved.filter(saved => side_of(user, saved) == side)
}
