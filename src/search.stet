// An agent finds her applications by their adults' homes. The page searches the rest of her list.
import text_search
import extra/data_table { Query }
import server/backend { User }
import ../share/entries { Home }
import ./access
import ./application { Application }
import ./roles
import ./state { State }
import ./submission { Statement, Submission }

const max_listed = 3

pub data FoundHome { adult: Text, street: Text }

// An application with a home that matches. `more` counts those that aren't listed.
pub data Found { key id: Text, listed: List<FoundHome>, more: Int }

// This doesn't take `Staff`, since an open page would then ask again every 2 seconds.
export query homes(user: User, db: State, search: Text) -> List<Found> {
  roles.check_at_least(user.role, :agent)
  words = Query { search }.search_words()
  if words.is_empty() { return [] }
  access.applications_of(db, user, :agent).filter_map(saved => {
    found_in(saved, try access.submission_for(db, user, saved.id, saved.round), words)
  })
}

fn found_in(saved: Application, latest: Submission, words: [Text]) -> Found? {
  matching = latest.statements
    .filter(statement => saved.still_has(statement.adult))
    .flat_map(statement => matching_homes(statement, words))
  if matching.is_empty() { return none }
  count = min(matching.size, max_listed)
  Found { id: saved.id, listed: matching[..count], more: matching.size - count }
}

// The latest move in comes first. The sort is stable, so ties stay as they were entered.
fn matching_homes(statement: Statement, words: [Text]) -> List<FoundHome> {
  name = statement.adult.name
  statement.history.entries
    .filter_map(entry => entry.home())
    .filter(home => has_words(name, home, words))
    .sorted_by(home => -home.moved_in.month())
    .map(home => FoundHome { adult: name, street: home.street })
}

// `words` are already folded.
fn has_words(name: Str, home: Home, words: [Text]) -> Bool {
  address = if home.landlord_email is some(given) { "{given}" } else { "" }
  texts: [Str] = [name, home.street, home.city, home.landlord, address]
  folded = texts.map(text => text_search.fold(text))
  words.all(word => folded.any(text => text.contains(word)))
}
