// An agent finds her applications by their adults' homes. The page searches the rest of her list.
import text_search
import extra/data_table { Query }
import server/backend { User }
import ../share/entries { Home }
import ./access
import ./application { Application }
import ./roles
import ./state { State }
import ./submission { Statement, Submission }

const max_listed = 3

pub data FoundHome { adult: Text, street: Text }

// An application with a home that matches. `more` counts those that aren't listed.
pub data Found { key id: Text, listed: List<FoundHome>, more: Int }

// This doesn't take `Staff`, since an open page would then ask again every 2 seconds.
export query homes(user: User, db: State, search: Text) -> List<Found> {
  // She's never pointed to an application that isn't hers.
  claim if succeeds {
    every found in result { db.applications.row(found.id)?.agent_id == user.id }
  }

  roles.check_at_least(user.role, :agent)
  words = Query { search }.search_words()
  if words.is_empty() { return [] }
  access.applications_of(db, user, :agent).filter_map(saved => find(db, user, saved, words))
}

pub fn find(db: State, user: User, saved: Application, words: [Text]) -> Found? {
  found_in(saved, try access.submission_for(db, user, saved.id, saved.round), words)
}

fn found_in(saved: Application, latest: Submission, words: [Text]) -> Found? {
  // It's found just if an adult who is still on it has a home that matches.
  claim (result is not none) == any statement in latest.statements {
    is_applying(statement, saved) and has_match(statement, words)
  }

  // Only such homes are listed, each under its own adult's name.
  claim if result is some(found) {
    found.id == saved.id and 1 <= found.listed.size <= 3 and every line in found.listed {
      any statement in latest.statements {
        is_applying(statement, saved) and is_match_in(statement, line, words)
      }
    }
  }

  matching = latest.statements
    .filter(statement => saved.still_has(statement.adult))
    .flat_map(statement => matching_homes(statement, words))
  if matching.is_empty() { return none }
  count = min(matching.size, max_listed)
  Found { id: saved.id, listed: matching[..count], more: matching.size - count }
}

// The latest move in comes first. The sort is stable, so ties stay as they were entered.
fn matching_homes(statement: Statement, words: [Text]) -> List<FoundHome> {
  claim result.is_empty() != has_match(statement, words)
  claim every line in result { is_match_in(statement, line, words) }

  name = statement.adult.name
  statement.history.entries
    .filter_map(entry => entry.home())
    .filter(home => has_words(name, home, words))
    .sorted_by(home => -home.moved_in.month())
    .map(home => FoundHome { adult: name, street: home.street })
}

// `words` are already folded.
fn has_words(name: Str, home: Home, words: [Text]) -> Bool {
  claim result == matches(name, home, words)

  address = if home.landlord_email is some(given) { "{given}" } else { "" }
  texts: [Str] = [name, home.street, home.city, home.landlord, address]
  folded = texts.map(text => text_search.fold(text))
  words.all(word => folded.any(text => text.contains(word)))
}

spec fn has_match(statement: Statement, words: [Text]) -> Bool {
  opaque

  any entry in statement.history.entries {
    entry.content is :home(home) and matches(statement.adult.name, home, words)
  }
}

spec fn is_match_in(statement: Statement, line: FoundHome, words: [Text]) -> Bool {
  opaque

  line.adult == statement.adult.name and any entry in statement.history.entries {
    entry.content is :home(home) and line.street == home.street and matches(line.adult, home, words)
  }
}

spec fn matches(name: Str, home: Home, words: [Text]) -> Bool {
  opaque

  every word in words {
    is_in(word, name)
      or is_in(word, home.street)
      or is_in(word, home.city)
      or is_in(word, home.landlord)
      or (home.landlord_email is some(address) and is_in(word, "{address}"))
  }
}

spec fn is_in(word: Str, text: Str) -> Bool { text_search.fold(text).contains(word) }

spec fn is_applying(statement: Statement, saved: Application) -> Bool {
  any adult in saved.adults {
    adult.id == statement.adult.id and adult.added_in == statement.adult.added_in
  }
}
