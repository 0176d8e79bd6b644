// An agent finds her applications by their adults' homes. The page searches the rest of her list.
import text_search
import unicode
import extra/data_table { Query }
import server/backend { User }
import ../share/entries { Home }
import ./access
import ./application { Application }
import ./roles
import ./state { State }
import ./submission { Statement, Submission }
import ./wording

const max_listed = 3

pub data FoundHome { adult: Text, street: Text }

// An application with a home that matches. `more` counts those that aren't listed.
pub data Found { key id: Text, listed: List<FoundHome>, more: Int }

// A word of a search, folded, with the other forms by which it matches. `bare` is without the
// punctuation at its ends, and only a word of digits and punctuation has `digits`.
pub data Word { typed: Text, bare: Text? = none, digits: Text? = none }

pub fn words_in(search: Text) -> List<Word> { Query { search }.search_words().map(it => Word(it)) }

fn Word.new(typed: Text) -> Word {
  if not wording.has_words(typed) { return Word { typed } }
  (bare, joined) = (unicode.trim_where(typed, is_punctuation), run_together(typed))
  Word {
    typed,
    bare: if bare != typed { Text(bare) } else { none },
    digits: if unicode.trim_where(joined, unicode.is_digit).is_empty() { joined } else { none },
  }
}

// Symbols count too, for the + of a caller's number and the < > around a pasted email.
fn is_punctuation(c: Char) -> Bool { unicode.is_punctuation_or_symbol(c) }

// Without any spaces or punctuation.
fn run_together(text: Str) -> Text {
  unicode.split_where(text, c => c.is_space() or is_punctuation(c)).join("")
}

// This doesn't take `Staff`, since an open page would then ask again every 2 seconds.
export query homes(user: User, db: State, search: Text) -> List<Found> {
  // She's never pointed to an application that isn't hers.
  claim if succeeds {
    every found in result { db.applications.row(found.id)?.agent_id == user.id }
  }

  roles.check_at_least(user.role, :agent)
  words = words_in(search)
  if words.is_empty() { return [] }
  access.applications_of(db, user, :agent).filter_map(saved => find(db, user, saved, words))
}

pub fn find(db: State, user: User, saved: Application, words: [Word]) -> Found? {
  found_in(saved, try access.submission_for(db, user, saved.id, saved.round), words)
}

fn found_in(saved: Application, latest: Submission, words: [Word]) -> Found? {
  // It's found just if an adult who is still on it has a home that matches.
  claim (result is not none) == any statement in latest.statements {
    is_applying(statement, saved) and has_match(statement, words)
  }

  // Only such homes are listed, each under its own adult's name.
  claim if result is some(found) {
    found.id == saved.id and 1 <= found.listed.size <= 3 and every line in found.listed {
      any statement in latest.statements {
        is_applying(statement, saved) and is_match_in(statement, line, words)
      }
    }
  }

  matching = latest.statements
    .filter(statement => saved.still_has(statement.adult))
    .flat_map(statement => matching_homes(statement, words))
  if matching.is_empty() { return none }
  count = min(matching.size, max_listed)
  Found { id: saved.id, listed: matching[..count], more: matching.size - count }
}

// The latest move in comes first. The sort is stable, so ties stay as they were entered.
fn matching_homes(statement: Statement, words: [Word]) -> List<FoundHome> {
  claim result.is_empty() != has_match(statement, words)
  claim every line in result { is_match_in(statement, line, words) }

  name = statement.adult.name
  statement.history.entries
    .filter_map(entry => entry.home())
    .filter(home => has_words(name, home, words))
    .sorted_by(home => -home.moved_in.month())
    .map(home => FoundHome { adult: name, street: home.street })
}

fn has_words(name: Str, home: Home, words: [Word]) -> Bool {
  claim result == matches(name, home, words)

  has_number = words.any(word => word.digits is not none)
  texts: [Str] = [name, home.street, home.city, home.landlord]
  fields = texts.map(text => Field(text, has_number))
  address = home.landlord_email.map(given => Field("{given}", has_number))
  words.all(word => fields.any(field => field.has(word)) or address?.has(word) == true)
}

// A text, folded. Only a search that has a number needs it run together too.
type Field { folded: Text, joined: Text? }

fn Field.new(text: Str, has_number: Bool) -> Field {
  folded = text_search.fold(text)
  joined = if has_number { run_together(folded) } else { none }
  Field { folded, joined }
}

fn Field.has(self, word: Word) -> Bool {
  @folded.contains(word.typed)
    or (word.bare is some(bare) and @folded.contains(bare))
    or (word.digits is some(digits) and @joined?.contains(digits) == true)
}

spec fn has_match(statement: Statement, words: [Word]) -> Bool {
  opaque

  any entry in statement.history.entries {
    entry.content is :home(home) and matches(statement.adult.name, home, words)
  }
}

spec fn is_match_in(statement: Statement, line: FoundHome, words: [Word]) -> Bool {
  opaque

  line.adult == statement.adult.name and any entry in statement.history.entries {
    entry.content is :home(home) and line.street == home.street and matches(line.adult, home, words)
  }
}

spec fn matches(name: Str, home: Home, words: [Word]) -> Bool {
  opaque

  every word in words {
    is_in(word, name)
      or is_in(word, home.street)
      or is_in(word, home.city)
      or is_in(word, home.landlord)
      or (home.landlord_email is some(address) and is_in(word, "{address}"))
  }
}

spec fn is_in(word: Word, text: Str) -> Bool {
  folded = text_search.fold(text)
  folded.contains(word.typed)
    or (word.bare is some(bare) and folded.contains(bare))
    or (word.digits is some(digits) and run_together(folded).contains(digits))
}

spec fn is_applying(statement: Statement, saved: Application) -> Bool {
  any adult in saved.adults {
    adult.id == statement.adult.id and adult.added_in == statement.adult.added_in
  }
}
