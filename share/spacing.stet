// Stray spaces are no change to a text, since a phone's keyboard can add them unasked.
import unicode

// Whether they differ at most by spaces at either end, or doubled within.
pub fn reads_the_same(this: Str, that: Str) -> Bool {
  this == that or words_of(this) == words_of(that)
}

fn words_of(text: Str) -> List<Str> {
  unicode.split_where(unicode.trim(text), is_space_in_a_line).filter(word => not word.is_empty())
}

// A line break within an explanation is shown, so it's more than a space.
fn is_space_in_a_line(c: Char) -> Bool { c.is_space() and c != '\n' }
