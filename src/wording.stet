// What counts as having written something.
//
// Old data: this isn't a `where` on Street, City and Remark, or text without it wouldn't open.
import calls
import unicode

// The refusal is shown at the form's `field`, as it is for blank text.
pub fn check_words(text: Str, field: Str) {
  if not has_words(text) {
    fail calls.invalid("This needs at least one letter or digit.", field: field)
  }
}

// Whether it has a letter or a digit, of any script.
pub fn has_words(text: Str) -> Bool {
  for c in text.chars {
    if (unicode.is_letter(c) or unicode.is_digit(c)) and not is_hangul_filler(c) { return true }
  }

  false
}

// Unicode calls these letters, but they show nothing.
fn is_hangul_filler(c: Char) -> Bool { c is '\u{115f}' | '\u{1160}' | '\u{3164}' | '\u{ffa0}' }
