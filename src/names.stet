// What a new or changed name of a lifter, a club, a meet or an account may be. The names' types
// can't say this, since those that were saved before it still have to open.
import calls { CallError }
import unicode
import ../share/card { Card }

// A name that's the same as the `saved` one is let through.
pub fn is_acceptable(name: Str, saved: Str?) -> Bool {
  name == saved or (name.chars.any(is_visible) and not name.chars.any(disturbs_its_line))
}

// The first of a card's fields that has an unacceptable name. A club may be blank.
pub fn unacceptable_field(card: Card, saved: Card?) -> Str? {
  has_no_club = card.club.chars.all(it => unicode.category(it) is :space_separator)
  if not is_acceptable(card.lifter, saved?.lifter) { return "lifter" }
  if not has_no_club and not is_acceptable(card.club, saved?.club) { return "club" }
  if not is_acceptable(card.meet, saved?.meet) { return "meet" }
  none
}

pub fn refusal(field: Str) -> CallError {
  calls.invalid(
    "Use a name that can be seen, with no line break, control character or direction control.",
    field: field,
  )
}

// Unicode counts the blank Braille cell as a symbol.
fn is_visible(c: Char) -> Bool {
  is_number = unicode.category(c) is :decimal_number | :letter_number | :other_number
  (unicode.is_letter(c) or is_number or unicode.is_punctuation_or_symbol(c))
    and not unicode.is_default_ignorable(c)
    and c != '\u{2800}'
}

// Other format characters are allowed, since Persian and the Indic scripts need their joiners.
fn disturbs_its_line(c: Char) -> Bool {
  unicode.category(c) is :control | :line_separator | :paragraph_separator
    or c is '\u{202a}'..='\u{202e}' | '\u{2066}'..='\u{2069}'
}
