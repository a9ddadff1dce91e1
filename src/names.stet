// The names of currencies, categories, taxes, countries, preferences and surcharges, which match
// whatever their case and surrounding spaces.
import unicode

pub type Name = Text where not unicode.trim(it).is_empty(), "can't be blank"

pub type NameKey = distinct Text

const dot_above: Char = '\u{307}'

// Unicode's own rules for case don't suit Turkish, which pairs i with İ and ı with I, or Greek,
// whose capitals drop their accents. So here those four are one letter, and Greek has no accents.
pub fn key(name: Str) -> NameKey {
  folded = unicode.name_key(name)
  if folded.is_ascii() { return NameKey(folded) }

  var kept = "", is_on_greek = false, is_on_i = false
  for char in unicode.nfd(folded).replace("ı", "i").chars {
    if not is_accent(char) {
      is_on_greek = unicode.script(char) is :greek and unicode.is_letter(char)
      is_on_i = char == 'i'
    } else if is_on_greek or (is_on_i and char == dot_above) {
      continue
    } else if is_on_i and lifts_dot(char) {
      is_on_i = false
    }

    kept.push_char(char)
  }

  NameKey(kept)
}

fn is_accent(char: Char) -> Bool {
  unicode.category(char) is :nonspacing_mark and not unicode.is_default_ignorable(char)
}

// True if a dot that follows this accent sits on top of it, and so isn't the letter's own. Then
// their order matters, as it doesn't for an accent below the letter.
fn lifts_dot(accent: Char) -> Bool {
  unicode.nfd("{accent}{dot_above}") != unicode.nfd("{dot_above}{accent}")
}
