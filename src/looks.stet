// How typed text looks on a page, where a run of spaces is one gap and some characters don't show.
//
// These rules are for new text. They aren't in the stored types or their unique indexes, since a
// store that already holds a blank or a look-alike name has to go on opening.
import unicode

pub fn shows_something(text: Str) -> Bool { not as_seen(text).is_empty() }

// Names that look alike, ignoring case, have the same key.
pub fn key(name: Str) -> Text { unicode.name_key(as_seen(name)) }

pub fn is_taken(name: Str, others: [Text]) -> Bool {
  wanted = key(name)
  others.any(other => key(other) == wanted)
}

// Unicode calls this a symbol, but it's drawn as a space.
const braille_blank = '\u{2800}'

fn as_seen(text: Str) -> Text {
  var seen = ""
  for c in text.chars {
    if c.is_space() or c == braille_blank {
      seen.push(' ')
    } else if not (unicode.is_default_ignorable(c) or unicode.category(c) is :control) {
      seen.push_char(c)
    }
  }

  seen.words().list().join(" ")
}
