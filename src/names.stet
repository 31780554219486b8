// How players' names are told apart.
import unicode

// This is drawn as a space, though Unicode doesn't call it one.
const braille_blank = "\u{2800}"

// Two names have the same key if they differ only in case, in their spaces or in what can't be
// seen.
pub fn key(name: Str) -> Text {
  spaced = name.replace(braille_blank, " ")
  words = unicode.words(spaced).map(word => visible_part(word)).filter(word => not word.is_empty())
  unicode.name_key(words.join(" "))
}

// Besides what Unicode calls ignorable, the screen leaves out the other format characters, and
// whatever takes no room, such as an accent with no letter under it.
fn visible_part(word: Str) -> Text {
  var kept = ""
  for char in word.chars {
    if not unicode.is_default_ignorable(char) and unicode.category(char) is not :format {
      kept.push_char(char)
    }
  }

  unicode.graphemes(kept).filter(grapheme => unicode.display_width(grapheme) > 0).join("")
}

pub fn is_blank(name: Str) -> Bool { key(name).is_empty() }
