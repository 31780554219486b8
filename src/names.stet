// The two rules for players' names. Each says what counts as no name, and gives a name a key that
// no other player's may share.
//
// - The card's rule holds for every card, even one that's read from a file. `Card.new` applies it.
// - The form's rule is stricter, since it goes by what can be seen on the screen. `Form.to_card`
//   applies it as well, so it holds for every card that's made or corrected in the form.
//
// They can't be one rule, because cards were saved before the form had its own, and those still
// have to open.
import unicode

// By the card's rule, spaces alone are no name.
pub fn is_missing(name: Str) -> Bool { unicode.trim(name).is_empty() }

// By the card's rule, two names are the same if they differ only in case, in spaces at either end,
// or in whether an accented letter is one character or two.
pub fn card_key(name: Str) -> Text { unicode.name_key(name) }

// By the form's rule, a name with nothing to see is no name.
pub fn is_invisible(name: Str) -> Bool { form_key(name).is_empty() }

// The form's rule also ignores the kind and length of the spaces inside a name, and whatever can't
// be seen.
pub fn form_key(name: Str) -> Text {
  spaced = name.replace(braille_blank, " ")
  words = unicode.words(spaced).map(word => visible_part(word)).filter(word => not word.is_empty())
  unicode.name_key(words.join(" "))
}

// Returns the first name that's the same as an earlier one, by the form's rule.
pub fn first_lookalike(names: [Text]) -> Text? {
  claim (result is none) == every a in 0..names.size {
    every b in 0..a { form_key(names[a]) != form_key(names[b]) }
  }

  var seen = Set<Text>()
  for name in names {
    if not seen.add(form_key(name)) { return name }
  }

  none
}

// This is drawn as a space, though Unicode doesn't call it one.
const braille_blank = "\u{2800}"

// Besides what Unicode calls ignorable, the screen leaves out the other format characters, and
// whatever takes no room, such as an accent with no letter under it.
fn visible_part(word: Str) -> Text {
  var kept = ""
  for char in word.chars {
    if not unicode.is_default_ignorable(char) and unicode.category(char) is not :format {
      kept.push_char(char)
    }
  }

  unicode.graphemes(kept).filter(grapheme => unicode.display_width(grapheme) > 0).join("")
}
