// The names of places and editions.
import unicode

// Returns what was typed, with single spaces between its words and none around them.
pub fn tidy(typed: Str) -> Text { unicode.words(typed).join(" ") }

// A word that began with a combining mark would attach itself to the map cell before it.
pub fn is_valid(name: Str) -> Bool {
  name.chars.all(char => unicode.is_printable(char))
    and name.split(' ')
      .all(word => word.chars.first() is some(first) and unicode.char_width(first) > 0)
}

// Returns the form of a name that goes in a file's name.
pub fn slug(name: Str) -> Text {
  key = unicode.nfc(unicode.lower(name))
  words = unicode.split_where(key, char => char == ' ' or unicode.is_punctuation_or_symbol(char))
  words.filter(word => not word.is_empty()).join("-")
}

expect slug("../Visitor Card (été)") == "visitor-card-été"
expect tidy("  Old \t Main ") == "Old Main"
expect is_valid(each("Gym", "Café Zoë", "図書館", "12"))
expect not is_valid(each("", " Gym", "Old  Main", "A\nB", "\x1b[2J", "A \u{301}B"))
