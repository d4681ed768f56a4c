// The names of places and editions.
import unicode
import extra/tui

pub const max_lines = 3

// A cell of a tui.Frame drops any marks past this many characters.
const max_chars_in_cell = 16

pub type LineCount = Int where 1 <= it <= max_lines

// Returns what was typed, with single spaces between its words and none around them.
pub fn tidy(typed: Str) -> Text { unicode.words(typed).join(" ") }

pub fn is_valid(name: Str) -> Bool {
  name.chars.all(char => unicode.is_printable(char) or is_joiner(char))
    and name.split(' ').all(word => is_drawn_whole(word))
}

// These are invisible, but Persian, Indic scripts and emoji are spelled with them.
fn is_joiner(char: Char) -> Bool { char is '\u{200c}' | '\u{200d}' }

// A mark with no letter to sit on would be lost, or would attach itself to the map cell before it.
fn is_drawn_whole(word: Str) -> Bool {
  not word.is_empty()
    and unicode.grapheme_count(" {word} ") == unicode.grapheme_count(word) + 2
    and unicode.graphemes(word).all(letter => {
      letter.chars.first() is some(first)
        and unicode.char_width(first) > 0
        and letter.char_count() <= max_chars_in_cell
    })
}

// Returns the form of a name that goes in a file's name.
pub fn slug(name: Str) -> Text {
  key = unicode.nfc(unicode.lower(name))
  words = unicode.split_where(key, char => char == ' ' or unicode.is_punctuation_or_symbol(char))
  words.filter(word => not word.is_empty()).join("-")
}

// Breaks a name between its words into at most this many lines, as narrow as they can be.
pub fn wrap(name: Str, line_count: Int) -> List<Text> {
  require line_count >= 1
  claim 1 <= result.size <= line_count
  claim result.join(" ") == name

  widest_word = width(name.split(' ').map(word => "{word}"))
  var columns = max(widest_word, tui.display_width(name) / line_count - 1)
  loop {
    lines = fill_lines(name, columns)
    if lines.size <= line_count { return lines }
    columns += 1
  }
}

fn fill_lines(name: Str, columns: Int) -> List<Text> {
  claim result.size >= 1 and result.join(" ") == name

  var lines = List<Text>(), used = 0
  words = name.split(' ').list()
  proof parts_rejoin(name, words, " ")
  for done, word in words {
    invariant lines.is_empty() == (done == 0) and lines.join(" ") == words[..done].join(" ")

    word_width = tui.display_width(word)
    if not lines.is_empty() and used + 1 + word_width <= columns {
      lines[lines.size - 1].add(" {word}")
      used += 1 + word_width
    } else {
      lines.push(word)
      used = word_width
    }
  }

  lines
}

// The ways to write a name on one line or more, each narrower than the one before.
pub fn wrappings(name: Str) -> List<List<Text>> {
  var all = List.filled_by(max_lines, index => wrap(name, index + 1))
  all.dedup()
  all
}

// Returns the columns that the widest of these lines takes.
pub fn width(lines: [Text]) -> Int {
  claim every line in lines { tui.display_width(line) <= result }

  lines.map(line => tui.display_width(line)).max() else 0
}

expect wrappings("Gym") == [["Gym"]]
expect wrap("School of Fine Art", 2) == ["School of", "Fine Art"]
expect wrappings("A B Observatory") == [["A B Observatory"], ["A B", "Observatory"]]
expect not is_valid("a" + "ि".repeat(16))
expect slug("../Visitor Card (été)") == "visitor-card-été"
expect slug("E\u{301}te\u{301}") == slug("Été")
expect tidy("  Old \t Main ") == "Old Main"
expect is_valid(each("Gym", "Café Zoë", "図書館", "12"))

expect not is_valid(
  each("", " Gym", "Old  Main", "A\nB", "\x1b[2J", "A \u{301}B", "a\u{1161}", "a 🏽")
)
