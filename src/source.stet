// What programs, samples and rollouts have in common: lines of words, and comments after a #.
import printf

// A reason to refuse a file.
pub data Mistake { line: Int, message: Text }

pub data Line { number: Int, words: List<Str> }

// A CR by itself can look like the end of a line, but wouldn't end a comment.
pub fn refuse_stray_cr(text: [u8]) {
  var at = text.find_or_end('\r')
  while at < text.size {
    if text.get(at + 1) != '\n' {
      line = text[..at].count(c => c == '\n') + 1
      fail Mistake { line, message: "a CR has to be followed by an LF" }
    }

    at += 1 + text[at + 1..].find_or_end('\r')
  }
}

// Returns the lines that have any words.
pub fn lines(text: Str) -> List<Line> {
  var found = List<Line>()
  for index, line in text.trim_prefix("\u{feff}").lines() {
    (before_comment, _) = line.cut('#')
    words = before_comment.words().list()
    if not words.is_empty() { found.push(Line { number: index + 1, words }) }
  }

  found
}

pub fn Line.mistake(self, message: Str) -> Mistake { Mistake { line: @number, message } }

// Returns the word, or fails if it can't be a name.
pub fn Line.name(self, word: Str) -> Text {
  is_name = word.get(0) is some(first)
    and not first.is_digit()
    and word.bytes.all(c => c.is_letter() or c.is_digit() or c == '_')
  if not is_name { fail @mistake("{quoted(word)} isn't a name") }
  word
}

pub fn Line.integer(self, word: Str) -> Int {
  word.to_int() else fail @mistake("{quoted(word)} isn't a 64-bit integer")
}

// Splits a word such as age=17 into its name and the rest.
pub fn Line.assignment(self, word: Str) -> (Text, Text) {
  (name, some(value)) =
    word.cut('=') else fail @mistake("expected NAME=VALUE, but found {quoted(word)}")
  (@name(name), value)
}

pub fn quoted(word: Str) -> Text { "'{printf.replace_control_chars(word)}'" }
