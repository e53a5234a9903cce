// The shape of a line in a camp file: `keyword [subject] [name=value ...] [# comment]`.
import unicode

// `line` is none for a mistake in the file as a whole.
pub data Mistake { line: Size?, message: Text }

// A field has its own line, since it may come from a `default` further up.
pub data Field { line: Size, name: Text, value: Text }

pub data Statement { line: Size, keyword: Text, subject: Text?, fields: Map<Text, Field> }

pub fn parse(text: Str) -> List<Statement> {
  var statements = List<Statement>()
  for index, line in text.lines() {
    written = without_comment(index + 1, line)
    words = written.words().list()
    keyword = words.first() else continue
    var statement = Statement { line: index + 1, keyword, subject: none, fields: Map() }
    for at, word in words[1..] {
      if at == 0 and not word.has('=') { statement.subject = word } else { statement.add(word) }
    }

    statements.push(statement)
  }

  statements
}

// Fails where a comment could hide something that the operator meant to be read.
fn without_comment(line: Size, text: Str) -> Text {
  if unicode.trim(text).chars.any(c => is_line_break(c)) {
    fail Mistake { line, message: "lines must end with LF or CR LF" }
  }

  (before, comment) = text.cut('#')
  written = as_it_looks(line, before)
  if comment is not none and not (written.is_empty() or written.ends_with(" ")) {
    message = "# begins a comment, so it needs a space before it and can't be part of a name"
    fail Mistake { line, message }
  }

  written
}

// Editors add characters that can't be seen, above all around Arabic, and these mustn't make a
// second name that prints like the first.
fn as_it_looks(line: Size, text: Str) -> Text {
  var seen = ""
  for c in text.chars {
    if c.is_space() {
      seen.push(' ')
    } else if may_mislead(c) {
      message = "there's a hidden character, U+{Int(c).hex(4).upper_ascii()}, so retype the line"
      fail Mistake { line, message }
    } else if not unicode.is_default_ignorable(c) {
      seen.push_char(c)
    }
  }

  unicode.nfc(seen)
}

// These can't just be left out: an override can show 672 as 276, and a soft hyphen can look like a
// minus sign.
fn may_mislead(c: Char) -> Bool {
  is_direction_mark = c is '\u{200e}' | '\u{200f}' | '\u{61c}'
  c == '\u{ad}' or (c.is_unsafe_to_print() and not is_direction_mark)
}

fn is_line_break(c: Char) -> Bool { c is '\n'..='\r' | '\u{85}' | '\u{2028}' | '\u{2029}' }

fn Statement.add(edit self, word: Str) {
  (name, some(value)) = word.cut('=') else fail @mistake("expected name=value, not \"{word}\"")
  if name.is_empty() or value.is_empty() or value.has('=') {
    fail @mistake("expected name=value, not \"{word}\"")
  }

  if @fields.has(name) { fail @mistake("{name} is given twice") }
  @fields[name] = Field { line: @line, name, value }
}

pub fn Statement.mistake(self, message: Str) -> Mistake { Mistake { line: @line, message } }
pub fn Field.mistake(self, message: Str) -> Mistake { Mistake { line: @line, message } }

// `what` describes the subject, as in "a name".
pub fn Statement.required_subject(self, what: Str) -> Text {
  @subject else fail @mistake("\"{@keyword}\" must be followed by {what}")
}

pub fn Statement.allow_no_subject(self) {
  if @subject is some(word) { fail @mistake("expected name=value, not \"{word}\"") }
}

pub fn Statement.allow_only(self, names: [Text]) {
  for name, _ in @fields {
    if not names.has(name) {
      fail @mistake("\"{@keyword}\" has no field called \"{name}\"")
    }
  }
}

pub fn Statement.field(self, name: Str) -> Field {
  @fields.get(name) else fail @mistake("{name}= is missing")
}

// Reads a number in a range. It's required unless there's a `usual` value.
pub fn Statement.number(self, name: Str, low: F64, high: F64, usual: F64? = none) -> F64 {
  if not @fields.has(name) and usual is some(number) { return number }
  field = @field(name)
  if field.value.to_float() is some(number) and low <= number <= high { return number }
  fail field.mistake("{name} must be a number from {low} to {high}, not \"{field.value}\"")
}

pub fn Statement.whole_number(self, name: Str, low: Int, high: Int, usual: Int? = none) -> Int {
  if not @fields.has(name) and usual is some(number) { return number }
  field = @field(name)
  if field.value.to_int() is some(number) and low <= number <= high { return number }
  fail field.mistake("{name} must be a whole number from {low} to {high}, not \"{field.value}\"")
}
