test "a line has a keyword, a subject and fields" {
  [first, second] = parse(
    "\u{feff}# a camp\r\n\r\nblock  A1\ttank=9 # small\r\ndefault need=3"
  ) else {
    panic("expected two statements")
  }

  expect (first.line, first.keyword, first.subject) == (3, "block", "A1")
  expect first.fields.values() == [Field { line: 3, name: "tank", value: "9" }]
  expect second.required_subject("a name") fails Mistake { line: 4, .. }
}

test "a malformed or repeated field is refused" {
  field = each("x", "x=", "=1", "x=1=2", "x=1 x=1")
  expect parse("\nblock A1 {field}") fails Mistake { line: 2, .. }
}

test "a misspelled field is refused" {
  statement = parse("block A1 tank=1 neeed=2")[0]
  expect statement.allow_only(["tank", "need"]) fails Mistake {
    message: "\"block\" has no field called \"neeed\"",
    ..,
  }
}

test "numbers are read within their ranges" {
  statement = parse("block a=2.5 b=7")[0]
  expect statement.number("a", 0.0, 2.5, usual: 1.0) == 2.5
  expect statement.number("c", 0.0, 2.5, usual: 1.0) == 1.0
  expect statement.whole_number("b", 7, 7) == 7
  expect statement.number("c", 0.0, 9.0) fails Mistake { message: "c= is missing", .. }
  expect statement.whole_number(each("a", "b"), 0, 6) fails Mistake { .. }

  value = each("nan", "inf", "1e999", "-0.1", "9.1", "3m")
  expect parse("block a={value}")[0].number("a", 0.0, 9.0) fails Mistake { .. }
}

test "no character inside a word hides the words after it" (drawn: Char) {
  line = "block A1 zone=low tank=9"
  at = each(7, 12, 15, 17)
  for inside in List.filled_by(128, code => Char(u8(code))) + [drawn] {
    found = parse("{line[..at]}{inside}{line[at..]}") catch Mistake(_) { continue }
    expect found.any(statement => statement.fields.has("tank") or statement.keyword == "tank=9")
  }
}

test "a comment hides nothing that an editor shows on the next line" {
  comment = each("# new", "default tank=9 # new", "default tank=9\t#new #1 ")
  for ending in ["\n", "\r\n", "\r\r\n", "\n\r"] {
    expect parse("{comment}{ending}block A1").last()?.keyword == "block"
  }

  for ending in "\r\u{b}\u{c}\u{85}\u{2028}\u{2029}".chars {
    expect parse("{comment}{ending}block A1") fails Mistake { line: 1, .. }
  }
}

fn chars_with(property: Str) -> List<Char> {
  ranges = unicode.property_ranges(property) else panic("Unicode has this property")
  var found = List<Char>()
  for pair in ranges.chunks(2) {
    for code in pair[0]..=pair[1] {
      found.push(Char.of(u32(code)) else panic("it's a character"))
    }
  }

  found
}

test "a line with any character that can't be seen is read as it looks, or refused" {
  (property, looks_like) =
    each(("Default_Ignorable_Code_Point", ""), ("White_Space", " "), ("Cc", " "))
  (before, after) = each(("block A", " zone=low"), ("block ", "A"), ("block A zone=low", " tank=9"))
  for unseen in chars_with(property) {
    if unseen == '\n' { continue }
    found = parse("{before}{unseen}{after}") catch Mistake(_) { continue }
    expect found == parse("{before}{looks_like}{after}")
  }
}

test "a name can be in any script, however its letters and their direction were typed" {
  name = each("\u{623}\u{645}\u{644}-1", "Caf\u{e9}", "\u{d55c}")
  typed = each(copy name, unicode.nfd(name), "\u{200f}{name}\u{200e}\u{61c}")
  expect parse("block {typed}")[0].subject == name
}

test "a hidden character that can change how a number looks is refused, except in a comment" {
  expect parse("source s head=\u{202e}672") fails Mistake {
    message: "there's a hidden character, U+202E, so retype the line",
    ..,
  }

  expect parse("source s head=\u{ad}200") fails Mistake { line: 1, .. }
  expect parse("\u{200f}# \u{202e}\u{ad}").is_empty()
}
