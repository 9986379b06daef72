// What the user is told about a plan that's refused. A message that takes just one line of code is
// written where its rule is checked.
import json
import unicode
import ./names { Alike, Name, first_unprintable }

pub data Mistake { message: Text }

pub fn from_alike(pair: Alike) -> Mistake {
  Alike { kind, first, second } = pair
  var message = "the {kind} \"{first}\" and \"{second}\" differ only in case, "
    + "spacing or how an accent is typed"
  invisible = Set.of("{first}{second}".chars.filter(unicode.is_default_ignorable))
  if not invisible.is_empty() {
    message.add(", apart from invisible characters: {invisible.map(code_point).join(", ")}")
  }

  Mistake { message }
}

// Words what the JSON reader refused in `bytes`.
pub fn from_json(error: json.Error, bytes: [u8]) -> Mistake {
  place = if error.path == "" { "" } else { "{error.path}: " }
  detail = refused_character(error, bytes).map(char => ", {code_point(char)}") else ""
  Mistake { message: "{place}{error.reason}{detail}" }
}

// A `where` can't take its message from a constant, so this asks `Name` for its own words.
const unprintable_reason = reason_for_refusing("a\tb")

fn reason_for_refusing(name: Str) -> Text {
  _ = json.decode<Name>(json.quote(name)) catch e { return "{e.reason}" }
  panic("it isn't a Name")
}

// The character to take out, if the error is about an unprintable name. The error doesn't have it,
// since a `where` has a fixed message and a path cuts a long key short.
fn refused_character(error: json.Error, bytes: [u8]) -> Char? {
  if not "{error.reason}".ends_with(unprintable_reason) { return none }

  // A name is the key or the value of an object's member, and the offset is the value's either way.
  // The key is read first, so it's the one that was refused if both are unprintable.
  value_at = error.offset else panic("the reader says which value it refused")
  first_unprintable(key_before(bytes, value_at)) else first_unprintable(string_at(bytes, value_at))
}

// The key of the value that starts at `value_at`, which is the last string before it.
fn key_before(bytes: [u8], value_at: Int) -> Text {
  var start = 0, end = 0
  while bytes[end..value_at].find('"') is some(gap) {
    start = end + gap
    end = end_of_string(bytes, start)
  }

  string_at(bytes, start)
}

// The string whose opening quote is at `start`. The reader must have got past it.
fn string_at(bytes: [u8], start: Int) -> Text {
  quoted = bytes[start..end_of_string(bytes, start)].utf8_lossy()
  json.unquote(quoted) else panic("the reader has read this string")
}

// The position just after that string's closing quote.
fn end_of_string(bytes: [u8], start: Int) -> Int {
  var at = start + 1
  while bytes[at] != '"' {
    at += if bytes[at] == '\\' { 2 } else { 1 }
  }

  at + 1
}

fn code_point(char: Char) -> Text { "U+{Int(char).hex(4).upper_ascii()}" }
