// What the user is told about a plan that's refused. A message that takes just one line of code is
// written where its rule is checked.
import json
import unicode
import ./names { Alike, first_unprintable }

pub data Mistake { message: Text }

pub fn from_alike(pair: Alike) -> Mistake {
  Alike { kind, first, second } = pair
  var message = "the {kind} \"{first}\" and \"{second}\" differ only in case, "
    + "spacing or how an accent is typed"
  invisible = Set.of("{first}{second}".chars.filter(unicode.is_default_ignorable))
  if not invisible.is_empty() {
    message.add(", apart from invisible characters: {invisible.map(code_point).join(", ")}")
  }

  Mistake { message }
}

pub fn explain(error: json.Error, bytes: [u8]) -> Text {
  var reason = "{error.reason}"

  // A `where` has a fixed message, and a path cuts a long key short. So the name is read again.
  if reason.ends_with("has an unprintable character") {
    value_at = error.offset else panic("the reader says which value it refused")
    is_key = reason.starts_with("its name")
    name = last_string_before(bytes, if is_key { value_at } else { value_at + 1 })
    char = first_unprintable(name) else panic("that's the name that was refused")
    reason.add(", {code_point(char)}")
  }

  if error.path == "" { reason } else { "{error.path}: {reason}" }
}

// The last JSON string that starts before `end`. The reader must have got past it.
fn last_string_before(bytes: [u8], end: Int) -> Text {
  var start = 0, at = 0
  while at < end and bytes[at..end].find('"') is some(gap) {
    start = at + gap
    at = start + 1
    while bytes[at] != '"' {
      at += if bytes[at] == '\\' { 2 } else { 1 }
    }

    at += 1
  }

  json.unquote(bytes[start..at].utf8_lossy()) else panic("the reader has read this string")
}

fn code_point(char: Char) -> Text { "U+{Int(char).hex(4).upper_ascii()}" }
