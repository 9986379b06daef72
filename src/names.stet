// The rules on the names of homes, installers, budgets and materials.
import unicode

// Names are printed in the history, where a line break could pass for another event. A `where`
// has a fixed message, so `mistake.from_json` adds which character it was.
pub type Name = Text
  where not is_blank(it), "must be one line of text, and not blank",
    first_unprintable(it) is none, "has an unprintable character"

pub fn first_unprintable(name: Str) -> Char? {
  name.chars.first_where(char => char.is_unsafe_to_print())
}

// `Str.is_blank` knows only a few of the invisible characters.
fn is_blank(name: Str) -> Bool {
  name.chars.all(char => char.is_space() or unicode.is_default_ignorable(char))
}

// Two names are alike if they have the same key. The invisible characters go first, since one can
// split a run of white space, or part a letter from its accent. `name_key` alone keeps the white
// space inside.
pub fn likeness(name: Str) -> Text {
  var visible = ""
  for char in name.chars {
    if not unicode.is_default_ignorable(char) { visible.push_char(char) }
  }

  unicode.name_key(unicode.words(visible).join(" "))
}

pub spec fn has_none_alike(names: [Text]) -> Bool {
  every later in 0..names.size {
    every earlier in 0..later { likeness(names[earlier]) != likeness(names[later]) }
  }
}

// Two names that are alike, as they were typed. `kind` says what they name, such as "homes".
pub data Alike { kind: Text, first: Text, second: Text }

pub fn refuse_alike(kind: Str, names: [Text]) fails Alike {
  claim succeeds == has_none_alike(names)

  var seen = Map<Text, Size>()
  for at, name in names {
    invariant every earlier in 0..at { seen.has(likeness(names[earlier])) }
    invariant every key, earlier in seen { earlier < at and likeness(names[earlier]) == key }

    key = likeness(name)
    if seen.get(key) is some(earlier) { fail Alike { kind, first: names[earlier], second: name } }

    seen[key] = at
  }
}
