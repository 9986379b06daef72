// Tries the rules on names through whole plans, so the refusals' wording is tested too.
import json
import ./mistake { Mistake }
import ./plan { edit_verdict, parse, verdict }

const winter: [u8] = embed "../examples/winter.json"

// The verdict on the example if `name`, in JSON's escapes, is put in each place that takes a name.
fn verdict_in_each_place(name: Str) -> Text {
  (before, named, after) = each(
    (`"home": `, "3 Birch Lane", ""),
    (`"budget": `, "County", ""),
    ("", "County", ": 12000"),
    ("", "loft roll", ": 40"),
    ("", "loft roll", ": 14"),
    ("", "Ben", ":"),
  )

  edit_verdict("{before}\"{named}\"{after}", "{before}\"{name}\"{after}")
}

type Kind = homes | installers | budgets | materials

// A plan that lists these names, for one kind of thing.
fn listing(kind: Kind, names: [Text]) -> Text {
  var lists = ["", "", "", ""]
  lists[Int(kind)] = names
    .map(name => match kind {
      :homes => `{"home": "`
        + name
        + `", "budget": "Fund", "cost": 0, "materials": {}, `
        + `"earliest": "2027-02-01", "latest": "2027-02-01"}`
      :installers => "\"{name}\": []"
      :budgets | :materials => "\"{name}\": 1"
    })
    .join(", ")
  if kind is not :budgets { lists[2] = `"Fund": 1` }

  """
    \{"jobs": [{lists[0]}], "calendars": \{{lists[1]}},
    "budgets": \{{lists[2]}}, "stock": \{{lists[3]}}}
    """
}

// Unicode's Default_Ignorable_Code_Point, less the direction marks, which no name may have.
const invisible_ranges: List<(Int, Int)> = [
  (0xad, 0xad),
  (0x34f, 0x34f),
  (0x115f, 0x1160),
  (0x17b4, 0x17b5),
  (0x180b, 0x180f),
  (0x200b, 0x200d),
  (0x2060, 0x2065),
  (0x206a, 0x206f),
  (0x3164, 0x3164),
  (0xfe00, 0xfe0f),
  (0xfeff, 0xfeff),
  (0xffa0, 0xffa0),
  (0xfff0, 0xfff8),
  (0x1bca0, 0x1bca3),
  (0x1d173, 0x1d17a),
  (0xe0000, 0xe0fff),
]

fn char_at(code: Int) -> Char { Char.of(u32(code)) else panic("it isn't a surrogate") }

// An invisible character, and where it lands in a name.
data Stray { range: u8, step: u16, place: u8 }
type Strays = List<Stray> where it.size <= 3

fn Stray.char(self) -> Char {
  (first, last) = invisible_ranges[Int(@range) % invisible_ranges.size]
  char_at(first + Int(@step) % (last - first + 1))
}

fn with_strays(text: Str, strays: [Stray]) -> Text {
  var chars = text.char_list()
  for stray in strays {
    chars.insert(Int(stray.place) % (chars.size + 1), stray.char())
  }

  chars.map(char => "{char}").join("")
}

// The characters that a message gives by number, as in U+200B.
fn named_in(message: Str) -> List<Char> {
  message.words().filter_map(word => {
    digits = (try word.strip_prefix("U+")).trim_suffix(",")
    char_at(try digits.parse_digits(16))
  })
}

// Blank names

test "a blank name is refused as blank, whatever it names and even if it's unprintable" {
  // U+200B has no width, U+00AD is a soft hyphen, and U+200E is a direction mark.
  name = each("", " ", `\u00a0`, `\u200b`, `\u00ad`, `\t`, `\u200e`, ` \u200e\n`)
  expect verdict_in_each_place(name).ends_with("must be one line of text, and not blank")
}

test "a name with nothing to see is blank" (kind: Kind, space: u8?, strays: Strays) {
  name = with_strays(space.map(way => Sign.space.typed(way)) else "", strays)
  expect verdict(listing(kind, [name])).ends_with("must be one line of text, and not blank")
}

// Unprintable names

test "an unprintable name is refused for its first such character, whatever it names" {
  (name, code) = each(
    (`a\tb`, "0009"),
    (`a\rb`, "000D"),
    (`\u001b[2J`, "001B"),
    (`\u0000`, "0000"),
    (`a\u202eb`, "202E"),
    (`a\u200b\u200f\n`, "200F"),
  )

  expect verdict_in_each_place(name).ends_with("has an unprintable character, U+{code}")
}

test "an unprintable character outside a name isn't given by its number" {
  (from, to) = each(("2027-02-05", `2027-02-05\t`), (`"cost"`, `"cost\t"`), ("4200.00", `"1\t"`))
  message = edit_verdict(from, to)
  expect message.starts_with("jobs[0].") and not message.contains("U+")
}

test "a tab or a line break that isn't escaped is a syntax error, whose place is given" {
  raw = each("\t", "\n")
  expect edit_verdict("Alder Road", "Alder{raw}Road")
    == "must be JSON, but has a syntax error at line 10, column 24"

  one_line = winter.replace("\n", " ").replace("Alder Road", "Alder{raw}Road")
  expect parse(one_line) fails Mistake {
    message: "must be JSON, but has a syntax error at byte 277",
  }
}

// Controls, line and paragraph separators, and direction marks.
const unprintable_codes: List<Int> = [
  0, 9, 10, 13, 0x1b, 0x7f, 0x85, 0x9f, 0x61c, 0x200e, 0x200f, 0x2028, 0x2029, 0x202a, 0x202e,
  0x2066, 0x2069,
]

// What could be taken for the end of a name, or for an unprintable character. The last is longer
// than an error's path.
const decoys: List<Text> = ["\"", "\\", `\t`, `\u200e`, "\": \"", "é", "\u{200c}", "x".repeat(120)]

fn decoy_text(picks: [u8]) -> Text { picks.map(pick => decoys[Int(pick) % decoys.size]).join("") }

fn unprintable_char(pick: u8) -> Char {
  char_at(unprintable_codes[Int(pick) % unprintable_codes.size])
}

// A name as it's written between JSON's quotes.
fn escaped(name: Str) -> Text {
  quoted = json.quote(name)
  quoted[1..quoted.size - 1]
}

test "staff are told the first character to take out, whatever is around it" (
  kind: Kind,
  around: [[u8; 2]; 3],
  picks: [u8; 3],
) {
  [first, second, third] = picks.map(unprintable_char) else never
  names = [
    "A{decoy_text(around[0])}",
    "B{decoy_text(around[1])}{first}{decoy_text(around[2])}{second}",
    "C{third}",
  ]

  message = verdict(listing(kind, names.map(escaped)))
  expect message.starts_with(["jobs[1].home: ", "calendars.B", "budgets.B", "stock.B"][Int(kind)])
  expect named_in(message) == [first]
}

// Alike names

// What a reader sees in a name, and the ways that each can be typed.
type Sign = plain_e | accented_e | sigma | two | squared | space
type Signs = List<Sign> where it.size <= 4

fn Sign.typed(self, way: u8) -> Text {
  ways: List<Text> = match self {
    :plain_e => ["e", "E"]
    :accented_e => ["\u{e9}", "\u{c9}", "e\u{301}", "E\u{301}"]
    :sigma => ["σ", "Σ", "ς"]
    :two => ["2"]
    :squared => ["²"]
    :space => [" ", "  ", "\u{a0}", " \u{202f}", "\u{3000}"]
  }

  ways[Int(way) % ways.size]
}

data Typing { ways: [u8; 4], leading: u8?, trailing: u8?, strays: Strays }

fn Typing.name(self, signs: Signs) -> Text {
  var name = (@leading.map(way => Sign.space.typed(way)) else "") + "B"
  for at, sign in signs { name.add(sign.typed(@ways[at])) }
  with_strays(name + (@trailing.map(way => Sign.space.typed(way)) else ""), @strays)
}

// A run of spaces reads as one, and as none at the end.
fn as_read(signs: [Sign]) -> List<Sign> {
  var seen = List<Sign>()
  for sign in signs {
    if sign != :space or seen.last() != sign { seen.push(sign) }
  }

  if seen.last() == Sign.space { _ = seen.pop() }
  seen
}

test "two names of one kind are refused if they read the same, and only then" (
  kind: Kind,
  signs: Signs,
  other_signs: Signs?,
  typings: (Typing, Typing),
) {
  others = other_signs else signs
  (first, second) = (typings.0.name(signs), typings.1.name(others))
  _ = parse(listing(kind, [first, "Between", second])) catch e {
    expect as_read(signs) == as_read(others)
    expect e.message.contains("\"{first}\" and \"{second}\"") == (first != second)
    if first != second {
      invisible = Set.of((typings.0.strays + typings.1.strays).map(stray => stray.char()))
      expect named_in(e.message).sorted() == invisible.keys().sorted()
    }

    return
  }

  expect as_read(signs) != as_read(others)
}

test "no invisible character makes a second name" {
  for (first, last) in invisible_ranges {
    for code in first..=last {
      typed = "El{char_at(code)}m"
      expect parse(listing(:homes, [typed])).homes == [typed]
      expect named_in(verdict(listing(:homes, ["Elm", typed]))) == [char_at(code)]
    }
  }
}

test "a home that's repeated exactly is named as that, even after one that's only alike" {
  expect parse(listing(:homes, ["Elm", "elm", "Elm"])) fails Mistake {
    message: "there are two jobs for Elm",
  }
}

test "case follows Unicode's default rules, and an abbreviation makes another name" {
  expect parse(listing(:homes, [
    "Hauptstraße 1",
    each("HAUPTSTRASSE 1", "Hauptstrasse 1"),
  ])) fails Mistake { .. }

  for (first, second) in [("Elm Rd", "Elm Road"), ("Işık", "IŞIK")] {
    expect parse(listing(:homes, [first, second])).homes == [first, second]
  }
}

test "names of different kinds may be alike" {
  expect parse(winter.replace("Ana", "COUNTY").replace("draft strip", "county")) succeeds
  expect parse(winter.replace("3 Birch Lane", each("ben", "County ", "Loft Roll"))) succeeds
}
