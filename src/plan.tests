const winter: [u8] = embed "../examples/winter.json"

// The example, with one piece of its text replaced.
fn edited(from: Str, to: Str) -> Plan { parse(winter.replace(from, to)) }

fn mistake(from: Str, to: Str) -> Text {
  _ = edited(from, to) catch e { return e.message }
  "accepted"
}

test "supplies and needs are numbered, with money in cents" {
  plan = parse(winter)
  expect plan.budgets == ["County", "Winter fund"] and plan.supplies.money == [1_200_000, 600_000]
  expect plan.supplies.materials == [40, 20, 30] and plan.supplies.installer == [1, 1, 1, 1]
  expect plan.homes[1] == "3 Birch Lane"
  expect plan.needs[1].money == :all_of(Map.of_pairs([(1, 275_050)]))
  expect plan.needs[0].materials == :all_of(Map.of_pairs([(0, 14), (2, 6)]))
}

test "a job's days include the first and the last, however the calendars are ordered" {
  plan = edited(`["2027-02-01", "2027-02-03"]`, `["9999-12-31", "2027-02-05", "2027-02-01"]`)
  expect plan.appointments.map(each => "{each.installer} {each.date}")
    == ["Ana 2027-02-01", "Ben 2027-02-03", "Ana 2027-02-05", "Ben 2027-02-10", "Ana 9999-12-31"]
  expect plan.needs[0].installer == :one_of(0, 3)
  expect plan.needs[4].installer == :one_of(4, 4)
}

test "installers who are free on the same day stay in the order listed" {
  plan = edited(`"Ana":`, `"Mia": ["2027-02-03"], "Zoe":`)
  expect plan.appointments[1..4].map(each => "{each.installer} {each.date}")
    == ["Mia 2027-02-03", "Zoe 2027-02-03", "Ben 2027-02-03"]
}

test "a job may take one day, cost nothing or need no materials" {
  expect edited("2027-02-05", "2027-02-01").needs[0].installer == :one_of(0, 1)
  expect edited("4200.00", "0").needs[0].money == :all_of(Map.of_pairs([(0, 0)]))
  expect edited(`"cavity fill": 12`, "").needs[1].materials == :all_of(Map())
}

test "a job's budget and materials have to match exactly" {
  expect mistake(`"County":`, `"County ":`) == "12 Alder Road: there's no budget named County"
  expect mistake(`"County":`, `"county":`) == "12 Alder Road: there's no budget named County"
  expect mistake(`"County":`, `"County\u200b":`) == "12 Alder Road: there's no budget named County"
  expect mistake(`"loft roll": 14`, `"Loft roll": 14`)
    == "12 Alder Road: the stock doesn't list Loft roll"
  expect mistake(`"loft roll": 14`, `"loft\u00ad roll": 14`)
    == "12 Alder Road: the stock doesn't list loft\u{ad} roll"
}

// The mistake in the example if `name`, in JSON's escapes, is put in each place that takes a name.
fn mistake_in_each_place(name: Str) -> Text {
  (before, named, after) = each(
    (`"home": `, "3 Birch Lane", ""),
    (`"budget": `, "County", ""),
    ("", "County", ": 12000"),
    ("", "loft roll", ": 40"),
    ("", "loft roll", ": 14"),
    ("", "Ben", ":"),
  )

  mistake("{before}\"{named}\"{after}", "{before}\"{name}\"{after}")
}

test "a blank name is refused as blank, whatever it names and even if it's unprintable" {
  // U+200B has no width, U+00AD is a soft hyphen, and U+200E is a direction mark.
  name = each("", " ", `\u00a0`, `\u200b`, `\u00ad`, `\t`, `\u200e`, ` \u200e\n`)
  expect mistake_in_each_place(name).ends_with("must be one line of text, and not blank")
}

test "an unprintable name is refused for its first such character, whatever it names" {
  (name, code) = each(
    (`a\tb`, "0009"),
    (`a\rb`, "000D"),
    (`\u001b[2J`, "001B"),
    (`\u0000`, "0000"),
    (`a\u202eb`, "202E"),
    (`a\u200b\u200f\n`, "200F"),
  )

  expect mistake_in_each_place(name).ends_with("has an unprintable character, U+{code}")
}

test "an unprintable character outside a name isn't given by its number" {
  (from, to) = each(("2027-02-05", `2027-02-05\t`), (`"cost"`, `"cost\t"`), ("4200.00", `"1\t"`))
  message = mistake(from, to)
  expect message.starts_with("jobs[0].") and not message.contains("U+")
}

test "a tab or a line break that isn't escaped is a syntax error, whose place is given" {
  raw = each("\t", "\n")
  expect mistake("Alder Road", "Alder{raw}Road")
    == "must be JSON, but has a syntax error at line 10, column 24"

  one_line = winter.replace("\n", " ").replace("Alder Road", "Alder{raw}Road")
  expect parse(one_line) fails Mistake {
    message: "must be JSON, but has a syntax error at byte 277",
  }
}

test "each mistake is named" {
  expect mistake("3 Birch Lane", "7 Dale View") == "there are two jobs for 7 Dale View"
  expect mistake(`"County":`, `"City":`) == "12 Alder Road: there's no budget named County"
  expect mistake(`"loft roll": 40`, `"wool": 40`)
    == "12 Alder Road: the stock doesn't list loft roll"
  expect mistake("2027-02-10", "2027-02-03") == "Ben's calendar has 2027-02-03 twice"
  expect mistake(`"Ben"`, `"Ana"`) == "calendars.Ana: appears twice"
  expect mistake("4200.00", "-1") == "jobs[0].cost: can't be negative"
  expect mistake("4200.00", "0.001") == "jobs[0].cost: must have at most 2 digits after the point"
  expect mistake("4200.00", "1e30") == "jobs[0].cost: is out of range"
  expect mistake(`"loft roll": 14`, `"loft roll": -14`)
    == "jobs[0].materials.loft roll: must be at least 0"
  expect mistake(`"loft roll": 40`, `"loft roll": -40`) == "stock.loft roll: must be at least 0"
  expect mistake("2027-02-05", "2027-01-05") == "jobs[0]: `earliest` is after `latest`"
  expect mistake("Alder Road", `Alder\nRoad`)
    == "jobs[0].home: has an unprintable character, U+000A"
  expect mistake(`"cost"`, `"price"`)
    == "jobs[0].price: line 10: the name at column 52 isn't allowed here"
}

// The example, with `fields` in place of its first job's budget and cost.
fn paid_by(fields: Str) -> List<u8> {
  winter.replace(`"budget": "County", "cost": 4200.00`, fields)
}

fn limits(cost: Str, funding: Str) -> List<(Item, Amount)> {
  need = parse(paid_by("\"cost\": {cost}, \"funding\": {funding}")).needs[0].money
  :split(_, by_budget) = need else panic("the job has funding")
  by_budget.map((item, terms) => (item, terms.limit))
}

test "a limit is the least of the cost, `up_to` and `percent` rounded up to a cent" {
  both = `[{"budget": "Winter fund", "percent": 50, "up_to": 1500.00}, {"budget": "County"}]`
  expect limits("4200.00", both) == [(1, 150_000), (0, 420_000)]
  expect limits("100.00", both) == [(1, 5000), (0, 10_000)]
  expect limits("100.01", both) == [(1, 5001), (0, 10_001)]
  expect limits("0", both) == [(1, 0), (0, 0)]
  expect limits("0.01", `[{"budget": "County", "percent": 1}]`) == [(0, 1)]
  expect limits("5", `[{"budget": "County", "up_to": 0}]`) == [(0, 0)]
  expect limits("5", `[{"budget": "County", "up_to": 9, "percent": 100}]`) == [(0, 500)]
}

test "a percent of the largest cost is exact" {
  funding = `[{"budget": "County", "percent": 99}, {"budget": "Winter fund", "percent": 100}]`
  expect limits("92233720368547758.07", funding)
    == [(0, 9_131_138_316_486_228_049), (1, Int.max_value())]
}

fn funding_mistake(funding: Str) -> Text { mistake(`"budget": "County"`, "\"funding\": {funding}") }

test "a job has either a budget or funding" {
  message = "jobs[0]: must have either `budget` or `funding`, and not both"
  expect mistake(`"budget": "County",`, "") == message
  expect funding_mistake(`[{"budget": "County"}], "budget": "County"`) == message
  expect funding_mistake(`null, "budget": "County"`) == "jobs[0].funding: is null"
  expect funding_mistake(`[{"budget": "County"}], "budget": null`) == "jobs[0].budget: is null"
}

test "each mistake in a job's funding is named" {
  expect funding_mistake(`[{"budget": "County\u200e"}]`)
    == "jobs[0].funding[0].budget: has an unprintable character, U+200E"
  expect funding_mistake("[]") == "jobs[0].funding: must list at least one budget"
  expect funding_mistake(`[{"percent": 5}]`) == "jobs[0].funding[0].budget: is needed"
  expect funding_mistake(`[{"budget": "County"}, {"budget": "county"}]`)
    == "12 Alder Road: there's no budget named county"
  expect funding_mistake(`[{"budget": "County", "up_to": 0}, {"budget": "County"}]`)
    == "12 Alder Road: the funding names County twice"

  (field, value) = each(
    ("percent", "0"),
    ("percent", "101"),
    ("percent", "50.5"),
    ("percent", "50.0"),
    ("percent", `"50"`),
    ("percent", "null"),
    ("up_to", "-0.01"),
    ("up_to", "0.001"),
    ("up_to", "1e30"),
    ("up_to", "null"),
    ("upto", "5"),
    ("round_to", "0.00"),
    ("round_to", "-100"),
    ("round_to", "0.005"),
    ("round_to", "1e30"),
    ("round_to", `"ten"`),
    ("round_to", "true"),
    ("round_to", "[100]"),
    ("round_to", "null"),
  )

  expect funding_mistake("[\{\"budget\": \"County\", \"{field}\": {value}}]")
    .starts_with("jobs[0].funding[0].{field}: ")
}

test "a damaged plan is read or refused, and never panics" (position: u16, new_byte: u8?) {
  entry = `{"budget": "County", "percent": 50, "up_to": 15, "round_to": 2}`
  funded = paid_by("\"cost\": 42, \"funding\": [{entry}]")
  var source = if each(false, true) { funded } else { copy winter }
  index = Int(position) % source.size
  if new_byte is some(byte) { source[index] = byte } else { source.truncate(index) }
  plan = parse(source) catch _ { return }
  expect plan.homes.size == plan.needs.size
}

test "so is one with an unprintable name, whichever byte is damaged" {
  name = each(`"Ben":`, `"12 Alder Road"`)
  whole = winter.replace(name, name.replace("e", `\t`))
  for at in 0..whole.size {
    expect parse(whole[..at]) fails Mistake { .. }
    for byte in "\"\\:}".bytes {
      var source = copy whole
      source[at] = byte
      _ = parse(source) catch _ {}
    }
  }
}

type Kind = homes | installers | budgets | materials

// A plan that lists these names, for one kind of thing.
fn listing(kind: Kind, names: [Text]) -> Text {
  var lists = ["", "", "", ""]
  lists[Int(kind)] = names
    .map(name => match kind {
      :homes => `{"home": "`
        + name
        + `", "budget": "Fund", "cost": 0, "materials": {}, `
        + `"earliest": "2027-02-01", "latest": "2027-02-01"}`
      :installers => "\"{name}\": []"
      :budgets | :materials => "\"{name}\": 1"
    })
    .join(", ")
  if kind is not :budgets { lists[2] = `"Fund": 1` }

  """
    \{"jobs": [{lists[0]}], "calendars": \{{lists[1]}},
    "budgets": \{{lists[2]}}, "stock": \{{lists[3]}}}
    """
}

fn refusal(kind: Kind, names: [Text]) -> Text {
  _ = parse(listing(kind, names)) catch e { return e.message }
  "accepted"
}

// What a reader sees in a name, and the ways that each can be typed.
type Sign = plain_e | accented_e | sigma | two | squared | space
type Signs = List<Sign> where it.size <= 4

fn Sign.typed(self, way: u8) -> Text {
  ways: List<Text> = match self {
    :plain_e => ["e", "E"]
    :accented_e => ["\u{e9}", "\u{c9}", "e\u{301}", "E\u{301}"]
    :sigma => ["σ", "Σ", "ς"]
    :two => ["2"]
    :squared => ["²"]
    :space => [" ", "  ", "\u{a0}", " \u{202f}", "\u{3000}"]
  }

  ways[Int(way) % ways.size]
}

// Unicode's Default_Ignorable_Code_Point, less the direction marks, which no name may have.
const invisible_ranges: List<(Int, Int)> = [
  (0xad, 0xad),
  (0x34f, 0x34f),
  (0x115f, 0x1160),
  (0x17b4, 0x17b5),
  (0x180b, 0x180f),
  (0x200b, 0x200d),
  (0x2060, 0x2065),
  (0x206a, 0x206f),
  (0x3164, 0x3164),
  (0xfe00, 0xfe0f),
  (0xfeff, 0xfeff),
  (0xffa0, 0xffa0),
  (0xfff0, 0xfff8),
  (0x1bca0, 0x1bca3),
  (0x1d173, 0x1d17a),
  (0xe0000, 0xe0fff),
]

fn char_at(code: Int) -> Char { Char.of(u32(code)) else panic("it isn't a surrogate") }

// An invisible character, and where it lands in a name.
data Stray { range: u8, step: u16, place: u8 }
type Strays = List<Stray> where it.size <= 3

fn Stray.char(self) -> Char {
  (first, last) = invisible_ranges[Int(@range) % invisible_ranges.size]
  char_at(first + Int(@step) % (last - first + 1))
}

fn with_strays(text: Str, strays: [Stray]) -> Text {
  var chars = text.char_list()
  for stray in strays {
    chars.insert(Int(stray.place) % (chars.size + 1), stray.char())
  }

  chars.map(char => "{char}").join("")
}

// The characters that a message gives by number, as in U+200B.
fn named_in(message: Str) -> List<Char> {
  message.words().filter_map(word => {
    digits = (try word.strip_prefix("U+")).trim_suffix(",")
    char_at(try digits.parse_digits(16))
  })
}

data Typing { ways: [u8; 4], leading: u8?, trailing: u8?, strays: Strays }

fn Typing.name(self, signs: Signs) -> Text {
  var name = (@leading.map(way => Sign.space.typed(way)) else "") + "B"
  for at, sign in signs { name.add(sign.typed(@ways[at])) }
  with_strays(name + (@trailing.map(way => Sign.space.typed(way)) else ""), @strays)
}

// A run of spaces reads as one, and as none at the end.
fn as_read(signs: [Sign]) -> List<Sign> {
  var seen = List<Sign>()
  for sign in signs {
    if sign != :space or seen.last() != sign { seen.push(sign) }
  }

  if seen.last() == Sign.space { _ = seen.pop() }
  seen
}

test "two names of one kind are refused if they read the same, and only then" (
  kind: Kind,
  signs: Signs,
  other_signs: Signs?,
  typings: (Typing, Typing),
) {
  others = other_signs else signs
  (first, second) = (typings.0.name(signs), typings.1.name(others))
  _ = parse(listing(kind, [first, "Between", second])) catch e {
    expect as_read(signs) == as_read(others)
    expect e.message.contains("\"{first}\" and \"{second}\"") == (first != second)
    if first != second {
      invisible = Set.of((typings.0.strays + typings.1.strays).map(stray => stray.char()))
      expect named_in(e.message).sorted() == invisible.keys().sorted()
    }

    return
  }

  expect as_read(signs) != as_read(others)
}

test "no invisible character makes a second name" {
  for (first, last) in invisible_ranges {
    for code in first..=last {
      typed = "El{char_at(code)}m"
      expect parse(listing(:homes, [typed])).homes == [typed]
      expect named_in(refusal(:homes, ["Elm", typed])) == [char_at(code)]
    }
  }
}

test "a name with nothing to see is blank" (kind: Kind, space: u8?, strays: Strays) {
  name = with_strays(space.map(way => Sign.space.typed(way)) else "", strays)
  expect refusal(kind, [name]).ends_with("must be one line of text, and not blank")
}

// Controls, line and paragraph separators, and direction marks.
const unprintable_codes: List<Int> = [
  0, 9, 10, 13, 0x1b, 0x7f, 0x85, 0x9f, 0x61c, 0x200e, 0x200f, 0x2028, 0x2029, 0x202a, 0x202e,
  0x2066, 0x2069,
]

// What could be taken for the end of a name, or for an unprintable character. The last is longer
// than an error's path.
const decoys: List<Text> = ["\"", "\\", `\t`, `\u200e`, "\": \"", "é", "\u{200c}", "x".repeat(120)]

fn decoy_text(picks: [u8]) -> Text { picks.map(pick => decoys[Int(pick) % decoys.size]).join("") }

fn unprintable_char(pick: u8) -> Char {
  char_at(unprintable_codes[Int(pick) % unprintable_codes.size])
}

// A name as it's written between JSON's quotes.
fn escaped(name: Str) -> Text {
  quoted = json.quote(name)
  quoted[1..quoted.size - 1]
}

test "staff are told the first character to take out, whatever is around it" (
  kind: Kind,
  around: [[u8; 2]; 3],
  picks: [u8; 3],
) {
  [first, second, third] = picks.map(unprintable_char) else never
  names = [
    "A{decoy_text(around[0])}",
    "B{decoy_text(around[1])}{first}{decoy_text(around[2])}{second}",
    "C{third}",
  ]

  message = refusal(kind, names.map(escaped))
  expect message.starts_with(["jobs[1].home: ", "calendars.B", "budgets.B", "stock.B"][Int(kind)])
  expect named_in(message) == [first]
}

test "a home that's repeated exactly is named as that, even after one that's only alike" {
  expect parse(listing(:homes, ["Elm", "elm", "Elm"])) fails Mistake {
    message: "there are two jobs for Elm",
  }
}

test "the limits of what's alike" {
  expect parse(listing(:homes, [
    "Hauptstraße 1",
    each("HAUPTSTRASSE 1", "Hauptstrasse 1"),
  ])) fails Mistake { .. }

  for (first, second) in [("Elm Rd", "Elm Road"), ("Işık", "IŞIK")] {
    expect parse(listing(:homes, [first, second])).homes == [first, second]
  }
}

test "names of different kinds may be alike" {
  expect parse(winter.replace("Ana", "COUNTY").replace("draft strip", "county")) succeeds
  expect edited("3 Birch Lane", each("ben", "County ", "Loft Roll")) succeeds
}
