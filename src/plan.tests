import ./funding { paid_by }

const winter: [u8] = embed "../examples/winter.json"

// The example, with one piece of its text replaced.
fn edited(from: Str, to: Str) -> Plan { parse(winter.replace(from, to)) }

// Why a plan is refused, or "accepted".
pub fn verdict(bytes: [u8]) -> Text {
  _ = parse(bytes) catch e { return e.message }
  "accepted"
}

// The verdict on the example, with one piece of its text replaced.
pub fn edit_verdict(from: Str, to: Str) -> Text { verdict(winter.replace(from, to)) }

test "supplies and needs are numbered, with money in cents" {
  plan = parse(winter)
  expect plan.budgets == ["County", "Winter fund"] and plan.supplies.money == [1_200_000, 600_000]
  expect plan.supplies.materials == [40, 20, 30] and plan.supplies.installer == [1, 1, 1, 1]
  expect plan.homes[1] == "3 Birch Lane"
  expect plan.needs[1].money == :all_of(Map.of_pairs([(1, 275_050)]))
  expect plan.needs[0].materials == :all_of(Map.of_pairs([(0, 14), (2, 6)]))
}

test "a job's days include the first and the last, however the calendars are ordered" {
  plan = edited(`["2027-02-01", "2027-02-03"]`, `["9999-12-31", "2027-02-05", "2027-02-01"]`)
  expect plan.appointments.map(each => "{each.installer} {each.date}")
    == ["Ana 2027-02-01", "Ben 2027-02-03", "Ana 2027-02-05", "Ben 2027-02-10", "Ana 9999-12-31"]
  expect plan.needs[0].installer == :one_of(0, 3)
  expect plan.needs[4].installer == :one_of(4, 4)
}

test "installers who are free on the same day stay in the order listed" {
  plan = edited(`"Ana":`, `"Mia": ["2027-02-03"], "Zoe":`)
  expect plan.appointments[1..4].map(each => "{each.installer} {each.date}")
    == ["Mia 2027-02-03", "Zoe 2027-02-03", "Ben 2027-02-03"]
}

test "a job may take one day, cost nothing or need no materials" {
  expect edited("2027-02-05", "2027-02-01").needs[0].installer == :one_of(0, 1)
  expect edited("4200.00", "0").needs[0].money == :all_of(Map.of_pairs([(0, 0)]))
  expect edited(`"cavity fill": 12`, "").needs[1].materials == :all_of(Map())
}

test "a job's budget and materials have to match exactly" {
  expect edit_verdict(`"County":`, `"County ":`) == "12 Alder Road: there's no budget named County"
  expect edit_verdict(`"County":`, `"county":`) == "12 Alder Road: there's no budget named County"
  expect edit_verdict(`"County":`, `"County\u200b":`)
    == "12 Alder Road: there's no budget named County"
  expect edit_verdict(`"loft roll": 14`, `"Loft roll": 14`)
    == "12 Alder Road: the stock doesn't list Loft roll"
  expect edit_verdict(`"loft roll": 14`, `"loft\u00ad roll": 14`)
    == "12 Alder Road: the stock doesn't list loft\u{ad} roll"
}

test "each mistake is named" {
  expect edit_verdict("3 Birch Lane", "7 Dale View") == "there are two jobs for 7 Dale View"
  expect edit_verdict(`"County":`, `"City":`) == "12 Alder Road: there's no budget named County"
  expect edit_verdict(`"loft roll": 40`, `"wool": 40`)
    == "12 Alder Road: the stock doesn't list loft roll"
  expect edit_verdict("2027-02-10", "2027-02-03") == "Ben's calendar has 2027-02-03 twice"
  expect edit_verdict(`"Ben"`, `"Ana"`) == "calendars.Ana: appears twice"
  expect edit_verdict("4200.00", "-1") == "jobs[0].cost: can't be negative"
  expect edit_verdict("4200.00", "0.001")
    == "jobs[0].cost: must have at most 2 digits after the point"
  expect edit_verdict("4200.00", "1e30") == "jobs[0].cost: is out of range"
  expect edit_verdict(`"loft roll": 14`, `"loft roll": -14`)
    == "jobs[0].materials.loft roll: must be at least 0"
  expect edit_verdict(`"loft roll": 40`, `"loft roll": -40`)
    == "stock.loft roll: must be at least 0"
  expect edit_verdict("2027-02-05", "2027-01-05") == "jobs[0]: `earliest` is after `latest`"
  expect edit_verdict("Alder Road", `Alder\nRoad`)
    == "jobs[0].home: has an unprintable character, U+000A"
  expect edit_verdict(`"cost"`, `"price"`)
    == "jobs[0].price: line 10: the name at column 52 isn't allowed here"
}

test "a damaged plan is read or refused, and never panics" (position: u16, new_byte: u8?) {
  entry = `{"budget": "County", "percent": 50, "up_to": 15, "round_to": 2}`
  funded = paid_by("\"cost\": 42, \"funding\": [{entry}]")
  var bytes = if each(false, true) { funded } else { copy winter }
  index = Int(position) % bytes.size
  if new_byte is some(byte) { bytes[index] = byte } else { bytes.truncate(index) }
  plan = parse(bytes) catch _ { return }
  expect plan.homes.size == plan.needs.size
}

test "a plan with an unprintable name never panics, whichever byte is damaged" {
  name = each(`"Ben":`, `"12 Alder Road"`)
  whole = winter.replace(name, name.replace("e", `\t`))
  for at in 0..whole.size {
    expect parse(whole[..at]) fails Mistake { .. }
    for byte in "\"\\:}".bytes {
      var bytes = copy whole
      bytes[at] = byte
      _ = parse(bytes) catch _ {}
    }
  }
}
