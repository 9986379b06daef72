import ./plan { edit_verdict, parse }
import ./protocol { Item }

const winter: [u8] = embed "../examples/winter.json"

// The example, with `fields` in place of its first job's budget and cost.
pub fn paid_by(fields: Str) -> List<u8> {
  winter.replace(`"budget": "County", "cost": 4200.00`, fields)
}

fn limits(cost: Str, funding: Str) -> List<(Item, Amount)> {
  need = parse(paid_by("\"cost\": {cost}, \"funding\": {funding}")).needs[0].money
  :split(_, by_budget) = need else panic("the job has funding")
  by_budget.map((item, terms) => (item, terms.limit))
}

test "a limit is the least of the cost, `up_to` and `percent` rounded up to a cent" {
  both = `[{"budget": "Winter fund", "percent": 50, "up_to": 1500.00}, {"budget": "County"}]`
  expect limits("4200.00", both) == [(1, 150_000), (0, 420_000)]
  expect limits("100.00", both) == [(1, 5000), (0, 10_000)]
  expect limits("100.01", both) == [(1, 5001), (0, 10_001)]
  expect limits("0", both) == [(1, 0), (0, 0)]
  expect limits("0.01", `[{"budget": "County", "percent": 1}]`) == [(0, 1)]
  expect limits("5", `[{"budget": "County", "up_to": 0}]`) == [(0, 0)]
  expect limits("5", `[{"budget": "County", "up_to": 9, "percent": 100}]`) == [(0, 500)]
}

test "a percent of the largest cost is exact" {
  funding = `[{"budget": "County", "percent": 99}, {"budget": "Winter fund", "percent": 100}]`
  expect limits("92233720368547758.07", funding)
    == [(0, 9_131_138_316_486_228_049), (1, Int.max_value())]
}

fn funding_verdict(funding: Str) -> Text {
  edit_verdict(`"budget": "County"`, "\"funding\": {funding}")
}

test "a job has either a budget or funding" {
  message = "jobs[0]: must have either `budget` or `funding`, and not both"
  expect edit_verdict(`"budget": "County",`, "") == message
  expect funding_verdict(`[{"budget": "County"}], "budget": "County"`) == message
  expect funding_verdict(`null, "budget": "County"`) == "jobs[0].funding: is null"
  expect funding_verdict(`[{"budget": "County"}], "budget": null`) == "jobs[0].budget: is null"
}

test "each mistake in a job's funding is named" {
  expect funding_verdict(`[{"budget": "County\u200e"}]`)
    == "jobs[0].funding[0].budget: has an unprintable character, U+200E"
  expect funding_verdict("[]") == "jobs[0].funding: must list at least one budget"
  expect funding_verdict(`[{"percent": 5}]`) == "jobs[0].funding[0].budget: is needed"
  expect funding_verdict(`[{"budget": "County"}, {"budget": "county"}]`)
    == "12 Alder Road: there's no budget named county"
  expect funding_verdict(`[{"budget": "County", "up_to": 0}, {"budget": "County"}]`)
    == "12 Alder Road: the funding names County twice"

  (field, value) = each(
    ("percent", "0"),
    ("percent", "101"),
    ("percent", "50.5"),
    ("percent", "50.0"),
    ("percent", `"50"`),
    ("percent", "null"),
    ("up_to", "-0.01"),
    ("up_to", "0.001"),
    ("up_to", "1e30"),
    ("up_to", "null"),
    ("upto", "5"),
    ("round_to", "0.00"),
    ("round_to", "-100"),
    ("round_to", "0.005"),
    ("round_to", "1e30"),
    ("round_to", `"ten"`),
    ("round_to", "true"),
    ("round_to", "[100]"),
    ("round_to", "null"),
  )

  expect funding_verdict("[\{\"budget\": \"County\", \"{field}\": {value}}]")
    .starts_with("jobs[0].funding[0].{field}: ")
}
