import ./protocol { Payers, Terms }

const winter: [u8] = embed "../examples/winter.json"

// These list the example's second budget ahead of its first.
fn shares(fund: Amount, county: Amount) -> Bundle { Map.of_pairs([(1, fund), (0, county)]) }

test "a request names every budget, and no limit or rounding" {
  payers: Payers =
    Map.of_pairs([(1, Terms { limit: 0 }), (0, Terms { limit: 150_000, round_to: 999 })])
  expect request(plan.parse(winter), :money, :split(420_000, Frozen.of(payers)))
    == "reserve 4,200.00 from Winter fund, County"
}

test "only the shares above zero are named, or the first budget if there are none" {
  given = plan.parse(winter)
  expect bundle(given, :money, shares(150_000, 1)) == "1,500.00 from Winter fund, 0.01 from County"
  expect bundle(given, :money, shares(0, 1)) == "0.01 from County"
  expect bundle(given, :money, shares(0, 0)) == "0.00 from Winter fund"
  expect bundle(given, :materials, shares(0, 1)) == "0 cavity fill, 1 loft roll"
}

test "a refusal gives every share" {
  expect shortage(plan.parse(winter), :money, :shares_short(420_000, Box.of(shares(0, 390_000))))
    == "only 3,900.00 of 4,200.00 available: 0.00 from Winter fund, 3,900.00 from County"
}
