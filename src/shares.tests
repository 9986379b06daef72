// Tries the shares through the grant office, which reserves and releases them.
import ./owner { Owner, money }
import ./protocol { Order }

fn payer(budget: Item, limit: Amount, round_to: Multiple = 1) -> (Item, Terms) {
  (budget, Terms { limit, round_to })
}

// A request from a job with `funding`.
fn split(cost: Amount, payers: List<(Item, Terms)>) -> Order {
  :reserve(:split(cost, Frozen.of(Map.of_pairs(payers))))
}

// The shares that a first job gets.
fn shares_held(left: List<Amount>, order: Order) -> List<Amount> {
  var office = Owner.new(left)
  _ = office.handle(0, order)
  some(:holding(shares)) = office.record(0) else panic("the job was refused")
  shares.values()
}

test "each budget in turn pays the least of what's unpaid, its limit and what it has left" {
  var office = Owner.new([900, 200, 900, 900])
  expect office.handle(0, split(1000, [
    payer(2, 300),
    payer(1, 1000),
    payer(0, 1000),
    payer(3, 1000),
  ])) == :granted
  expect office.record(0) is some(:holding(shares))
    and shares.into_list() == [(2, 300), (1, 200), (0, 500), (3, 0)]
  expect office.left == [400, 0, 600, 900]
}

test "shares that fall a cent short take nothing" {
  var office = Owner.new([900, 200])
  expect office.handle(0, split(501, [payer(0, 300), payer(1, 501)])) == :refused
  expect office.record(0) is some(:refused(:shares_short(501, shares)))
    and shares.into_list() == [(0, 300), (1, 200)]
  expect office.left == [900, 200]
  expect office.handle(1, split(500, [payer(0, 300), payer(1, 500)])) == :granted
}

test "shares stay fixed when money comes back, and each returns to its own budget once" {
  var office = Owner.new([1000, 1000])
  request = split(600, [payer(0, 600), payer(1, 600)])
  expect office.handle(0, money(800)) == :granted
  expect office.handle(1, request) == :granted and office.left == [0, 600]
  expect office.handle(0, :cancel) == :canceled
  office.reboot()
  expect office.handle(1, request) == :granted and office.left == [800, 600]
  for _ in 0..2 {
    expect office.handle(1, :cancel) == :canceled and office.left == [1000, 1000]
  }
}

test "limits and budgets may add up to more than the largest amount" {
  most = Int.max_value()
  var office = Owner.new([most - 1, most, most])
  expect office.handle(0, split(most, [payer(0, most), payer(1, most), payer(2, most)])) == :granted
  expect office.left == [0, most - 1, most]
}

// Most of the jobs below cost 750.
const half_in_hundreds = payer(0, 375, round_to: 100)

test "a share is rounded down, whether its limit, its budget or what's unpaid decided it" {
  expect shares_held([999, 999], split(750, [half_in_hundreds, payer(1, 750)])) == [300, 450]
  expect shares_held([299, 999], split(750, [half_in_hundreds, payer(1, 750)])) == [200, 550]
  expect shares_held([999, 999, 999], split(750, [
    payer(0, 500),
    payer(1, 750, round_to: 100),
    payer(2, 750),
  ])) == [500, 200, 50]
}

test "a multiple stays as it is, and a share below `round_to` becomes zero" {
  expect shares_held([999, 999], split(750, [payer(0, 100, round_to: 100), payer(1, 750)]))
    == [100, 650]
  expect shares_held([999, 999], split(750, [payer(0, 99, round_to: 100), payer(1, 750)]))
    == [0, 750]
}

test "a share isn't rounded if the later budgets couldn't pay the rest" {
  expect shares_held([999, 450], split(750, [half_in_hundreds, payer(1, 750)])) == [300, 450]
  expect shares_held([999, 449], split(750, [half_in_hundreds, payer(1, 750)])) == [375, 375]
  expect shares_held([999, 999], split(750, [half_in_hundreds, payer(1, 449)])) == [375, 375]
  expect shares_held([999], split(750, [payer(0, 750, round_to: each(100, 1000))])) == [750]
}

test "if one share can't be rounded, the job's other shares still are" {
  expect shares_held([999, 999], split(750, [half_in_hundreds, payer(1, 750, round_to: 100)]))
    == [300, 450]
  expect shares_held([999, 999, 99], split(750, [
    payer(0, 375, round_to: 200),
    payer(1, 420, round_to: 100),
    payer(2, 750),
  ])) == [375, 300, 75]
}

test "a refusal gives the shares with no rounding" {
  var office = Owner.new([999, 374])
  expect office.handle(0, split(750, [half_in_hundreds, payer(1, 750, round_to: 100)])) == :refused
  expect office.record(0) is some(:refused(:shares_short(750, shares)))
    and shares.values() == [375, 374]
  expect office.left == [999, 374]
}

test "what rounding leaves is there for other jobs, and just what was taken comes back" {
  var office = Owner.new([350, 999])
  expect office.handle(0, split(750, [half_in_hundreds, payer(1, 750)])) == :granted
  office.reboot()
  expect office.handle(1, money(50)) == :granted and office.left == [0, 549]
  for _ in 0..2 {
    expect office.handle(0, :cancel) == :canceled and office.left == [300, 999]
  }
}

test "the largest amounts are rounded exactly" {
  most = Int.max_value()
  expect shares_held([most, most, most], split(most, [
    payer(0, most - 1, round_to: most),
    payer(1, most, round_to: 1000),
    payer(2, most),
  ])) == [0, most - 807, 807]
}
