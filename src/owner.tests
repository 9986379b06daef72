fn money(cents: Amount) -> Order { :reserve(:all_of(Map.of_pairs([(0, cents)]))) }

test "money is granted to the last cent, and no further" {
  var office = Owner.new([1000])
  expect office.handle(0, money(1001)) == :refused
  expect office.record(0) == :refused(:too_little(0, 1000))
  expect office.handle(1, money(1000)) == :granted
  expect office.handle(2, money(1)) == :refused
  expect office.left == [0]
}

test "an order that's short of one material takes none of the others" {
  var depot = Owner.new([5, 2])
  expect depot.handle(0, :reserve(:all_of(Map.of_pairs([(0, 3), (1, 3)])))) == :refused
  expect depot.left == [5, 2]
}

test "each job gets the first appointment that's free in its range" {
  var scheduler = Owner.new([1, 1, 1, 1])
  expect scheduler.handle(0, :reserve(:one_of(1, 3))) == :granted
  expect scheduler.left == [1, 0, 1, 1]
  expect scheduler.handle(1, :reserve(:one_of(1, 3))) == :granted
  expect scheduler.handle(2, :reserve(:one_of(1, 3))) == :refused
  expect scheduler.left == [1, 0, 0, 1]
}

test "repeated orders charge once and release once" {
  var office = Owner.new([1000])
  for _ in 0..2 {
    expect office.handle(0, money(300)) == :granted and office.left == [700]
  }

  for _ in 0..2 {
    expect office.handle(0, :cancel) == :canceled and office.left == [1000]
  }

  expect office.handle(0, money(300)) == :canceled and office.left == [1000]
}

test "an early cancellation is remembered through a crash" {
  var office = Owner.new([1000])
  expect office.handle(0, :cancel) == :canceled
  office.reboot()
  expect office.handle(0, money(300)) == :canceled and office.left == [1000]
}

// The coordinator never cancels a step that was refused, so nobody would release this money.
test "a refused request stays refused when money comes back" {
  var office = Owner.new([1000])
  expect office.handle(0, money(800)) == :granted
  expect office.handle(1, money(800)) == :refused
  expect office.handle(0, :cancel) == :canceled
  office.reboot()
  expect office.handle(1, money(800)) == :refused and office.left == [1000]
}

type FewJobs = Int where 0 <= it < 4
type FewCents = Int where 0 <= it <= 12
type Move = ask(FewJobs, FewCents) | cancel(FewJobs) | crash

test "a budget agrees with a simple model" (moves: List<Move>) {
  var office = Owner.new([10]), heard_of = Set<Int>(), holds = [0; 4]
  for move in moves {
    match move {
      :ask(job, cents) => {
        if heard_of.add(job) and holds.sum() + cents <= 10 { holds[job] = cents }
        _ = office.handle(job, money(cents))
      }
      :cancel(job) => {
        _ = heard_of.add(job)
        holds[job] = 0
        _ = office.handle(job, :cancel)
      }
      :crash => office.reboot()
    }

    expect office.left == [10 - holds.sum()]
  }
}

fn split(cost: Amount, limits: List<(Item, Amount)>) -> Order {
  :reserve(:split(cost, Frozen.of(Map.of(limits, ((item, limit)) => (item, Terms { limit })))))
}

test "each budget in turn pays the least of what's unpaid, its limit and what it has left" {
  var office = Owner.new([900, 200, 900, 900])
  expect office.handle(0, split(1000, [(2, 300), (1, 1000), (0, 1000), (3, 1000)])) == :granted
  expect office.record(0) is some(:holding(shares))
    and shares.into_list() == [(2, 300), (1, 200), (0, 500), (3, 0)]
  expect office.left == [400, 0, 600, 900]
}

test "shares that fall a cent short take nothing" {
  var office = Owner.new([900, 200])
  expect office.handle(0, split(501, [(0, 300), (1, 501)])) == :refused
  expect office.record(0) is some(:refused(:shares_short(501, shares)))
    and shares.into_list() == [(0, 300), (1, 200)]
  expect office.left == [900, 200]
  expect office.handle(1, split(500, [(0, 300), (1, 500)])) == :granted
}

test "shares stay fixed when money comes back, and each returns to its own budget once" {
  var office = Owner.new([1000, 1000])
  request = split(600, [(0, 600), (1, 600)])
  expect office.handle(0, money(800)) == :granted
  expect office.handle(1, request) == :granted and office.left == [0, 600]
  expect office.handle(0, :cancel) == :canceled
  office.reboot()
  expect office.handle(1, request) == :granted and office.left == [800, 600]
  for _ in 0..2 {
    expect office.handle(1, :cancel) == :canceled and office.left == [1000, 1000]
  }
}

test "limits and budgets may add up to more than the largest amount" {
  most = Int.max_value()
  var office = Owner.new([most - 1, most, most])
  expect office.handle(0, split(most, [(0, most), (1, most), (2, most)])) == :granted
  expect office.left == [0, most - 1, most]
}

// A request to the first budgets, each with its limit and its `round_to`.
fn rounding(cost: Amount, entries: List<(Amount, Multiple)>) -> Order {
  var payers: Payers = Map()
  for item, (limit, round_to) in entries { payers[item] = Terms { limit, round_to } }
  :reserve(:split(cost, Frozen.of(payers)))
}

// The shares that a first job gets.
fn shares_held(left: List<Amount>, order: Order) -> List<Amount> {
  var office = Owner.new(left)
  _ = office.handle(0, order)
  some(:holding(shares)) = office.record(0) else panic("the job was refused")
  shares.values()
}

test "a share is rounded down, whether its limit, its budget or what's unpaid decided it" {
  expect shares_held([999, 999], rounding(750, [(375, 100), (750, 1)])) == [300, 450]
  expect shares_held([299, 999], rounding(750, [(375, 100), (750, 1)])) == [200, 550]
  expect shares_held([999, 999, 999], rounding(750, [(500, 1), (750, 100), (750, 1)]))
    == [500, 200, 50]
}

test "a multiple stays as it is, and a share below `round_to` becomes zero" {
  expect shares_held([999, 999], rounding(750, [(100, 100), (750, 1)])) == [100, 650]
  expect shares_held([999, 999], rounding(750, [(99, 100), (750, 1)])) == [0, 750]
}

test "a share isn't rounded if the later budgets couldn't pay the rest" {
  expect shares_held([999, 450], rounding(750, [(375, 100), (750, 1)])) == [300, 450]
  expect shares_held([999, 449], rounding(750, [(375, 100), (750, 1)])) == [375, 375]
  expect shares_held([999, 999], rounding(750, [(375, 100), (449, 1)])) == [375, 375]
  expect shares_held([999], rounding(750, [(750, each(100, 1000))])) == [750]
}

test "the other shares of such a job are still rounded" {
  expect shares_held([999, 999], rounding(750, [(375, 100), (750, 100)])) == [300, 450]
  expect shares_held([999, 999, 99], rounding(750, [(375, 200), (420, 100), (750, 1)]))
    == [375, 300, 75]
}

test "a refusal gives the shares with no rounding" {
  var office = Owner.new([999, 374])
  expect office.handle(0, rounding(750, [(375, 100), (750, 100)])) == :refused
  expect office.record(0) is some(:refused(:shares_short(750, shares)))
    and shares.values() == [375, 374]
  expect office.left == [999, 374]
}

test "what rounding leaves is there for other jobs, and just what was taken comes back" {
  var office = Owner.new([350, 999])
  expect office.handle(0, rounding(750, [(375, 100), (750, 1)])) == :granted
  office.reboot()
  expect office.handle(1, money(50)) == :granted and office.left == [0, 549]
  for _ in 0..2 {
    expect office.handle(0, :cancel) == :canceled and office.left == [300, 999]
  }
}

test "the largest amounts are rounded exactly" {
  most = Int.max_value()
  expect shares_held([most, most, most], rounding(most, [
    (most - 1, most),
    (most, 1000),
    (most, 1),
  ])) == [0, most - 807, 807]
}
