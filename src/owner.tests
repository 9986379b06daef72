// A request to the first budget, from a job with a plain `budget`.
pub fn money(cents: Amount) -> Order { :reserve(:all_of(Map.of_pairs([(0, cents)]))) }

test "money is granted to the last cent, and no further" {
  var office = Owner.new([1000])
  expect office.handle(0, money(1001)) == :refused
  expect office.record(0) == :refused(:too_little(0, 1000))
  expect office.handle(1, money(1000)) == :granted
  expect office.handle(2, money(1)) == :refused
  expect office.left == [0]
}

test "an order that's short of one material takes none of the others" {
  var depot = Owner.new([5, 2])
  expect depot.handle(0, :reserve(:all_of(Map.of_pairs([(0, 3), (1, 3)])))) == :refused
  expect depot.left == [5, 2]
}

test "each job gets the first appointment that's free in its range" {
  var scheduler = Owner.new([1, 1, 1, 1])
  expect scheduler.handle(0, :reserve(:one_of(1, 3))) == :granted
  expect scheduler.left == [1, 0, 1, 1]
  expect scheduler.handle(1, :reserve(:one_of(1, 3))) == :granted
  expect scheduler.handle(2, :reserve(:one_of(1, 3))) == :refused
  expect scheduler.left == [1, 0, 0, 1]
}

test "repeated orders charge once and release once" {
  var office = Owner.new([1000])
  for _ in 0..2 {
    expect office.handle(0, money(300)) == :granted and office.left == [700]
  }

  for _ in 0..2 {
    expect office.handle(0, :cancel) == :canceled and office.left == [1000]
  }

  expect office.handle(0, money(300)) == :canceled and office.left == [1000]
}

test "an early cancellation is remembered through a crash" {
  var office = Owner.new([1000])
  expect office.handle(0, :cancel) == :canceled
  office.reboot()
  expect office.handle(0, money(300)) == :canceled and office.left == [1000]
}

// The coordinator never cancels a step that was refused, so nobody would release this money.
test "a refused request stays refused when money comes back" {
  var office = Owner.new([1000])
  expect office.handle(0, money(800)) == :granted
  expect office.handle(1, money(800)) == :refused
  expect office.handle(0, :cancel) == :canceled
  office.reboot()
  expect office.handle(1, money(800)) == :refused and office.left == [1000]
}

type FewJobs = Int where 0 <= it < 4
type FewCents = Int where 0 <= it <= 12
type Move = ask(FewJobs, FewCents) | cancel(FewJobs) | crash

test "a budget agrees with a simple model" (moves: List<Move>) {
  var office = Owner.new([10]), heard_of = Set<Int>(), holds = [0; 4]
  for move in moves {
    match move {
      :ask(job, cents) => {
        if heard_of.add(job) and holds.sum() + cents <= 10 { holds[job] = cents }
        _ = office.handle(job, money(cents))
      }
      :cancel(job) => {
        _ = heard_of.add(job)
        holds[job] = 0
        _ = office.handle(job, :cancel)
      }
      :crash => office.reboot()
    }

    expect office.left == [10 - holds.sum()]
  }
}
