// Here the test plays the network, and chooses every delivery.

// Each job needs 6 of 10 cents, 2 of 3 units and the only appointment.
fn rivals(jobs: Size, max_tries: Tries, appointments: Amount = 1) -> Cluster {
  needs = ByStep<Need> {
    money: :all_of(Map.of_pairs([(0, 6)])),
    materials: :all_of(Map.of_pairs([(0, 2)])),
    installer: :one_of(0, 1),
  }

  supplies = ByStep<List<Amount>> { money: [10], materials: [3], installer: [appointments] }
  Cluster.new(supplies, List.filled(jobs, needs), max_tries)
}

fn Cluster.all_left(self) -> List<Amount> { Step.all.map(step => @owners.at(step).left[0]) }

// Restarts the coordinator, and then delivers each new message once, in order.
fn Cluster.settle(edit self) {
  var next = @messages.size
  for timer in @restart(:coordinator) { _ = @react(:timer(timer)) }
  while next < @messages.size {
    _ = @react(:message(next))
    next += 1
  }
}

test "of two jobs that want the same money, the first gets everything" {
  var cluster = rivals(2, 3)
  cluster.settle()
  expect cluster.phase(0) == :complete and cluster.phase(1) is :undone(_)
  expect cluster.all_left() == [4, 1, 0]
}

test "a job with no installer gives back its money and materials" {
  var cluster = rivals(1, 3, appointments: 0)
  cluster.settle()
  expect cluster.phase(0) is :undone(_) and cluster.all_left() == [10, 3, 0]
}

test "a cancellation overtakes its request, and the node crashes between them" {
  var cluster = rivals(1, max_tries: 1)
  asked = cluster.react(:timer(cluster.coordinator.resume()[0]))
  gave_up = cluster.react(:timer(asked.timer else panic("a request has a timer")))
  expect asked.sent == 0 and gave_up.sent == 1

  expect cluster.react(:message(1)).saved == :record(0, :money, :canceled_early)
  _ = cluster.restart(:owner(:money))
  expect cluster.react(:message(0)).saved is none
  expect cluster.all_left() == [10, 3, 1]
}

type Move = deliver(age: u8) | fire(age: u8) | restart(Node)

test "after any deliveries, timeouts and crashes, each job ends with all or nothing" (
  moves: List<Move>,
  max_tries: FewTries,
  has_appointment: Bool,
) {
  appointments = if has_appointment { 1 } else { 0 }
  var cluster = rivals(2, max_tries, appointments), timers = cluster.coordinator.resume()
  for move in moves {
    input: Input = match move {
      :deliver(age) if cluster.messages.size > 0 => :message(from_end(cluster.messages.size, age))
      :deliver(_) => continue
      :fire(age) => :timer(timers[from_end(timers.size, age)])
      :restart(node) => {
        timers.append(cluster.restart(node))
        continue
      }
    }

    if cluster.react(input).timer is some(timer) { timers.push(timer) }
  }

  cluster.settle()
  expect cluster.is_settled()

  // Every message turns up once more, long after the jobs have finished.
  for id in reverse 0..cluster.messages.size { expect cluster.react(:message(id)).saved is none }

  complete = cluster.coordinator.phases.count(phase => phase is :complete)
  expect cluster.all_left() == [10 - 6 * complete, 3 - 2 * complete, appointments - complete]
}

type FewTries = Int where 1 <= it <= 2

// Generated numbers tend to be small, and it's the newest messages that move a job along.
fn from_end(size: Int, age: u8) -> Int { size - 1 - Int(age) % size }
