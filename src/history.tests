import ./simulation { Settings }
import ./network { Faults }
import ./protocol { Amount, Item }

const winter: [u8] = embed "../examples/winter.json"

test "a job's history has all of that job's lines, and no other's" (
  seed: Int,
  shows_messages: Bool,
) {
  given = plan.parse(winter)
  faults = Faults { loss: 20, repeat: 20, late: 20, delay: 10s }
  run = simulation.run(given, Settings { seed, faults, crash: 10 })
  whole = render(given, run, View { shows_messages })
  if shows_messages { expect whole.lines().size == 1 + run.history.size }

  for job, home in given.homes {
    own = render(given, run, View { job, shows_messages })
    expect own.count(home) == whole.count(home)
    expect given.homes.count(each => own.contains(each)) == 1
  }
}

// Tells a history that the test supplies. The messages are those of a calm run of the example.
fn told(events: [(Duration, Happening)], view: View) -> Text {
  given = plan.parse(winter)
  history = events.map(((time, happening)) => Event { time, happening })
  render(given, Run { ..simulation.run(given, Settings {}), history }, view)
}

const cost = Map.of_pairs([(Item(0), Amount(420_000))])

const mishaps: List<(Duration, Happening)> = [
  (0s, :sent(0, copies: 2)),
  (5ms, :received(0, is_news: true)),
  (5ms, :saved(:record(0, :money, :holding(cost)))),
  (5ms, :sent(1, copies: 0)),
  (70ms, :received(0, is_news: false)),
  (1s, :sent(2, copies: 1)),
  (1s, :crashed(:owner(:materials), :before_saving)),
  (1s, :missed(2)),
  (2s, :restarted(:owner(:materials))),
  (3s, :sent(4, copies: 1)),
  (3s, :saved(:record(0, :installer, :refused(:none_free)))),
  (4s, :saved(:record(0, :money, :released(cost)))),
  (5s, :received(0, is_news: false)),
  (5s, :received(2, is_news: false)),
  (61_001ms, :saved(:phase(1, :complete))),
]

test "each kind of traffic has its own words, at the node where it happens" {
  expect told(mishaps, View { shows_messages: true }) == """
    Seconds  Node          Home           Event
      0.000  coordinator   12 Alder Road  sends #1 to the grant office: reserve 4,200.00 from County (repeated)
      0.005  grant office  12 Alder Road  gets #1
      0.005  grant office  12 Alder Road  reserves 4,200.00 from County
      0.005  grant office  12 Alder Road  sends #2 to the coordinator: granted (lost)
      0.070  grant office  12 Alder Road  gets #1, which changes nothing
      1.000  coordinator   12 Alder Road  sends #3 to the depot: reserve 14 loft roll, 6 draft strip
      1.000  depot                        CRASHES before it can act
      1.000  depot         12 Alder Road  is down, and misses #3
      2.000  depot                        restarts from what it had saved
      3.000  coordinator   12 Alder Road  sends #5 to the scheduler: book an installer
      3.000  scheduler     12 Alder Road  refuses: no installer free on the job's days
      4.000  grant office  12 Alder Road  releases 4,200.00 from County
      5.000  grant office  12 Alder Road  ignores late request #1, which is already canceled
      5.000  depot         12 Alder Road  gets #3, which changes nothing
     61.001  coordinator   3 Birch Lane   marks the job BOOKED

    """
}

test "without the messages, the history keeps decisions, crashes and late requests" {
  expect told(mishaps, View {}) == """
    Seconds  Node          Home           Event
      0.005  grant office  12 Alder Road  reserves 4,200.00 from County
      1.000  depot                        CRASHES before it can act
      2.000  depot                        restarts from what it had saved
      3.000  scheduler     12 Alder Road  refuses: no installer free on the job's days
      4.000  grant office  12 Alder Road  releases 4,200.00 from County
      5.000  grant office  12 Alder Road  ignores late request #1, which is already canceled
     61.001  coordinator   3 Birch Lane   marks the job BOOKED

    """
}

test "a job's history has only the crashes between its first event and its last" {
  crash: Happening = :crashed(:coordinator, :after_sending)
  booked: Happening = :saved(:phase(0, :complete))
  expect told([(1s, crash), (2s, :sent(0, 1)), (3s, crash), (4s, booked), (5s, crash)], View {
    job: 0,
  }) == """
    Seconds  Node         Home           Event
      3.000  coordinator                 CRASHES
      4.000  coordinator  12 Alder Road  marks the job BOOKED

    """
}
