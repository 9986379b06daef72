import ./simulation { Settings }
import ./network { Faults }

const winter: [u8] = embed "../examples/winter.json"

test "a job's history has all of that job's lines, and no other's" (
  seed: Int,
  shows_messages: Bool,
) {
  given = plan.parse(winter)
  faults = Faults { loss: 20, repeat: 20, late: 20, delay: 10s }
  run = simulation.run(given, Settings { seed, faults, crash: 10 })
  whole = render(given, run, View { shows_messages })
  if shows_messages { expect whole.lines().size == 1 + run.history.size }

  for job, home in given.homes {
    own = render(given, run, View { job, shows_messages })
    expect own.count(home) == whole.count(home)
    expect given.homes.count(each => own.contains(each)) == 1
  }
}
