import ./network { Faults }
import ./simulation { Event, Happening, Settings }

const winter: [u8] = embed "../examples/winter.json"

// The report's last line, for a run with this history.
fn traffic(happenings: [Happening]) -> Text {
  calm = simulation.run(plan.parse(winter), Settings {})
  history = happenings.map(happening => Event { time: 1s, happening })
  summary(Run { ..calm, history }).lines()[1]
}

test "a message is lost if it's dropped, or reaches a node that's down" {
  expect traffic([:sent(0, 1), :received(0, true)])
    == "1 message sent, 0 lost, 0 repeated. 0 crashes."
  expect traffic([:sent(0, 0)]) == "1 message sent, 1 lost, 0 repeated. 0 crashes."

  crash: Happening = :crashed(:owner(:money), :before_saving)
  expect traffic([:sent(0, 0), :sent(1, 1), :sent(2, 2), crash, :missed(1), :missed(2)])
    == "3 messages sent, 3 lost, 1 repeated. 1 crash."
}

test "every crash is counted" {
  crashes = simulation.CrashPoint.all.map(point => Happening.crashed(:coordinator, point))
  expect traffic(crashes + [:restarted(:coordinator)]).ends_with(" 3 crashes.")
}

test "a job that got no answer names the node that was silent" {
  given = plan.parse(winter)
  outcome = simulation.run(given, Settings { faults: Faults { loss: 100 } })
  expect one_job(given, outcome.cluster, 0) == """
    12 Alder Road: undone, because no answer came from the grant office in time
      money      canceled before any request arrived
      materials  not asked for
      installer  not asked for

    """
}

test "a repeated message that's missed twice is one lost message" {
  expect traffic([:sent(0, 2), :missed(0), :missed(0)])
    == "1 message sent, 1 lost, 1 repeated. 0 crashes."
}

test "no more messages are lost than were sent" (seed: Int) {
  settings = Settings { seed, faults: Faults { repeat: 100 }, crash: 50 }
  text = summary(simulation.run(plan.parse(winter), settings))
  [sent, lost, ..] = text.lines()[1].replace(",", "").words().filter_map(word => word.to_int())
    else panic("the line has its counts")
  expect 0 < lost <= sent
}
