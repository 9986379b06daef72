import ./coordinator { Failure }
import ./protocol { Step }

const winter: [u8] = embed "../examples/winter.json"

// Checks the rules from the history alone, with books of its own, and then compares those with the
// nodes'. It shares no code with them.
fn audit(given: Plan, outcome: Run) {
  var left = copy given.supplies, holders = Set<(Int, Step)>(), heard_of = Set<(Int, Step)>()
  for event in outcome.history {
    :saved(:record(job, step, record)) = event.happening else continue
    is_first = heard_of.add((job, step))
    expect is_first == (record is not :released(_))
    match record {
      :holding(bundle) => {
        _ = holders.add((job, step))
        for item, amount in bundle {
          expect amount <= left.at(step)[item]
          left.at(step)[item] -= amount
        }
      }
      :released(bundle) => {
        expect holders.swap_remove((job, step))
        for item, amount in bundle { left.at(step)[item] += amount }
      }
      :refused(_) => match given.needs[job].at(step) {
        :all_of(bundle) => expect bundle.any((item, amount) => amount > left.at(step)[item])
        :one_of(first, end) => expect left.at(step)[first..end].sum() == 0
      }
      :canceled_early => {}
    }
  }

  for job, phase in outcome.cluster.coordinator.phases {
    expect Step.all.count(step => holders.has((job, step)))
      == if phase is :complete { 3 } else { 0 }
  }

  for step in Step.all { expect outcome.cluster.owners.at(step).left == left.at(step) }
}

test "with no faults, only shortages undo a job" (seed: Int) {
  outcome = run(plan.parse(winter), Settings { seed })
  expect outcome.cluster.coordinator.phases == [
    :complete,
    :complete,
    :undone(Failure { step: :money, cause: :refused }),
    :undone(Failure { step: :materials, cause: :refused }),
    :undone(Failure { step: :installer, cause: :refused }),
    :complete,
  ]
}

test "if every message is lost until the storm ends, every job is undone after it" {
  given = plan.parse(winter)
  outcome = run(given, Settings { faults: Faults { loss: 100 } })
  audit(given, outcome)
  for phase in outcome.cluster.coordinator.phases {
    expect phase == :undone(Failure { step: :money, cause: :no_answer })
  }
}

test "a seed repeats its run, and another seed gives another" {
  given = plan.parse(winter)
  settings = Settings { faults: Faults { loss: 20, repeat: 20, late: 20, delay: 10s } }
  expect run(given, settings).history == run(given, settings).history
  expect run(given, settings).history != run(given, Settings { ..settings, seed: 2 }).history
}

test "every run settles and passes the audit" (
  seed: Int,
  loss: network.Percent,
  repeat: network.Percent,
  late: network.Percent,
  delay_ms: u16,
  gap_ms: u16,
  tries: Tries,
) {
  given = plan.parse(winter)
  faults = Faults { loss, repeat, late, delay: Duration.from_ms(delay_ms) }
  audit(given, run(given, Settings { seed, faults, gap: Duration.from_ms(gap_ms), tries }))
}
