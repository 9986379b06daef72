import ./coordinator { Failure }
import ./protocol { Amount, ByStep, Step }
import ./timeline

const winter: [u8] = embed "../examples/winter.json"

// Checks the rules from the history alone, with books of its own, and then compares those with the
// nodes'. It shares no code with them.
fn audit(given: Plan, outcome: Run) {
  var left = copy given.supplies, holders = Set<(Int, Step)>(), heard_of = Set<(Int, Step)>()
  for event in outcome.history {
    :saved(:record(job, step, record)) = event.happening else continue
    is_first = heard_of.add((job, step))
    expect is_first == (record is not :released(_))
    match record {
      :holding(bundle) => {
        _ = holders.add((job, step))
        for item, amount in bundle {
          expect amount <= left.at(step)[item]
          left.at(step)[item] -= amount
        }
      }
      :released(bundle) => {
        expect holders.swap_remove((job, step))
        for item, amount in bundle { left.at(step)[item] += amount }
      }
      :refused(_) => match given.needs[job].at(step) {
        :all_of(bundle) => expect bundle.any((item, amount) => amount > left.at(step)[item])
        :split(cost, payers) =>
          expect payers.map((item, terms) => min(terms.limit, left.at(step)[item])).sum() < cost
        :one_of(first, end) => expect left.at(step)[first..end].sum() == 0
      }
      :canceled_early => {}
    }
  }

  // A message is news exactly when its recipient saves something because of it. Only a coordinator
  // that gives up on a request saves with no message.
  for at, event in outcome.history {
    :received(_, is_news) = event.happening else continue
    match outcome.history.get(at + 1)?.happening {
      some(:saved(:phase(_, :undoing(step, failure))))
        if failure == Failure { step, cause: :no_answer } => expect not is_news
      next => expect is_news == (next is some(:saved(_)))
    }
  }

  for job, phase in outcome.cluster.coordinator.phases {
    expect Step.all.count(step => holders.has((job, step)))
      == if phase is :complete { 3 } else { 0 }
  }

  for step in Step.all { expect outcome.cluster.owners.at(step).left == left.at(step) }
}

test "with no faults, only shortages undo a job" (seed: Int) {
  outcome = run(plan.parse(winter), Settings { seed })
  expect outcome.cluster.coordinator.phases == [
    :complete,
    :complete,
    :undone(Failure { step: :money, cause: :refused }),
    :undone(Failure { step: :materials, cause: :refused }),
    :undone(Failure { step: :installer, cause: :refused }),
    :complete,
  ]
}

test "if every message is lost until the storm ends, every job is undone after it" {
  given = plan.parse(winter)
  outcome = run(given, Settings { faults: Faults { loss: 100 } })
  audit(given, outcome)
  for phase in outcome.cluster.coordinator.phases {
    expect phase == :undone(Failure { step: :money, cause: :no_answer })
  }
}

// Six jobs that are 10s apart have all started at 50s.
test "the storm lasts until --storm after the last job starts, and no longer" {
  settings = Settings { faults: Faults { loss: 100 }, gap: 10s, storm: each(0s, 1ms, 7s, 30s) }
  for event in run(plan.parse(winter), settings).history {
    :sent(_, copies) = event.happening else continue
    expect copies == if event.time < 50s + settings.storm { 0 } else { 1 }
  }
}

test "a node that's down when the storm ends restarts then" {
  outcome = run(plan.parse(winter), Settings { crash: 100, downtime: 1000h, gap: 10s, storm: 7s })
  restarts = outcome.history.filter(event => event.happening is :restarted(_))
  expect restarts.size > 0 and restarts.all(event => event.time == 57s)
}

test "a message that's held up in the storm still arrives after it" {
  settings = Settings { faults: Faults { late: 100, delay: 1000h }, gap: 0s, storm: 1ms }
  outcome = run(plan.parse(winter), settings)
  timeline.check(outcome, settings)
  expect outcome.history.count(event => event.time > 1m and event.happening is :received(0..6, _))
    == 6
}

test "outages vary from the time that it takes to boot, up to the downtime more" {
  outcome = run(plan.parse(winter), Settings { crash: 100, downtime: 2s, storm: 10m })
  times = outcome.history
    .filter(event => event.happening is :crashed(:coordinator, _) | :restarted(:coordinator))
    .map(event => event.time)
  outages = times.chunks(2).map(pair => pair[1] - pair[0])
  expect outages.any(outage => outage < 300ms) and outages.any(outage => outage > 1900ms)
}

test "a run ends even if nodes crash at every chance and come straight back" {
  given = plan.parse(winter)
  audit(given, run(given, Settings { crash: 100, downtime: 0s }))
}

test "a seed repeats its run, and another seed gives another" {
  given = plan.parse(winter)
  settings = Settings { faults: Faults { loss: 20, repeat: 20, late: 20, delay: 10s } }
  expect run(given, settings).history == run(given, settings).history
  expect run(given, settings).history != run(given, Settings { ..settings, seed: 2 }).history
}

test "every run settles, passes the audit and keeps to its timeline" (
  seed: Int,
  loss: network.Percent,
  repeat: network.Percent,
  late: network.Percent,
  delay_ms: u16,
  gap_ms: u16,
  crash: network.Percent,
  downtime_ms: u16,
  storm_seconds: u8?,
  tries: Tries,
) {
  given = plan.parse(winter)
  faults = Faults { loss, repeat, late, delay: Duration.from_ms(delay_ms) }
  (gap, downtime) = (Duration.from_ms(gap_ms), Duration.from_ms(downtime_ms))
  storm = Duration.from_seconds(storm_seconds else 60)
  settings = Settings { seed, faults, crash, downtime, gap, storm, tries }
  outcome = run(given, settings)
  audit(given, outcome)
  timeline.check(outcome, settings)
}

fn stormy(seed: Int) -> Settings {
  Settings {
    seed,
    faults: Faults { loss: 20, repeat: 20, late: 30, delay: 20s },
    crash: 15,
    downtime: 5s,
    gap: 3s,
    tries: 3,
  }
}

test "jobs that compete for shared budgets pass the audit in a storm" (seed: Int) {
  funding = `"funding": [{"budget": "Winter fund", "percent": 40}, {"budget": "County"}]`
  given = plan.parse(winter.replace(`"budget": "County"`, funding))
  audit(given, run(given, Settings { ..stormy(seed), gap: each(0s, 3s) }))
}

// The example's first job many times over, with supplies for them all.
fn season(jobs: Size) -> Plan {
  example = plan.parse(winter)
  Plan {
    ..example,
    needs: List.filled(jobs, ByStep { ..example.needs[0], installer: :one_of(0, jobs) }),
    supplies: ByStep {
      money: [420_000 * jobs],
      materials: List.filled(3, Amount(14 * jobs)),
      installer: List.filled(jobs, Amount(1)),
    },
  }
}

// Enough for nine in ten to be a share, and not one job's luck.
type SeasonSize = Int where 100 <= it <= 600
type GapMs = Int where 0 <= it <= 2000

test "under the default faults, a backlog of any size clears at two seconds a job or better" (
  seed: Int,
  jobs: SeasonSize,
  gap_ms: GapMs,
) {
  set_time_limit(120s)
  (gap, storm_end) = (Duration.from_ms(gap_ms), 2s * jobs + 1m)
  settings = Settings {
    seed,
    faults: Faults { loss: 10, repeat: 10, late: 10, delay: 15s },
    crash: 4,
    downtime: 4s,
    gap,
    storm: storm_end - gap * (jobs - 1),
    tries: 4,
  }

  given = season(jobs)
  outcome = run(given, settings)
  audit(given, outcome)
  timeline.check(outcome, settings)
  booked = outcome.history.count(
    event => event.time < storm_end and event.happening is :saved(:phase(_, :complete))
  )
  expect 10 * booked >= 9 * jobs
}

test "a node does nothing while it's down, and always comes back" (seed: Int) {
  outcome = run(plan.parse(winter), stormy(seed))
  var down = Set<Node>()
  for event in outcome.history {
    match event.happening {
      :crashed(node, _) => expect down.add(node)
      :restarted(node) => expect down.swap_remove(node)
      :received(id, _) => expect not down.has(outcome.cluster.recipient(:message(id)))
      :missed(id) => expect down.has(outcome.cluster.recipient(:message(id)))
      :sent(id, _) => expect not down.has(cluster.sender_of(outcome.cluster.messages[id]))
      :saved(_) => {}
    }
  }

  expect down.is_empty()
}

// Whether a request ever arrived after its node had noted the cancellation and then restarted.
fn has_request_after_cancel_and_crash(outcome: Run) -> Bool {
  var noted = Set<(Int, Step)>(), survived = Set<(Int, Step)>()
  for event in outcome.history {
    match event.happening {
      :saved(:record(job, step, :canceled_early)) => _ = noted.add((job, step))
      :restarted(:owner(restarted)) => survived.add_all(noted.filter(each => each.1 == restarted))
      :received(id, _) => {
        message = outcome.cluster.messages[id]
        if message.body is :order(:reserve(_)) and survived.has((message.job, message.step)) {
          return true
        }
      }
      else => {}
    }
  }

  false
}

test "the simulation reaches the hard cases" {
  given = plan.parse(winter)
  outcomes = List.filled_by(300, seed => run(given, stormy(seed)))
  for seed, outcome in outcomes {
    audit(given, outcome)
    timeline.check(outcome, stormy(seed))
  }

  expect outcomes.any(has_request_after_cancel_and_crash)

  nodes: List<Node> = [:coordinator, :owner(:money), :owner(:materials), :owner(:installer)]
  for node in nodes {
    for point in CrashPoint.all {
      expect outcomes.any(outcome => outcome.history.any(e => e.happening == :crashed(node, point)))
    }
  }
}

// Passes the first job's messages along until message `id` is written, and then delivers that to a
// node that crashes at `point`. The history and the agenda have only what that delivery added.
fn crash_on(id: MessageId, point: CrashPoint) -> Simulation {
  given = plan.parse(winter)
  for seed in 0..100 {
    var simulation = Simulation {
      settings: Settings {},
      cluster: Cluster.new(given.supplies, given.needs, 3),
      rng: random.new(seed),
      storm_end: 1h,
    }

    simulation.handle(:timer(simulation.cluster.coordinator.resume()[0]))
    for earlier in 0..id { simulation.handle(:message(earlier)) }
    simulation.history.clear()
    simulation.agenda.clear()

    simulation.settings.crash = 100
    simulation.handle(:message(id))
    if simulation.happenings().any(each => each is :crashed(_, at) and at == point) {
      return simulation
    }
  }

  panic("some seed crashes at each point")
}

fn Simulation.happenings(self) -> List<Happening> { @history.map(event => event.happening) }

fn Simulation.tasks(self) -> List<Task> {
  @agenda.unordered().sorted_by(each => each.time).map(each => each.task)
}

const office: Node = :owner(:money)

test "an owner that crashes before saving has taken nothing and sent nothing" {
  after = crash_on(0, :before_saving)
  expect after.happenings() == [:crashed(office, :before_saving), :missed(0)]
  expect after.cluster.record(0, :money) is none and after.tasks() == [:restart(office)]
}

test "an owner that crashes between saving and sending holds the money, and nobody is told" {
  after = crash_on(0, :before_sending)
  held: Saved = :record(0, :money, :holding(Map.of_pairs([(0, 420_000)])))
  expect after.happenings()
    == [:received(0, is_news: true), :saved(held), :crashed(office, :before_sending)]
  expect after.cluster.record(0, :money) is some(:holding(_))
  expect after.tasks() == [:restart(office)]
}

test "an owner that crashes after sending has its answer on the way" {
  after = crash_on(0, :after_sending)
  expect after.happenings()
    is [:received(0, true), :saved(_), :sent(1, 1), :crashed(:owner(:money), :after_sending)]
  expect after.tasks() == [:input(:message(1)), :restart(office)]
}

test "a coordinator's crash stops it at the same three points, and loses its timer" {
  unsaved = crash_on(1, :before_saving)
  expect unsaved.happenings() == [:crashed(:coordinator, :before_saving), :missed(1)]
  expect unsaved.cluster.phase(0) == :asking(:money) and unsaved.tasks() == [:restart(:coordinator)]

  saving: List<Happening> = [:received(1, is_news: true), :saved(:phase(0, :asking(:materials)))]
  unsent = crash_on(1, :before_sending)
  expect unsent.happenings() == saving + [:crashed(:coordinator, :before_sending)]
  expect unsent.tasks() == [:restart(:coordinator)]

  sent = crash_on(1, :after_sending)
  expect sent.happenings() == saving + [:sent(2, copies: 1), :crashed(:coordinator, :after_sending)]
  expect sent.tasks() == [:input(:message(2)), :restart(:coordinator)]
}
