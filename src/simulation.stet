// Runs a plan on a simulated network and clock. The same settings always give the same run.
import random
import ./cluster { Cluster, Input, MessageId, Node, Reaction, Saved }
import ./coordinator { Timer, Tries }
import ./network { Faults }
import ./plan { Plan }

pub data Settings {
  seed: Int = 1,
  faults: Faults = Faults {},
  gap: Duration = 1s,    // The time from one job's start to the next's.
  storm: Duration = 1m,  // How long the faults go on after the last job starts.
  tries: Tries = 3,
}

// `time` counts from the start of the run.
pub data Event { time: Duration, happening: Happening }

pub type Happening =
  | sent(MessageId, copies: Size)
  | received(MessageId, is_news: Bool)
  | saved(Saved)

pub data Run { cluster: Cluster, history: List<Event> }

// `order` breaks ties, first come first served.
type Scheduled { time: Duration, order: Size, input: Input }

fn is_sooner(a: Scheduled, b: Scheduled) -> Bool { (a.time, a.order) < (b.time, b.order) }

type Simulation {
  settings: Settings,
  cluster: Cluster,
  rng: random.Rng,
  calm_from: Duration,
  now: Duration = 0s,
  agenda: Heap<Scheduled> = Heap(),
  scheduled: Size = 0,
  history: List<Event> = [],
}

// Runs until no message is on its way and no timer is set.
pub fn run(plan: Plan, settings: Settings) -> Run {
  var simulation = Simulation {
    settings,
    cluster: Cluster.new(plan.supplies, plan.needs, settings.tries),
    rng: random.new(settings.seed),
    calm_from: settings.gap * max(plan.needs.size - 1, 0) + settings.storm,
  }

  simulation.start(:coordinator)
  while simulation.agenda.pop(is_sooner) is some(next) {
    simulation.now = next.time
    simulation.handle(next.input)
  }

  if not simulation.cluster.is_settled() { panic("an unfinished job always has a timer") }
  Run { cluster: simulation.cluster, history: simulation.history }
}

fn Simulation.start(edit self, node: Node) {
  for timer in @cluster.restart(node) {
    @schedule(max(@now, @settings.gap * timer.job), :timer(timer))
  }
}

fn Simulation.handle(edit self, input: Input) {
  reaction = @cluster.react(input)
  if input is :message(id) { @log(:received(id, is_news: reaction.saved is not none)) }
  if reaction.saved is some(saved) { @log(:saved(saved)) }
  if reaction.sent is some(id) { @send(id) }
  if reaction.timer is some(timer) { @schedule(@now + timer.wait(), :timer(timer)) }
}

fn Simulation.send(edit self, id: MessageId) {
  faults = if @is_calm() { Faults {} } else { @settings.faults }
  trips = network.trips(faults, edit @rng)
  @log(:sent(id, copies: trips.size))
  for trip in trips { @schedule(@now + trip, :message(id)) }
}

fn Simulation.is_calm(self) -> Bool { @now >= @calm_from }

fn Simulation.schedule(edit self, time: Duration, input: Input) {
  @agenda.push(Scheduled { time, order: @scheduled, input }, is_sooner)
  @scheduled += 1
}

fn Simulation.log(edit self, take happening: Happening) {
  @history.push(Event { time: @now, happening })
}
