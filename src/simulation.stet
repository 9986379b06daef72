// Runs a plan on a simulated network and clock. The same settings always give the same run.
import random
import ./cluster { Cluster, Input, MessageId, Node, Reaction, Saved }
import ./coordinator { Timer, Tries, restart_pace }
import ./network { Faults, Percent }
import ./plan { Plan }

// `Settings {}` is the command's run with just `--calm`. So the faults are off, and the other
// defaults are the command's, which it takes from here.
pub data Settings {
  seed: Int = 1,
  faults: Faults = Faults {},
  crash: Percent = 0,       // The chance that a node crashes on each message or timer.
  downtime: Duration = 4s,  // The longest that a crashed node stays down, before it boots.
  gap: Duration = 1s,       // The time from one job's start to the next's.
  storm: Duration = 1m,     // How long the faults go on after the last job starts.
  tries: Tries = 4,
}

// When the plan's last job is due to start.
pub fn Settings.last_start(self, plan: Plan) -> Duration { @gap * max(plan.needs.size - 1, 0) }

// A Duration stops growing at about 36,500 years. From then on timers would run out at once, and
// undo jobs for no reason. A sum that was cut short there is never a Time.
pub const longest_run_years = 36_000
const longest_run = 24h * 365 * longest_run_years
type Time = Duration where it <= longest_run

// Something in the run was due after `longest_run`.
pub data OutOfTime {}

// Every job has to start well before that.
pub const latest_start_years = 30_000
pub const latest_start = 24h * 365 * latest_start_years

// `time` counts from the start of the run.
pub data Event { time: Duration, happening: Happening }

pub type Happening =
  | sent(MessageId, copies: Size)
  | received(MessageId, is_news: Bool)
  | missed(MessageId)  // It arrived while its recipient was down.
  | saved(Saved)
  | crashed(Node, CrashPoint)
  | restarted(Node)

// How far a node gets with an input before it crashes. A save is all or nothing.
pub type CrashPoint = before_saving | before_sending | after_sending

pub data Run { cluster: Cluster, history: List<Event> }

// Without this, a node that crashed as soon as it restarted could keep the clock from moving.
const boot_time = 100ms

type Task = input(Input) | restart(Node)

// `order` breaks ties, first come first served.
type Scheduled { time: Time, order: Size, task: Task }

fn is_sooner(a: Scheduled, b: Scheduled) -> Bool { (a.time, a.order) < (b.time, b.order) }

type Simulation {
  settings: Settings,
  cluster: Cluster,
  rng: random.Rng,
  storm_end: Duration,
  down: Set<Node> = Set(),
  now: Time = 0s,
  agenda: Heap<Scheduled> = Heap(),
  scheduled: Size = 0,
  history: List<Event> = [],
}

// Runs until every node is up, no message is on its way and no timer is set.
pub fn run(plan: Plan, settings: Settings) -> Run {
  var simulation = Simulation {
    settings,
    cluster: Cluster.new(plan.supplies, plan.needs, settings.tries),
    rng: random.new(settings.seed),
    storm_end: settings.last_start(plan) + settings.storm,
  }

  simulation.boot_and_deal_turns(:coordinator, pace: 0s)
  while simulation.agenda.pop(is_sooner) is some(next) {
    simulation.now = next.time
    match next.task {
      :input(input) => simulation.handle(input)
      :restart(node) => simulation.restart(node)
    }
  }

  if not simulation.cluster.is_settled() { panic("an unfinished job always has a timer") }
  Run { cluster: simulation.cluster, history: simulation.history }
}

// Boots a node from what it saved, when the run begins or after any crash. The coordinator then
// gives each unfinished job its turn, once it's due and at least `pace` after the one before.
fn Simulation.boot_and_deal_turns(edit self, node: Node, pace: Duration) {
  // No turn comes before its job is due, or uses up a try.
  claim before Simulation.schedule(_, due, task) {
    task is :input(:timer(timer)) and due >= (old @settings).gap * timer.job and timer.tries == 0
  }

  var next_free: Duration = @now
  for timer in @cluster.restart(node) {
    turn = max(next_free, @settings.gap * timer.job)
    @schedule(turn, :input(:timer(timer)))
    next_free = turn + pace
  }
}

fn Simulation.handle(edit self, input: Input) {
  node = @cluster.recipient(input)
  if @down.has(node) {
    :message(id) = input else panic("a crash clears the node's timers")
    return @log(:missed(id))
  }

  crash = @choose_crash()
  if crash == :before_saving {
    @crash(node, :before_saving)
    if input is :message(id) { @log(:missed(id)) }
    return
  }

  reaction = @cluster.react(input)
  if input is :message(id) { @log(:received(id, is_news: reaction.saved is not none)) }
  if reaction.saved is some(saved) { @log(:saved(saved)) }
  if crash == :before_sending { return @crash(node, :before_sending) }

  if reaction.sent is some(id) { @send(id) }
  if reaction.timer is some(timer) { @schedule(@now + timer.wait(), :input(:timer(timer))) }
  if crash == :after_sending { @crash(node, :after_sending) }
}

fn Simulation.choose_crash(edit self) -> CrashPoint? {
  if @is_calm() or not network.happens(@settings.crash, edit @rng) { return none }
  @rng.choice(CrashPoint.all)
}

fn Simulation.crash(edit self, node: Node, point: CrashPoint) {
  @log(:crashed(node, point))
  _ = @down.add(node)
  if node is :coordinator {
    @agenda.retain(each => each.task is not :input(:timer(_)), is_sooner)
  }

  back = @now + network.up_to(@settings.downtime, edit @rng) + boot_time
  @schedule(min(back, @storm_end), :restart(node))
}

fn Simulation.restart(edit self, node: Node) {
  // No node comes back with its memory intact.
  claim Cluster.restart(node: node) called

  @log(:restarted(node))
  _ = @down.swap_remove(node)
  @boot_and_deal_turns(node, restart_pace)
}

fn Simulation.send(edit self, id: MessageId) {
  faults = if @is_calm() { Faults {} } else { @settings.faults }
  trips = network.trips(faults, edit @rng)
  @log(:sent(id, copies: trips.size))
  for trip in trips { @schedule(@now + trip, :input(:message(id))) }
}

fn Simulation.is_calm(self) -> Bool { @now >= @storm_end }

fn Simulation.schedule(edit self, due: Duration, task: Task) {
  time = Time.of(due) else fail OutOfTime {}
  @agenda.push(Scheduled { time, order: @scheduled, task }, is_sooner)
  @scheduled += 1
}

fn Simulation.log(edit self, take happening: Happening) {
  @history.push(Event { time: @now, happening })
}
