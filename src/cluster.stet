// The four nodes together, with every message that they've written.
//
// The network never holds a message, only its number. It may deliver any number at any time, as
// often as it likes or never, so whatever holds for a Cluster holds on every network.
import ./coordinator { Attempt, Coordinator, Phase, Timer, Tries }
import ./owner { Owner, Record }
import ./protocol { Amount, ByStep, JobId, Message, Need, Step }

pub type Node = coordinator | owner(Step)
pub type MessageId = Size
pub type Input = message(MessageId) | timer(Timer)

// What a node did with one input, in this order.
pub data Reaction { saved: Saved? = none, sent: MessageId? = none, timer: Timer? = none }

pub type Saved = record(job: JobId, step: Step, record: Record) | phase(job: JobId, phase: Phase)

pub type Cluster {
  pub readonly coordinator: Coordinator,
  pub readonly owners: ByStep<Owner>,
  pub readonly messages: List<Message> = [],
}

pub fn Cluster.new(
  supplies: ByStep<List<Amount>>,
  needs: [ByStep<Need>],
  max_tries: Tries,
) -> Cluster {
  Cluster {
    coordinator: Coordinator.new(needs, max_tries),
    owners: ByStep {
      money: Owner.new(supplies.money),
      materials: Owner.new(supplies.materials),
      installer: Owner.new(supplies.installer),
    },
  }
}

pub fn Cluster.phase(self, job: JobId) -> Phase { @coordinator.phases[job] }

pub fn Cluster.record(self, job: JobId, step: Step) -> read Record? { @owners.at(step).record(job) }

pub fn Cluster.is_settled(self) -> Bool { @coordinator.phases.all(phase => phase.is_finished()) }

pub fn Cluster.recipient(self, input: Input) -> Node {
  match input {
    :message(id) if @messages[id].body is :order(_) => :owner(@messages[id].step)
    else => :coordinator
  }
}

// Has the input's recipient act on it.
pub fn Cluster.react(edit self, input: Input) -> Reaction {
  match input {
    :message(id) => @deliver(id)
    :timer(timer) => @fire(timer)
  }
}

fn Cluster.deliver(edit self, id: MessageId) -> Reaction {
  Message { job, step, body } = @messages[id]
  match body {
    :order(order) => {
      before = copy @record(job, step)
      answer = @owners.at(step).handle(job, order)
      @messages.push(Message { job, step, body: :answer(answer) })
      Reaction { saved: @new_record(job, step, before), sent: @messages.size - 1 }
    }
    :answer(answer) => {
      before = @phase(job)
      attempt = @coordinator.on_answer(job, step, answer)
      @follow_up(job, before, attempt)
    }
  }
}

fn Cluster.fire(edit self, timer: Timer) -> Reaction {
  before = @phase(timer.job)
  attempt = @coordinator.on_timer(timer)
  @follow_up(timer.job, before, attempt)
}

fn Cluster.new_record(self, job: JobId, step: Step, before: Record?) -> Saved? {
  record = try @record(job, step)
  if before == record { none } else { :record(job, step, record) }
}

// Sends the order, if any, that the coordinator has just decided on.
fn Cluster.follow_up(edit self, job: JobId, before: Phase, attempt: Attempt?) -> Reaction {
  saved: Saved? = if @phase(job) == before { none } else { :phase(job, @phase(job)) }
  some(Attempt { message, timer }) = attempt else return Reaction { saved }
  @messages.push(message)
  Reaction { saved, sent: @messages.size - 1, timer }
}

// Restarts a node with only what it had saved, and returns the timers that it sets.
pub fn Cluster.restart(edit self, node: Node) -> List<Timer> {
  :owner(step) = node else return @coordinator.resume()
  @owners.at(step).reboot()
  []
}
