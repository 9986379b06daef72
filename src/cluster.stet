// The four nodes together, with every message that they've written.
//
// The network never holds a message, only its number. It may deliver any number at any time, as
// often as it likes or never, so whatever holds for a Cluster holds on every network.
import ./coordinator {
  Attempt, Coordinator, Failure, Phase, Timer, Tries, are_in_plan_order, moves_left,
}
import ./owner { Owner, Record, is_right_decision }
import ./protocol { Amount, ByStep, JobId, Message, Need, Step, meets }

pub type Node = coordinator | owner(Step)
pub type MessageId = Size
pub type Input = message(MessageId) | timer(Timer)

// What a node did with one input, in this order.
pub data Reaction { saved: Saved? = none, sent: MessageId? = none, timer: Timer? = none }

pub type Saved = record(job: JobId, step: Step, record: Record) | phase(job: JobId, phase: Phase)

pub type Cluster {
  pub readonly coordinator: Coordinator,
  pub readonly owners: ByStep<Owner>,
  pub readonly messages: List<Message> = [],
}
  claim every job: JobId {
    every step: Step {
      is_in_step(@coordinator, job, step, @owners.at(step).record(job))
    }
  }
  claim every message in @messages {
    is_harmless(message, @coordinator, @owners.at(message.step).record(message.job))
  }
  // A node that's blamed for refusing a job did refuse it.
  claim every job, phase in @coordinator.phases {
    if failure_of(phase) is some(Failure { step, cause: :refused }) {
      @owners.at(step).record(job) is some(:refused(_))
    }
  }
  // No message, timeout or crash makes a node forget a cancellation, or take or release anything a
  // second time.
  claim every method {
    every job: JobId {
      every step: Step { may_follow((old self).record(job, step), @record(job, step)) }
    }
  }
  // A job that has finished stays as it is, so a home never loses what it was promised.
  claim every method {
    every job, phase in (old self).coordinator.phases {
      if phase.is_finished() { @coordinator.phases.get(job) == phase }
    }
  }
  // A job never goes back, so nothing that happens between its moves can keep it from finishing.
  claim every method {
    every job, phase in (old self).coordinator.phases {
      @coordinator.phases.get(job) is some(now)
        and (now == phase or moves_left(now) < moves_left(phase))
    }
  }
  // The supplies and the jobs stay as they were given.
  claim every method {
    identical(@coordinator.needs, (old self).coordinator.needs) and every step: Step {
      @owners.at(step).disk.supplied == (old self).owners.at(step).disk.supplied
    }
  }
  // So does the number of tries.
  claim every method { @coordinator.max_tries == (old self).coordinator.max_tries }

spec fn failure_of(phase: Phase) -> Failure? {
  if phase is :undoing(_, failure) | :undone(failure) { failure } else { none }
}

// Once a record is written, its only change is from holding something to having released it.
spec fn may_follow(before: Record?, after: Record?) -> Bool {
  match (before, after) {
    (none, _) => true
    (some(:holding(held)), some(:released(given))) => identical(held, given)
    else => identical(before, after)
  }
}

// Whether what a step's owner has saved about a job agrees with the job's phase.
spec fn is_in_step(coordinator: Coordinator, job: JobId, step: Step, record: Record?) -> Bool {
  if job >= coordinator.phases.size { return record is none }
  if record is some(:holding(bundle)) and not meets(bundle, coordinator.needs[job].at(step)) {
    return false
  }

  match coordinator.phases[job] {
    :asking(asked) if Int(step) < Int(asked) => record is some(:holding(_))
    :asking(asked) if step == asked => record is none | some(:holding(_) | :refused(_))
    :asking(_) => record is none
    :complete => record is some(:holding(_))
    :undoing(asked, _) => Int(step) <= Int(asked) or record is not some(:holding(_))
    :undone(_) => record is not some(:holding(_))
  }
}

// Whether a message would be safe to deliver now. Once it's written, that has to stay true for
// good.
spec fn is_harmless(message: Message, coordinator: Coordinator, record: Record?) -> Bool {
  Message { job, step, body } = message
  phase = coordinator.phases.get(job) else return false
  match body {
    // A request is either ignored, or is for a step that the coordinator still answers for.
    :order(:reserve(need)) => identical(need, coordinator.needs[job].at(step))
      and (record is not none or is_open(phase, step))
    :order(:cancel) => phase is :undoing(_, _) | :undone(_)
    :answer(:granted) => record is some(:holding(_) | :released(_))
    :answer(:refused) => record is some(:refused(_))
    :answer(:canceled) => record is some(:released(_) | :canceled_early)
  }
}

spec fn is_open(phase: Phase, step: Step) -> Bool {
  phase is :asking(asked) | :undoing(asked, _) and Int(step) <= Int(asked)
}

// Once the network settles, each job holds exactly what it asked for from all three nodes, or holds
// nothing. That stays so whatever arrives later, since this is about every Cluster.
pub proof fn all_or_nothing(cluster: Cluster, job: JobId) {
  require cluster.is_settled(), job < cluster.coordinator.needs.size

  claim every step: Step {
    if cluster.phase(job) is :complete {
      cluster.record(job, step) is some(:holding(bundle))
        and meets(bundle, cluster.coordinator.needs[job].at(step))
    } else {
      cluster.record(job, step) is not some(:holding(_))
    }
  }
}

// No job can be stuck. Whatever has happened to it, if its timer runs out and the order and the
// answer both get through, it moves on. Only the prover calls this.
pub fn exchange_moves_job_on(take cluster: Cluster, timer: Timer) -> ProofOnly<Bool> {
  require cluster.coordinator.phases.get(timer.job) == timer.phase, not timer.phase.is_finished()

  claim result

  order = cluster.react(:timer(timer)).sent else return proof_only(false)
  spec waiting = cluster.phase(timer.job)
  prove is_order_for(cluster.messages[order], timer.job, waiting)

  answer = cluster.react(:message(order)).sent else return proof_only(false)
  prove cluster.phase(timer.job) == waiting
  prove is_answer_for(cluster.messages[answer], timer.job, waiting)

  _ = cluster.react(:message(answer))
  prove moves_left(cluster.phase(timer.job)) < moves_left(waiting)
  proof_only(moves_left(cluster.phase(timer.job)) < moves_left(timer.phase))
}

// Whether this is the order that a job in `phase` has to send.
spec fn is_order_for(message: Message, job: JobId, phase: Phase) -> Bool {
  message.job == job and match (phase, message.body) {
    (:asking(step), :order(:reserve(_))) | (:undoing(step, _), :order(:cancel)) =>
      message.step == step
    else => false
  }
}

// Whether this is an answer that a job in `phase` is waiting for.
spec fn is_answer_for(message: Message, job: JobId, phase: Phase) -> Bool {
  message.job == job and match (phase, message.body) {
    (:asking(step), :answer(:granted | :refused)) => message.step == step
    (:undoing(step, _), :answer(:canceled | :refused)) => message.step == step
    else => false
  }
}

pub fn Cluster.new(
  supplies: ByStep<List<Amount>>,
  needs: [ByStep<Need>],
  max_tries: Tries,
) -> Cluster {
  claim identical(result.coordinator.needs, needs) and result.coordinator.max_tries == max_tries
  claim every phase in result.coordinator.phases { phase is :asking(:money) }
  claim every step: Step { result.owners.at(step).disk.supplied == supplies.at(step) }

  Cluster {
    coordinator: Coordinator.new(needs, max_tries),
    owners: ByStep {
      money: Owner.new(supplies.money),
      materials: Owner.new(supplies.materials),
      installer: Owner.new(supplies.installer),
    },
  }
}

pub fn Cluster.phase(self, job: JobId) -> Phase { @coordinator.phases[job] }

pub fn Cluster.record(self, job: JobId, step: Step) -> read Record? { @owners.at(step).record(job) }

pub fn Cluster.is_settled(self) -> Bool { @coordinator.phases.all(phase => phase.is_finished()) }

pub fn Cluster.recipient(self, input: Input) -> Node {
  if input is :message(id) { recipient_of(@messages[id]) } else { :coordinator }
}

pub fn recipient_of(message: Message) -> Node {
  if message.body is :order(_) { :owner(message.step) } else { :coordinator }
}

pub fn sender_of(message: Message) -> Node {
  if message.body is :order(_) { :coordinator } else { :owner(message.step) }
}

// Has the input's recipient act on it.
pub fn Cluster.react(edit self, input: Input) -> Reaction {
  // Unless a node refused it, a job is only given up on when the timer of its last try runs out.
  claim every job, phase in @coordinator.phases {
    if failure_of(phase) is some(Failure { step, cause: :no_answer }) {
      failure_of((old self).phase(job)) == failure_of(phase)
        or input is :timer(timer)
          and timer.job == job
          and timer.phase == (old self).phase(job)
          and timer.phase == :asking(step)
          and timer.tries >= @coordinator.max_tries
    }
  }

  // The first request that reaches a node is decided by what the plan says that the job needs, and
  // by what that node has left.
  claim if input is :message(id)
      and (old @messages)[id] is Message { job, step, body: :order(:reserve(_)) }
      and (old self).record(job, step) is none {
    is_right_decision(
      @record(job, step),
      (old self).owners.at(step).left,
      @coordinator.needs[job].at(step),
    )
  }

  // A cancellation that's delivered takes effect, however early it is. Since records last, the job
  // then holds nothing there for good.
  claim if input is :message(id)
      and (old @messages)[id] is Message { job, step, body: :order(:cancel) } {
    @record(job, step) is some(:canceled_early | :released(_) | :refused(_))
  }

  // An unfinished job asks for a new timer whenever it moves on or its timer runs out.
  claim every job, phase in @coordinator.phases {
    if not phase.is_finished()
        and (phase != (old self).phase(job)
          or input is :timer(timer) and timer.job == job and timer.phase == phase) {
      result.timer is some(next) and next.job == job and next.phase == phase
    }
  }

  match input {
    :message(id) => @deliver(id)
    :timer(timer) => @fire(timer)
  }
}

fn Cluster.deliver(edit self, id: MessageId) -> Reaction {
  Message { job, step, body } = @messages[id]
  match body {
    :order(order) => {
      before = copy @record(job, step)
      answer = @owners.at(step).handle(job, order)
      @messages.push(Message { job, step, body: :answer(answer) })
      Reaction { saved: @new_record(job, step, before), sent: @messages.size - 1 }
    }
    :answer(answer) => {
      before = @phase(job)
      attempt = @coordinator.on_answer(job, step, answer)
      @follow_up(job, before, attempt)
    }
  }
}

fn Cluster.fire(edit self, timer: Timer) -> Reaction {
  before = @phase(timer.job)
  attempt = @coordinator.on_timer(timer)
  @follow_up(timer.job, before, attempt)
}

fn Cluster.new_record(self, job: JobId, step: Step, before: Record?) -> Saved? {
  record = try @record(job, step)
  if before == record { none } else { :record(job, step, record) }
}

// Sends the order, if any, that the coordinator has just decided on.
fn Cluster.follow_up(edit self, job: JobId, before: Phase, attempt: Attempt?) -> Reaction {
  proved require if attempt is some(Attempt { message, .. }) {
    is_harmless(message, @coordinator, @record(message.job, message.step))
  }

  saved: Saved? = if @phase(job) == before { none } else { :phase(job, @phase(job)) }
  some(Attempt { message, timer }) = attempt else return Reaction { saved }
  @messages.push(message)
  Reaction { saved, sent: @messages.size - 1, timer }
}

// Restarts a node with only what it had saved, and returns the timers that it sets.
pub fn Cluster.restart(edit self, node: Node) -> List<Timer> {
  // An owner really is rebuilt from its disk. No test could tell, since a good reboot is invisible.
  claim if node is :owner(step) {
    Owner.reboot called and owner.recount(disk: (old self).owners.at(step).disk) called
  }

  // A restarted coordinator forgets no unfinished job.
  claim if node is :coordinator {
    every job, phase in @coordinator.phases {
      phase.is_finished() or result.has(Timer { job, phase, tries: 0 })
    }
  }

  // It takes them up once each, in the plan's order.
  claim are_in_plan_order(result)

  // A restart decides nothing.
  claim @coordinator.phases == (old self).coordinator.phases
  claim every step: Step {
    identical(@owners.at(step).disk, (old self).owners.at(step).disk)
  }

  :owner(step) = node else return @coordinator.resume()
  @owners.at(step).reboot()
  []
}
