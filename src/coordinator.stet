// The rules of the coordinator, which walks each job through its steps, and back again if one
// fails.
import ./protocol { Answer, ByStep, JobId, Message, Need, Step }

pub type Cause = refused | no_answer
pub data Failure { step: Step, cause: Cause }

// A job never returns to a phase that it has left.
pub type Phase = asking(Step) | complete | undoing(Step, Failure) | undone(Failure)

pub fn Phase.is_finished(self) -> Bool {
  claim result == (moves_left(self) == 0)

  self is :complete | :undone(_)
}

// The most times that a job's phase can still change: through three requests, and then back through
// three cancellations.
pub spec fn moves_left(phase: Phase) -> Int {
  match phase {
    :asking(step) => 6 - Int(step)
    :undoing(step, _) => 1 + Int(step)
    :complete | :undone(_) => 0
  }
}

// A reminder to send an order again, which has been sent `tries` times. Timers are only in memory.
pub data Timer { job: JobId, phase: Phase, tries: Size }

// This also means that no job has two of them.
pub spec fn are_in_plan_order(timers: [Timer]) -> Bool {
  every later in 0..timers.size {
    every earlier in 0..later { timers[earlier].job < timers[later].job }
  }
}

// How long to wait for an answer.
pub fn Timer.wait(self) -> Duration {
  match @tries {
    0 | 1 => 1s
    2 => 2s
    3 => 4s
    else => 8s
  }
}

// How far apart a restarted coordinator takes up its jobs. Any action may crash it, so at a quicker
// pace it tends to crash before the answers come, and at a slower one it falls behind new jobs.
// With the default options, nine jobs in ten finish during the storm at about 20 to 75 ms.
pub const restart_pace = 50ms

// An order to send, and the timer to set in case it isn't answered.
pub data Attempt { message: Message, timer: Timer }

// How often a request is sent before its step counts as failed.
pub type Tries = Int where it >= 1

// All of this is saved. A job's new phase is written before the order that it calls for is sent.
pub type Coordinator {
  pub readonly needs: List<ByStep<Need>>,
  pub readonly phases: List<Phase>,
  pub readonly max_tries: Tries,
}
  claim @phases.size == @needs.size

pub fn Coordinator.new(needs: [ByStep<Need>], max_tries: Tries) -> Coordinator {
  Coordinator {
    needs: copy needs,
    phases: List.filled(needs.size, Phase.asking(:money)),
    max_tries,
  }
}

// The timers to set when the coordinator starts, or restarts after a crash.
pub fn Coordinator.resume(self) -> List<Timer> {
  // No unfinished job is forgotten, and each has all of its tries again.
  claim every job, phase in @phases {
    phase.is_finished() or result.has(Timer { job, phase, tries: 0 })
  }

  claim are_in_plan_order(result)

  var timers = List<Timer>()
  for job, phase in @phases {
    if not phase.is_finished() { timers.push(Timer { job, phase, tries: 0 }) }
  }

  timers
}

pub fn Coordinator.on_answer(edit self, job: JobId, step: Step, answer: Answer) -> Attempt? {
  @enter(job, try after_answer(@phases[job], step, answer))
}

pub fn Coordinator.on_timer(edit self, timer: Timer) -> Attempt? {
  if @phases[timer.job] != timer.phase { return none }  // It was answered in time.

  // The request may have been granted, or may still arrive, so this step is canceled too. A
  // cancellation is never given up on.
  if timer.phase is :asking(step) and timer.tries >= @max_tries {
    return @enter(timer.job, :undoing(step, Failure { step, cause: :no_answer }))
  }

  @attempt(timer.job, timer.tries + 1)
}

fn Coordinator.enter(edit self, job: JobId, phase: Phase) -> Attempt? {
  @phases[job] = phase
  @attempt(job, 1)
}

fn Coordinator.attempt(self, job: JobId, tries: Size) -> Attempt? {
  phase = @phases[job]
  message = match phase {
    :asking(step) => Message { job, step, body: :order(:reserve(@needs[job].at(step))) }
    :undoing(step, _) => Message { job, step, body: :order(:cancel) }
    :complete | :undone(_) => return none
  }

  Attempt { message, timer: Timer { job, phase, tries } }
}

// Returns none if this isn't the answer that the job is waiting for.
fn after_answer(phase: Phase, step: Step, answer: Answer) -> Phase? {
  match (phase, answer) {
    (:asking(asked), :granted) if asked == step => after_grant(step)
    (:asking(asked), :refused) if asked == step =>
      undo_before(step, Failure { step, cause: :refused })
    // A refusal is as final as a cancellation: the node holds nothing for the job, and never will.
    (:undoing(asked, failure), :canceled | :refused) if asked == step => undo_before(step, failure)
    else => none
  }
}

table after_grant(step: Step) -> Phase {
  :money     => :asking(:materials)
  :materials => :asking(:installer)
  :installer => :complete
}

fn undo_before(step: Step, failure: Failure) -> Phase {
  match step {
    :installer => :undoing(:materials, failure)
    :materials => :undoing(:money, failure)
    :money => :undone(failure)
  }
}
