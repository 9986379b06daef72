// Checks that a run's history keeps the rules about time and faults in README.md and NOTES.md. The
// numbers here are theirs, and not the simulation's own constants.
import ./cluster { MessageId, Node }
import ./protocol { JobId, Message }
import ./simulation { Run, Settings }

pub fn check(outcome: Run, settings: Settings) {
  jobs = outcome.cluster.coordinator.phases.size
  storm_end = settings.gap * (jobs - 1) + settings.storm
  expect outcome.history.map(event => event.time).is_sorted()
  check_deliveries(outcome, settings, storm_end)
  check_outages(outcome, settings, storm_end)
  check_starts(outcome)
  check_turns(outcome, settings)
  check_retries(outcome, settings)
}

type Trip { sent_at: Duration, copies_left: Int }

// Each copy that's sent arrives once and in time, and nothing else arrives.
fn check_deliveries(outcome: Run, settings: Settings, storm_end: Duration) {
  var trips = Map<MessageId, Trip>()
  for event in outcome.history {
    match event.happening {
      :sent(id, copies) => {
        expect not trips.has(id)
        expect copies == 1 or event.time < storm_end
        trips[id] = Trip { sent_at: event.time, copies_left: copies }
      }
      :received(id, _) | :missed(id) => {
        edit trip = trips.get(id) else panic("message {id} arrived, but was never sent")
        trip.copies_left -= 1
        longest = if trip.sent_at < storm_end { 80ms + settings.faults.delay } else { 80ms }
        expect 20ms <= event.time - trip.sent_at <= longest
      }
      else => {}
    }
  }

  expect trips.all((_, trip) => trip.copies_left == 0)
}

// Nodes crash only during the storm, and are back after their downtime or when it ends.
fn check_outages(outcome: Run, settings: Settings, storm_end: Duration) {
  var crashed_at = Map<Node, Duration>()
  for event in outcome.history {
    match event.happening {
      :crashed(node, _) => {
        expect event.time < storm_end
        crashed_at[node] = event.time
      }
      :restarted(node) => {
        outage = event.time - crashed_at[node]
        expect event.time <= storm_end and outage <= settings.downtime + 100ms
        expect outage >= 100ms or event.time == storm_end
      }
      else => {}
    }
  }
}

// Jobs start in the plan's order.
fn check_starts(outcome: Run) {
  var started = 0
  for event in outcome.history {
    :sent(id, _) = event.happening else continue
    job = outcome.cluster.messages[id].job
    if job < started { continue }
    expect job == started
    started += 1
  }

  expect started == outcome.cluster.coordinator.phases.size
}

// A job's first order is sent when it's due. After a restart, each unfinished job's order is sent
// exactly at its turn, unless an answer has moved it on by then.
fn check_turns(outcome: Run, settings: Settings) {
  var is_finished = List.filled(outcome.cluster.coordinator.phases.size, false)
  var turns = Map.of(List.filled_by(is_finished.size, job => job), job => (job, settings.gap * job))
  for event in outcome.history {
    match event.happening {
      :crashed(:coordinator, _) => {
        expect turns.all((_, turn) => turn >= event.time)
        turns.clear()
      }
      :restarted(:coordinator) => {
        var previous: Duration? = none
        for job in 0..is_finished.size {
          if is_finished[job] { continue }
          earliest = if previous is some(turn) { turn + 50ms } else { event.time }
          turns[job] = max(earliest, settings.gap * job)
          previous = turns[job]
        }
      }
      :saved(:phase(job, phase)) => {
        is_finished[job] = phase is :complete | :undone(_)
        if turns.swap_remove(job) is some(turn) { expect event.time <= turn }
      }
      :sent(id, _) if outcome.cluster.messages[id].body is :order(_) => {
        job = outcome.cluster.messages[id].job
        expect event.time >= settings.gap * job
        if turns.swap_remove(job) is some(turn) { expect event.time == turn }
      }
      else => {}
    }
  }

  expect turns.is_empty()
}

type Waiting { order: Message, since: Duration, tries: Int }

fn Waiting.deadline(self) -> Duration { @since + [1s, 2s, 4s, 8s][min(@tries, 4) - 1] }

// An order is sent again after 1, 2, 4 and then 8 seconds, and a request is given up on after
// exactly its tries. A restart begins the count again.
fn check_retries(outcome: Run, settings: Settings) {
  var waiting = Map<JobId, Waiting>()
  for event in outcome.history {
    match event.happening {
      :crashed(:coordinator, _) => waiting.clear()
      :sent(id, _) if outcome.cluster.messages[id].body is :order(_) => {
        order = outcome.cluster.messages[id]
        var tries = 1
        if waiting.get(order.job) is some(last) and last.order == order {
          expect event.time == last.deadline()
          tries = last.tries + 1
        }

        expect tries <= settings.tries or order.body is :order(:cancel)
        waiting[order.job] = Waiting { order, since: event.time, tries }
      }
      :saved(:phase(job, :undoing(step, failure)))
          if step == failure.step and failure.cause is :no_answer => {
        expect waiting[job].tries == settings.tries and event.time == waiting[job].deadline()
      }
      else => {}
    }
  }
}
