// Tells the story of a run, one event to a line.
import unicode
import ./cluster { MessageId, Node, Saved }
import ./plan { Plan }
import ./protocol { JobId, Message, Step }
import ./simulation { CrashPoint, Event, Happening, Run }
import ./wording

pub data View {
  job: JobId? = none,            // Show only this job, and the crashes while it was under way.
  shows_messages: Bool = false,  // Show the network's traffic as well as the nodes' decisions.
}

type Line { node: Node, job: JobId?, text: Text, is_traffic: Bool = false }

type Narrator { given: read Plan, messages: [Message], canceled: Set<(JobId, Step)> = Set() }

pub fn render(given: Plan, run: Run, view: View) -> Text {
  var narrator = Narrator { given, messages: run.cluster.messages }
  var rows: List<List<Text>> = [["Seconds", "Node", "Home", "Event"]]
  for event in narrator.span(run.history, view.job) {
    line = narrator.tell(event.happening)
    if line.is_traffic and not view.shows_messages { continue }
    if view.job is some(job) and line.job is some(other) and other != job { continue }
    home = if line.job is some(job) { given.homes[job] } else { "" }
    rows.push([seconds(event.time), wording.node_name(line.node), home, line.text])
  }

  unicode.format_table(rows, [:right])
}

fn seconds(time: Duration) -> Text { "{time.ms() / 1000}.{(time.ms() % 1000).zero_pad(3)}" }

// The events from a job's first to its last, or all of them if no job is given.
fn Narrator.span(self, events: [Event], job: JobId?) -> [Event] {
  from events

  if job is none { return events }
  first = events.find_where(event => @job_of(event.happening) == job)
  last = events.find_last_where(event => @job_of(event.happening) == job)
  (some(start), some(end)) = (first, last) else panic("every job has events")
  events[start..=end]
}

fn Narrator.job_of(self, happening: Happening) -> JobId? {
  match happening {
    :sent(id, _) | :received(id, _) | :missed(id) => @messages[id].job
    :saved(:record(job, _, _) | :phase(job, _)) => job
    :crashed(_, _) | :restarted(_) => none
  }
}

fn Narrator.tell(edit self, happening: Happening) -> Line {
  job = @job_of(happening)
  match happening {
    :sent(id, copies) => {
      message = @messages[id]
      text = "sends {label(id)} to the {wording.node_name(cluster.recipient_of(message))}: "
        + @contents(message)
        + fate(copies)
      Line { node: cluster.sender_of(message), job, text, is_traffic: true }
    }
    :received(id, is_news) => @tell_arrival(id, is_news)
    :missed(id) => {
      node = cluster.recipient_of(@messages[id])
      Line { node, job, text: "is down, and misses {label(id)}", is_traffic: true }
    }
    :saved(saved) => {
      if saved is :record(canceled_job, step, :released(_) | :canceled_early) {
        _ = @canceled.add((canceled_job, step))
      }

      node: Node = if saved is :record(_, step, _) { :owner(step) } else { :coordinator }
      Line { node, job, text: @decision(saved) }
    }
    :crashed(node, point) => Line { node, job, text: crash(point) }
    :restarted(node) => Line { node, job, text: "restarts from what it had saved" }
  }
}

fn Narrator.tell_arrival(self, id: MessageId, is_news: Bool) -> Line {
  message = @messages[id]
  node = cluster.recipient_of(message)
  if message.body is :order(:reserve(_)) and @canceled.has((message.job, message.step)) {
    text = "ignores late request {label(id)}, which is already canceled"
    return Line { node, job: message.job, text }
  }

  text = if is_news { "gets {label(id)}" } else { "gets {label(id)}, which changes nothing" }
  Line { node, job: message.job, text, is_traffic: true }
}

fn label(id: MessageId) -> Text { "#{id + 1}" }

table fate(copies: Size) -> Str {
  0    => " (lost)"
  1    => ""
  else => " (repeated)"
}

table crash(point: CrashPoint) -> Str {
  :before_saving  => "CRASHES before it can act"
  :before_sending => "CRASHES before it can send anything"
  :after_sending  => "CRASHES"
}

fn Narrator.contents(self, message: Message) -> Text {
  match message.body {
    :order(:reserve(need)) => wording.request(@given, message.step, need)
    :order(:cancel) => "cancel"
    :answer(answer) => answer.name
  }
}

fn Narrator.decision(self, saved: Saved) -> Text {
  match saved {
    :record(_, step, record) => match record {
      :holding(bundle) => "reserves {wording.bundle(@given, step, bundle)}"
      :released(bundle) => "releases {wording.bundle(@given, step, bundle)}"
      :refused(shortage) => "refuses: {wording.shortage(@given, step, shortage)}"
      :canceled_early => "saves a cancellation that came ahead of its request"
    }
    :phase(_, phase) => match phase {
      :asking(step) => "moves on to the {step.name}"
      :complete => "marks the job BOOKED"
      :undoing(step, failure) => "cancels the {step.name}, because {wording.failure(failure)}"
      :undone(_) => "marks the job UNDONE"
    }
  }
}
