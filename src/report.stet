// The state of every job and supply at the end of a run. What a job holds is read from the records
// of the nodes that hold it, and isn't taken on the coordinator's word.
import unicode
import ./cluster { Cluster, MessageId }
import ./owner { Owner }
import ./plan { Plan }
import ./protocol { JobId, Step }
import ./simulation { Run }
import ./wording

pub fn whole(given: Plan, run: Run) -> Text {
  var text = ""
  for job in 0..given.homes.size { text.add(one_job(given, run.cluster, job)) }
  [text, balances(given, run.cluster), summary(run)].join("\n")
}

pub fn one_job(given: Plan, nodes: Cluster, job: JobId) -> Text {
  outcome = match nodes.phase(job) {
    :complete => "booked"
    :undone(failure) => "undone, because {wording.failure(failure)}"
    :asking(_) | :undoing(_, _) => panic("a run ends only when every job has finished")
  }

  var text = "{given.homes[job]}: {outcome}\n"
  for step in Step.all {
    standing = match nodes.record(job, step) {
      none => "not asked for"
      some(:holding(bundle)) => "holds {wording.bundle(given, step, bundle)}"
      some(:released(bundle)) => "released {wording.bundle(given, step, bundle)}"
      some(:refused(shortage)) => "refused: {wording.shortage(given, step, shortage)}"
      some(:canceled_early) => "canceled before any request arrived"
    }

    text.add("  {step.name.pad_end(9)}  {standing}\n")
  }

  text
}

type Balance { supplied: Int = 0, held: Int = 0, left: Int = 0 }

fn balances(given: Plan, nodes: Cluster) -> Text {
  budgets = tally(given.budgets, nodes.owners.money)
  materials = tally(given.materials, nodes.owners.materials)
  days = days_by_installer(given, nodes.owners.installer)
  rows = balance_rows("Budget", budgets, wording.money)
    + [[]]
    + balance_rows("Material", materials, n => n.with_commas())
    + [[]]
    + balance_rows("Installer's days", days, n => n.with_commas())
  unicode.format_table(rows, [:left, :right, :right, :right])
}

// In order of their first day, and then those who have none.
fn days_by_installer(given: Plan, scheduler: Owner) -> Map<Text, Balance> {
  // A Map has each name once, so each installer gets exactly one row.
  claim every installer in given.installers { result.has(installer) }

  var days = tally(given.appointments.map(appointment => appointment.installer), scheduler)
  for installer in given.installers {
    if not days.has(installer) { days[installer] = Balance {} }
  }

  days
}

// `names` has one for each of the node's Items. Items with the same name share a Balance.
fn tally(names: [Text], node: Owner) -> Map<Text, Balance> {
  var by_name = Map<Text, Balance>()
  for item, name in names {
    edit balance = by_name.get_or_insert(name, Balance {})
    balance.supplied += node.disk.supplied[item]
    balance.left += node.left[item]
  }

  for _, record in node.disk.records {
    :holding(bundle) = record else continue
    for item, amount in bundle { by_name[names[item]].held += amount }
  }

  by_name
}

fn balance_rows(
  title: Str,
  by_name: Map<Text, Balance>,
  show: fn(Int) -> Text,
) -> List<List<Text>> {
  var rows: List<List<Text>> = [[title, "Supplied", "Held", "Left"]]
  for name, balance in by_name {
    rows.push([name, show(balance.supplied), show(balance.held), show(balance.left)])
  }

  rows
}

fn summary(run: Run) -> Text {
  phases = run.cluster.coordinator.phases
  booked = phases.count(phase => phase is :complete)
  sent = run.history.count(event => event.happening is :sent(_, _))
  lost = lost_messages(run).size
  repeated = run.history.count(event => event.happening is :sent(_, 2))
  crashes = run.history.count(event => event.happening is :crashed(_, _))
  end = run.history.last()?.time else 0s
  "Settled after {end}, with {booked.with_noun("job", "jobs")} booked and "
    + "{(phases.size - booked).with_commas()} undone.\n"
    + "{sent.with_noun("message", "messages")} sent, {lost.with_commas()} lost, "
    + "{repeated.with_commas()} repeated. {crashes.with_noun("crash", "crashes")}.\n"
}

// A repeated message is still one message, even if both of its copies are missed.
fn lost_messages(run: Run) -> Set<MessageId> {
  var lost = Set<MessageId>()
  for event in run.history {
    if event.happening is :sent(id, 0) | :missed(id) { _ = lost.add(id) }
  }

  lost
}
