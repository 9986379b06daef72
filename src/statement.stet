// Tells each funder which homes it pays for, as CSV. Like the report, it's read from the records of
// the nodes. Once a run has settled, just the booked jobs hold anything.
import ./cluster { Cluster }
import ./owner { Disk }
import ./plan { Appointment, Money, Plan }
import ./protocol { Amount, JobId }

pub fn render(given: Plan, nodes: Cluster) -> Text {
  var text = "budget,home,amount,installer,date\n"
  for budget, payments in payments_by_budget(nodes.owners.money.disk) {
    for payment in payments {
      visit = appointment_of(given, nodes, payment.job)
      text.add("{field(given.budgets[budget])},{field(given.homes[payment.job])},")
      text.add("{Money.units(payment.share).text()},{field(visit.installer)},{visit.date}\n")
    }
  }

  text
}

type Payment { job: JobId, share: Amount }

// For each budget, the shares above zero that jobs hold, in the plan's order of jobs.
fn payments_by_budget(office: Disk) -> List<List<Payment>> {
  var by_budget = List.filled(office.supplied.size, List<Payment>())
  for job, record in office.records {
    :holding(shares) = record else continue
    for budget, share in shares {
      if share > 0 { by_budget[budget].push(Payment { job, share }) }
    }
  }

  by_budget.map(payments => payments.sorted_by(payment => payment.job))
}

fn appointment_of(given: Plan, nodes: Cluster, job: JobId) -> Appointment {
  some(:holding(day)) = nodes.record(job, :installer)
    else panic("in a settled run, a job that holds money has an appointment")
  given.appointments[day.key_at(0)]
}

// The csv library would also quote a name that starts with a byte-order mark. No name has a line
// break.
fn field(name: Str) -> Text {
  if name.has(',') or name.has('"') { "\"" + name.replace("\"", "\"\"") + "\"" } else { name }
}
