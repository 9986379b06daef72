// Tells each funder which homes it pays for, as CSV. Like the report, it's read from the records of
// the nodes. Once a run has settled, just the booked jobs hold anything.
import ./calendars { Appointment }
import ./cluster { Cluster }
import ./money { Money }
import ./owner { Disk, held, total_held }
import ./plan { Plan }
import ./protocol { Amount, JobId }

pub fn render(given: Plan, nodes: Cluster) -> Text {
  var text = "budget,home,amount,installer,date\n"
  for budget, payments in payments_by_budget(nodes.owners.money.disk) {
    for payment in payments {
      visit = appointment_of(given, nodes, payment.job)
      text.add("{field(given.budgets[budget])},{field(given.homes[payment.job])},")
      text.add("{Money.units(payment.share).text()},{field(visit.installer)},{visit.date}\n")
    }
  }

  text
}

type Payment { job: JobId, share: Amount }

spec fn is_held(payment: Payment, budget: Int, office: Disk) -> Bool {
  office.records.get(payment.job) is some(:holding(shares))
    and shares.get(budget) == payment.share
    and payment.share > 0
}

// For each budget, the shares above zero that jobs hold, in the plan's order of jobs.
fn payments_by_budget(office: Disk) -> List<List<Payment>> {
  claim result.size == office.supplied.size

  // A budget's rows add up to all that jobs hold of it.
  claim every budget, payments in result {
    payments.sum(payment => payment.share) == total_held(office.records, budget)
  }

  // No funder is billed for a home that was undone, or for another funder's share.
  claim every budget, payments in result {
    every payment in payments { is_held(payment, budget, office) }
  }

  var by_budget = List.filled(office.supplied.size, List<Payment>())
  for job, record in office.records {
    invariant every each in 0..by_budget.size {
      by_budget[each].sum(payment => payment.share)
        == office.records.values()[..office.records.size - _rest.size()]
          .sum(done => held(done, each))
    }

    :holding(shares) = record else continue
    spec before = by_budget
    for budget, share in shares {
      invariant by_budget.size == before.size
      invariant every each in 0..by_budget.size {
        by_budget[each].sum(payment => payment.share)
          == before[each].sum(payment => payment.share)
            + if _rest.has(each) { 0 } else { shares.get(each) else 0 }
      }

      invariant every each, payments in by_budget {
        every payment in payments { is_held(payment, each, office) }
      }

      if share > 0 { by_budget[budget].push(Payment { job, share }) }
    }
  }

  by_budget.map(payments => payments.sorted_by(payment => payment.job))
}

fn appointment_of(given: Plan, nodes: Cluster, job: JobId) -> Appointment {
  some(:holding(day)) = nodes.record(job, :installer)
    else panic("in a settled run, a job that holds money has an appointment")
  given.appointments[day.key_at(0)]
}

// The csv library would also quote a name that starts with a byte-order mark. No name has a line
// break.
fn field(name: Str) -> Text {
  if name.has(',') or name.has('"') { "\"" + name.replace("\"", "\"\"") + "\"" } else { name }
}
