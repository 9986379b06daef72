// Names nodes, supplies and outcomes in the grant staff's terms.
import ./cluster { Node }
import ./coordinator { Failure }
import ./owner { Shortage }
import ./plan { Money, Plan }
import ./protocol { Amount, Bundle, Item, Step }

pub table node_name(node: Node) -> Str {
  :coordinator       => "coordinator"
  :owner(:money)     => "grant office"
  :owner(:materials) => "depot"
  :owner(:installer) => "scheduler"
}

pub fn money(cents: Int) -> Text { Money.units(cents).text().with_commas() }

pub fn bundle(given: Plan, step: Step, items: Bundle) -> Text {
  if items.is_empty() { return "an empty order" }
  items.map((item, amount) => supply(given, step, item, amount)).join(", ")
}

fn supply(given: Plan, step: Step, item: Item, amount: Amount) -> Text {
  match step {
    :money => "{money(amount)} from {given.budgets[item]}"
    :materials => "{amount.with_commas()} {given.materials[item]}"
    :installer => "{given.appointments[item].installer} on {given.appointments[item].date}"
  }
}

pub fn shortage(given: Plan, step: Step, reason: Shortage) -> Text {
  match reason {
    :too_little(item, left) => "only {supply(given, step, item, left)} left"
    :none_free => "no installer free on the job's days"
  }
}

pub fn failure(reason: Failure) -> Text {
  node = node_name(:owner(reason.step))
  match reason.cause {
    :refused => "the {node} refused"
    :no_answer => "no answer came from the {node} in time"
  }
}
