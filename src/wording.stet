// Names nodes, supplies and outcomes in the grant staff's terms.
import ./cluster { Node }
import ./coordinator { Failure }
import ./money { Money }
import ./owner { Shortage }
import ./plan { Plan }
import ./protocol { Amount, Bundle, Item, Need, Step }

pub table node_name(node: Node) -> Str {
  :coordinator       => "coordinator"
  :owner(:money)     => "grant office"
  :owner(:materials) => "depot"
  :owner(:installer) => "scheduler"
}

pub fn money(cents: Int) -> Text { Money.units(cents).text().with_commas() }

pub fn request(given: Plan, step: Step, need: Need) -> Text {
  match need {
    :all_of(items) => "reserve {bundle(given, step, items)}"
    :split(cost, payers) => {
      budgets = payers.map((item, _) => given.budgets[item])
      "reserve {money(cost)} from {budgets.join(", ")}"
    }
    :one_of(_, _) => "book an installer"
  }
}

// Leaves out the budgets that pay nothing, but names the first if the job costs nothing.
pub fn bundle(given: Plan, step: Step, items: Bundle) -> Text {
  if items.is_empty() { return "an empty order" }
  if step is not :money { return listing(given, step, items) }
  paid = items.filter((_, share) => share > 0)
  if paid.is_empty() { supply(given, step, items.key_at(0), 0) } else { listing(given, step, paid) }
}

fn listing(given: Plan, step: Step, items: Bundle) -> Text {
  items.map((item, amount) => supply(given, step, item, amount)).join(", ")
}

fn supply(given: Plan, step: Step, item: Item, amount: Amount) -> Text {
  match step {
    :money => "{money(amount)} from {given.budgets[item]}"
    :materials => "{amount.with_commas()} {given.materials[item]}"
    :installer => "{given.appointments[item].installer} on {given.appointments[item].date}"
  }
}

pub fn shortage(given: Plan, step: Step, reason: Shortage) -> Text {
  match reason {
    :too_little(item, left) => "only {supply(given, step, item, left)} left"
    :shares_short(cost, shares) =>
      "only {money(shares.values().sum())} of {money(cost)} available: "
        + listing(given, step, shares)
    :none_free => "no installer free on the job's days"
  }
}

pub fn failure(reason: Failure) -> Text {
  node = node_name(:owner(reason.step))
  match reason.cause {
    :refused => "the {node} refused"
    :no_answer => "no answer came from the {node} in time"
  }
}
