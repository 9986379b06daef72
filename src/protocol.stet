// The messages that the nodes exchange. The coordinator sends orders, and the node that owns a step
// answers them.

// A job's position in the plan.
pub type JobId = Size

// A job's steps, in the order that they're taken. A different node owns each.
pub type Step = money | materials | installer

// A position in one node's list of supplies: a budget, a material, or one day of one installer.
pub type Item = Size

// A number of cents, of units of a material, or of appointments.
pub type Amount = Int where it >= 0

pub type Bundle = Map<Item, Amount>

// How one budget pays toward a job, in cents. Rounding to one cent changes nothing.
pub data Terms { limit: Amount, round_to: Multiple = 1 }
pub type Multiple = Int where it > 0

// A job's budgets, in the order that they pay.
pub type Payers = Map<Item, Terms>

// What a job asks of one node. Every retry is kept with its Need, so they share one list of payers.
pub type Need =
  | all_of(Bundle)                               // materials or a plain `budget`: all or nothing
  | split(cost: Amount, payers: Frozen<Payers>)  // `funding`, whose budgets pay in turn
  | one_of(first: Item, end: Item)               // the first free appointment in `first..end`

pub type Order = reserve(Need) | cancel

// An answer says where the job stands, and not what one order did. So it's never ambiguous,
// whichever order it answers and however often it's repeated.
pub type Answer = granted | refused | canceled

// An order goes to the node that owns `step`, and an answer comes from it.
pub data Message { job: JobId, step: Step, body: Body }

pub type Body = order(Order) | answer(Answer)

// One value for each step.
pub data ByStep<T> { money: T, materials: T, installer: T }

pub fn ByStep.at(self, step: Step) -> edit T {
  match step {
    :money => @money
    :materials => @materials
    :installer => @installer
  }
}

// Whether holding `bundle` gives a job exactly what it asked for.
pub spec fn meets(bundle: Bundle, need: Need) -> Bool {
  match need {
    :all_of(wanted) => identical(bundle, wanted)
    :split(cost, payers) => bundle.values().sum() == cost
      and every item, share in bundle { payers.get(item) is some(terms) and share <= terms.limit }
    :one_of(first, end) => bundle.size == 1
      and every item, amount in bundle { first <= item < end and amount == 1 }
  }
}
