// The messages that the nodes exchange. The coordinator sends orders, and the node that owns a step
// answers them.

// A job's position in the plan.
pub type JobId = Size

// A position in one node's list of supplies: a budget, a material, or one day of one installer.
pub type Item = Size

// A number of cents, of units of a material, or of appointments.
pub type Amount = Int where it >= 0

pub type Bundle = Map<Item, Amount>

// What a job asks of one node.
pub type Need =
  | all_of(Bundle)                  // money or materials: all of it, or nothing
  | one_of(first: Item, end: Item)  // an appointment: the first that's free in `first..end`

pub type Order = reserve(Need) | cancel

// An answer says where the job stands, and not what one order did. So it's never ambiguous,
// whichever order it answers and however often it's repeated.
pub type Answer = granted | refused | canceled

// Whether holding `bundle` gives a job exactly what it asked for.
pub spec fn meets(bundle: Bundle, need: Need) -> Bool {
  match need {
    :all_of(wanted) => identical(bundle, wanted)
    :one_of(first, end) => bundle.size == 1
      and every item, amount in bundle { first <= item < end and amount == 1 }
  }
}
