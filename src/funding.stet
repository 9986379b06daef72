// A job's `funding` list, and the terms that each entry sets for its budget.
import json { Json }
import ./money { Funds, Money }
import ./names { Name }
import ./protocol { Amount, Terms }

pub type Funding = List<FundingEntry> where not it.is_empty(), "must list at least one budget"
type PercentOfCost = Int where 1 <= it <= 100
type RoundAmount = Money where it > 0, "must be above zero"

pub data FundingEntry {
  budget: Name,
  percent: PercentOfCost?,
  up_to: Funds?,
  round_to: RoundAmount?,
}

// A null is refused, since a limit that went missing would let a budget pay too much.
FundingEntry is Json { null_is_none = false }

// The least of the cost, `up_to`, and `percent` of the cost rounded up to a cent.
spec fn exact_limit(entry: FundingEntry, cost: Int) -> Int {
  cap = if entry.up_to is some(funds) { funds.units } else { cost }
  part = if entry.percent is some(percent) { (cost * percent + 99) / 100 } else { cost }
  min(cost, min(cap, part))
}

// The most that this budget may pay toward a job, in cents.
fn FundingEntry.limit(self, cost: Amount) -> Amount {
  claim result == exact_limit(self, cost)
  claim never panics

  part = cost.mul_div(@percent else 100, 100, :ceiling) else never
  if @up_to is some(cap) { min(part, cap.units) } else { part }
}

pub spec fn are_terms_of(terms: Terms, entry: FundingEntry, cost: Int) -> Bool {
  terms.limit == exact_limit(entry, cost)
    and terms.round_to == if entry.round_to is some(amount) { amount.units } else { 1 }
}

pub fn FundingEntry.terms(self, cost: Amount) -> Terms {
  claim are_terms_of(result, self, cost)

  Terms { limit: @limit(cost), round_to: @round_to?.units else 1 }
}
