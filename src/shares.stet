// How the grant office divides a job's cost among the budgets in its `funding`. The spec functions
// at the end state the rule, and share no code with what they check.
import ./protocol { Amount, Bundle, Item, Multiple, Payers, Terms }

// Gives every budget a share, even of zero. Together they may fall short of the cost, but never
// because of rounding.
pub fn share_out(left: [Amount], cost: Amount, payers: Payers) -> Bundle {
  claim are_paid_in_turn(result, left, cost, payers)
  claim result.values().sum() == min(cost, available(left, payers))
  claim if available(left, payers) < cost { pay_their_most(result, left, payers) }
  claim every item, share in result {
    payers.get(item) is some(terms)
      and share <= terms.limit
      and item < left.size
      and share <= left[item]
  }

  // The most that the budgets whose turn hasn't come can pay, which may not fit in an Amount.
  var later: i128 = 0
  for item, terms in payers {
    invariant later + available_from(payers.size - _rest.size(), left, payers)
      == available(left, payers)

    later += min(terms.limit, left[item])
  }

  var shares: Bundle = Map(), unpaid = cost
  for item, terms in payers {
    invariant shares.size + _rest.size() == payers.size
    invariant shares.keys() == payers.keys()[..shares.size]
    invariant unpaid == cost - shares.values().sum()
    invariant later == available_from(shares.size, left, payers)

    // Rounding has given up nothing that the job needs.
    invariant shares.values().sum() + min(unpaid, later) == min(cost, available(left, payers))
    invariant if available(left, payers) < cost {
      unpaid > later and pay_their_most(shares, left, payers)
    }

    invariant every at, entry in payers.entry_list()[..shares.size] {
      shares.values()[at] == share_due(
        cost - shares.values()[..at].sum(),
        most_from(left, entry.key, entry.value),
        entry.value.round_to,
        available_from(at + 1, left, payers),
      )
    }

    most = min(terms.limit, left[item])
    later -= most

    // Without this step, the last invariant takes a long search.
    prove payers.entry_list()[shares.size].key == item
      and payers.entry_list()[shares.size].value == terms
      and most == most_from(left, item, terms)
      and later == available_from(shares.size + 1, left, payers)

    share = next_share(unpaid, most, terms.round_to, later)
    prove share + min(unpaid - share, later) == min(unpaid, most + later)

    shares[item] = share
    unpaid -= share
  }

  shares
}

// The share of a budget that can pay `most`, when the budgets after it can pay `later`.
fn next_share(unpaid: Amount, most: Amount, round_to: Multiple, later: i128) -> Amount {
  claim result == share_due(unpaid, most, round_to, later)

  // No funder pays more for being rounded, and no home is left short by it.
  claim result <= min(unpaid, most)
  claim result == min(unpaid, most) or result + later >= unpaid

  unrounded = min(unpaid, most)
  rounded = unrounded - unrounded % round_to
  if unpaid - rounded <= later { rounded } else { unrounded }
}

// The most that one budget can pay toward a job.
spec fn most_from(left: [Amount], item: Item, terms: Terms) -> Int {
  min(terms.limit, left.get(item) else 0)
}

// The most that a job's budgets can pay together, in whatever order.
pub spec fn available(left: [Amount], payers: Payers) -> Int { available_from(0, left, payers) }

// The same, for just the budgets from position `first` on.
spec fn available_from(first: Int, left: [Amount], payers: Payers) -> Int {
  payers.entry_list()[first..].sum(entry => most_from(left, entry.key, entry.value))
}

// All that a budget can pay of what's unpaid, rounded down if the later ones can pay the rest.
spec fn share_due(unpaid: Int, most: Int, round_to: Multiple, later: Int) -> Int {
  opaque

  unrounded = min(unpaid, most)
  rounded = unrounded / round_to * round_to
  if rounded + later >= unpaid { rounded } else { unrounded }
}

// Whether each budget, in the order listed, pays the share that's due from it.
pub spec fn are_paid_in_turn(shares: Bundle, left: [Amount], cost: Amount, payers: Payers) -> Bool {
  shares.keys() == payers.keys() and every at, entry in payers.entry_list() {
    shares.values()[at] == share_due(
      cost - shares.values()[..at].sum(),
      most_from(left, entry.key, entry.value),
      entry.value.round_to,
      available_from(at + 1, left, payers),
    )
  }
}

// Whether each share is all that its budget can pay, with nothing rounded off.
pub spec fn pay_their_most(shares: Bundle, left: [Amount], payers: Payers) -> Bool {
  every item, share in shares {
    payers.get(item) is some(terms) and share == most_from(left, item, terms)
  }
}
