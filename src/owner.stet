// The rules of a node that owns a step. The grant office, the depot and the scheduler all follow
// them, each with its own supplies.
import ./protocol { Amount, Answer, Bundle, Item, JobId, Need, Order, meets }
import ./shares { are_paid_in_turn, available, pay_their_most, share_out }

// Why a request was refused, with one case for each kind of Need. So money has two: `too_little`
// for a plain `budget`, and `shares_short` for `funding`. Each has to keep its own wording.
pub type Shortage =
  | too_little(item: Item, left: Amount)
  | shares_short(cost: Amount, shares: Box<Bundle>)  // Unboxed, it would make every event larger.
  | none_free

// What a node has saved about a job. A record is never deleted, since a request may still be on its
// way, and it would then look new.
pub type Record =
  | holding(Bundle)
  | refused(Shortage)
  | released(Bundle)
  | canceled_early  // The cancellation arrived before any request.

pub table answer_for(record: Record) -> Answer {
  :holding(_)                     => :granted
  :refused(_)                     => :refused
  :released(_) or :canceled_early => :canceled
}

// All that survives a crash. Each order writes at most one record, before it's answered.
pub data Disk { supplied: List<Amount>, records: Map<JobId, Record> = Map() }

// `left` is only in memory, and is worked out again after a crash.
pub type Owner { pub readonly disk: Disk, pub readonly left: List<Amount> }
  claim @left.size == @disk.supplied.size
  // What's left and what jobs hold add up to what was supplied. No Amount is negative, so nothing
  // is ever overspent.
  claim every item in 0..@left.size {
    @left[item] + total_held(@disk.records, item) == @disk.supplied[item]
  }

pub spec fn held(record: Record, item: Item) -> Int {
  if record is :holding(bundle) { amount_in(bundle, item) } else { 0 }
}

spec fn amount_in(bundle: Bundle, item: Item) -> Int { bundle.get(item) else 0 }

pub spec fn total_held(records: Map<JobId, Record>, item: Item) -> Int {
  records.values().sum(record => held(record, item))
}

spec fn covers(left: [Amount], need: Need) -> Bool {
  match need {
    :all_of(bundle) => every item, amount in bundle { item < left.size and amount <= left[item] }
    :split(cost, payers) => cost <= available(left, payers)
    :one_of(first, end) => any item in first..end { item < left.size and left[item] > 0 }
  }
}

// Whether no budget or free appointment was passed over for a later one.
spec fn is_first_choice(bundle: Bundle, left: [Amount], need: Need) -> Bool {
  match need {
    :all_of(_) => true
    :split(cost, payers) => are_paid_in_turn(bundle, left, cost, payers)
    :one_of(first, _) => every item, _ in bundle {
      every earlier in first..item { left.get(earlier) == 0 }
    }
  }
}

// Whether a refusal names something that the job needs more of, and says how much is left.
spec fn explains(shortage: Shortage, left: [Amount], need: Need) -> Bool {
  match shortage {
    :too_little(item, amount) =>
      left.get(item) == amount and need is :all_of(bundle) and amount < amount_in(bundle, item)
    :shares_short(cost, shares) => need is :split(asked, payers)
      and cost == asked
      and are_paid_in_turn(shares, left, cost, payers)
      and shares.values().sum() < cost
      and pay_their_most(shares, left, payers)
    :none_free => need is :one_of(_, _)
  }
}

// Whether a request got exactly what it asked for if `left` covered it, and was refused with a true
// reason if not.
pub spec fn is_right_decision(record: Record?, left: [Amount], need: Need) -> Bool {
  if covers(left, need) {
    record is some(:holding(bundle)) and meets(bundle, need) and is_first_choice(bundle, left, need)
  } else {
    record is some(:refused(shortage)) and explains(shortage, left, need)
  }
}

pub fn Owner.new(supplied: [Amount]) -> Owner {
  claim result.disk.supplied == supplied and result.disk.records.is_empty()

  Owner { disk: Disk { supplied: copy supplied }, left: copy supplied }
}

pub fn Owner.record(self, job: JobId) -> read Record? { @disk.records.get(job) }

// Carries out an order, and returns the answer to send.
pub fn Owner.handle(edit self, job: JobId, order: Order) -> Answer {
  spec before = (old self).record(job)

  // The answer tells the truth about what's saved.
  claim @record(job) is some(record) and result == answer_for(record)

  // A job's first request is decided by what's left.
  claim if before is none and order is :reserve(need) {
    is_right_decision(@record(job), old @left, need)
  }

  // A request that's repeated, or that comes after its cancellation, takes no effect.
  claim if before is not none and order is :reserve(_) { identical(self, old self) }

  // A cancellation releases what's held, or is remembered if it's early, or else changes nothing.
  claim if order is :cancel {
    match before {
      some(:holding(bundle)) => @record(job) is some(:released(given)) and identical(given, bundle)
      none => @record(job) is some(:canceled_early)
      else => identical(self, old self)
    }
  }

  // Each supply gets back just what it gave toward the job, and nothing if that's back already.
  claim if order is :cancel {
    every item in 0..@left.size {
      @left[item] - (old @left)[item] == if before is some(record) { held(record, item) } else { 0 }
    }
  }

  claim @disk.supplied == old @disk.supplied
  claim every other: JobId {
    other == job or identical(@record(other), (old self).record(other))
  }

  record: Record = match (order, @record(job)) {
    (:reserve(need), none) => reserve(edit @left, need)
    (:cancel, none) => :canceled_early
    (:cancel, some(:holding(bundle))) => release(edit @left, bundle)
    (_, some(unchanged)) => return answer_for(unchanged)
  }

  answer = answer_for(record)
  @disk.records[job] = record
  answer
}

fn reserve(edit left: List<Amount>, need: Need) -> Record {
  bundle = choose(left, need) catch shortage { return :refused(shortage) }
  deduct(edit left, bundle)
  :holding(bundle)
}

// Picks what to hold for a job, or fails with the reason for refusing it.
fn choose(left: [Amount], need: Need) -> Bundle fails Shortage {
  claim succeeds == covers(left, need)
  claim if succeeds { meets(result, need) and covers(left, :all_of(result)) }
  claim if succeeds { is_first_choice(result, left, need) }
  claim if fails Shortage(shortage) { explains(shortage, left, need) }

  match need {
    :all_of(bundle) => {
      for item, amount in bundle {
        if amount > left[item] { fail Shortage.too_little(item, left[item]) }
      }

      bundle
    }
    :split(cost, payers) => {
      shares = share_out(left, cost, payers)
      if shares.values().sum() < cost { fail Shortage.shares_short(cost, Box.of(shares)) }
      shares
    }
    :one_of(first, end) => {
      for item in first..end {
        if left[item] > 0 { return Map.of_pairs([(item, 1)]) }
      }

      fail Shortage.none_free
    }
  }
}

fn deduct(edit left: List<Amount>, bundle: Bundle) {
  claim left.size == old left.size
  claim every item in 0..left.size { left[item] == (old left)[item] - amount_in(bundle, item) }

  for item, amount in bundle {
    invariant every each in 0..left.size {
      left[each] == (old left)[each] - if _rest.has(each) { 0 } else { amount_in(bundle, each) }
    }

    left[item] -= amount
  }
}

fn release(edit left: List<Amount>, bundle: Bundle) -> Record {
  claim left.size == old left.size
  claim every item in 0..left.size { left[item] == (old left)[item] + amount_in(bundle, item) }
  claim result is :released(given) and identical(given, bundle)

  for item, amount in bundle {
    invariant every each in 0..left.size {
      left[each] == (old left)[each] + if _rest.has(each) { 0 } else { amount_in(bundle, each) }
    }

    left[item] += amount
  }

  :released(bundle)
}

// Throws away what's in memory, and starts again from the disk.
pub fn Owner.reboot(edit self) {
  // A crash makes the node forget nothing, including the cancellations that came early.
  claim identical(@disk, old @disk) and @left == old @left

  @left = recount(@disk)
}

fn recount(disk: Disk) -> List<Amount> {
  claim result.size == disk.supplied.size
  claim every item in 0..result.size {
    result[item] + total_held(disk.records, item) == disk.supplied[item]
  }

  var left = copy disk.supplied
  for _, record in disk.records {
    if record is :holding(bundle) { deduct(edit left, bundle) }
  }

  left
}
