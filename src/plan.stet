// Reads the budgets, stock, calendars and jobs that the user supplies, and numbers them for the
// nodes.
import json { Json }
import time
import ./mistake { Mistake }
import ./names { Name, has_none_alike, likeness, refuse_alike }
import ./protocol { Amount, Bundle, ByStep, Item, Need, Payers, Terms }

pub type Money = Decimal(2)
type Funds = Money where it >= 0, "can't be negative"

data PlanFile is Json {
  budgets: Map<Name, Funds>,
  stock: Map<Name, Amount>,
  calendars: Map<Name, List<time.Date>>,
  jobs: List<Job>,
}

data Job {
  home: Name,
  budget: Name?,
  funding: Funding?,
  cost: Funds,
  materials: Map<Name, Amount>,
  earliest: time.Date,
  latest: time.Date,
}
  where earliest <= latest, "`earliest` is after `latest`",
    (budget is none) != (funding is none), "must have either `budget` or `funding`, and not both"

type Funding = List<Source> where not it.is_empty(), "must list at least one budget"
type Percent = Int where 1 <= it <= 100
type RoundAmount = Money where it > 0, "must be above zero"

data Source { budget: Name, percent: Percent?, up_to: Funds?, round_to: RoundAmount? }

// A null is refused, since a limit that went missing would let a budget pay too much.
Job is Json { null_is_none = false }
Source is Json { null_is_none = false }

// The least of the cost, `up_to`, and `percent` of the cost rounded up to a cent.
spec fn exact_limit(source: Source, cost: Int) -> Int {
  cap = if source.up_to is some(funds) { funds.units } else { cost }
  part = if source.percent is some(percent) { (cost * percent + 99) / 100 } else { cost }
  min(cost, min(cap, part))
}

// The most that this budget may pay toward a job, in cents.
fn Source.limit(self, cost: Amount) -> Amount {
  claim result == exact_limit(self, cost)
  claim never panics

  part = cost.mul_div(@percent else 100, 100, :ceiling) else never
  if @up_to is some(cap) { min(part, cap.units) } else { part }
}

spec fn are_terms_of(terms: Terms, source: Source, cost: Int) -> Bool {
  terms.limit == exact_limit(source, cost)
    and terms.round_to == if source.round_to is some(amount) { amount.units } else { 1 }
}

fn Source.terms(self, cost: Amount) -> Terms {
  claim are_terms_of(result, self, cost)

  Terms { limit: @limit(cost), round_to: @round_to?.units else 1 }
}

pub data Appointment { date: time.Date, installer: Text }

// `homes` and `needs` are indexed by JobId. `installers` is in the plan's order, and has those with
// no appointments too. The other lists are indexed by Item.
pub data Plan {
  homes: List<Text>,
  needs: List<ByStep<Need>>,
  budgets: List<Text>,
  materials: List<Text>,
  installers: List<Text>,
  appointments: List<Appointment>,
  supplies: ByStep<List<Amount>>,
}

pub fn parse(bytes: [u8]) -> Plan fails Mistake {
  // Each day of each installer is supplied just once, so it can't be booked twice.
  claim if succeeds {
    has_no_repeats(result.appointments)
      and result.supplies.installer.size == result.appointments.size
      and every amount in result.supplies.installer { amount == 1 }
  }

  // No home is paid for twice, and no budget or material is counted twice, under two spellings.
  claim if succeeds {
    has_none_alike(result.homes)
      and has_none_alike(result.budgets)
      and has_none_alike(result.materials)
  }

  // Nor is an installer listed under two, even with an empty calendar.
  claim if succeeds {
    has_none_alike(json.decode_strict<PlanFile>(bytes).calendars.keys())
  }

  // So however it's spelled, nobody has two appointments on one day.
  claim if succeeds {
    every later, one in result.appointments {
      every other in result.appointments[..later] {
        one.date != other.date or likeness(one.installer) != likeness(other.installer)
      }
    }
  }

  // No installer is dropped for having no free days.
  claim if succeeds {
    result.installers == json.decode_strict<PlanFile>(bytes).calendars.keys()
  }

  file = json.decode_strict<PlanFile>(bytes) catch e { fail mistake.from_json(e, bytes) }

  budgets = file.budgets.keys()
  materials = file.stock.keys()
  installers = file.calendars.keys()
  appointments = list_appointments(file.calendars)
  catalog = Catalog { budgets: numbered(budgets), materials: numbered(materials), appointments }

  var homes = Set<Text>()
  for job in file.jobs {
    if not homes.add(job.home) {
      fail Mistake { message: "there are two jobs for {job.home}" }
    }
  }

  {
    refuse_alike("homes", homes.keys())
    refuse_alike("installers", installers)
    refuse_alike("budgets", budgets)
    refuse_alike("materials", materials)
  } catch pair {
    fail mistake.from_alike(pair)
  }

  Plan {
    homes: homes.keys(),
    needs: file.jobs.map(job => catalog.needs_of(job)),
    budgets: budgets.map(name => "{name}"),
    materials: materials.map(name => "{name}"),
    installers: installers.map(name => "{name}"),
    appointments,
    supplies: ByStep {
      money: file.budgets.values().map(funds => Amount(funds.units)),
      materials: file.stock.values(),
      installer: List.filled(appointments.size, Amount(1)),
    },
  }
}

spec fn has_no_repeats(appointments: [Appointment]) -> Bool {
  every later in 0..appointments.size {
    every earlier in 0..later { appointments[earlier] != appointments[later] }
  }
}

spec fn is_by_date(appointments: [Appointment]) -> Bool {
  every later in 0..appointments.size {
    every earlier in 0..later { appointments[earlier].date <= appointments[later].date }
  }
}

spec fn is_listed(appointment: Appointment, calendars: Map<Name, List<time.Date>>) -> Bool {
  calendars.get(appointment.installer) is some(dates) and dates.has(appointment.date)
}

// Sorts them by date, so that the days that suit a job are one range of Items.
fn list_appointments(calendars: Map<Name, List<time.Date>>) -> List<Appointment> {
  claim if succeeds { is_by_date(result) and has_no_repeats(result) }

  // They're all the days in the calendars, and no others.
  claim if succeeds {
    every each in result { is_listed(each, calendars) }
  }

  claim if succeeds {
    every installer, dates in calendars {
      every date in dates { result.has(Appointment { date, installer }) }
    }
  }

  var appointments = List<Appointment>()
  for installer, dates in calendars {
    invariant has_no_repeats(appointments)
    invariant every each in appointments {
      is_listed(each, calendars) and not _rest.has(each.installer)
    }

    appointments.append(one_calendar(installer, dates))
  }

  appointments.sorted_by(appointment => appointment.date)
}

fn one_calendar(installer: Name, dates: [time.Date]) -> List<Appointment> {
  claim if succeeds { has_no_repeats(result) }
  claim if succeeds {
    result.size == dates.size
      and every at, date in dates { result[at] == Appointment { date, installer } }
  }

  var seen = Set<time.Date>()
  for at, date in dates {
    invariant every earlier in 0..at { seen.has(dates[earlier]) }

    if not seen.add(date) {
      fail Mistake { message: "{installer}'s calendar has {date} twice" }
    }
  }

  dates.map(date => Appointment { date, installer })
}

fn numbered(names: [Name]) -> Map<Text, Item> {
  var items = Map<Text, Item>()
  for item, name in names { items[name] = item }
  items
}

type Catalog { budgets: Map<Text, Item>, materials: Map<Text, Item>, appointments: [Appointment] }

fn Catalog.needs_of(self, job: Job) -> ByStep<Need> {
  proved require is_by_date(@appointments)

  // The appointments that a job may take are exactly those on its days.
  claim if succeeds {
    result.installer is :one_of(first, end)
      and end <= @appointments.size
      and every item, each in @appointments {
        (first <= item < end) == (job.earliest <= each.date <= job.latest)
      }
  }

  claim if succeeds { is_funded_as_listed(result.money, job, @budgets) }

  money = @money_for(job)

  var materials: Bundle = Map()
  for name, amount in job.materials {
    item = @materials.get(name)
      else fail Mistake { message: "{job.home}: the stock doesn't list {name}" }
    materials[item] = amount
  }

  ByStep {
    money,
    materials: :all_of(materials),
    installer: :one_of(
      @appointments.partition_point(each => each.date < job.earliest),
      @appointments.partition_point(each => each.date <= job.latest),
    ),
  }
}

// Whether a job with `funding` asks for its whole cost, from just the budgets in its list, in that
// order and with their limits and rounding.
spec fn is_funded_as_listed(need: Need, job: Job, budgets: Map<Text, Item>) -> Bool {
  funding = job.funding else return true
  need is :split(cost, payers)
    and cost == job.cost.units
    and payers.size == funding.size
    and every at, source in funding {
      budgets.get(source.budget) == payers.keys()[at]
        and are_terms_of(payers.values()[at], source, cost)
    }
}

fn Catalog.money_for(self, job: Job) -> Need {
  claim if succeeds { is_funded_as_listed(result, job, @budgets) }

  cost = Amount(job.cost.units)
  if job.budget is some(name) { return :all_of(Map.of_pairs([(@budget(job, name), cost)])) }

  funding = job.funding else never
  var payers: Payers = Map()
  for at, source in funding {
    invariant payers.size == at
    invariant every earlier in 0..at {
      @budgets.get(funding[earlier].budget) == payers.keys()[earlier]
        and are_terms_of(payers.values()[earlier], funding[earlier], cost)
    }

    item = @budget(job, source.budget)
    if payers.has(item) {
      fail Mistake { message: "{job.home}: the funding names {source.budget} twice" }
    }

    payers[item] = source.terms(cost)
  }

  :split(cost, Frozen.of(payers))
}

fn Catalog.budget(self, job: Job, name: Name) -> Item {
  @budgets.get(name) else fail Mistake { message: "{job.home}: there's no budget named {name}" }
}
