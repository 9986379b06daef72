// Reads the budgets, stock, calendars and jobs that the user supplies, and numbers them for the
// nodes.
import json
import ./calendars { Appointment, is_by_date, list_appointments }
import ./funding { are_terms_of }
import ./mistake { Mistake }
import ./names { Name, has_none_alike, likeness, refuse_alike }
import ./plan_file { Job, PlanFile }
import ./protocol { Amount, Bundle, ByStep, Item, Need, Payers }

// `homes` and `needs` are indexed by JobId. `installers` is in the plan's order, and has those with
// no appointments too. The other lists are indexed by Item.
pub data Plan {
  homes: List<Text>,
  needs: List<ByStep<Need>>,
  budgets: List<Text>,
  materials: List<Text>,
  installers: List<Text>,
  appointments: List<Appointment>,
  supplies: ByStep<List<Amount>>,
}

pub fn parse(bytes: [u8]) -> Plan fails Mistake {
  // Each appointment is supplied just once, so it can't be booked twice.
  claim if succeeds {
    result.supplies.installer.size == result.appointments.size
      and every amount in result.supplies.installer { amount == 1 }
  }

  // No home is paid for twice, and no budget or material is counted twice, under two spellings.
  claim if succeeds {
    has_none_alike(result.homes)
      and has_none_alike(result.budgets)
      and has_none_alike(result.materials)
  }

  // Nor is an installer listed under two, even with an empty calendar.
  claim if succeeds {
    has_none_alike(json.decode_strict<PlanFile>(bytes).calendars.keys())
  }

  // So however it's spelled, nobody has two appointments on one day.
  claim if succeeds {
    every later, one in result.appointments {
      every other in result.appointments[..later] {
        one.date != other.date or likeness(one.installer) != likeness(other.installer)
      }
    }
  }

  // No installer is dropped for having no free days.
  claim if succeeds {
    result.installers == json.decode_strict<PlanFile>(bytes).calendars.keys()
  }

  file = json.decode_strict<PlanFile>(bytes) catch e { fail mistake.from_json(e, bytes) }

  budgets = file.budgets.keys()
  materials = file.stock.keys()
  installers = file.calendars.keys()
  appointments = list_appointments(file.calendars)
  catalog = Catalog { budgets: numbered(budgets), materials: numbered(materials), appointments }

  var homes = Set<Text>()
  for job in file.jobs {
    if not homes.add(job.home) {
      fail Mistake { message: "there are two jobs for {job.home}" }
    }
  }

  {
    refuse_alike("homes", homes.keys())
    refuse_alike("installers", installers)
    refuse_alike("budgets", budgets)
    refuse_alike("materials", materials)
  } catch pair {
    fail mistake.from_alike(pair)
  }

  Plan {
    homes: homes.keys(),
    needs: file.jobs.map(job => catalog.needs_of(job)),
    budgets: budgets.map(name => "{name}"),
    materials: materials.map(name => "{name}"),
    installers: installers.map(name => "{name}"),
    appointments,
    supplies: ByStep {
      money: file.budgets.values().map(funds => Amount(funds.units)),
      materials: file.stock.values(),
      installer: List.filled(appointments.size, Amount(1)),
    },
  }
}

fn numbered(names: [Name]) -> Map<Text, Item> {
  var items = Map<Text, Item>()
  for item, name in names { items[name] = item }
  items
}

type Catalog { budgets: Map<Text, Item>, materials: Map<Text, Item>, appointments: [Appointment] }

fn Catalog.needs_of(self, job: Job) -> ByStep<Need> {
  proved require is_by_date(@appointments)

  // The appointments that a job may take are exactly those on its days.
  claim if succeeds {
    result.installer is :one_of(first, end)
      and end <= @appointments.size
      and every item, each in @appointments {
        (first <= item < end) == (job.earliest <= each.date <= job.latest)
      }
  }

  claim if succeeds { is_funded_as_listed(result.money, job, @budgets) }

  money = @money_for(job)

  var materials: Bundle = Map()
  for name, amount in job.materials {
    item = @materials.get(name)
      else fail Mistake { message: "{job.home}: the stock doesn't list {name}" }
    materials[item] = amount
  }

  ByStep {
    money,
    materials: :all_of(materials),
    installer: :one_of(
      @appointments.partition_point(each => each.date < job.earliest),
      @appointments.partition_point(each => each.date <= job.latest),
    ),
  }
}

// Whether a job with `funding` asks for its whole cost, from just the budgets in its list, in that
// order and with their limits and rounding.
spec fn is_funded_as_listed(need: Need, job: Job, budgets: Map<Text, Item>) -> Bool {
  funding = job.funding else return true
  need is :split(cost, payers)
    and cost == job.cost.units
    and payers.size == funding.size
    and every at, entry in funding {
      budgets.get(entry.budget) == payers.keys()[at]
        and are_terms_of(payers.values()[at], entry, cost)
    }
}

// Money has two shapes because their refusals are worded differently, and have to stay so. A plain
// `budget` is asked for like a material, and its refusal says what's left. With `funding`, a
// refusal gives the cost and every share, even if the list has one entry.
fn Catalog.money_for(self, job: Job) -> Need {
  claim if succeeds { is_funded_as_listed(result, job, @budgets) }

  cost = Amount(job.cost.units)
  if job.budget is some(name) { return :all_of(Map.of_pairs([(@budget(job, name), cost)])) }

  funding = job.funding else never
  var payers: Payers = Map()
  for at, entry in funding {
    invariant payers.size == at
    invariant every earlier in 0..at {
      @budgets.get(funding[earlier].budget) == payers.keys()[earlier]
        and are_terms_of(payers.values()[earlier], funding[earlier], cost)
    }

    item = @budget(job, entry.budget)
    if payers.has(item) {
      fail Mistake { message: "{job.home}: the funding names {entry.budget} twice" }
    }

    payers[item] = entry.terms(cost)
  }

  :split(cost, Frozen.of(payers))
}

fn Catalog.budget(self, job: Job, name: Name) -> Item {
  @budgets.get(name) else fail Mistake { message: "{job.home}: there's no budget named {name}" }
}
