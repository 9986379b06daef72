// Runs generated plans from their JSON to their report, and compares that with books that are kept
// by name and date, as the grant staff would keep them. The model shares no code with the program.
import ./network { Faults }
import ./plan
import ./report
import ./simulation { Settings }
import ./statement

// None of these is in alphabetical order.
const budget_names = ["Town", "County", "Parish"]
const material_names = ["wool", "tape"]
const installer_names = ["Mia", "Zoe", "Ana"]

// The numbers are small, so that jobs often compete, tie and take the last of something.
type Supply = Int where 0 <= it <= 9
type Demand = Int where 0 <= it <= 4
type Budget = Int where 0 <= it < 3
type Percent = Int where 1 <= it <= 100
type RoundTo = Int where 1 <= it <= 5
type Day = Int where 0 <= it < 3
type Jobs = List<Job> where it.size <= 8

data Job { payer: Payer, cents: Demand, materials: [Demand?; 2], days: (Day, Day) }
data Source { budget: Budget, percent: Percent?, up_to: Demand?, round_to: RoundTo? }
type Payer = plain(Budget) | funding([Source; 3])

// A budget that's drawn again is left out, so a list has from one to three.
fn Job.sources(self) -> List<Source> {
  match @payer {
    :plain(budget) => [Source { budget, percent: none, up_to: none, round_to: none }]
    :funding(drawn) => {
      var seen = Set<Int>()
      drawn.filter(source => seen.add(source.budget))
    }
  }
}

fn Job.limit(self, source: Source) -> Int {
  var limit = 0
  while 100 * limit < @cents * (source.percent else 100) { limit += 1 }
  min(limit, source.up_to else @cents)
}

fn Job.first_day(self) -> Day { min(@days.0, @days.1) }
fn Job.last_day(self) -> Day { max(@days.0, @days.1) }

// `is_taken` is by installer, and then by day.
data Books { cents: [Supply; 3], stock: [Supply; 2], is_taken: [[Bool; 3]; 3] }

fn date(day: Int) -> Text { ["2027-12-31", "2028-01-01", "2028-02-29"][day] }

fn object(names: [Str], value: fn(Int) -> Text?) -> Text {
  var fields = List<Text>()
  for at, name in names {
    if value(at) is some(text) { fields.push("\"{name}\": {text}") }
  }

  "\{" + fields.join(", ") + "}"
}

fn Job.payer_json(self) -> Text {
  if @payer is :plain(budget) { return "\"budget\": \"{budget_names[budget]}\"" }
  fields = ["budget", "percent", "up_to", "round_to"]
  entries = @sources().map(source => object(fields, field => match field {
    0 => "\"{budget_names[source.budget]}\""
    1 => source.percent.map(percent => "{percent}")
    2 => source.up_to.map(cents => "0.0{cents}")
    else => source.round_to.map(cents => "0.0{cents}")
  }))

  "\"funding\": [{entries.join(", ")}]"
}

fn plan_json(books: Books, jobs: [Job]) -> Text {
  calendars = object(installer_names, installer => {
    days = [2, 0, 1].filter(day => not books.is_taken[installer][day])
    "[" + days.map(day => "\"{date(day)}\"").join(", ") + "]"
  })

  var entries = List<Text>()
  for at, job in jobs {
    materials = object(material_names, material => job.materials[material].map(n => "{n}"))
    entries.push("""
      \{"home": "Home {at}", {job.payer_json()}, "cost": 0.0{job.cents},
      "materials": {materials},
      "earliest": "{date(job.first_day())}", "latest": "{date(job.last_day())}"}
      """)
  }

  """
    \{"budgets": {object(budget_names, budget => "0.0{books.cents[budget]}")},
    "stock": {object(material_names, material => "{books.stock[material]}")},
    "calendars": {calendars}, "jobs": [{entries.join(", ")}]}
    """
}

// The report's lines, with single spaces between their words, and the statement.
fn reported(books: Books, jobs: [Job], settings: Settings) -> (List<Text>, Text) {
  given = plan.parse(plan_json(books, jobs))
  run = simulation.run(given, settings)
  lines = report.whole(given, run).lines().map(line => line.words().list().join(" "))
  (lines, statement.render(given, run.cluster))
}

data Share { budget: Budget, cents: Int }

fn listed(shares: [Share]) -> Text {
  shares.map(share => "0.0{share.cents} from {budget_names[share.budget]}").join(", ")
}

fn Job.money(self, shares: [Share]) -> Text {
  listed(if @cents == 0 { copy shares[..1] } else { shares.filter(share => share.cents > 0) })
}

// Pays a cent at a time, from the first budget that may still pay one.
fn Books.unrounded(self, job: Job, sources: [Source], cents: Int) -> List<Share> {
  var shares = sources.map(source => Share { budget: source.budget, cents: 0 })
  for _ in 0..cents {
    for at, source in sources {
      if shares[at].cents == job.limit(source) or shares[at].cents == @cents[source.budget] {
        continue
      }

      shares[at].cents += 1
      break
    }
  }

  shares
}

fn total(shares: [Share]) -> Int { shares.sum(share => share.cents) }

// Rounds every share, or else just those whose odd cents the later budgets can take on.
fn Books.rounded(self, job: Job, is_forced: Bool) -> List<Share> {
  sources = job.sources()
  var shares = List<Share>()
  for at, source in sources {
    unpaid = job.cents - total(shares)
    whole = @unrounded(job, sources[at..], unpaid)[0].cents
    var cents = 0
    while cents + (source.round_to else 1) <= whole { cents += source.round_to else 1 }
    is_covered = total(@unrounded(job, sources[at + 1..], unpaid - cents)) == unpaid - cents
    shares.push(Share {
      budget: source.budget,
      cents: if is_forced or is_covered { cents } else { whole },
    })
  }

  shares
}

// Rounding has no part in a refusal, and only gives way where it would leave the job short.
fn Books.shares(self, job: Job) -> List<Share> {
  unrounded = @unrounded(job, job.sources(), job.cents)
  if total(unrounded) < job.cents { return unrounded }
  all_round = @rounded(job, is_forced: true)
  if total(all_round) == job.cents { all_round } else { @rounded(job, is_forced: false) }
}

// What a line of the report says that each of the job's budgets pays.
fn Job.shares_in(self, line: Str) -> List<Share> {
  @sources().map(source => {
    name = budget_names[source.budget]
    cents = [1, 2, 3, 4].first_where(n => line.contains(" 0.0{n} from {name}")) else 0
    Share { budget: source.budget, cents }
  })
}

fn Job.order(self) -> Text {
  parts = [0, 1].filter_map(at => @materials[at].map(n => "{n} {material_names[at]}"))
  if parts.is_empty() { "an empty order" } else { parts.join(", ") }
}

type Slot { installer: Int, day: Int }

fn Job.booked(self, shares: [Share], slot: Slot) -> List<Text> {
  [
    "booked",
    "money holds {@money(shares)}",
    "materials holds {@order()}",
    "installer holds {installer_names[slot.installer]} on {date(slot.day)}",
  ]
}

// The earliest day comes first, and then the installer who's listed first.
fn Books.free_slots(self, job: Job) -> List<Slot> {
  var slots = List<Slot>()
  for day in job.first_day()..=job.last_day() {
    for installer in 0..3 {
      if not @is_taken[installer][day] { slots.push(Slot { installer, day }) }
    }
  }

  slots
}

fn Books.charge(edit self, job: Job, shares: [Share], slot: Slot) {
  for share in shares { @cents[share.budget] -= share.cents }
  for at in 0..2 { @stock[at] -= job.materials[at] else 0 }
  @is_taken[slot.installer][slot.day] = true
}

// What becomes of a job that has the nodes to itself, on a calm network.
fn Books.decide(edit self, job: Job) -> List<Text> {
  shares = @shares(job)
  found = total(shares)
  if found < job.cents {
    return [
      "undone, because the grant office refused",
      match job.payer {
        :plain(budget) => "money refused: only 0.0{@cents[budget]} from {budget_names[budget]} left"
        :funding(_) =>
          "money refused: only 0.0{found} of 0.0{job.cents} available: {listed(shares)}"
      },
      "materials not asked for",
      "installer not asked for",
    ]
  }

  if [0, 1].find_where(at => (job.materials[at] else 0) > @stock[at]) is some(short) {
    return [
      "undone, because the depot refused",
      "money released {job.money(shares)}",
      "materials refused: only {@stock[short]} {material_names[short]} left",
      "installer not asked for",
    ]
  }

  slots = @free_slots(job)
  slot = slots.first() else return [
    "undone, because the scheduler refused",
    "money released {job.money(shares)}",
    "materials released {job.order()}",
    "installer refused: no installer free on the job's days",
  ]

  @charge(job, shares, slot)
  job.booked(shares, slot)
}

// A job's four lines in the report, without its home.
fn entry(lines: [Text], job: Int) -> List<Text> {
  outcome = lines[4 * job].strip_prefix("Home {job}: ") else panic("jobs are in the plan's order")
  ["{outcome}"] + lines[4 * job + 1..4 * job + 4]
}

// Whatever the plan lists has exactly one row, and there are no others.
fn expect_balances(lines: [Text], supplied: Books, left: Books) {
  var rows: List<Text> = ["Budget Supplied Held Left"]
  for at in 0..3 {
    (cents, spare_cents) = (supplied.cents[at], left.cents[at])
    rows.push("{budget_names[at]} 0.0{cents} 0.0{cents - spare_cents} 0.0{spare_cents}")
  }

  rows += ["", "Material Supplied Held Left"]
  for at in 0..2 {
    (units, spare_units) = (supplied.stock[at], left.stock[at])
    rows.push("{material_names[at]} {units} {units - spare_units} {spare_units}")
  }

  // Installers go by their first free day, with those who have none last. Ties stay as listed.
  rows += ["", "Installer's days Supplied Held Left"]
  for at in [0, 1, 2].sorted_by(at => supplied.is_taken[at].find(false) else 3) {
    days = supplied.is_taken[at].count(is_taken => not is_taken)
    spare = left.is_taken[at].count(is_taken => not is_taken)
    rows.push("{installer_names[at]} {days} {days - spare} {spare}")
  }

  start = lines.find(rows[0]) else panic("the report has its tables")
  expect lines[start..lines.size - 3] == rows
}

// The statement that staff would draw up from the report.
fn statement_for(lines: [Text], jobs: [Job]) -> Text {
  var text = "budget,home,amount,installer,date\n"
  for budget, name in budget_names {
    for at, job in jobs {
      said = entry(lines, at)
      if said[0] != "booked" { continue }
      visit = said[3].trim_prefix("installer holds ").replace(" on ", ",")
      for share in job.shares_in(said[1]) {
        if share.budget == budget and share.cents > 0 {
          text.add("{name},Home {at},0.0{share.cents},{visit}\n")
        }
      }
    }
  }

  text
}

test "on a calm network, the report agrees with deciding each job in turn" (
  supplied: Books,
  jobs: Jobs,
  seed: Int,
) {
  (lines, csv) = reported(supplied, jobs, Settings { seed, gap: 1s, tries: 1 })
  var left = supplied
  for at, job in jobs { expect entry(lines, at) == left.decide(job) }
  expect_balances(lines, supplied, left)
  expect csv == statement_for(lines, jobs)
}

test "in a storm, a home gets all that it asked for, or costs the program nothing" (
  supplied: Books,
  jobs: Jobs,
  seed: Int,
) {
  faults = Faults { loss: 15, repeat: 30, late: 20, delay: 10s }
  settings = Settings { seed, faults, crash: 5, downtime: 1s, gap: each(0s, 1s), tries: 2 }
  (lines, csv) = reported(supplied, jobs, settings)
  var left = supplied, booked = 0
  for at, job in jobs {
    said = entry(lines, at)
    if said[0].starts_with("undone") {
      expect not said.any(line => line.contains("holds"))
      continue
    }

    shares = job.shares_in(said[1])
    slots = left.free_slots(job).filter(slot => said == job.booked(shares, slot))
    expect slots.size == 1
    expect total(shares) == job.cents
    for place, source in job.sources() {
      expect shares[place].cents <= min(job.limit(source), left.cents[source.budget])
    }

    expect [0, 1].all(material => (job.materials[material] else 0) <= left.stock[material])
    left.charge(job, shares, slots[0])
    booked += 1
  }

  expect_balances(lines, supplied, left)
  expect csv == statement_for(lines, jobs)
  expect lines[lines.size - 2].ends_with("booked and {jobs.size - booked} undone.")
}
