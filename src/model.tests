// Runs generated plans from their JSON to their report, and compares that with books that are kept
// by name and date, as the grant staff would keep them. The model shares no code with the program.
import ./network { Faults }
import ./plan
import ./report
import ./simulation { Settings }

// None of these is in alphabetical order.
const budget_names = ["Town", "County"]
const material_names = ["wool", "tape"]
const installer_names = ["Mia", "Zoe", "Ana"]

// The numbers are small, so that jobs often compete, tie and take the last of something.
type Supply = Int where 0 <= it <= 9
type Demand = Int where 0 <= it <= 4
type Budget = Int where 0 <= it < 2
type Day = Int where 0 <= it < 3
type Jobs = List<Job> where it.size <= 8

data Job { budget: Budget, cents: Demand, materials: [Demand?; 2], days: (Day, Day) }

fn Job.first_day(self) -> Day { min(@days.0, @days.1) }
fn Job.last_day(self) -> Day { max(@days.0, @days.1) }

// `is_taken` is by installer, and then by day.
data Books { cents: [Supply; 2], stock: [Supply; 2], is_taken: [[Bool; 3]; 3] }

fn date(day: Int) -> Text { ["2027-12-31", "2028-01-01", "2028-02-29"][day] }

fn object(names: [Str], value: fn(Int) -> Text?) -> Text {
  var fields = List<Text>()
  for at, name in names {
    if value(at) is some(text) { fields.push("\"{name}\": {text}") }
  }

  "\{" + fields.join(", ") + "}"
}

fn plan_json(books: Books, jobs: [Job]) -> Text {
  calendars = object(installer_names, installer => {
    days = [2, 0, 1].filter(day => not books.is_taken[installer][day])
    "[" + days.map(day => "\"{date(day)}\"").join(", ") + "]"
  })

  var entries = List<Text>()
  for at, job in jobs {
    materials = object(material_names, material => job.materials[material].map(n => "{n}"))
    entries.push("""
      \{"home": "Home {at}", "budget": "{budget_names[job.budget]}", "cost": 0.0{job.cents},
      "materials": {materials},
      "earliest": "{date(job.first_day())}", "latest": "{date(job.last_day())}"}
      """)
  }

  """
    \{"budgets": {object(budget_names, budget => "0.0{books.cents[budget]}")},
    "stock": {object(material_names, material => "{books.stock[material]}")},
    "calendars": {calendars}, "jobs": [{entries.join(", ")}]}
    """
}

// The report's lines, with single spaces between their words.
fn reported(books: Books, jobs: [Job], settings: Settings) -> List<Text> {
  given = plan.parse(plan_json(books, jobs))
  report.whole(given, simulation.run(given, settings))
    .lines()
    .map(line => line.words().list().join(" "))
}

fn Job.money(self) -> Text { "0.0{@cents} from {budget_names[@budget]}" }

fn Job.order(self) -> Text {
  parts = [0, 1].filter_map(at => @materials[at].map(n => "{n} {material_names[at]}"))
  if parts.is_empty() { "an empty order" } else { parts.join(", ") }
}

type Slot { installer: Int, day: Int }

fn Job.booked(self, slot: Slot) -> List<Text> {
  [
    "booked",
    "money holds {@money()}",
    "materials holds {@order()}",
    "installer holds {installer_names[slot.installer]} on {date(slot.day)}",
  ]
}

// The earliest day comes first, and then the installer who's listed first.
fn Books.free_slots(self, job: Job) -> List<Slot> {
  var slots = List<Slot>()
  for day in job.first_day()..=job.last_day() {
    for installer in 0..3 {
      if not @is_taken[installer][day] { slots.push(Slot { installer, day }) }
    }
  }

  slots
}

fn Books.charge(edit self, job: Job, slot: Slot) {
  @cents[job.budget] -= job.cents
  for at in 0..2 { @stock[at] -= job.materials[at] else 0 }
  @is_taken[slot.installer][slot.day] = true
}

// What becomes of a job that has the nodes to itself, on a calm network.
fn Books.decide(edit self, job: Job) -> List<Text> {
  if job.cents > @cents[job.budget] {
    return [
      "undone, because the grant office refused",
      "money refused: only 0.0{@cents[job.budget]} from {budget_names[job.budget]} left",
      "materials not asked for",
      "installer not asked for",
    ]
  }

  if [0, 1].find_where(at => (job.materials[at] else 0) > @stock[at]) is some(short) {
    return [
      "undone, because the depot refused",
      "money released {job.money()}",
      "materials refused: only {@stock[short]} {material_names[short]} left",
      "installer not asked for",
    ]
  }

  slots = @free_slots(job)
  slot = slots.first() else return [
    "undone, because the scheduler refused",
    "money released {job.money()}",
    "materials released {job.order()}",
    "installer refused: no installer free on the job's days",
  ]

  @charge(job, slot)
  job.booked(slot)
}

// A job's four lines in the report, without its home.
fn entry(lines: [Text], job: Int) -> List<Text> {
  outcome = lines[4 * job].strip_prefix("Home {job}: ") else panic("jobs are in the plan's order")
  ["{outcome}"] + lines[4 * job + 1..4 * job + 4]
}

fn expect_balances(lines: [Text], supplied: Books, left: Books) {
  for at in 0..2 {
    (cents, spare_cents) = (supplied.cents[at], left.cents[at])
    expect lines.has("{budget_names[at]} 0.0{cents} 0.0{cents - spare_cents} 0.0{spare_cents}")
    (units, spare_units) = (supplied.stock[at], left.stock[at])
    expect lines.has("{material_names[at]} {units} {units - spare_units} {spare_units}")
  }

  for at, name in installer_names {
    days = supplied.is_taken[at].count(is_taken => not is_taken)
    spare = left.is_taken[at].count(is_taken => not is_taken)
    expect lines.has("{name} {days} {days - spare} {spare}") == (days > 0)
  }
}

test "on a calm network, the report agrees with deciding each job in turn" (
  supplied: Books,
  jobs: Jobs,
  seed: Int,
) {
  lines = reported(supplied, jobs, Settings { seed, gap: 1s, tries: 1 })
  var left = supplied
  for at, job in jobs { expect entry(lines, at) == left.decide(job) }
  expect_balances(lines, supplied, left)
}

test "in a storm, a home gets all that it asked for, or costs the program nothing" (
  supplied: Books,
  jobs: Jobs,
  seed: Int,
) {
  faults = Faults { loss: 15, repeat: 30, late: 20, delay: 10s }
  settings = Settings { seed, faults, crash: 5, downtime: 1s, gap: each(0s, 1s), tries: 2 }
  lines = reported(supplied, jobs, settings)
  var left = supplied, booked = 0
  for at, job in jobs {
    said = entry(lines, at)
    if said[0].starts_with("undone") {
      expect not said.any(line => line.contains("holds"))
      continue
    }

    slots = left.free_slots(job).filter(slot => said == job.booked(slot))
    expect slots.size == 1
    expect job.cents <= left.cents[job.budget]
    expect [0, 1].all(material => (job.materials[material] else 0) <= left.stock[material])
    left.charge(job, slots[0])
    booked += 1
  }

  expect_balances(lines, supplied, left)
  expect lines[lines.size - 2].ends_with("booked and {jobs.size - booked} undone.")
}
