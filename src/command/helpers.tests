// What the tests in this folder share. They run the real main on a simulated machine.
import server/scenarios { CommandResult, run_command }
import ../main { with_files }

pub const winter: [u8] = embed "../../examples/winter.json"

// The largest amount of money that a plan can hold.
const fortune = `{"budgets": {"All": 92233720368547758.07}, "stock": {}, `
  + `"calendars": {"Ana": ["2027-02-01"]}, "jobs": [{"home": "Manor", "budget": "All", `
  + `"cost": 92233720368547758.07, "materials": {}, `
  + `"earliest": "2027-02-01", "latest": "2027-02-01"}]}`

// Runs `scene` on a machine that has the program and these plans.
pub fn with_tool(scene: fn()) {
  files: List<(Str, [u8])> = [
    ("winter", winter),
    ("fortune", fortune),
    ("empty", `{"budgets": {}, "stock": {}, "calendars": {}, "jobs": []}`),
    ("bad", `{"budgets": {"County": -1}}`),
  ]

  with_files(files, scene)
}

// A job that needs `rolls` of loft roll, on one of `days` in February. It's paid for by the entries
// in `funding`, or else by a plain `budget`.
pub fn job(
  home: Str,
  cost: Str = "4000.00",
  funding: Str? = none,
  budget: Str = "County",
  rolls: Int = 10,
  days: (Int, Int) = (1, 5),
) -> Text {
  payer = funding.map(entries => "\"funding\": [{entries}]") else "\"budget\": \"{budget}\""
  """
    \{"home": "{home}", {payer}, "cost": {cost}, "materials": \{"loft roll": {rolls}},
    "earliest": "2027-02-{days.0.zero_pad(2)}", "latest": "2027-02-{days.1.zero_pad(2)}"}
    """
}

// Writes plan.json, and runs it.
pub fn run_plan(
  jobs: [Text],
  budgets: Str = `"County": 10000.00`,
  stock: Str = `"loft roll": 40`,
  calendars: Str = `"Ben": ["2027-02-01", "2027-02-02"]`,
  options: Str = "--calm",
) -> CommandResult {
  scenarios.write_file(
    "plan.json",
    """
      \{"budgets": \{{budgets}}, "stock": \{{stock}}, "calendars": \{{calendars}},
      "jobs": [{jobs.join(", ")}]}
      """,
  )
  run_command("plan.json {options}")
}

pub const two_materials = `"loft roll": 40, "draft strip": 5`
pub const three_days = `"Ana": ["2027-02-01", "2027-02-02", "2027-02-03"]`

pub const six_days = `"Ana": ["2027-02-01", "2027-02-03", "2027-02-05"], `
  + `"Ben": ["2027-02-01", "2027-02-02", "2027-02-04"]`

// Eight homes that use up three budgets.
pub fn run_jobs_that_drain_budgets(options: Str) -> CommandResult {
  funding = `{"budget": "Utility", "percent": 50, "up_to": 1500.00}, `
    + `{"budget": "Winter fund", "up_to": 2000.00}, {"budget": "County"}`
  jobs = [
    job("12 Alder Road", "4200.00", funding),
    job("3 Birch Lane", "2400.00", funding),
    job("21 Elm Street", "5000.00", funding, days: (15, 19)),
    job("48 Cedar Close", "2000.00"),
    job("7 Dale View", "7400.01", funding),
    job("9 Fern Court", "7400.00", funding),
    job("2 Gorse Way", "500.00", `{"budget": "Utility"}`),
    job("5 Hazel Row", "500.00"),
  ]
  budgets = `"County": 7000.00, "Winter fund": 5000.00, "Utility": 4000.00`
  run_plan(jobs, budgets, `"loft roll": 60`, six_days, options)
}

pub const utility_first = `{"budget": "Utility", "up_to": 1500.00}, {"budget": "County"}`

// Runs a job that's undone for want of an installer, and then `second`.
pub fn run_after_undone_job(second: Text, options: Str = "--calm") -> CommandResult {
  run_plan(
    [job("21 Elm Street", "3000.00", utility_first, days: (15, 19)), second],
    `"County": 9000.00, "Utility": 2000.00`,
    `"loft roll": 20`,
    `"Ana": ["2027-02-01", "2027-02-03"]`,
    options,
  )
}
