// Funders that pay in round amounts.
import server/scenarios { CommandResult }
import ./helpers { job, run_plan, with_tool }

const rounded_report: [u8] = embed "../../test/rounded-calm.out"
const rounded_history: [u8] = embed "../../test/rounded-crashes.out"
const late_request_history: [u8] = embed "../../test/rounded-late-request.out"

const five_days = `"Ana": ["2027-02-01", "2027-02-02", "2027-02-03", "2027-02-04", "2027-02-05"]`
const half_in_hundreds = `{"budget": "Utility", "percent": 50, "round_to": 100.00}`
const then_county = half_in_hundreds + `, {"budget": "County"}`

// Runs one job that costs 2,750.50.
fn run_one_job_funded_by(funding: Str, county: Str = "9000.00") -> CommandResult {
  budgets = "\"County\": {county}, \"Utility\": 5000.00"
  run_plan([job("3 Birch Lane", "2750.50", funding)], budgets, `"loft roll": 60`, five_days)
}

test "a funder pays in hundreds, and the next budget pays what that takes off" with scenarios {
  with_tool(() => {
    capped = then_county.replace(`"round_to"`, `"up_to": 1500.00, "round_to"`)
    jobs = [
      job("3 Birch Lane", "2750.50", then_county),
      job("12 Alder Road", "4200.00", capped),
      job("9 Fern Court", "199.99", then_county),
      job("5 Hazel Row", "199.98", then_county),
      job("2 Ivy Way", "0.00", then_county),
    ]
    expect run_plan(jobs, `"County": 12000.00, "Utility": 5000.00`, `"loft roll": 60`, five_days)
      == CommandResult { stdout: rounded_report.utf8_lossy() }
  })
}

test "each entry has its own `round_to`, and the statement has the rounded shares" with scenarios {
  with_tool(() => {
    by_percent = `{"budget": "Utility", "percent": 50, "round_to": 50.00}, `
      + `{"budget": "Winter fund", "percent": 30, "round_to": 1.00}, {"budget": "County"}`
    unlimited = `{"budget": "Utility", "round_to": 500.00}, `
      + `{"budget": "Winter fund", "round_to": 1000.00}, {"budget": "County"}`
    in_coins =
      `{"budget": "Utility"}, {"budget": "Winter fund", "up_to": 999.99, "round_to": 0.25}, `
        + `{"budget": "County", "round_to": 0.01}`
    jobs = [
      job("12 Alder Road", "4321.09", by_percent),
      job("3 Birch Lane", "2750.50", unlimited),
      job("9 Fern Court", "1850.00", in_coins),
    ]
    budgets = `"County": 9000.00, "Winter fund": 5000.00, "Utility": 3000.00`
    expect run_plan(jobs, budgets, `"loft roll": 60`, five_days, "--calm --statement")
      == CommandResult {
        stdout: """
          budget,home,amount,installer,date
          County,12 Alder Road,875.09,Ana,2027-02-01
          County,3 Birch Lane,250.50,Ana,2027-02-02
          County,9 Fern Court,500.25,Ana,2027-02-03
          Winter fund,12 Alder Road,1296.00,Ana,2027-02-01
          Winter fund,3 Birch Lane,2000.00,Ana,2027-02-02
          Winter fund,9 Fern Court,999.75,Ana,2027-02-03
          Utility,12 Alder Road,2150.00,Ana,2027-02-01
          Utility,3 Birch Lane,500.00,Ana,2027-02-02
          Utility,9 Fern Court,350.00,Ana,2027-02-03

          """,
      }
  })
}

test "a home that its budgets can cover isn't refused for the sake of rounding" with scenarios {
  with_tool(() => {
    booked = "3 Birch Lane: booked\n  money      holds"
    expect run_one_job_funded_by(then_county, county: "1400.00").stdout
      .starts_with("{booked} 1,375.25 from Utility, 1,375.25 from County\n")
    expect run_one_job_funded_by(
      half_in_hundreds + `, {"budget": "County", "round_to": 50.00}`
    ).stdout.starts_with("{booked} 1,300.00 from Utility, 1,450.50 from County\n")
  })
}

test "a share stays unrounded if the next budget's limit is a cent too low" with scenarios {
  with_tool(() => {
    enough = half_in_hundreds + `, {"budget": "County", "up_to": 1450.50, "round_to": 50.00}`
    jobs = [
      job("3 Birch Lane", "2750.50", enough),
      job("7 Dale View", "2750.50", enough.replace("1450.50", "1450.49")),
    ]
    budgets = `"Utility": 5000.00, "County": 9000.00`
    expect run_plan(jobs, budgets, calendars: five_days, options: "--calm --statement")
      == CommandResult {
        stdout: """
          budget,home,amount,installer,date
          Utility,3 Birch Lane,1300.00,Ana,2027-02-01
          Utility,7 Dale View,1375.25,Ana,2027-02-02
          County,3 Birch Lane,1450.50,Ana,2027-02-01
          County,7 Dale View,1375.25,Ana,2027-02-02

          """,
      }
  })
}

test "a refusal shows no rounding" with scenarios {
  with_tool(() => {
    jobs = [
      job("3 Birch Lane", "2750.50", then_county),
      job(
        "9 Fern Court",
        "1850.00",
        half_in_hundreds + `, {"budget": "County", "round_to": 50.00}`,
      ),
    ]
    expect run_plan(jobs, `"County": 1000.00, "Utility": 5000.00`, `"loft roll": 60`, five_days)
      == CommandResult {
        stdout: """
          3 Birch Lane: undone, because the grant office refused
            money      refused: only 2,375.25 of 2,750.50 available: 1,375.25 from Utility, 1,000.00 from County
            materials  not asked for
            installer  not asked for
          9 Fern Court: booked
            money      holds 900.00 from Utility, 950.00 from County
            materials  holds 10 loft roll
            installer  holds Ana on 2027-02-01

          Budget            Supplied    Held      Left
          County            1,000.00  950.00     50.00
          Utility           5,000.00  900.00  4,100.00

          Material          Supplied    Held      Left
          loft roll               60      10        50

          Installer's days  Supplied    Held      Left
          Ana                      5       1         4

          Settled after 1.313s, with 1 job booked and 1 undone.
          8 messages sent, 0 lost, 0 repeated. 0 crashes.

          """,
      }
  })
}

test "an undone job gives back its rounded shares, through crashes" with scenarios {
  with_tool(() => {
    jobs = [
      job("21 Elm Street", "2750.50", then_county, rolls: 30),
      job("7 Dale View", "3100.00", then_county),
    ]
    budgets = `"County": 9000.00, "Utility": 1350.00`
    options = "--seed 38 --crash 10 --repeat 30 --gap 20s --history"
    expect run_plan(jobs, budgets, `"loft roll": 20`, five_days, options)
      == CommandResult { stdout: rounded_history.utf8_lossy() }
  })
}

test "rounded shares come back when a cancellation overtakes the request for an installer"
    with scenarios {
  with_tool(() => {
    jobs = [job("3 Birch Lane"), job("7 Dale View", "2750.50", then_county)]
    budgets = `"County": 10000.00, "Utility": 2000.00`
    options = `--seed 517 --tries 1 --late 20 --loss 0 --crash 8 --job "7 Dale View"`
    expect run_plan(jobs, budgets, calendars: five_days, options: options)
      == CommandResult { stdout: late_request_history.utf8_lossy() }
  })
}

test "a share of the largest cost is rounded exactly" with scenarios {
  with_tool(() => {
    most = "92233720368547758.07"
    funding = `{"budget": "Utility", "percent": 33, "round_to": 1000.00}, {"budget": "County"}`
    jobs = [job("1 High St", most, funding)]
    budgets = "\"County\": {most}, \"Utility\": {most}"
    expect run_plan(jobs, budgets, `"loft roll": 60`, five_days, "--calm --statement")
      == CommandResult {
        stdout: """
          budget,home,amount,installer,date
          County,1 High St,61796592646927758.07,Ana,2027-02-01
          Utility,1 High St,30437127721620000.00,Ana,2027-02-01

          """,
      }
  })
}

test "a bad `round_to` is a mistake in the plan" with scenarios {
  (value, reason) = each(
    ("0", "must be above zero"),
    ("0.005", "must have at most 2 digits after the point"),
    ("null", "is null"),
  )

  with_tool(() => {
    expect run_one_job_funded_by(then_county.replace("100.00", value)) == CommandResult {
      exit_code: 1,
      stderr: "retrofit: plan.json: jobs[0].funding[0].round_to: {reason}\n",
    }
  })
}
