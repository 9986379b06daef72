// The funders' statement.
import server/scenarios { CommandResult, run_command }
import ./helpers {
  job, run_after_undone_job, run_jobs_that_drain_budgets, run_plan, utility_first, with_tool,
}

test "the statement has a row for each share of a booked job, by budget and then by job"
    with scenarios {
  with_tool(() => {
    capped = `{"budget": "Warm Homes, North", "up_to": 1500.00}, {"budget": "County"}`
    all_three = `{"budget": "Warm Homes, North"}, {"budget": "County"}, {"budget": "Parish"}`
    jobs = [
      job("Flat 2, Alder Road", "4200.50", capped),
      job("3 Birch Lane", "2000.00", `{"budget": "Parish"}, {"budget": "County"}`, rolls: 30),
      job(`\"Ivy\" Cottage`, "2750.00", all_three),
      job("7 Dale View", "0.00"),
    ]
    budgets = `"County": 9000.00, "Warm Homes, North": 2500.00, "Parish": 100.00`
    calendars = `"Ana": ["2027-02-01", "2027-02-03"], "Ben, Son & Co": ["2027-02-02"]`
    rows = [
      `budget,home,amount,installer,date`,
      `County,"Flat 2, Alder Road",2700.50,Ana,2027-02-01`,
      `County,"""Ivy"" Cottage",1750.00,"Ben, Son & Co",2027-02-02`,
      `"Warm Homes, North","Flat 2, Alder Road",1500.00,Ana,2027-02-01`,
      `"Warm Homes, North","""Ivy"" Cottage",1000.00,"Ben, Son & Co",2027-02-02`,
    ]
    expect run_plan(jobs, budgets, `"loft roll": 35`, calendars, "--calm --statement")
      == CommandResult { stdout: rows.join("\n") + "\n" }
  })
}

test "the statement of a run with faults" with scenarios {
  with_tool(() => {
    expect run_jobs_that_drain_budgets("--seed 7 --loss 30 --gap 0s --statement") == CommandResult {
      stdout: """
        budget,home,amount,installer,date
        County,48 Cedar Close,2000.00,Ana,2027-02-03
        County,9 Fern Court,3900.00,Ben,2027-02-01
        County,5 Hazel Row,500.00,Ana,2027-02-01
        Winter fund,9 Fern Court,2000.00,Ben,2027-02-01
        Utility,9 Fern Court,1500.00,Ben,2027-02-01
        Utility,2 Gorse Way,500.00,Ben,2027-02-02

        """,
    }
  })
}

test "the smallest and largest statements" with scenarios {
  with_tool(() => {
    header = "budget,home,amount,installer,date\n"
    expect run_command("{each("empty", "winter --loss 100")} --statement")
      == CommandResult { stdout: header }
    expect run_command("fortune --calm --statement").stdout
      == header + "All,Manor,92233720368547758.07,Ana,2027-02-01\n"
  })
}

test "--statement is refused with any kind of history" with scenarios {
  option = each("--history", "--messages", `--job "3 Birch Lane"`, "--job Nowhere")
  with_tool(() => {
    expect run_after_undone_job(
      job("3 Birch Lane", "4000.00", utility_first),
      "--statement {option}",
    )
      == CommandResult {
        exit_code: 2,
        stderr: "retrofit: --statement can't be used with --history, --messages or --job (see --help)\n",
      }
  })
}
