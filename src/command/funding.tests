// Jobs that several budgets pay for.
import server/scenarios { CommandResult }
import ./helpers {
  job, run_after_undone_job, run_jobs_that_drain_budgets, run_plan, six_days, three_days,
  two_materials, utility_first, with_tool,
}

const shared_report: [u8] = embed "../../test/shared-calm.out"
const shared_history: [u8] = embed "../../test/shared-crashes.out"

test "several budgets pay for a home, down to their last cent" with scenarios {
  with_tool(() => {
    expect run_jobs_that_drain_budgets("--calm")
      == CommandResult { stdout: shared_report.utf8_lossy() }
  })
}

test "funding handles an odd cent, a free job, shares of zero and limits that fall short"
    with scenarios {
  with_tool(() => {
    halves = `{"budget": "Utility", "percent": 50}, {"budget": "County", "percent": 50}`
    zeros = `{"budget": "Parish"}, {"budget": "Utility", "up_to": 0.00}, `
      + `{"budget": "County", "percent": 100, "up_to": 9000.00}`
    short = `{"budget": "County", "percent": 60}, {"budget": "Utility", "up_to": 1000.00}`
    ample = `{"budget": "County", "up_to": 250.00}, {"budget": "Utility", "percent": 80}`
    jobs = [
      job("1 High St", "100.01", halves),
      job("2 High St", "0.00", `{"budget": "Parish"}, {"budget": "County"}`),
      job("3 High St", "3000.00", zeros),
      job("4 High St", "4000.00", short),
      job("5 High St", "1000.00", ample),
    ]
    budgets = `"Utility": 10000.00, "County": 10000.00, "Parish": 0.00`
    expect run_plan(jobs, budgets, `"loft roll": 60`, six_days) == CommandResult {
      stdout: """
        1 High St: booked
          money      holds 50.01 from Utility, 50.00 from County
          materials  holds 10 loft roll
          installer  holds Ana on 2027-02-01
        2 High St: booked
          money      holds 0.00 from Parish
          materials  holds 10 loft roll
          installer  holds Ben on 2027-02-01
        3 High St: booked
          money      holds 3,000.00 from County
          materials  holds 10 loft roll
          installer  holds Ben on 2027-02-02
        4 High St: undone, because the grant office refused
          money      refused: only 3,400.00 of 4,000.00 available: 2,400.00 from County, 1,000.00 from Utility
          materials  not asked for
          installer  not asked for
        5 High St: booked
          money      holds 250.00 from County, 750.00 from Utility
          materials  holds 10 loft roll
          installer  holds Ana on 2027-02-03

        Budget             Supplied      Held      Left
        Utility           10,000.00    800.01  9,199.99
        County            10,000.00  3,300.00  6,700.00
        Parish                 0.00      0.00      0.00

        Material           Supplied      Held      Left
        loft roll                60        40        20

        Installer's days   Supplied      Held      Left
        Ana                       3         2         1
        Ben                       3         2         1

        Settled after 4.219s, with 4 jobs booked and 1 undone.
        26 messages sent, 0 lost, 0 repeated. 0 crashes.

        """,
    }
  })
}

test "shares stay fixed through crashes, though money comes back to the first budget"
    with scenarios {
  with_tool(() => {
    birch = job("3 Birch Lane", "4000.00", utility_first)
    expect run_after_undone_job(birch, "--seed 1108 --gap 0s --crash 10 --messages")
      == CommandResult { stdout: shared_history.utf8_lossy() }
  })
}

test "funding that names a budget twice, or comes with a budget, is refused" with scenarios {
  with_tool(() => {
    twice = utility_first + `, {"budget": "Utility", "up_to": 500.00}`
    expect run_after_undone_job(job("3 Birch Lane", "4000.00", twice)) == CommandResult {
      exit_code: 1,
      stderr: "retrofit: plan.json: 3 Birch Lane: the funding names Utility twice\n",
    }

    both =
      job("3 Birch Lane", "4000.00", utility_first).replace(`"cost"`, `"budget": "County", "cost"`)
    expect run_after_undone_job(both) == CommandResult {
      exit_code: 1,
      stderr: "retrofit: plan.json: jobs[1]: must have either `budget` or `funding`, and not both\n",
    }
  })
}

test "a plain budget is refused in other words than funding with one entry" with scenarios {
  with_tool(() => {
    jobs = [
      job("3 Birch Lane", "1000.01"),
      job("7 Dale View", "1000.01", `{"budget": "County"}`),
      job("9 Fern Court", "1000.00").replace(`"loft roll"`, `"draft strip": 0, "loft roll"`),
      job("5 Hazel Row", "0.00").replace(`"loft roll": 10`, ""),
    ]
    expect run_plan(jobs, `"County": 1000.00`, two_materials, three_days) == CommandResult {
      stdout: """
        3 Birch Lane: undone, because the grant office refused
          money      refused: only 1,000.00 from County left
          materials  not asked for
          installer  not asked for
        7 Dale View: undone, because the grant office refused
          money      refused: only 1,000.00 of 1,000.01 available: 1,000.00 from County
          materials  not asked for
          installer  not asked for
        9 Fern Court: booked
          money      holds 1,000.00 from County
          materials  holds 0 draft strip, 10 loft roll
          installer  holds Ana on 2027-02-01
        5 Hazel Row: booked
          money      holds 0.00 from County
          materials  holds an empty order
          installer  holds Ana on 2027-02-02

        Budget            Supplied      Held  Left
        County            1,000.00  1,000.00  0.00

        Material          Supplied      Held  Left
        loft roll               40        10    30
        draft strip              5         0     5

        Installer's days  Supplied      Held  Left
        Ana                      3         2     1

        Settled after 3.369s, with 2 jobs booked and 2 undone.
        16 messages sent, 0 lost, 0 repeated. 0 crashes.

        """,
    }
  })
}
