// These tests run the real main on a simulated machine.
import server/scenarios { CommandResult, run_command, start_command }

const winter: [u8] = embed "../examples/winter.json"
const calm_report: [u8] = embed "../test/winter-calm.out"
const overtaken_history: [u8] = embed "../test/winter-birch.out"
const shared_report: [u8] = embed "../test/shared-calm.out"
const shared_history: [u8] = embed "../test/shared-crashes.out"
const rounded_report: [u8] = embed "../test/rounded-calm.out"
const rounded_history: [u8] = embed "../test/rounded-crashes.out"

// The largest amount of money that a plan can hold.
const fortune = `{"budgets": {"All": 92233720368547758.07}, "stock": {}, `
  + `"calendars": {"Ana": ["2027-02-01"]}, "jobs": [{"home": "Manor", "budget": "All", `
  + `"cost": 92233720368547758.07, "materials": {}, `
  + `"earliest": "2027-02-01", "latest": "2027-02-01"}]}`

fn with_tool(scene: fn()) {
  files: List<(Str, [u8])> = [
    ("winter", winter),
    ("fortune", fortune),
    ("empty", `{"budgets": {}, "stock": {}, "calendars": {}, "jobs": []}`),
    ("bad", `{"budgets": {"County": -1}}`),
  ]

  scenarios.run(main, autostart: false, files: files, scene)
}

test "a calm run of the example prints the expected report" with scenarios {
  with_tool(() => {
    expect run_command("winter --calm") == CommandResult { stdout: calm_report.utf8_lossy() }
  })
}

test "one job's history, where a cancellation overtakes its request" with scenarios {
  with_tool(() => {
    expect run_command(`winter --seed 2643 --late 30 --crash 10 --tries 1 --job "3 Birch Lane"`)
      == CommandResult { stdout: overtaken_history.utf8_lossy() }
  })
}

test "one job's history has its messages if they're asked for" with scenarios {
  with_tool(() => {
    output = run_command(`winter --calm --messages --job "7 Dale View"`).stdout
    expect output.count(" sends #") == 6 and output.count(" gets #") == 6
    expect output.contains(" to the grant office: cancel\n")
    for answer in ["granted", "refused", "canceled"] {
      expect output.count(" to the coordinator: {answer}\n") == 1
    }
  })
}

test "the history comes before the report, and has the messages only if they're asked for"
    with scenarios {
  with_tool(() => {
    decisions = run_command("winter --calm --history").stdout
    everything = run_command("winter --calm --messages").stdout
    for output in [decisions, everything] {
      expect output.ends_with(calm_report) and output.contains("releases 12 loft roll")
    }

    request = "sends #1 to the grant office: reserve 4,200.00 from County\n"
    expect everything.contains(request) and not decisions.contains("sends")
  })
}

test "each fault's option has its effect" with scenarios {
  with_tool(() => {
    quiet = "winter --loss 0 --repeat 0 --late 0 --crash 0"
    expect run_command(quiet).stdout.ends_with("36 messages sent, 0 lost, 0 repeated. 0 crashes.\n")
    expect run_command("{quiet} --repeat 100").stdout.contains("3 jobs booked and 3 undone")
    expect not run_command("{quiet} --repeat 100").stdout.contains(" 0 repeated")
    expect run_command("{quiet} --loss 100").stdout.contains("0 jobs booked and 6 undone")
    expect run_command("{quiet} --late 100 --delay 1h").stdout
      .contains("0 jobs booked and 6 undone")
    expect not run_command("{quiet} --crash 50").stdout.contains(" 0 crashes")
  })
}

// What `--messages` prints for the example, with no command line in between.
fn story(settings: Settings) -> Text {
  given = plan.parse(winter)
  run = simulation.run(given, settings)
  history.render(given, run, history.View { shows_messages: true })
    + "\n"
    + report.whole(given, run)
}

// No two values are alike, so that a swap would show.
const every_option = "--seed 9 --loss 21 --repeat 32 --late 43 --delay 7s --crash 14 --downtime 3s "
  + "--storm 11s --gap 2500ms --tries 2"

test "every option reaches the simulation" with scenarios {
  settings = Settings {
    seed: 9,
    faults: Faults { loss: 21, repeat: 32, late: 43, delay: 7s },
    crash: 14,
    downtime: 3s,
    storm: 11s,
    gap: 2500ms,
    tries: 2,
  }

  with_tool(() => {
    expect run_command("winter --messages {every_option}").stdout == story(settings)
  })
}

test "--calm turns off every fault, and keeps the seed and the gap" with scenarios {
  with_tool(() => {
    expect run_command("winter --messages --calm {every_option}").stdout
      == story(Settings { seed: 9, gap: 2500ms })
  })
}

test "--calm alone runs the simulation's defaults, whatever --storm says" with scenarios {
  with_tool(() => {
    expect run_command("winter --messages --calm {each("", "--storm 0s")}").stdout
      == story(Settings {})
  })
}

test "the options' defaults" with scenarios {
  defaults = Settings {
    seed: 1,
    faults: Faults { loss: 10, repeat: 10, late: 10, delay: 15s },
    crash: 4,
    downtime: 4s,
    storm: 1m,
    gap: 1s,
    tries: 4,
  }

  with_tool(() => {
    expect run_command("winter --messages").stdout == story(defaults)

    // This run outlasts the storm, and uses up its tries.
    expect run_command("winter --messages --loss 100").stdout
      == story(Settings { ..defaults, faults: Faults { ..defaults.faults, loss: 100 } })
  })
}

test "the smallest and largest plans" with scenarios {
  with_tool(() => {
    expect run_command("empty").stdout
      .contains("Settled after 0s, with 0 jobs booked and 0 undone.")
    expect run_command("fortune --calm").stdout
      .starts_with("Manor: booked\n  money      holds 92,233,720,368,547,758.07 from All\n")
  })
}

test "a gap that would run the clock out is refused" with scenarios {
  with_tool(() => {
    expect run_command("winter --calm --tries 1 --gap 52560000h").stdout
      .contains("3 jobs booked and 3 undone.\n36 messages sent")
    expect run_command("winter --calm --tries 1 --gap {each("52560001h", "200000000h")}")
      == CommandResult {
        exit_code: 2,
        stderr: "retrofit: --gap is too long: the last job has to start within 30,000 years\n",
      }
  })
}

test "an outage or a delay that would run the clock out is refused" with scenarios {
  options = each(
    "--gap 52560000h --crash 100 --late 0 --downtime 300000000h --storm 300000000h",
    "--gap 52560000h --crash 0 --late 10 --delay 300000000h --storm 1ms --seed 1",
  )

  with_tool(() => {
    expect run_command("winter --loss 0 --repeat 0 --tries 1 {options}") == CommandResult {
      exit_code: 2,
      stderr: "retrofit: the run would last over 36,000 years: "
        + "shorten --gap, --delay, --downtime or --storm\n",
    }
  })
}

test "a storm that's longer than the clock is fine, if the run ends first" with scenarios {
  with_tool(() => {
    expect run_command("winter --storm 320000000h") == run_command("winter --storm 1h")
  })
}

test "a bad plan exits with 1, a bad option or file with 2, and a closed pipe with 141"
    with scenarios {
  with_tool(() => {
    expect run_command("bad") == CommandResult {
      exit_code: 1,
      stderr: "retrofit: bad: budgets.County: can't be negative\n",
    }

    expect run_command("x")
      == CommandResult { exit_code: 2, stderr: "retrofit: \"x\": no such file or folder\n" }
    expect run_command("winter --job Nowhere")
      == CommandResult { exit_code: 2, stderr: "retrofit: the plan has no job for Nowhere\n" }
    expect run_command("winter {each("--loss 101", "--tries 0", "--gap=-1s")}").exit_code == 2
    for option in ["loss", "repeat", "late", "crash"] {
      expect run_command("winter --{option} 101").exit_code == 2
    }

    for option in ["delay", "downtime", "storm"] {
      expect run_command("winter --{option}=-1s").exit_code == 2
    }

    process = start_command("winter")
    process.close_output()
    expect process.wait_for_exit(1m) == 141
  })
}

// A job that needs `rolls` of loft roll, on one of `days` in February. It's paid for by the entries
// in `funding`, or else by a plain `budget`.
fn job(
  home: Str,
  cost: Str = "4000.00",
  funding: Str? = none,
  budget: Str = "County",
  rolls: Int = 10,
  days: (Int, Int) = (1, 5),
) -> Text {
  payer = funding.map(entries => "\"funding\": [{entries}]") else "\"budget\": \"{budget}\""
  """
    \{"home": "{home}", {payer}, "cost": {cost}, "materials": \{"loft roll": {rolls}},
    "earliest": "2027-02-{days.0.zero_pad(2)}", "latest": "2027-02-{days.1.zero_pad(2)}"}
    """
}

fn run_plan(
  jobs: [Text],
  budgets: Str = `"County": 10000.00`,
  stock: Str = `"loft roll": 40`,
  calendars: Str = `"Ben": ["2027-02-01", "2027-02-02"]`,
  options: Str = "--calm",
) -> CommandResult {
  scenarios.write_file(
    "plan.json",
    """
      \{"budgets": \{{budgets}}, "stock": \{{stock}}, "calendars": \{{calendars}},
      "jobs": [{jobs.join(", ")}]}
      """,
  )
  run_command("plan.json {options}")
}

fn refused_as_alike(kind: Str, first: Str, second: Str, invisible: Str? = none) -> CommandResult {
  ending = invisible.map(codes => ", apart from invisible characters: {codes}") else ""
  CommandResult {
    exit_code: 1,
    stderr: "retrofit: plan.json: the {kind} \"{first}\" and \"{second}\" differ only in case, "
      + "spacing or how an accent is typed{ending}\n",
  }
}

test "a home that's listed under two spellings is refused" with scenarios {
  with_tool(() => {
    expect run_plan([job("3 Birch Lane"), job("7 Dale View"), job("3 Birch Lane ")])
      == refused_as_alike("homes", "3 Birch Lane", "3 Birch Lane ")
    expect run_plan([job("3 Birch Lane"), job(`3\u00a0BIRCH  Lane`)])
      == refused_as_alike("homes", "3 Birch Lane", "3\u{a0}BIRCH  Lane")
  })
}

test "an installer under two spellings is refused, even with an empty calendar" with scenarios {
  with_tool(() => {
    jobs = [job("3 Birch Lane", days: (1, 1)), job("7 Dale View", days: (1, 1))]
    calendars = `"Ben": ["2027-02-01"], "Ana": ["2027-02-03"], " ben": ["2027-02-01"]`
    expect run_plan(jobs, calendars: calendars) == refused_as_alike("installers", "Ben", " ben")

    accented = `"Jos\u00e9 Ruiz": ["2027-02-01"], "Jose\u0301 Ruiz": []`
    expect run_plan([job("3 Birch Lane")], calendars: accented)
      == refused_as_alike("installers", "Jos\u{e9} Ruiz", "Jose\u{301} Ruiz")
  })
}

test "a budget or a material under two spellings is refused, even if it's unused" with scenarios {
  with_tool(() => {
    budgets = `"Winter fund": 6000.00, "Winter Fund": 6000.00`
    expect run_plan([job("3 Birch Lane", budget: "Winter fund")], budgets: budgets)
      == refused_as_alike("budgets", "Winter fund", "Winter Fund")
    expect run_plan([job("3 Birch Lane")], stock: `"loft roll": 40, "loft  roll": 40`)
      == refused_as_alike("materials", "loft roll", "loft  roll")
  })
}

test "an invisible character doesn't make a second home or installer" with scenarios {
  with_tool(() => {
    expect run_plan([job("3 Birch Lane"), job("7 Dale View"), job(`3 Birch Lane\u200b`)])
      == refused_as_alike("homes", "3 Birch Lane", "3 Birch Lane\u{200b}", "U+200B")

    jobs = [job("3 Birch Lane", days: (1, 1)), job("7 Dale View", days: (1, 1))]
    expect run_plan(jobs, calendars: `"Ben": ["2027-02-01"], "\ufeffBen": ["2027-02-01"]`)
      == refused_as_alike("installers", "Ben", "\u{feff}Ben", "U+FEFF")
  })
}

test "an invisible character by a space or an accent doesn't make a second budget or material"
    with scenarios {
  with_tool(() => {
    budgets = `"County": 10000, "Winter\u00ad fund": 6000, "WINTER \u2060 FUND": 6000`
    expect run_plan([job("3 Birch Lane")], budgets: budgets)
      == refused_as_alike("budgets", "Winter\u{ad} fund", "WINTER \u{2060} FUND", "U+00AD, U+2060")

    stock = `"loft roll": 40, "li\u00e8ge": 5, "lie\u034f\u0300ge": 5`
    expect run_plan([job("3 Birch Lane")], stock: stock)
      == refused_as_alike("materials", "li\u{e8}ge", "lie\u{34f}\u{300}ge", "U+034F")
  })
}

test "a name with an invisible character runs, and is printed as typed" with scenarios {
  with_tool(() => {
    persian = "\u{639}\u{644}\u{6cc}\u{200c}\u{631}\u{636}\u{627}"
    jobs = [job("1 1 High St"), job(`1\u200b1 High St`)]
    calendars = "\"{persian}\": [\"2027-02-01\"], \"Ben\": [\"2027-02-02\"]"
    expect run_plan(jobs, calendars: calendars, options: "--calm --statement") == CommandResult {
      stdout: """
        budget,home,amount,installer,date
        County,1 1 High St,4000.00,{persian},2027-02-01
        County,1\u{200b}1 High St,4000.00,Ben,2027-02-02

        """,
    }

    output = run_command("plan.json --calm --history").stdout
    expect output.contains("  1\u{200b}1 High St  ") and output.contains("\n{persian}  ")
    expect run_command("plan.json --job \"11 High St\"").exit_code == 2
  })
}

test "an unprintable character in a name is given by its number" with scenarios {
  with_tool(() => {
    expect run_plan([job(`3 Birch Lane\u200e`)]) == CommandResult {
      exit_code: 1,
      stderr: "retrofit: plan.json: jobs[0].home: has an unprintable character, U+200E\n",
    }

    expect run_plan([job("3 Birch Lane")], calendars: `"Ben\tHill": ["2027-02-01"]`)
      == CommandResult {
        exit_code: 1,
        stderr: "retrofit: plan.json: calendars.Ben\\tHill: "
          + "its name has an unprintable character, U+0009\n",
      }
  })
}

test "an unprintable key is given by its number, even if its value is a string" with scenarios {
  with_tool(() => {
    calendars = each(`"Ben\u200e": "2027-02-01"`, `"Ben\u200e":"2027-02-01\t"`)
    expect run_plan([job("3 Birch Lane")], calendars: calendars) == CommandResult {
      exit_code: 1,
      stderr: "retrofit: plan.json: calendars.Ben\\u200e: "
        + "its name has an unprintable character, U+200E\n",
    }
  })
}

test "a home with only invisible characters and spaces is refused as blank" with scenarios {
  with_tool(() => {
    expect run_plan([job(`\u3164 \u00ad`)]) == CommandResult {
      exit_code: 1,
      stderr: "retrofit: plan.json: jobs[0].home: must be one line of text, and not blank\n",
    }
  })
}

test "other differences make two names, which are printed as typed" with scenarios {
  with_tool(() => {
    jobs = [
      job("1 1 High St", days: (1, 1)),
      job("11  High St", days: (1, 1)),
      job("county", "2000.01"),
    ]
    calendars = `"Jose": ["2027-02-01"], "Jos\u00e9": ["2027-02-01", "2027-02-02"]`
    expect run_plan(jobs, calendars: calendars) == CommandResult {
      stdout: """
        1 1 High St: booked
          money      holds 4,000.00 from County
          materials  holds 10 loft roll
          installer  holds Jose on 2027-02-01
        11  High St: booked
          money      holds 4,000.00 from County
          materials  holds 10 loft roll
          installer  holds José on 2027-02-01
        county: undone, because the grant office refused
          money      refused: only 2,000.00 from County left
          materials  not asked for
          installer  not asked for

        Budget             Supplied      Held      Left
        County            10,000.00  8,000.00  2,000.00

        Material           Supplied      Held      Left
        loft roll                40        20        20

        Installer's days   Supplied      Held      Left
        Jose                      1         1         0
        José                      2         1         1

        Settled after 2.105s, with 2 jobs booked and 1 undone.
        14 messages sent, 0 lost, 0 repeated. 0 crashes.

        """,
    }
  })
}

test "installers with no free days come last in the report, in the plan's order" with scenarios {
  with_tool(() => {
    calendars = `"Warm Homes Cooperative": [], "Ben": ["2027-02-02", "2027-02-03"], `
      + `"Cy": [], "Ana": ["2027-02-01"]`
    expect run_plan([job("3 Birch Lane")], calendars: calendars) == CommandResult {
      stdout: """
        3 Birch Lane: booked
          money      holds 4,000.00 from County
          materials  holds 10 loft roll
          installer  holds Ana on 2027-02-01

        Budget                   Supplied      Held      Left
        County                  10,000.00  4,000.00  6,000.00

        Material                 Supplied      Held      Left
        loft roll                      40        10        30

        Installer's days         Supplied      Held      Left
        Ana                             1         1         0
        Ben                             2         0         2
        Warm Homes Cooperative          0         0         0
        Cy                              0         0         0

        Settled after 352ms, with 1 job booked and 0 undone.
        6 messages sent, 0 lost, 0 repeated. 0 crashes.

        """,
    }
  })
}

test "--job has to match exactly" with scenarios {
  with_tool(() => {
    expect run_command(`winter --job "3 birch lane"`)
      == CommandResult { exit_code: 2, stderr: "retrofit: the plan has no job for 3 birch lane\n" }
  })
}

test "a run with no crash isn't paced" with scenarios {
  with_tool(() => {
    jobs = [
      job("12 Alder Road"),
      job("3 Birch Lane", "2750.50"),
      job("48 Cedar Close", "3000.00"),
      job("7 Dale View", "200.00", rolls: 5),
    ]
    calendars = `"Ana": ["2027-02-01"], "Ben": ["2027-02-01", "2027-02-02"]`
    options = "--crash 0 --gap 0s --loss 30 --seed 3"
    expect run_plan(jobs, calendars: calendars, options: options) == CommandResult {
      stdout: """
        12 Alder Road: booked
          money      holds 4,000.00 from County
          materials  holds 10 loft roll
          installer  holds Ben on 2027-02-01
        3 Birch Lane: undone, because the scheduler refused
          money      released 2,750.50 from County
          materials  released 10 loft roll
          installer  refused: no installer free on the job's days
        48 Cedar Close: booked
          money      holds 3,000.00 from County
          materials  holds 10 loft roll
          installer  holds Ben on 2027-02-02
        7 Dale View: booked
          money      holds 200.00 from County
          materials  holds 5 loft roll
          installer  holds Ana on 2027-02-01

        Budget             Supplied      Held      Left
        County            10,000.00  7,200.00  2,800.00

        Material           Supplied      Held      Left
        loft roll                40        25        15

        Installer's days   Supplied      Held      Left
        Ana                       1         1         0
        Ben                       2         2         0

        Settled after 12.775s, with 3 jobs booked and 1 undone.
        46 messages sent, 10 lost, 6 repeated. 0 crashes.

        """,
    }
  })
}

const six_days = `"Ana": ["2027-02-01", "2027-02-03", "2027-02-05"], `
  + `"Ben": ["2027-02-01", "2027-02-02", "2027-02-04"]`

// Eight homes that use up three budgets.
fn run_jobs_that_drain_budgets(options: Str) -> CommandResult {
  funding = `{"budget": "Utility", "percent": 50, "up_to": 1500.00}, `
    + `{"budget": "Winter fund", "up_to": 2000.00}, {"budget": "County"}`
  jobs = [
    job("12 Alder Road", "4200.00", funding),
    job("3 Birch Lane", "2400.00", funding),
    job("21 Elm Street", "5000.00", funding, days: (15, 19)),
    job("48 Cedar Close", "2000.00"),
    job("7 Dale View", "7400.01", funding),
    job("9 Fern Court", "7400.00", funding),
    job("2 Gorse Way", "500.00", `{"budget": "Utility"}`),
    job("5 Hazel Row", "500.00"),
  ]
  budgets = `"County": 7000.00, "Winter fund": 5000.00, "Utility": 4000.00`
  run_plan(jobs, budgets, `"loft roll": 60`, six_days, options)
}

test "several budgets pay for a home, down to their last cent" with scenarios {
  with_tool(() => {
    expect run_jobs_that_drain_budgets("--calm")
      == CommandResult { stdout: shared_report.utf8_lossy() }
  })
}

test "funding handles an odd cent, a free job, shares of zero and limits that fall short"
    with scenarios {
  with_tool(() => {
    halves = `{"budget": "Utility", "percent": 50}, {"budget": "County", "percent": 50}`
    zeros = `{"budget": "Parish"}, {"budget": "Utility", "up_to": 0.00}, `
      + `{"budget": "County", "percent": 100, "up_to": 9000.00}`
    short = `{"budget": "County", "percent": 60}, {"budget": "Utility", "up_to": 1000.00}`
    ample = `{"budget": "County", "up_to": 250.00}, {"budget": "Utility", "percent": 80}`
    jobs = [
      job("1 High St", "100.01", halves),
      job("2 High St", "0.00", `{"budget": "Parish"}, {"budget": "County"}`),
      job("3 High St", "3000.00", zeros),
      job("4 High St", "4000.00", short),
      job("5 High St", "1000.00", ample),
    ]
    budgets = `"Utility": 10000.00, "County": 10000.00, "Parish": 0.00`
    expect run_plan(jobs, budgets, `"loft roll": 60`, six_days) == CommandResult {
      stdout: """
        1 High St: booked
          money      holds 50.01 from Utility, 50.00 from County
          materials  holds 10 loft roll
          installer  holds Ana on 2027-02-01
        2 High St: booked
          money      holds 0.00 from Parish
          materials  holds 10 loft roll
          installer  holds Ben on 2027-02-01
        3 High St: booked
          money      holds 3,000.00 from County
          materials  holds 10 loft roll
          installer  holds Ben on 2027-02-02
        4 High St: undone, because the grant office refused
          money      refused: only 3,400.00 of 4,000.00 available: 2,400.00 from County, 1,000.00 from Utility
          materials  not asked for
          installer  not asked for
        5 High St: booked
          money      holds 250.00 from County, 750.00 from Utility
          materials  holds 10 loft roll
          installer  holds Ana on 2027-02-03

        Budget             Supplied      Held      Left
        Utility           10,000.00    800.01  9,199.99
        County            10,000.00  3,300.00  6,700.00
        Parish                 0.00      0.00      0.00

        Material           Supplied      Held      Left
        loft roll                60        40        20

        Installer's days   Supplied      Held      Left
        Ana                       3         2         1
        Ben                       3         2         1

        Settled after 4.219s, with 4 jobs booked and 1 undone.
        26 messages sent, 0 lost, 0 repeated. 0 crashes.

        """,
    }
  })
}

const utility_first = `{"budget": "Utility", "up_to": 1500.00}, {"budget": "County"}`

// Runs a job that's undone for want of an installer, and then `second`.
fn run_after_undone_job(second: Text, options: Str = "--calm") -> CommandResult {
  run_plan(
    [job("21 Elm Street", "3000.00", utility_first, days: (15, 19)), second],
    `"County": 9000.00, "Utility": 2000.00`,
    `"loft roll": 20`,
    `"Ana": ["2027-02-01", "2027-02-03"]`,
    options,
  )
}

test "shares stay fixed through crashes, though money comes back to the first budget"
    with scenarios {
  with_tool(() => {
    birch = job("3 Birch Lane", "4000.00", utility_first)
    expect run_after_undone_job(birch, "--seed 1108 --gap 0s --crash 10 --messages")
      == CommandResult { stdout: shared_history.utf8_lossy() }
  })
}

test "funding that names a budget twice, or comes with a budget, is refused" with scenarios {
  with_tool(() => {
    twice = utility_first + `, {"budget": "Utility", "up_to": 500.00}`
    expect run_after_undone_job(job("3 Birch Lane", "4000.00", twice)) == CommandResult {
      exit_code: 1,
      stderr: "retrofit: plan.json: 3 Birch Lane: the funding names Utility twice\n",
    }

    both =
      job("3 Birch Lane", "4000.00", utility_first).replace(`"cost"`, `"budget": "County", "cost"`)
    expect run_after_undone_job(both) == CommandResult {
      exit_code: 1,
      stderr: "retrofit: plan.json: jobs[1]: must have either `budget` or `funding`, and not both\n",
    }
  })
}

test "the statement has a row for each share of a booked job, by budget and then by job"
    with scenarios {
  with_tool(() => {
    capped = `{"budget": "Warm Homes, North", "up_to": 1500.00}, {"budget": "County"}`
    all_three = `{"budget": "Warm Homes, North"}, {"budget": "County"}, {"budget": "Parish"}`
    jobs = [
      job("Flat 2, Alder Road", "4200.50", capped),
      job("3 Birch Lane", "2000.00", `{"budget": "Parish"}, {"budget": "County"}`, rolls: 30),
      job(`\"Ivy\" Cottage`, "2750.00", all_three),
      job("7 Dale View", "0.00"),
    ]
    budgets = `"County": 9000.00, "Warm Homes, North": 2500.00, "Parish": 100.00`
    calendars = `"Ana": ["2027-02-01", "2027-02-03"], "Ben, Son & Co": ["2027-02-02"]`
    rows = [
      `budget,home,amount,installer,date`,
      `County,"Flat 2, Alder Road",2700.50,Ana,2027-02-01`,
      `County,"""Ivy"" Cottage",1750.00,"Ben, Son & Co",2027-02-02`,
      `"Warm Homes, North","Flat 2, Alder Road",1500.00,Ana,2027-02-01`,
      `"Warm Homes, North","""Ivy"" Cottage",1000.00,"Ben, Son & Co",2027-02-02`,
    ]
    expect run_plan(jobs, budgets, `"loft roll": 35`, calendars, "--calm --statement")
      == CommandResult { stdout: rows.join("\n") + "\n" }
  })
}

test "the statement of a run with faults" with scenarios {
  with_tool(() => {
    expect run_jobs_that_drain_budgets("--seed 7 --loss 30 --gap 0s --statement") == CommandResult {
      stdout: """
        budget,home,amount,installer,date
        County,48 Cedar Close,2000.00,Ana,2027-02-03
        County,9 Fern Court,3900.00,Ben,2027-02-01
        County,5 Hazel Row,500.00,Ana,2027-02-01
        Winter fund,9 Fern Court,2000.00,Ben,2027-02-01
        Utility,9 Fern Court,1500.00,Ben,2027-02-01
        Utility,2 Gorse Way,500.00,Ben,2027-02-02

        """,
    }
  })
}

test "the smallest and largest statements" with scenarios {
  with_tool(() => {
    header = "budget,home,amount,installer,date\n"
    expect run_command("{each("empty", "winter --loss 100")} --statement")
      == CommandResult { stdout: header }
    expect run_command("fortune --calm --statement").stdout
      == header + "All,Manor,92233720368547758.07,Ana,2027-02-01\n"
  })
}

test "--statement is refused with any kind of history" with scenarios {
  option = each("--history", "--messages", `--job "3 Birch Lane"`, "--job Nowhere")
  with_tool(() => {
    expect run_after_undone_job(
      job("3 Birch Lane", "4000.00", utility_first),
      "--statement {option}",
    )
      == CommandResult {
        exit_code: 2,
        stderr: "retrofit: --statement can't be used with --history, --messages or --job (see --help)\n",
      }
  })
}

const five_days = `"Ana": ["2027-02-01", "2027-02-02", "2027-02-03", "2027-02-04", "2027-02-05"]`
const half_in_hundreds = `{"budget": "Utility", "percent": 50, "round_to": 100.00}`
const then_county = half_in_hundreds + `, {"budget": "County"}`

test "a funder pays in hundreds, and the next budget pays what that takes off" with scenarios {
  with_tool(() => {
    capped = then_county.replace(`"round_to"`, `"up_to": 1500.00, "round_to"`)
    jobs = [
      job("3 Birch Lane", "2750.50", then_county),
      job("12 Alder Road", "4200.00", capped),
      job("9 Fern Court", "199.99", then_county),
      job("5 Hazel Row", "199.98", then_county),
      job("2 Ivy Way", "0.00", then_county),
    ]
    expect run_plan(jobs, `"County": 12000.00, "Utility": 5000.00`, `"loft roll": 60`, five_days)
      == CommandResult { stdout: rounded_report.utf8_lossy() }
  })
}

test "each entry has its own `round_to`, and the statement has the rounded shares" with scenarios {
  with_tool(() => {
    by_percent = `{"budget": "Utility", "percent": 50, "round_to": 50.00}, `
      + `{"budget": "Winter fund", "percent": 30, "round_to": 1.00}, {"budget": "County"}`
    unlimited = `{"budget": "Utility", "round_to": 500.00}, `
      + `{"budget": "Winter fund", "round_to": 1000.00}, {"budget": "County"}`
    in_coins =
      `{"budget": "Utility"}, {"budget": "Winter fund", "up_to": 999.99, "round_to": 0.25}, `
        + `{"budget": "County", "round_to": 0.01}`
    jobs = [
      job("12 Alder Road", "4321.09", by_percent),
      job("3 Birch Lane", "2750.50", unlimited),
      job("9 Fern Court", "1850.00", in_coins),
    ]
    budgets = `"County": 9000.00, "Winter fund": 5000.00, "Utility": 3000.00`
    expect run_plan(jobs, budgets, `"loft roll": 60`, five_days, "--calm --statement")
      == CommandResult {
        stdout: """
          budget,home,amount,installer,date
          County,12 Alder Road,875.09,Ana,2027-02-01
          County,3 Birch Lane,250.50,Ana,2027-02-02
          County,9 Fern Court,500.25,Ana,2027-02-03
          Winter fund,12 Alder Road,1296.00,Ana,2027-02-01
          Winter fund,3 Birch Lane,2000.00,Ana,2027-02-02
          Winter fund,9 Fern Court,999.75,Ana,2027-02-03
          Utility,12 Alder Road,2150.00,Ana,2027-02-01
          Utility,3 Birch Lane,500.00,Ana,2027-02-02
          Utility,9 Fern Court,350.00,Ana,2027-02-03

          """,
      }
  })
}

test "a refusal shows no rounding" with scenarios {
  with_tool(() => {
    jobs = [
      job("3 Birch Lane", "2750.50", then_county),
      job(
        "9 Fern Court",
        "1850.00",
        half_in_hundreds + `, {"budget": "County", "round_to": 50.00}`,
      ),
    ]
    expect run_plan(jobs, `"County": 1000.00, "Utility": 5000.00`, `"loft roll": 60`, five_days)
      == CommandResult {
        stdout: """
          3 Birch Lane: undone, because the grant office refused
            money      refused: only 2,375.25 of 2,750.50 available: 1,375.25 from Utility, 1,000.00 from County
            materials  not asked for
            installer  not asked for
          9 Fern Court: booked
            money      holds 900.00 from Utility, 950.00 from County
            materials  holds 10 loft roll
            installer  holds Ana on 2027-02-01

          Budget            Supplied    Held      Left
          County            1,000.00  950.00     50.00
          Utility           5,000.00  900.00  4,100.00

          Material          Supplied    Held      Left
          loft roll               60      10        50

          Installer's days  Supplied    Held      Left
          Ana                      5       1         4

          Settled after 1.313s, with 1 job booked and 1 undone.
          8 messages sent, 0 lost, 0 repeated. 0 crashes.

          """,
      }
  })
}

test "an undone job gives back its rounded shares, through crashes" with scenarios {
  with_tool(() => {
    jobs = [
      job("21 Elm Street", "2750.50", then_county, rolls: 30),
      job("7 Dale View", "3100.00", then_county),
    ]
    budgets = `"County": 9000.00, "Utility": 1350.00`
    options = "--seed 38 --crash 10 --repeat 30 --gap 20s --history"
    expect run_plan(jobs, budgets, `"loft roll": 20`, five_days, options)
      == CommandResult { stdout: rounded_history.utf8_lossy() }
  })
}

test "a share of the largest cost is rounded exactly" with scenarios {
  with_tool(() => {
    most = "92233720368547758.07"
    funding = `{"budget": "Utility", "percent": 33, "round_to": 1000.00}, {"budget": "County"}`
    jobs = [job("1 High St", most, funding)]
    budgets = "\"County\": {most}, \"Utility\": {most}"
    expect run_plan(jobs, budgets, `"loft roll": 60`, five_days, "--calm --statement")
      == CommandResult {
        stdout: """
          budget,home,amount,installer,date
          County,1 High St,61796592646927758.07,Ana,2027-02-01
          Utility,1 High St,30437127721620000.00,Ana,2027-02-01

          """,
      }
  })
}

// Runs one job that costs 2,750.50.
fn run_one_job_funded_by(funding: Str, county: Str = "9000.00") -> CommandResult {
  budgets = "\"County\": {county}, \"Utility\": 5000.00"
  run_plan([job("3 Birch Lane", "2750.50", funding)], budgets, `"loft roll": 60`, five_days)
}

test "a home that its budgets can cover isn't refused for the sake of rounding" with scenarios {
  with_tool(() => {
    booked = "3 Birch Lane: booked\n  money      holds"
    expect run_one_job_funded_by(then_county, county: "1400.00").stdout
      .starts_with("{booked} 1,375.25 from Utility, 1,375.25 from County\n")
    expect run_one_job_funded_by(
      half_in_hundreds + `, {"budget": "County", "round_to": 50.00}`
    ).stdout.starts_with("{booked} 1,300.00 from Utility, 1,450.50 from County\n")
  })
}

test "a bad `round_to` is a mistake in the plan" with scenarios {
  (value, reason) = each(
    ("0", "must be above zero"),
    ("0.005", "must have at most 2 digits after the point"),
    ("null", "is null"),
  )

  with_tool(() => {
    expect run_one_job_funded_by(then_county.replace("100.00", value)) == CommandResult {
      exit_code: 1,
      stderr: "retrofit: plan.json: jobs[0].funding[0].round_to: {reason}\n",
    }
  })
}
