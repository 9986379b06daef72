// Names that are alike, blank or unprintable, and those that are printed as typed.
import server/scenarios { CommandResult, run_command }
import ./helpers { job, run_plan, with_tool }

fn refused_as_alike(kind: Str, first: Str, second: Str, invisible: Str? = none) -> CommandResult {
  ending = invisible.map(codes => ", apart from invisible characters: {codes}") else ""
  CommandResult {
    exit_code: 1,
    stderr: "retrofit: plan.json: the {kind} \"{first}\" and \"{second}\" differ only in case, "
      + "spacing or how an accent is typed{ending}\n",
  }
}

test "a home that's listed under two spellings is refused" with scenarios {
  with_tool(() => {
    expect run_plan([job("3 Birch Lane"), job("7 Dale View"), job("3 Birch Lane ")])
      == refused_as_alike("homes", "3 Birch Lane", "3 Birch Lane ")
    expect run_plan([job("3 Birch Lane"), job(`3\u00a0BIRCH  Lane`)])
      == refused_as_alike("homes", "3 Birch Lane", "3\u{a0}BIRCH  Lane")
  })
}

test "an installer under two spellings is refused, even with an empty calendar" with scenarios {
  with_tool(() => {
    jobs = [job("3 Birch Lane", days: (1, 1)), job("7 Dale View", days: (1, 1))]
    calendars = `"Ben": ["2027-02-01"], "Ana": ["2027-02-03"], " ben": ["2027-02-01"]`
    expect run_plan(jobs, calendars: calendars) == refused_as_alike("installers", "Ben", " ben")

    accented = `"Jos\u00e9 Ruiz": ["2027-02-01"], "Jose\u0301 Ruiz": []`
    expect run_plan([job("3 Birch Lane")], calendars: accented)
      == refused_as_alike("installers", "Jos\u{e9} Ruiz", "Jose\u{301} Ruiz")
  })
}

test "a budget or a material under two spellings is refused, even if it's unused" with scenarios {
  with_tool(() => {
    budgets = `"Winter fund": 6000.00, "Winter Fund": 6000.00`
    expect run_plan([job("3 Birch Lane", budget: "Winter fund")], budgets: budgets)
      == refused_as_alike("budgets", "Winter fund", "Winter Fund")
    expect run_plan([job("3 Birch Lane")], stock: `"loft roll": 40, "loft  roll": 40`)
      == refused_as_alike("materials", "loft roll", "loft  roll")
  })
}

test "an invisible character doesn't make a second home or installer" with scenarios {
  with_tool(() => {
    expect run_plan([job("3 Birch Lane"), job("7 Dale View"), job(`3 Birch Lane\u200b`)])
      == refused_as_alike("homes", "3 Birch Lane", "3 Birch Lane\u{200b}", "U+200B")

    jobs = [job("3 Birch Lane", days: (1, 1)), job("7 Dale View", days: (1, 1))]
    expect run_plan(jobs, calendars: `"Ben": ["2027-02-01"], "\ufeffBen": ["2027-02-01"]`)
      == refused_as_alike("installers", "Ben", "\u{feff}Ben", "U+FEFF")
  })
}

test "an invisible character by a space or an accent doesn't make a second budget or material"
    with scenarios {
  with_tool(() => {
    budgets = `"County": 10000, "Winter\u00ad fund": 6000, "WINTER \u2060 FUND": 6000`
    expect run_plan([job("3 Birch Lane")], budgets: budgets)
      == refused_as_alike("budgets", "Winter\u{ad} fund", "WINTER \u{2060} FUND", "U+00AD, U+2060")

    stock = `"loft roll": 40, "li\u00e8ge": 5, "lie\u034f\u0300ge": 5`
    expect run_plan([job("3 Birch Lane")], stock: stock)
      == refused_as_alike("materials", "li\u{e8}ge", "lie\u{34f}\u{300}ge", "U+034F")
  })
}

test "a home with only invisible characters and spaces is refused as blank" with scenarios {
  with_tool(() => {
    expect run_plan([job(`\u3164 \u00ad`)]) == CommandResult {
      exit_code: 1,
      stderr: "retrofit: plan.json: jobs[0].home: must be one line of text, and not blank\n",
    }
  })
}

test "an unprintable character in a name is given by its number" with scenarios {
  with_tool(() => {
    expect run_plan([job(`3 Birch Lane\u200e`)]) == CommandResult {
      exit_code: 1,
      stderr: "retrofit: plan.json: jobs[0].home: has an unprintable character, U+200E\n",
    }

    expect run_plan([job("3 Birch Lane")], calendars: `"Ben\tHill": ["2027-02-01"]`)
      == CommandResult {
        exit_code: 1,
        stderr: "retrofit: plan.json: calendars.Ben\\tHill: "
          + "its name has an unprintable character, U+0009\n",
      }
  })
}

test "an unprintable key is given by its number, even if its value is a string" with scenarios {
  with_tool(() => {
    calendars = each(`"Ben\u200e": "2027-02-01"`, `"Ben\u200e":"2027-02-01\t"`)
    expect run_plan([job("3 Birch Lane")], calendars: calendars) == CommandResult {
      exit_code: 1,
      stderr: "retrofit: plan.json: calendars.Ben\\u200e: "
        + "its name has an unprintable character, U+200E\n",
    }
  })
}

test "a name with an invisible character runs, and is printed as typed" with scenarios {
  with_tool(() => {
    persian = "\u{639}\u{644}\u{6cc}\u{200c}\u{631}\u{636}\u{627}"
    jobs = [job("1 1 High St"), job(`1\u200b1 High St`)]
    calendars = "\"{persian}\": [\"2027-02-01\"], \"Ben\": [\"2027-02-02\"]"
    expect run_plan(jobs, calendars: calendars, options: "--calm --statement") == CommandResult {
      stdout: """
        budget,home,amount,installer,date
        County,1 1 High St,4000.00,{persian},2027-02-01
        County,1\u{200b}1 High St,4000.00,Ben,2027-02-02

        """,
    }

    output = run_command("plan.json --calm --history").stdout
    expect output.contains("  1\u{200b}1 High St  ") and output.contains("\n{persian}  ")
    expect run_command("plan.json --job \"11 High St\"").exit_code == 2
  })
}

test "other differences make two names, which are printed as typed" with scenarios {
  with_tool(() => {
    jobs = [
      job("1 1 High St", days: (1, 1)),
      job("11  High St", days: (1, 1)),
      job("county", "2000.01"),
    ]
    calendars = `"Jose": ["2027-02-01"], "Jos\u00e9": ["2027-02-01", "2027-02-02"]`
    expect run_plan(jobs, calendars: calendars) == CommandResult {
      stdout: """
        1 1 High St: booked
          money      holds 4,000.00 from County
          materials  holds 10 loft roll
          installer  holds Jose on 2027-02-01
        11  High St: booked
          money      holds 4,000.00 from County
          materials  holds 10 loft roll
          installer  holds José on 2027-02-01
        county: undone, because the grant office refused
          money      refused: only 2,000.00 from County left
          materials  not asked for
          installer  not asked for

        Budget             Supplied      Held      Left
        County            10,000.00  8,000.00  2,000.00

        Material           Supplied      Held      Left
        loft roll                40        20        20

        Installer's days   Supplied      Held      Left
        Jose                      1         1         0
        José                      2         1         1

        Settled after 2.105s, with 2 jobs booked and 1 undone.
        14 messages sent, 0 lost, 0 repeated. 0 crashes.

        """,
    }
  })
}

test "--job has to match exactly" with scenarios {
  with_tool(() => {
    expect run_command(`winter --job "3 birch lane"`)
      == CommandResult { exit_code: 2, stderr: "retrofit: the plan has no job for 3 birch lane\n" }
  })
}
