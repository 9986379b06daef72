// The options, their limits and the exit codes.
import server/scenarios { CommandResult, run_command, start_command }
import ../history
import ../network { Faults }
import ../plan
import ../report
import ../simulation { Settings }
import ./helpers { job, run_plan, winter, with_tool }

// What `--messages` prints for the example, with no command line in between.
fn story(settings: Settings) -> Text {
  given = plan.parse(winter)
  run = simulation.run(given, settings)
  history.render(given, run, history.View { shows_messages: true })
    + "\n"
    + report.whole(given, run)
}

// No two values are alike, so that a swap would show.
const every_option = "--seed 9 --loss 21 --repeat 32 --late 43 --delay 7s --crash 14 --downtime 3s "
  + "--storm 11s --gap 2500ms --tries 2"

test "each fault's option has its effect" with scenarios {
  with_tool(() => {
    quiet = "winter --loss 0 --repeat 0 --late 0 --crash 0"
    expect run_command(quiet).stdout.ends_with("36 messages sent, 0 lost, 0 repeated. 0 crashes.\n")
    expect run_command("{quiet} --repeat 100").stdout.contains("3 jobs booked and 3 undone")
    expect not run_command("{quiet} --repeat 100").stdout.contains(" 0 repeated")
    expect run_command("{quiet} --loss 100").stdout.contains("0 jobs booked and 6 undone")
    expect run_command("{quiet} --late 100 --delay 1h").stdout
      .contains("0 jobs booked and 6 undone")
    expect not run_command("{quiet} --crash 50").stdout.contains(" 0 crashes")
  })
}

test "every option reaches the simulation" with scenarios {
  settings = Settings {
    seed: 9,
    faults: Faults { loss: 21, repeat: 32, late: 43, delay: 7s },
    crash: 14,
    downtime: 3s,
    storm: 11s,
    gap: 2500ms,
    tries: 2,
  }

  with_tool(() => {
    expect run_command("winter --messages {every_option}").stdout == story(settings)
  })
}

test "--calm turns off every fault, and keeps the seed and the gap" with scenarios {
  with_tool(() => {
    expect run_command("winter --messages --calm {every_option}").stdout
      == story(Settings { seed: 9, gap: 2500ms })
  })
}

test "--calm alone runs the simulation's defaults, whatever --storm says" with scenarios {
  with_tool(() => {
    expect run_command("winter --messages --calm {each("", "--storm 0s")}").stdout
      == story(Settings {})
  })
}

test "the options' defaults" with scenarios {
  defaults = Settings {
    seed: 1,
    faults: Faults { loss: 10, repeat: 10, late: 10, delay: 15s },
    crash: 4,
    downtime: 4s,
    storm: 1m,
    gap: 1s,
    tries: 4,
  }

  with_tool(() => {
    expect run_command("winter --messages").stdout == story(defaults)

    // This run outlasts the storm, and uses up its tries.
    expect run_command("winter --messages --loss 100").stdout
      == story(Settings { ..defaults, faults: Faults { ..defaults.faults, loss: 100 } })
  })
}

test "a gap that would run the clock out is refused" with scenarios {
  with_tool(() => {
    expect run_command("winter --calm --tries 1 --gap 52560000h").stdout
      .contains("3 jobs booked and 3 undone.\n36 messages sent")

    refused = CommandResult {
      exit_code: 2,
      stderr: "retrofit: --gap is too long: the last job has to start within 30,000 years\n",
    }

    expect run_command("winter --calm --tries 1 --gap {each("52560001h", "200000000h")}") == refused
    two_jobs = [job("3 Birch Lane"), job("7 Dale View")]
    expect run_plan(two_jobs, options: "--calm --gap 262800001h") == refused
  })
}

test "an outage or a delay that would run the clock out is refused" with scenarios {
  options = each(
    "--gap 52560000h --crash 100 --late 0 --downtime 300000000h --storm 300000000h",
    "--gap 52560000h --crash 0 --late 10 --delay 300000000h --storm 1ms --seed 1",
  )

  with_tool(() => {
    expect run_command("winter --loss 0 --repeat 0 --tries 1 {options}") == CommandResult {
      exit_code: 2,
      stderr: "retrofit: the run would last over 36,000 years: "
        + "shorten --gap, --delay, --downtime or --storm\n",
    }
  })
}

test "a storm that's longer than the clock is fine, if the run ends first" with scenarios {
  with_tool(() => {
    expect run_command("winter --storm 320000000h") == run_command("winter --storm 1h")
  })
}

test "a bad plan exits with 1, a bad option or file with 2, and a closed pipe with 141"
    with scenarios {
  with_tool(() => {
    expect run_command("bad") == CommandResult {
      exit_code: 1,
      stderr: "retrofit: bad: budgets.County: can't be negative\n",
    }

    expect run_command("x")
      == CommandResult { exit_code: 2, stderr: "retrofit: \"x\": no such file or folder\n" }
    expect run_command("winter --job Nowhere")
      == CommandResult { exit_code: 2, stderr: "retrofit: the plan has no job for Nowhere\n" }
    expect run_command("winter {each("--loss 101", "--tries 0", "--gap=-1s")}").exit_code == 2
    for option in ["loss", "repeat", "late", "crash"] {
      expect run_command("winter --{option} 101").exit_code == 2
    }

    for option in ["delay", "downtime", "storm"] {
      expect run_command("winter --{option}=-1s").exit_code == 2
    }

    process = start_command("winter")
    process.close_output()
    expect process.wait_for_exit(1m) == 141
  })
}
