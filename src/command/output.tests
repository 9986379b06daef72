// The report and the history.
import server/scenarios { CommandResult, run_command }
import ./helpers { job, run_plan, three_days, two_materials, with_tool }

const calm_report: [u8] = embed "../../test/winter-calm.out"
const overtaken_history: [u8] = embed "../../test/winter-birch.out"

test "a calm run of the example prints the expected report" with scenarios {
  with_tool(() => {
    expect run_command("winter --calm") == CommandResult { stdout: calm_report.utf8_lossy() }
  })
}

test "the smallest and largest plans" with scenarios {
  with_tool(() => {
    expect run_command("empty").stdout
      .contains("Settled after 0s, with 0 jobs booked and 0 undone.")
    expect run_command("fortune --calm").stdout
      .starts_with("Manor: booked\n  money      holds 92,233,720,368,547,758.07 from All\n")
  })
}

test "a plan with no jobs reports its supplies as untouched" with scenarios {
  with_tool(() => {
    expect run_plan([], stock: two_materials, calendars: three_days, options: "") == CommandResult {
      stdout: """

        Budget             Supplied  Held       Left
        County            10,000.00  0.00  10,000.00

        Material           Supplied  Held       Left
        loft roll                40     0         40
        draft strip               5     0          5

        Installer's days   Supplied  Held       Left
        Ana                       3     0          3

        Settled after 0s, with 0 jobs booked and 0 undone.
        0 messages sent, 0 lost, 0 repeated. 0 crashes.

        """,
    }
  })
}

test "installers with no free days come last in the report, in the plan's order" with scenarios {
  with_tool(() => {
    calendars = `"Warm Homes Cooperative": [], "Ben": ["2027-02-02", "2027-02-03"], `
      + `"Cy": [], "Ana": ["2027-02-01"]`
    expect run_plan([job("3 Birch Lane")], calendars: calendars) == CommandResult {
      stdout: """
        3 Birch Lane: booked
          money      holds 4,000.00 from County
          materials  holds 10 loft roll
          installer  holds Ana on 2027-02-01

        Budget                   Supplied      Held      Left
        County                  10,000.00  4,000.00  6,000.00

        Material                 Supplied      Held      Left
        loft roll                      40        10        30

        Installer's days         Supplied      Held      Left
        Ana                             1         1         0
        Ben                             2         0         2
        Warm Homes Cooperative          0         0         0
        Cy                              0         0         0

        Settled after 352ms, with 1 job booked and 0 undone.
        6 messages sent, 0 lost, 0 repeated. 0 crashes.

        """,
    }
  })
}

test "the history comes before the report, and has the messages only if they're asked for"
    with scenarios {
  with_tool(() => {
    decisions = run_command("winter --calm --history").stdout
    everything = run_command("winter --calm --messages").stdout
    for output in [decisions, everything] {
      expect output.ends_with(calm_report) and output.contains("releases 12 loft roll")
    }

    request = "sends #1 to the grant office: reserve 4,200.00 from County\n"
    expect everything.contains(request) and not decisions.contains("sends")
  })
}

test "one job's history, where a cancellation overtakes its request" with scenarios {
  with_tool(() => {
    expect run_command(`winter --seed 2643 --late 30 --crash 10 --tries 1 --job "3 Birch Lane"`)
      == CommandResult { stdout: overtaken_history.utf8_lossy() }
  })
}

test "one job's history has its messages if they're asked for" with scenarios {
  with_tool(() => {
    output = run_command(`winter --calm --messages --job "7 Dale View"`).stdout
    expect output.count(" sends #") == 6 and output.count(" gets #") == 6
    expect output.contains(" to the grant office: cancel\n")
    for answer in ["granted", "refused", "canceled"] {
      expect output.count(" to the coordinator: {answer}\n") == 1
    }
  })
}
