// When the coordinator sends its orders.
import server/scenarios { CommandResult }
import ./helpers { job, run_plan, three_days, two_materials, with_tool }

const retries_history: [u8] = embed "../../test/retries.out"

test "a run with no crash isn't paced" with scenarios {
  with_tool(() => {
    jobs = [
      job("12 Alder Road"),
      job("3 Birch Lane", "2750.50"),
      job("48 Cedar Close", "3000.00"),
      job("7 Dale View", "200.00", rolls: 5),
    ]
    calendars = `"Ana": ["2027-02-01"], "Ben": ["2027-02-01", "2027-02-02"]`
    options = "--crash 0 --gap 0s --loss 30 --seed 3"
    expect run_plan(jobs, calendars: calendars, options: options) == CommandResult {
      stdout: """
        12 Alder Road: booked
          money      holds 4,000.00 from County
          materials  holds 10 loft roll
          installer  holds Ben on 2027-02-01
        3 Birch Lane: undone, because the scheduler refused
          money      released 2,750.50 from County
          materials  released 10 loft roll
          installer  refused: no installer free on the job's days
        48 Cedar Close: booked
          money      holds 3,000.00 from County
          materials  holds 10 loft roll
          installer  holds Ben on 2027-02-02
        7 Dale View: booked
          money      holds 200.00 from County
          materials  holds 5 loft roll
          installer  holds Ana on 2027-02-01

        Budget             Supplied      Held      Left
        County            10,000.00  7,200.00  2,800.00

        Material           Supplied      Held      Left
        loft roll                40        25        15

        Installer's days   Supplied      Held      Left
        Ana                       1         1         0
        Ben                       2         2         0

        Settled after 12.775s, with 3 jobs booked and 1 undone.
        46 messages sent, 10 lost, 6 repeated. 0 crashes.

        """,
    }
  })
}

test "by default a request is sent four times, and its cancellation until it's answered"
    with scenarios {
  with_tool(() => {
    jobs = [job("3 Birch Lane")]
    options = "--seed 4 --loss 100 --storm 20s --messages"
    expect run_plan(jobs, stock: two_materials, calendars: three_days, options: options)
      == CommandResult { stdout: retries_history.utf8_lossy() }
  })
}
