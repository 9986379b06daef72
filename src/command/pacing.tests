// When the coordinator sends its orders.
import server/scenarios { CommandResult }
import ./helpers { job, run_plan, with_tool }

test "a run with no crash isn't paced" with scenarios {
  with_tool(() => {
    jobs = [
      job("12 Alder Road"),
      job("3 Birch Lane", "2750.50"),
      job("48 Cedar Close", "3000.00"),
      job("7 Dale View", "200.00", rolls: 5),
    ]
    calendars = `"Ana": ["2027-02-01"], "Ben": ["2027-02-01", "2027-02-02"]`
    options = "--crash 0 --gap 0s --loss 30 --seed 3"
    expect run_plan(jobs, calendars: calendars, options: options) == CommandResult {
      stdout: """
        12 Alder Road: booked
          money      holds 4,000.00 from County
          materials  holds 10 loft roll
          installer  holds Ben on 2027-02-01
        3 Birch Lane: undone, because the scheduler refused
          money      released 2,750.50 from County
          materials  released 10 loft roll
          installer  refused: no installer free on the job's days
        48 Cedar Close: booked
          money      holds 3,000.00 from County
          materials  holds 10 loft roll
          installer  holds Ben on 2027-02-02
        7 Dale View: booked
          money      holds 200.00 from County
          materials  holds 5 loft roll
          installer  holds Ana on 2027-02-01

        Budget             Supplied      Held      Left
        County            10,000.00  7,200.00  2,800.00

        Material           Supplied      Held      Left
        loft roll                40        25        15

        Installer's days   Supplied      Held      Left
        Ana                       1         1         0
        Ben                       2         2         0

        Settled after 12.775s, with 3 jobs booked and 1 undone.
        46 messages sent, 10 lost, 6 repeated. 0 crashes.

        """,
    }
  })
}
