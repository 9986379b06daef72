# Retrofit Grant Saga

This command simulates a public grant program that insulates homes. You give it your budgets, stock,
installers' calendars and jobs, and it tells you which homes get booked, why the others don't, and
what's left. It's for grant staff who want to try out a season's plan, and for programmers who want
to see how such a system recovers from failures. It books nothing in the real world.

For each job, a **coordinator** asks the **grant office** for money, the **depot** for materials and
the **scheduler** for an installer. If a step fails, it cancels the earlier ones, and the job is
**undone**. That pattern is called a saga. Meanwhile the network loses, delays and repeats messages,
and those four **nodes** crash and restart. The time while these faults go on is the **storm**.
However bad it is, each job ends with its money, materials and appointment, or with none of them.

## A first run

The program reads a **plan**, which is a JSON file like this one:

    {
      "budgets": { "County": 12000.00 },
      "stock": { "loft roll": 40 },
      "calendars": { "Ana": ["2027-02-01", "2027-02-03"] },
      "jobs": [
        {
          "home": "12 Alder Road", "budget": "County", "cost": 4200.00,
          "materials": { "loft roll": 14 },
          "earliest": "2027-02-01", "latest": "2027-02-05"
        }
      ]
    }

A calendar lists the days that an installer is free. A job takes one whole day, the first that's
free from `earliest` to `latest`.

examples/winter.json is a larger plan, with six homes. Run `stet build` to make the program,
tmp/main, and then run that plan with `--calm`, which turns the faults off:

    $ tmp/main examples/winter.json --calm
    12 Alder Road: booked
      money      holds 4,200.00 from County
      materials  holds 14 loft roll, 6 draft strip
      installer  holds Ana on 2027-02-01
    3 Birch Lane: booked
      money      holds 2,750.50 from Winter fund
      materials  holds 12 cavity fill
      installer  holds Ana on 2027-02-03
    48 Cedar Close: undone, because the grant office refused
      money      refused: only 7,800.00 from County left
      materials  not asked for
      installer  not asked for
    7 Dale View: undone, because the depot refused
      money      released 3,100.00 from Winter fund
      materials  refused: only 8 cavity fill left
      installer  not asked for
    21 Elm Street: undone, because the scheduler refused
      money      released 3,600.00 from County
      materials  released 12 loft roll
      installer  refused: no installer free on the job's days
    9 Fern Court: booked
      money      holds 1,850.00 from County
      materials  holds 8 loft roll, 10 draft strip
      installer  holds Ben on 2027-02-10

    Budget             Supplied      Held      Left
    County            12,000.00  6,050.00  5,950.00
    Winter fund        6,000.00  2,750.50  3,249.50

    Material           Supplied      Held      Left
    loft roll                40        22        18
    cavity fill              20        12         8
    draft strip              30        16        14

    Installer's days   Supplied      Held      Left
    Ana                       2         2         0
    Ben                       2         1         1

    Settled after 5.338s, with 3 jobs booked and 3 undone.
    36 messages sent, 0 lost, 0 repeated. 0 crashes.

This is the **report**. Three homes are booked, and each of the others lacked one thing. 21 Elm
Street had its money and materials, but no installer was free, so it gave both back. The tables show
what the plan supplied, what the booked jobs hold and what's left.

## Faults and the history

Without `--calm`, the run has a storm. The same options always give the same run, and `--seed` picks
another.

    tmp/main examples/winter.json             # the report, after a storm
    tmp/main examples/winter.json --history   # with every decision and crash, in order
    tmp/main examples/winter.json --messages  # and every message too
    tmp/main --help                           # the options that set the faults

`--job` follows one home. Here a cancellation overtakes its request, and the depot crashes between
the two. It still remembers the cancellation, so the late request takes nothing:

    $ tmp/main examples/winter.json --seed 2643 --late 30 --crash 10 --tries 1 --job "3 Birch Lane"
    Seconds  Node          Home          Event
      1.025  grant office  3 Birch Lane  reserves 2,750.50 from Winter fund
      1.097  coordinator   3 Birch Lane  moves on to the materials
      2.097  coordinator   3 Birch Lane  cancels the materials, because no answer came from the depot in time
      2.138  depot         3 Birch Lane  saves a cancellation that came ahead of its request
      2.138  depot                       CRASHES
      2.167  coordinator   3 Birch Lane  cancels the money, because no answer came from the depot in time
      2.187  grant office  3 Birch Lane  releases 2,750.50 from Winter fund
      2.260  coordinator   3 Birch Lane  marks the job UNDONE
      3.108  coordinator                 CRASHES before it can act
      4.461  depot                       restarts from what it had saved
      6.243  coordinator                 restarts from what it had saved
      6.703  scheduler                   CRASHES before it can send anything
      7.293  coordinator                 CRASHES before it can act
      9.086  depot         3 Birch Lane  ignores late request #5, which is already canceled

    3 Birch Lane: undone, because no answer came from the depot in time
      money      released 2,750.50 from Winter fund
      materials  canceled before any request arrived
      installer  not asked for

## A statement for the funders

`--statement` does the same run, and prints CSV for the funders in place of the report. It has a row
for each share above zero that a booked job holds, in the plan's order of budgets and then of jobs.
It can't be used with `--history`, `--messages` or `--job`.

    $ tmp/main examples/winter.json --calm --statement
    budget,home,amount,installer,date
    County,12 Alder Road,4200.00,Ana,2027-02-01
    County,9 Fern Court,1850.00,Ben,2027-02-10
    Winter fund,3 Birch Lane,2750.50,Ana,2027-02-03

Names are written as typed, since funders match them with their own records. So a spreadsheet may
take one that starts with `=`, `+`, `-` or `@` for a formula.

## Several budgets for one job

In place of `budget`, a job may give `funding`, a list of budgets in the order that they pay. Here
the utility pays half, up to 1,500, and the county pays the rest:

    "funding": [
      { "budget": "Utility", "percent": 50, "up_to": 1500.00 },
      { "budget": "County" }
    ]

An entry's **limit** is the least of the job's cost, its `up_to`, and its `percent` of the whole
cost, rounded up to a cent. `up_to` is zero or more, `percent` is a whole number from 1 to 100, and
both are optional. The list can't be empty, or name a budget twice.

In the list's order, each budget's **share** is the least of what's still unpaid, its limit, and
what it has left. If the shares meet the cost, all are reserved together, and they stay fixed even
if money later comes back to an earlier budget. If not, the job is refused and nothing is taken. For
a job that costs 4,200, the report might say either of these:

    money      holds 1,500.00 from Utility, 2,700.00 from County
    money      refused: only 3,900.00 of 4,200.00 available: 0.00 from Utility, 3,900.00 from County

An entry may also give `round_to`, which is money above zero. Its share is worked out as above, and
then rounded down to a multiple of that. What this takes off falls to the budgets after it:

    "funding": [
      { "budget": "Utility", "percent": 50, "round_to": 100.00 },
      { "budget": "County" }
    ]

For a job that costs 2,750.50, the utility pays 1,300.00 and the county 1,450.50. A share below
`round_to` becomes zero. Requests and refusals show no rounding.

**A job is never refused because of its own rounding.** If the budgets after an entry couldn't pay
the rest within their limits, that entry's share isn't rounded. So if the county had only 1,400.00
left, each would pay 1,375.25. For the same reason, `round_to` on the last entry changes nothing.

Rounding can still cost another home its grant. The county pays more, so it may run out sooner.

## Names

A plan is refused if two homes, two installers, two budgets or two materials in the stock are
**alike**, even if one is unused. Names are alike if they differ only in case, in white space at
either end, in the length or kind of a run of white space inside, or in whether an accented letter
is typed as one character or two.

**Invisible** characters are taken out before names are compared. They're those that Unicode calls
default ignorable, such as the zero-width space, the soft hyphen and the joiners. The refusal gives
each one that the two names have, in the form `U+200B`.

Any other difference makes two names, so these slips aren't caught: "Jose" and "José", "1 1 High St"
and "11 High St", or "Rd" and "Road". Names are printed as typed, invisible characters included, and
a job's budgets, its materials and `--job` have to match exactly.

A name with only invisible characters and white space is **blank**, and is refused. So is one with
an **unprintable** character, such as a tab, a line break or a direction mark. The message gives the
first, as in `jobs[0].home: has an unprintable character, U+200E`. A name that's both, such as a
lone tab, is refused as blank.

## Exit codes

The program exits with 0 after a run, even if jobs were undone, 1 for a mistake in the plan, 2
for a wrong option or a file that can't be read, and 3 if output was lost.

## Advice and warnings

**Where days are scarce, list the jobs in order of `latest`,** soonest first. Otherwise a home with
flexible dates can take a later home's only day. In seasons of 300 homes with just enough days,
about 21 were refused an installer under the default faults, and about 4 with the jobs in that
order. Jobs start in the plan's order, so it also tends to decide who gets scarce money and stock.

**A longer `--gap` between jobs isn't safer.** It can undo more of them. Of 6,000 well-supplied
jobs, in 20 seasons of 300, 69 were undone for want of an answer with `--gap 1m`, and 2 with the
default.

**A busy storm leaves a backlog.** `--crash` is a chance for each action, so a restarted coordinator
takes up its jobs one at a time. With the default options and supplies for every job, on average
over nine in ten then finish before the storm ends. It has little time to spare, though. With a
shorter `--gap`, harsher faults or thousands of jobs to undo, a backlog builds up and clears after
the storm.

**Very large plans are slow.** With the default options and small orders, 10,000 jobs take under a
second, and 50,000 about ten seconds, since each restart reads all that its node saved. Large orders
are slower: with 20 materials each, 50,000 jobs took over twice as long as with one.

**A long outage can use up the memory.** Every retry is simulated and kept, which takes about 80 KB
for each hour that a job waits. So 1,000 jobs with `--loss 100 --crash 0 --storm 24h` take 2 GB, and
10,000 would take about 20 GB.

## What's proved

Stet's prover has shown that everything in this section holds for every input. The proofs are about
calls that return, so they don't rule out a panic. They take a save to be all or nothing, and treat
a job's progress as saved as soon as the coordinator changes it.

### The nodes

These hold for any supplies and jobs, and for any order of deliveries, repeats, losses, timeouts and
restarts. They're proved of the same nodes that the program runs.

- Once every job has finished, each one holds exactly what it asked for from all three nodes, or
  holds nothing. No later message changes that.
- What's left and what jobs hold always add up to what was supplied, and nothing is overspent.
- A job takes from a node at most once, and what it took is released at most once.
- A cancellation that comes first is remembered through restarts, and the late request takes
  nothing. The grant office, depot and scheduler each restart from just what they saved.
- Unless it was canceled first, a job's first request to a node is granted if what's left covers it,
  and refused if not. A refusal of materials, or of money from a plain `budget`, names something
  that's really short, and how much is left. An appointment is the first free one of those that the
  job may take.
- A job with `funding` is covered if its budgets, within their limits, have enough left between
  them. Its own `round_to` has no say in that, but earlier jobs' rounding changes what's left.
- Each share is the least of what's unpaid, its limit and what its budget has left. It's then
  rounded down to a multiple of `round_to`, unless the later budgets couldn't pay the rest. In a
  refusal, no share is rounded.
- The shares that a job holds add up to exactly its cost, and never change. A budget gives up just
  its share, so what rounding takes off stays in it, and a cancellation gives just that share back.
- A job is only undone if the node that's blamed did refuse it, or the coordinator counted `--tries`
  tries and the last one timed out.
- No job can be stuck. Whenever the coordinator tries again, and its message and the answer both get
  through, the job moves on to its next request or cancellation, or finishes. It never goes back,
  and finishes within six such moves. The coordinator asks for a retry timer for every unfinished
  job, including after a restart.
- A restarted coordinator lists each unfinished job once, in the plan's order. No job is set to be
  taken up before it's due to start, and each has all of its tries again (src/simulation.stet).

### The plan, once its JSON has been read

- No plan is accepted in which two homes, installers, budgets or materials have the same name once
  the names are tidied for comparing.
- There's exactly one appointment for each listed day of each installer, and there are no others. So
  nobody is booked twice for one day, unless they're listed under two names that differ once tidied.
- The appointments are in order of date, and a job may take exactly those from its `earliest` to its
  `latest`.
- A job with `funding` asks for its whole cost, with one limit for each entry, in the list's order.
  Each limit is exact to the cent, however large the cost, and each entry keeps its own `round_to`.

### The statement and the report, before they're written out

- Each of the statement's rows is a share above zero that its job holds from that budget, and a
  budget's rows add up to all that jobs hold of it.
- Every installer in the plan has exactly one entry in the report's table, even with no free days.

## What's only tested

Nothing in this section is proved. It's tried on examples and on generated plans and runs.

- **That a run ends with every job finished.** That also needs the simulation to keep the timers and
  stop the faults. The program checks it at the end of each run, too.
- **The coordinator's count and pace.** It counts one try for each request that it sends, and after
  a restart it takes up its jobs in the plan's order, 50 ms apart.
- **The simulated faults.** Tests look at what's saved and sent at each point where a node can
  crash. src/timeline.tests checks generated runs for when the storm ends, when nodes come back,
  when jobs start, when each has its turn after a restart, when orders are sent again, and that just
  the messages that were sent arrive.
- **That a season keeps up.** With the default options, test/season.sh has nine jobs in ten booked
  during the storm: of 300 over seeds 1 to 20, and of 10,000 over seeds 1 to 5. Generated seasons
  check that a backlog clears too.
- **Which plans are accepted.** A good plan is, and each other kind of mistake is refused. Tidying a
  name removes just invisible characters and the differences in case, spacing and how an accent is
  typed.
- **That the plan reaches the nodes as it was written.** Its names, costs and materials are read
  correctly. A job with a plain `budget` asks for its cost, every job asks for the materials that it
  lists, and a budget's name leads to its money. Installers who are free on the same day stay in the
  order listed. The appointments and each job's days, limits and `round_to` are handed over
  unchanged, and for the right home.
- **The options, and all that's printed.** That includes the order, names, dates and quoting of the
  statement's rows, and that the report prints their total as Held. It also includes that each
  installer is printed as one row, and those rows' order and numbers. src/model.tests takes
  generated plans from JSON to report and statement, and compares those with books of its own. Other
  tests audit the history.
- **10,000 jobs.** test/large.sh audits the history and the report of four runs. In two of them, the
  jobs have to finish during the storm, with thousands undone and hundreds of cancellations ahead of
  their requests. One of those two has crashes. In the third, with the default options, seven in ten
  have to finish by then, and in the fourth a backlog clears afterward. test/funding.sh works out
  every share again in six runs where jobs share three budgets, half of them with `round_to`, and
  checks the statement too.

## How it works

- **The command** (src/main.stet) reads a plan, runs it and prints what happened. That text comes
  from src/report.stet, src/history.stet and src/statement.stet.
- **The plan** is read, and numbered for the nodes, by src/plan.stet. The file's shape is in
  src/plan_file.stet, with the rules on its parts in src/names.stet, src/funding.stet and
  src/calendars.stet. src/mistake.stet words the longer refusals.
- **The grant office, depot and scheduler** (src/owner.stet) save one record for each job before
  they answer, and never delete it. After a crash they work out what's left from those records.
  src/shares.stet divides a job's cost among its budgets.
- **The coordinator** (src/coordinator.stet) saves each job's phase before it sends an order. It
  waits 1, 2 and 4 seconds for an answer, and then 8 each time, however long an outage lasts. It
  gives up on a request after `--tries` tries, and never on a cancellation. A crash loses its
  timers, so it sends each open order again, in the plan's order and 50 ms apart. NOTES.md has the
  exact pace.
- **The cluster** (src/cluster.stet) is the four nodes together, and has the claims that span them.
- **The simulation** (src/simulation.stet) can crash a node before it saves, between saving and
  sending, or after both. It assumes that a save is all or nothing, and that messages aren't
  garbled.

Most tests are beside the code. Those in src/command run the whole command on a simulated machine,
and the scripts in test/ run the built program. To check a change, run `stet prove --thorough` and
then `stet test --thorough --scripts`.
