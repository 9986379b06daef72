# Retrofit Grant Saga

Simulates a grant program that insulates homes. For each job, a **coordinator** asks the **grant
office** for money, the **depot** for materials and the **scheduler** for an installer. If a step
fails, it cancels the earlier ones. Meanwhile the network loses, delays and repeats messages, and
the nodes crash and restart.

## Running it

`stet build` makes the program, tmp/main.

    tmp/main examples/winter.json              # what each job holds in the end, and what's left
    tmp/main examples/winter.json --calm       # the same with no faults
    tmp/main examples/winter.json --history    # every decision and crash, in order
    tmp/main examples/winter.json --messages   # and every message too
    tmp/main examples/winter.json --statement  # the homes that each budget pays for, as CSV
    tmp/main --help                            # the options that set the faults

The same options always give the same run, and `--seed` picks another. `--job` follows one home.
Here a cancellation overtakes its request, and the depot crashes between the two:

    $ tmp/main examples/winter.json --seed 2643 --late 30 --crash 10 --tries 1 --job "3 Birch Lane"
    Seconds  Node          Home          Event
      1.025  grant office  3 Birch Lane  reserves 2,750.50 from Winter fund
      1.097  coordinator   3 Birch Lane  moves on to the materials
      2.097  coordinator   3 Birch Lane  cancels the materials, because no answer came from the depot in time
      2.138  depot         3 Birch Lane  saves a cancellation that came ahead of its request
      2.138  depot                       CRASHES
      2.167  coordinator   3 Birch Lane  cancels the money, because no answer came from the depot in time
      2.187  grant office  3 Birch Lane  releases 2,750.50 from Winter fund
      2.260  coordinator   3 Birch Lane  marks the job UNDONE
      3.108  coordinator                 CRASHES before it can act
      4.461  depot                       restarts from what it had saved
      6.243  coordinator                 restarts from what it had saved
      6.703  scheduler                   CRASHES before it can send anything
      7.293  coordinator                 CRASHES before it can act
      9.086  depot         3 Birch Lane  ignores late request #5, which is already canceled

    3 Birch Lane: undone, because no answer came from the depot in time
      money      released 2,750.50 from Winter fund
      materials  canceled before any request arrived
      installer  not asked for

`--statement` does the same run, and prints CSV for the funders in place of the report. It has a row
for each share above zero that a booked job holds, in the plan's order of budgets and then of jobs.
It can't be used with `--history`, `--messages` or `--job`.

    $ tmp/main examples/winter.json --calm --statement
    budget,home,amount,installer,date
    County,12 Alder Road,4200.00,Ana,2027-02-01
    County,9 Fern Court,1850.00,Ben,2027-02-10
    Winter fund,3 Birch Lane,2750.50,Ana,2027-02-03

Names are written as typed, since funders match them with their own records. So a spreadsheet may
take one that starts with `=`, `+`, `-` or `@` for a formula.

The program exits with 0 after a run, even if jobs were undone, 1 for a mistake in the plan, 2
for a wrong option or a file that can't be read, and 3 if output was lost.

With the default options and small orders, 10,000 jobs take under a second, and 50,000 about ten
seconds, since each restart reads all that its node saved. Large orders are slower: with 20
materials each, 50,000 jobs took over twice as long as with one.

Every retry is simulated and kept, which takes about 80 KB for each hour that a job waits. So a long
outage can use up the memory: 1,000 jobs with `--loss 100 --crash 0 --storm 24h` take 2 GB, and
10,000 would take about 20 GB.

`--crash` is a chance for each action, so a restarted coordinator takes up its jobs one at a time.
With the default options and supplies for every job, on average over nine in ten then finish before
the storm ends. It has little time to spare, though. With a shorter `--gap`, harsher faults or
thousands of jobs to undo, a backlog builds up and clears after the storm.

**A longer `--gap` isn't safer.** It can undo more jobs. Of 6,000 well-supplied jobs, in 20 seasons
of 300, 69 were undone for want of an answer with `--gap 1m`, and 2 with the default.

## The plan

    {
      "budgets": { "County": 12000.00 },
      "stock": { "loft roll": 40 },
      "calendars": { "Ana": ["2027-02-01", "2027-02-03"] },
      "jobs": [
        {
          "home": "12 Alder Road", "budget": "County", "cost": 4200.00,
          "materials": { "loft roll": 14 },
          "earliest": "2027-02-01", "latest": "2027-02-05"
        }
      ]
    }

A calendar lists the days that an installer is free. A job takes one whole day, the first that's
free from `earliest` to `latest`.

**Where days are scarce, list the jobs in order of `latest`,** soonest first. Otherwise a home with
flexible dates can take a later home's only day. In seasons of 300 homes with just enough days,
about 21 were refused an installer under the default faults, and about 4 with the jobs in that
order. Jobs start in the plan's order, so it also tends to decide who gets scarce money and stock.

In place of `budget`, a job may give `funding`, a list of budgets in the order that they pay. Here
the utility pays half, up to 1,500, and the county pays the rest:

    "funding": [
      { "budget": "Utility", "percent": 50, "up_to": 1500.00 },
      { "budget": "County" }
    ]

An entry's **limit** is the least of the job's cost, its `up_to`, and its `percent` of the whole
cost, rounded up to a cent. `up_to` is zero or more, `percent` is a whole number from 1 to 100, and
both are optional. The list can't be empty, or name a budget twice.

In the list's order, each budget's **share** is the least of what's still unpaid, its limit, and
what it has left. If the shares meet the cost, all are reserved together, and they stay fixed even
if money later comes back to an earlier budget. If not, the job is refused and nothing is taken. For
a job that costs 4,200, the report might say either of these:

    money      holds 1,500.00 from Utility, 2,700.00 from County
    money      refused: only 3,900.00 of 4,200.00 available: 0.00 from Utility, 3,900.00 from County

An entry may also give `round_to`, which is money above zero. Its share is worked out as above, and
then rounded down to a multiple of that. What this takes off falls to the budgets after it:

    "funding": [
      { "budget": "Utility", "percent": 50, "round_to": 100.00 },
      { "budget": "County" }
    ]

For a job that costs 2,750.50, the utility pays 1,300.00 and the county 1,450.50. A share below
`round_to` becomes zero. Requests and refusals show no rounding.

**A job is never refused because of its own rounding.** If the budgets after an entry couldn't pay
the rest within their limits, that entry's share isn't rounded. So if the county had only 1,400.00
left, each would pay 1,375.25. For the same reason, `round_to` on the last entry changes nothing.

Rounding can still cost another home its grant. The county pays more, so it may run out sooner.

A plan is refused if two homes, two installers, two budgets or two materials in the stock are
**alike**, even if one is unused. Names are alike if they differ only in case, in white space at
either end, in the length or kind of a run of white space inside, or in whether an accented letter
is typed as one character or two.

**Invisible** characters are taken out before names are compared. They're those that Unicode calls
default ignorable, such as the zero-width space, the soft hyphen and the joiners. The refusal gives
each one that the two names have, in the form `U+200B`.

Any other difference makes two names, so these slips aren't caught: "Jose" and "José", "1 1 High St"
and "11 High St", or "Rd" and "Road". Names are printed as typed, invisible characters included, and
a job's budgets, its materials and `--job` have to match exactly.

A name with only invisible characters and white space is **blank**, and is refused. So is one with
an **unprintable** character, such as a tab, a line break or a direction mark. The message gives the
first, as in `jobs[0].home: has an unprintable character, U+200E`. A name that's both, such as a
lone tab, is refused as blank.

## How it works

- **The grant office, depot and scheduler** (src/owner.stet) save one record for each job before
  they answer, and never delete it. After a crash they work out what's left from those records.
- **The coordinator** (src/coordinator.stet) saves each job's phase before it sends an order. It
  waits 1, 2 and 4 seconds for an answer, and then 8 each time, however long an outage lasts. It
  gives up on a request after `--tries` tries, and never on a cancellation. A crash loses its
  timers, so it sends each open order again, in the plan's order and 50 ms apart. NOTES.md has the
  exact pace.
- **The simulation** (src/simulation.stet) can crash a node before it saves, between saving and
  sending, or after both. It assumes that a save is all or nothing, and that messages aren't
  garbled.

## What's proved

These hold for any supplies and jobs, and for any order of deliveries, repeats, losses, timeouts and
restarts. They're proved of the nodes that the program runs (src/cluster.stet, src/coordinator.stet
and src/owner.stet).

- Once every job has finished, each one holds exactly what it asked for from all three nodes, or
  holds nothing. No later message changes that.
- What's left and what jobs hold always add up to what was supplied, and nothing is overspent.
- A job takes from a node at most once, and what it took is released at most once.
- A cancellation that comes first is remembered through restarts, and the late request takes
  nothing. The grant office, depot and scheduler each restart from just what they saved.
- Unless it was canceled first, a job's first request to a node is granted if what's left covers it,
  and refused if not. A refusal of materials, or of money from a plain `budget`, names something
  that's really short, and how much is left. An appointment is the first free one of those that the
  job may take.
- A job with `funding` is covered if its budgets, within their limits, have enough left between
  them. Its own `round_to` has no say in that, but earlier jobs' rounding changes what's left.
- Each share is the least of what's unpaid, its limit and what its budget has left. It's then
  rounded down to a multiple of `round_to`, unless the later budgets couldn't pay the rest. In a
  refusal, no share is rounded.
- The shares that a job holds add up to exactly its cost, and never change. A budget gives up just
  its share, so what rounding takes off stays in it, and a cancellation gives just that share back.
- A job is only undone if the node that's blamed did refuse it, or the coordinator counted `--tries`
  tries and the last one timed out. That it counts one try for each request sent is only tested.
- No job can be stuck. Whenever the coordinator tries again, and its message and the answer both get
  through, the job moves on to its next request or cancellation, or finishes. It never goes back,
  and finishes within six such moves. The coordinator asks for a retry timer for every unfinished
  job, including after a restart.
- A restarted coordinator lists each unfinished job once, in the plan's order. No job is set to be
  taken up before it's due to start, and each has all of its tries again (src/simulation.stet). That
  they're then taken up in that order, 50 ms apart, is only tested.

These are proved of the steps that prepare a plan, once its JSON has been read (src/plan.stet). That
a good plan is accepted, and that the results reach the nodes unchanged and for the right home, is
only tested.

- No plan is accepted in which two homes, installers, budgets or materials have the same name once
  the names are tidied for comparing. That tidying removes just invisible characters and the
  differences in case, spacing and how an accent is typed is only tested.
- There's exactly one appointment for each listed day of each installer, and there are no others. So
  nobody is booked twice for one day, unless they're listed under two names that differ once tidied.
- The appointments are in order of date, and a job may take exactly those from its `earliest` to its
  `latest`.
- A job with `funding` asks for its whole cost, with one limit for each entry, in the list's order.
  Each limit is exact to the cent, however large the cost, and each entry keeps its own `round_to`.
  That a job with a plain `budget` asks for its cost, and that any job asks for the materials that
  it lists, is only tested.

This is proved of the statement's rows, before they're written out (src/statement.stet).

- Each is a share above zero that its job holds from that budget, and a budget's rows add up to all
  that jobs hold of it. That the report prints the same total as Held is only tested, and so are the
  rows' order, names, dates and quoting.

This is proved of the report's table of installers, before it's written out (src/plan.stet and
src/report.stet).

- Every installer in the plan has exactly one entry, even with no free days. That each entry is
  printed as one row is only tested, and so are the rows' order and numbers.

The proofs are about calls that return, so they don't rule out a panic. They take a save to be all
or nothing, and treat a job's progress as saved as soon as the coordinator changes it.

## What's only tested or checked

- **That a run ends with every job finished.** That also needs the simulation to keep the timers and
  stop the faults. It's tested on generated runs, and checked at the end of each run.
- **The simulated faults.** Tests look at what's saved and sent at each point where a node can
  crash. src/timeline.tests checks generated runs for when the storm ends, when nodes come back,
  when jobs start, when each has its turn after a restart, when orders are sent again, and that just
  the messages that were sent arrive.
- **That a season keeps up.** With the default options, test/season.sh has nine jobs in ten booked
  during the storm: of 300 over seeds 1 to 20, and of 10,000 over seeds 1 to 5. Generated seasons
  check that a backlog clears too.
- **The rest of reading the plan:** its names, costs and materials, which other plans are refused,
  that installers who are free on the same day stay in the order listed, that a budget's name leads
  to its money, and that the appointments and each job's days, limits and `round_to` are handed to
  the nodes unchanged.
- **The options, the history, the report and the statement's text.** src/model.tests takes generated
  plans from JSON to report and statement, and compares those with books of its own. Other tests
  audit the history.
- **10,000 jobs.** test/large.sh audits the history and the report of four runs. In two of them, the
  jobs have to finish during the storm, with thousands undone and hundreds of cancellations ahead of
  their requests. One of those two has crashes. In the third, with the default options, seven in ten
  have to finish by then, and in the fourth a backlog clears afterward. test/funding.sh works out
  every share again in six runs where jobs share three budgets, half of them with `round_to`, and
  checks the statement too.
