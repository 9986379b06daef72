# Notes

## What must always hold
1. Once the network settles, every job holds its money, its materials and its appointment, or it
   holds none of them.
2. An undone job gives back exactly what it took, once, to the budget, stock or calendar that it
   came from. Nothing is lost or made up: what's left and what jobs hold add up to what was
   supplied. So money that rounding leaves in a budget stays there for other homes.
3. A cancellation that arrives ahead of its request is remembered, even through a crash, and the
   late request takes nothing.
4. Unless it was canceled first, a job gets its money just when what's left in its budgets, within
   their limits, can cover it. `round_to` isn't a limit, and has no say in that. Nor is stock
   oversold, or an installer booked twice for one day.
5. A repeated message changes nothing. So no job is charged twice, and its shares are decided once,
   on the first request.
6. However often the coordinator crashes, it forgets no job. Once the faults stop, every job
   finishes.
7. No plan that runs has two homes, installers, budgets or materials whose names are alike, once
   their invisible characters are taken out (see README.md).
8. A job's shares add up to exactly its cost, to the cent, and none is above its limit, however
   large the amounts.
9. A budget's rows in the statement add up to its Held in the report.
10. Every installer has exactly one row in the report's table.

## Other rules
- Jobs start in the plan's order, `--gap` apart, and overlap. Scarce supplies go to whichever
  request arrives first. A job that's due while the coordinator is down starts at its turn.
- A refusal is final for the run, even if what the job lacked was held by a job that was later
  undone. So even with `--calm`, a home can be refused by a budget that ends the run untouched.
- A step fails if its node doesn't answer within `--tries`. It's canceled along with the earlier
  ones, since its request may still arrive. So a bad network can undo a job that there was money
  for.
- A `--gap` is refused if the last job would start after 30,000 years, near the end of the clock.
  Any run is refused, with exit code 2, if a message, timer or restart falls due after 36,000 years.
- A job's materials are reserved together or not at all.
- If rounding a share would leave its job short, it isn't rounded at all, even if it's below
  `round_to`. Nothing in the output marks it, so a funder can see an odd amount. Each entry is
  judged at its own turn, so the job's other shares may still be rounded.
- For a job with `funding`, the history and the report give budgets in the list's order. A request
  names them all, and a refusal gives every share, even if the list has one entry. Elsewhere only
  shares above zero appear, or `0.00 from` the first budget if the job costs nothing.
- A job may cost nothing or need no materials. It still takes all three steps.
- If several installers are free on the earliest day, the one listed first gets the job.
- Money has two decimal places and no currency.
- A plan is refused if it has an unknown field, a negative amount, two jobs for one home, a date
  twice in one calendar, a job whose `earliest` is after its `latest`, or a job that names a budget
  or material that isn't listed.
- A job's budget, its material or a `--job` that doesn't match exactly is reported as not in the
  plan, with no hint, even if the difference is invisible.
- A tab or a line break that isn't escaped is a syntax error in the JSON, at its byte. Past the
  file's first line, that place is given as a line and a column.
- A `null` is a bad value, and never stands for a field that's left out. A `percent` is written with
  no point, so 50.0 is refused.
- Case in names follows Unicode's default rules. "Straße" is alike to "STRASSE", and so to "Strasse"
  too. The Turkish "Işık" and "IŞIK" are two names, since the rules pair I with i.
- A plan with alike names is refused for the first such pair among its homes, or else its
  installers, budgets or materials. A name that's repeated exactly is reported ahead of those.
- That refusal gives each invisible character in the pair once, in the order that they appear, even
  one that both names have.
- Faults stop `--storm` after the last job is due to start, and any node that's down restarts then.
  Messages that are already held up still arrive late.
- A restarted coordinator gives a turn to each unfinished job, started or not, in the plan's order.
  The first turn is at the restart, and each other is 50 ms after the one before. If the job isn't
  due to start by then, its turn is when it's due. At its turn, a job's order is sent.
- The turns are fixed at the restart, and only another restart changes them. So the pace goes on
  after the storm, and holds back new jobs if `--gap` is under 50 ms. Before the coordinator's first
  crash there's no pacing.
- An answer that comes for a job that's waiting for its turn moves it on at once, and that turn then
  passes with nothing sent.
- A coordinator that restarts counts its tries from the start again. Waiting for a turn uses none.
- The report lists installers by their first free day, and in the plan's order if that's the same.
  Those with no free days come last, in the plan's order, with 0, 0 and 0.
- The report counts a message as lost if the network dropped it, or it reached a node that was down.
  A repeated message counts once, if either copy or both did.
- The statement puts a field in double quotes only if it has a comma or a double quote, and doubles
  its double quotes. Lines end with a line feed. With no rows, the header is printed alone.
