# Reviews

## 2027-01-06, at d77f94a (after `round_to`)

**No bug was found in the program.** README.md promised too much in two places: see items 1 and 5.

### What was tried
- 3,000 random plans with `funding`, `percent`, `up_to` and `round_to`, with amounts up to the
  largest, and each fault from 0 to 100%. A separate model checked every reservation, refusal and
  release in the history, then what each job holds, the budgets' totals and the statement. They all
  agreed. The runs had 3,033 early cancellations and 7,815 releases.
- The 24 given cases, and README.md's example of a late request.
- Odd amounts, dates and names, repeated keys, nulls, bad `round_to`s, and each option at its edges.
- A plan that's empty, cut short, doubled, deeply nested, in another encoding, piped in or reached
  through a link, and output to a full disk.
- Large plans: 10,000 jobs took 0.3 s, or 7 s with `--crash 100 --downtime 0s`. 50,000 took 6 s, and
  100,000 took 27 s.

### For the owner to decide
Each was seen in the built program, 1 to 3 with `--calm`.

1. **Rounding one home's shares can cost a later home its grant.** Utility has 5,000.00 and County
   2,400.00. Home A costs 2,750.50, with Utility paying 50% and County the rest. Home B costs
   1,000.00, from County alone. Both are booked. Give Utility a `round_to` of 100.00, and B is
   refused with "only 949.50 from County left", while Utility keeps 3,700.00. That follows the
   ticket, but README.md said "Rounding never costs a home its grant". Is that price acceptable?
2. **A funder with `round_to` can be billed an odd amount, and nothing in the output says why.**
   This is the open question in NOTES.md, and departs from the ticket. For home A, with Utility's
   `round_to` at 100.00:
   - If County has 1,400.00, Utility pays 1,375.25.
   - If Utility has 75.25 and County 2,700.00, Utility pays 75.25, which the ticket makes zero.
   - If the `round_to` is on County instead, the last entry, it's accepted and has no effect. County
     pays 1,375.25, even though both budgets have plenty.

   Should such a job be refused, or its share be marked?
3. **An invisible character gets one home paid for twice, or one installer booked twice.** Jobs for
   "3 Birch Lane" and the same with U+200B after it are both paid. With calendars for "Ben" and the
   same with U+FEFF before it, Ben is booked twice on 2027-02-01. The statement's two rows look
   identical. README.md names this gap, but staff who paste names can't see it. Should such names
   count as alike?

### Already decided, and still so
4. A refusal is final. County has 1,000.00 and two jobs each cost that, the first with too little
   stock. With `--calm --gap 100ms`, both are undone and County ends untouched.
5. Nine jobs in ten finish during the storm on average, as the owner asked, but not in every run, as
   README.md implied. Of 300 well-supplied jobs, 99.5% did over seeds 1 to 300. Three seeds fell
   short: 256 jobs on seeds 76 and 202, and 269 on seed 132.
6. A long outage uses much memory. 100 jobs with `--loss 100 --crash 0 --storm 24h` took 209 MB, in
   line with README.md, and 505 MB with `--messages`.

## 2027-01-06, at 73f1dc0 (a second look)

**No bug was found.** The review above mostly followed the money, so this one followed the messages,
the clock, the materials and the installers.

### What was tried
- 3,000 random plans, with each fault from 0 to 100%, gaps on both sides of the 50 ms pace, unsorted
  calendars, and homes named like options, paths and events. A separate model replayed about a
  million lines of `--messages`: every delivery, answer, retry, turn, outage, order of materials and
  choice of installer. All agreed, as did the summary's counts and the statement.
- `--history` and `--job` on those runs, which showed just the right lines of `--messages`.
- 9,491 pairs of names, for case, accents and white space across Unicode, against Python's tables.
  No alike pair got through, and no other pair was called alike.
- Times under a millisecond, a plan replaced during 300 runs, and the output piped back in.
- 10,000 jobs with 30 materials each, 50 funders each or 2,000 full calendars, each under 2 s. With
  `--gap 1m --crash 50` they took 26 s.

### For the owner to decide
Each was seen in the built program.

1. **A home with flexible dates can take another home's only day.** Ana is free on 2027-02-01 and
   2027-02-02. Home A can take either, and home B, listed second, only the first. With `--calm`, B
   is undone and Ana's second day goes unused. In 20 calm seasons of 300 homes, with windows of up
   to a week and just enough days for all, 16 to 23 homes were refused an installer. With the same
   jobs listed in order of `latest`, none was. That follows README.md. Should it advise that order?
2. **Spacing jobs out undoes more of them.** Of 300 well-supplied jobs over seeds 1 to 20, with the
   default faults, 2 in 6,000 were undone for want of an answer. With `--gap 1m`, 69 were. It's
   decided that a step can fail so, but staff may expect a longer gap to be safer. Should README.md
   warn them?
3. **A name with an invisible direction mark is refused in misleading words.** "3 Birch Lane" with
   U+200E after it gets "jobs[0].home: must be one line of text, and not blank", though it looks
   like one good line. Such marks come with pasted text. Should the message name the character?

### Smaller things
4. README.md's "about ten seconds" for 50,000 jobs holds for small orders. They took 13 s with one
   material each, 19 s with 10, and 28 s with 20.
5. An installer whose calendar is empty has no row in the report.
6. `--calm` doesn't make the seed irrelevant. With `--gap 0s` and money for one of two homes, seed 1
   pays for the second home, and seed 2 for the first. NOTES.md allows it: the first to arrive wins.
