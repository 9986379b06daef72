#!/bin/sh
# Runs 10,000 jobs on four networks. Each history is audited line by line and set beside its report,
# and each run has to show that it met the faults that it's here for.
set -eu
. "$(dirname "$0")/plans.sh"

# There's money for 7,000 jobs, stock for 6,000 and installers' days for 5,000.
job_count=10000
equal_jobs $job_count | with_supplies '"County": 7000000' '"roll": 60000' 5000 > plan.json

# audit GAP STORM MINIMUMS OPTIONS...
# GAP and STORM are those options, in seconds. MINIMUMS are name=number pairs, for what's counted
# before the storm ends, which is STORM after the last job starts.
audit() {
  gap=$1 storm=$2 minimums=$3
  shift 3
  storm_end=$((gap * (job_count - 1) + storm))
  set -- --gap "${gap}s" --storm "${storm}s" "$@"
  echo "$*"
  "$PROGRAM" plan.json "$@" --messages > out
  sed 's/,//g; s/grant office/office/' out | awk -v storm_end="$storm_end" -v minimums="$minimums" '
    function check(is_true, what) { if (!is_true) { print what ", at line " NR; failed = 1 } }
    function tally(name) { if ($1 < storm_end) count[name]++ }

    # The history. What is left is counted in jobs, since they all need the same.
    BEGIN { left["office"] = 7000; left["depot"] = 6000; left["scheduler"] = 5000 }
    $1 ~ /^[0-9]+\.[0-9]+$/ {
      node = $2
      key = node " " $4
      if ($3 == "restarts") restarts[node]++
      if ($3 == "CRASHES") check($1 < storm_end, "a node crashes after the storm")
      if (/before it can send/ && node != "coordinator") tally("unsent_answers")
      if ($5 == "reserves" || $5 == "refuses:" || $5 == "saves") {
        check(!(key in record), "a node decides a job twice")
        record[key] = $5
        restarts_then[key] = restarts[node]
      }
      if ($5 == "reserves") check(--left[node] >= 0, "more is reserved than there is")
      if ($5 == "refuses:") { check(left[node] == 0, "a refusal has no cause"); tally("refusals") }
      if ($5 == "saves") tally("early_cancellations")
      if ($5 == "releases") {
        check(record[key] == "reserves", "a release has no reservation")
        record[key] = $5
        left[node]++
        tally(node "_releases")
      }
      if ($5 == "ignores" && record[key] == "saves") {
        tally("late_requests")
        if (restarts[node] > restarts_then[key]) tally("late_requests_after_a_crash")
      }
      if ($5 == "marks") tally(tolower($8))
      if ($5 == "marks") tally("finished")
      next
    }

    # The report.
    /^Home / {
      jobs++; is_booked = /: booked$/; booked += is_booked
      for (node in left) {
        check((record[node " " ($2 + 0)] == "reserves") == is_booked, "the history disagrees")
      }
    }
    /^  (money|materials|installer) / { check(($2 == "holds") == is_booked, "a job is half done") }
    /^  installer  holds/ { check(!taken[$0]++, "a day is booked twice") }
    /^County / { money = $4 }
    /^roll / { rolls = $4 }
    /^Crew / { days += $5 }

    END {
      check(jobs == 10000 && booked > 0 && booked <= 5000, jobs " jobs, " booked " booked")
      check(money == 7000000 - 1000 * booked, "the money does not add up")
      check(rolls == 60000 - 10 * booked, "the stock does not add up")
      check(days == 5000 - booked, "the days do not add up")
      for (at = split(minimums, pairs, " "); at > 0; at--) {
        split(pairs[at], pair, "=")
        check(count[pair[1]] >= pair[2] + 0, "the storm has only " count[pair[1]] + 0 " " pair[1])
      }
      exit failed
    }'
}

undoing="booked=2000 undone=2000 refusals=500 early_cancellations=500 late_requests=300 \
office_releases=1000 depot_releases=1000 scheduler_releases=200"

# Jobs arrive slowly enough for the coordinator to keep up, so they finish among the crashes.
audit 2 60 "finished=9900 $undoing unsent_answers=100 late_requests_after_a_crash=30" \
  --late 18 --loss 5 --crash 1 --downtime 1s --tries 2

# All the jobs compete at once, and finish while messages are still being lost and held up.
audit 0 600 "finished=10000 $undoing" --late 30 --crash 0 --tries 2

# The default options. Undoing half of the jobs takes more messages than test/season.sh needs, so the
# coordinator falls behind near the end.
audit 1 60 "finished=7000"

# The storm is too short for so many jobs, so nearly all are a backlog that has to clear after it.
audit 0 60 ""
