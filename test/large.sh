#!/bin/sh
# Runs 10,000 jobs through a storm, and adds up the report to check that it balances.
set -eu

# There's money for 7,000 jobs, stock for 6,000 and installers' days for 5,000.
awk 'BEGIN {
  printf "{\"budgets\": {\"County\": 7000000}, \"stock\": {\"roll\": 60000}, \"calendars\": {"
  for (crew = 0; crew < 200; crew++) {
    printf "%s\"Crew %d\": [", crew ? "," : "", crew
    for (day = 1; day <= 25; day++) printf "%s\"2027-03-%02d\"", (day > 1 ? "," : ""), day
    printf "]"
  }
  printf "}, \"jobs\": ["
  for (job = 0; job < 10000; job++) {
    printf "%s{\"home\": \"Home %d\", \"budget\": \"County\", \"cost\": 1000, ", job ? "," : "", job
    printf "\"materials\": {\"roll\": 10}, \"earliest\": \"2027-03-01\", \"latest\": \"2027-03-31\"}"
  }
  print "]}"
}' > plan.json

for gap in 0s 1s; do
  "$PROGRAM" plan.json --gap "$gap" --messages | tr -d , | awk '
    function check(is_true, what) { if (!is_true) { print what ", at line " NR; failed = 1 } }
    /^Home / { jobs++; is_booked = /: booked$/; booked += is_booked }
    /^  (money|materials|installer) / { check(($2 == "holds") == is_booked, "a job is half done") }
    /^  installer  holds/ { check(!taken[$0]++, "a day is booked twice") }
    /^County / { money = $4 }
    /^roll / { rolls = $4 }
    END {
      check(jobs == 10000 && booked > 0 && booked <= 5000, jobs " jobs, " booked " booked")
      check(money == 7000000 - 1000 * booked, "the money does not add up")
      check(rolls == 60000 - 10 * booked, "the stock does not add up")
      exit failed
    }'
done
