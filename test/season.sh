#!/bin/sh
# With the default options, nine jobs in ten of a season have to finish before the storm ends.
set -eu

# season JOBS SEEDS
season() {
  # There's just enough money, stock and days for all.
  awk -v jobs="$1" 'BEGIN {
    printf "{\"budgets\": {\"County\": %d}, \"stock\": {\"roll\": %d}, ", 1000 * jobs, 10 * jobs
    printf "\"calendars\": {"
    for (crew = 0; crew < jobs / 25; crew++) {
      printf "%s\"Crew %d\": [", crew ? "," : "", crew
      for (day = 1; day <= 25; day++) printf "%s\"2027-03-%02d\"", (day > 1 ? "," : ""), day
      printf "]"
    }
    printf "}, \"jobs\": ["
    for (job = 0; job < jobs; job++) {
      printf "%s{\"home\": \"Home %d\", \"budget\": \"County\", \"cost\": 1000, ", job ? "," : "", job
      printf "\"materials\": {\"roll\": 10}, \"earliest\": \"2027-03-01\", \"latest\": \"2027-03-31\"}"
    }
    print "]}"
  }' > plan.json

  for seed in $(seq "$2"); do "$PROGRAM" plan.json --history --seed "$seed"; done > out

  # Jobs start a second apart, and the storm ends a minute after the last. Only booked jobs count,
  # since giving up on them all would finish them too.
  awk -v all=$(($1 * $2)) -v storm_end=$(($1 - 1 + 60)) '
    /marks the job/ { finished++ }
    /marks the job BOOKED/ && $1 < storm_end { booked++ }
    END {
      print booked + 0 " of " all " jobs were booked during the storm, and " finished " finished"
      exit !(finished == all && 10 * booked >= 9 * all)
    }' out
}

season 300 20
season 10000 5
