#!/bin/sh
# With the default options, nine jobs in ten of a season have to finish before the storm ends.
set -eu
. "$(dirname "$0")/plans.sh"

# season JOBS SEEDS
season() {
  # There's just enough money, stock and days for all.
  equal_jobs "$1" |
    with_supplies "\"County\": $((1000 * $1))" "\"roll\": $((10 * $1))" "$1" > plan.json

  for seed in $(seq "$2"); do "$PROGRAM" plan.json --history --seed "$seed"; done > out

  # Jobs start a second apart, and the storm ends a minute after the last. Only booked jobs count,
  # since giving up on them all would finish them too.
  awk -v all=$(($1 * $2)) -v storm_end=$(($1 - 1 + 60)) '
    /marks the job/ { finished++ }
    /marks the job BOOKED/ && $1 < storm_end { booked++ }
    END {
      print booked + 0 " of " all " jobs were booked during the storm, and " finished " finished"
      exit !(finished == all && 10 * booked >= 9 * all)
    }' out
}

season 300 20
season 10000 5
