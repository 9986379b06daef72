#!/bin/sh
# Runs 10,000 jobs that share three budgets, with and without rounding. Each share in the history is
# worked out again from the rule, and the statement is set beside the history and the report.
set -eu
. "$(dirname "$0")/plans.sh"

# The utility runs dry first, and then the others. There are installers' days for 5,000 jobs, but
# none for every fifth job, so money keeps coming back.
awk 'BEGIN {
  for (job = 0; job < 10000; job++) {
    printf "%s{\"home\": \"Home %d\", \"materials\": {}, ", job ? "," : "", job
    printf "\"cost\": %.2f, ", (100000 + job * 7919 % 400000) / 100
    printf "\"funding\": [{\"budget\": \"Utility\", \"percent\": 50, \"up_to\": 1500}, "
    printf "{\"budget\": \"Parish\", \"percent\": 17}, {\"budget\": \"County\"}], "
    printf "\"earliest\": \"2027-03-%s\", \"latest\": \"2027-03-31\"}", job % 5 ? "01" : "31"
  }
}' | with_supplies '"County": 6000000, "Parish": 2000000, "Utility": 3000000' '' 5000 > plain.json

# The utility pays in hundreds, and the parish in fifties. The county can't take on what they leave
# of a large job, so some shares have to stay unrounded.
sed -e 's/"up_to": 1500/&, "round_to": 100/g' -e 's/"percent": 17/&, "round_to": 50/g' \
  -e 's/"budget": "County"/&, "up_to": 2500/g' plain.json > rounded.json

# audit PLAN OPTIONS...
audit() {
  echo "$*"
  "$PROGRAM" "$@" --history > out
  "$PROGRAM" "$@" --statement > statement
  sed 's/,//g' out | awk -v plan="$1" '
    function check(is_true, what) { if (!is_true) { print what ", at line " NR; failed = 1 } }
    function cents(text) { sub(/\./, "", text); return text + 0 }
    function money(n) { return sprintf("%d.%02d", int(n / 100), n % 100) }
    function least(a, b) { return a < b ? a : b }
    function listed(job, with_zeros,    at, text) {
      for (at = 1; at <= 3; at++) {
        if (with_zeros || share[job, at]) text = text " " money(share[job, at]) " from " name[at]
      }
      return text
    }

    BEGIN {
      split("Utility Parish County", name)
      left[1] = 300000000; left[2] = 200000000; left[3] = 600000000
      is_rounded = plan == "rounded.json"
      split(is_rounded ? "10000 5000 1" : "1 1 1", round_to)
    }

    $2 == "grant" && $4 == "Home" { job = $5; said = $0; sub(/^.*Home [0-9]+ +/, "", said) }
    $2 == "grant" && ($6 == "reserves" || $6 == "refuses:") {
      check(!decided[job]++, "a job is decided twice")
      unpaid = cost = 100000 + job * 7919 % 400000
      limit[1] = least(int((cost + 1) / 2), 150000)
      limit[2] = int((cost * 17 + 99) / 100)
      limit[3] = is_rounded ? least(cost, 250000) : cost
      for (at = 1; at <= 3; at++) {
        share[job, at] = least(unpaid, least(limit[at], left[at]))
        odd = share[job, at] % round_to[at]
        uncovered = unpaid - share[job, at] + odd
        for (later = at + 1; later <= 3; later++) uncovered -= least(limit[later], left[later])
        if (odd && uncovered <= 0) { share[job, at] -= odd; roundings++ }
        unpaid -= share[job, at]
      }
      if (unpaid) {
        expected = "refuses: only " money(cost - unpaid) " of " money(cost) " available:"
        check(said == expected listed(job, 1), "a refusal is wrong")
        refusals++
      } else {
        check(said == "reserves" listed(job, 0), "the shares are wrong")
        for (at = 1; at <= 3; at++) left[at] -= share[job, at]
        holds[job] = 1
        if (share[job, 1] % round_to[1] || share[job, 2] % round_to[2]) exceptions++
      }
    }
    $2 == "grant" && $6 == "releases" {
      check(holds[job] && said == "releases" listed(job, 0), "a release is wrong")
      for (at = 1; at <= 3; at++) left[at] += share[job, at]
      holds[job] = 0
      releases++
    }

    # The report.
    /^Home / { job = $2 + 0; check(holds[job] == ($3 == "booked"), "the history disagrees") }
    /^  installer  holds/ { visit[job] = $3 " " $4 "," $6 }
    /^(County|Parish|Utility) / { held[$1] = cents($3); spare[$1] = cents($4) }

    END {
      print "budget,home,amount,installer,date" > "expected"
      for (at = 3; at >= 1; at--) {
        total = 0
        for (job = 0; job < 10000; job++) {
          if (!holds[job] || !share[job, at]) continue
          print name[at] ",Home " job "," money(share[job, at]) "," visit[job] > "expected"
          total += share[job, at]
        }
        check(total == held[name[at]] && left[at] == spare[name[at]], name[at] " does not add up")
      }
      check(refusals >= 500 && releases >= 500, refusals " refusals and " releases " releases")
      if (is_rounded) {
        check(roundings >= 500 && exceptions >= 20, roundings " rounded and " exceptions " not")
      }
      exit failed
    }'
  cmp expected statement
}

for plan in plain.json rounded.json; do
  audit $plan --calm
  audit $plan --seed 1
  audit $plan --gap 0s --storm 10m --late 30 --crash 0 --tries 2
done
