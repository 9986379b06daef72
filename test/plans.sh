# Writes large plans, for the scripts that read this file with `.`. Each has its own audit.

# calendars DAYS
# Installers with 25 free days each in March, until they have that many between them.
calendars() {
  awk -v days="$1" 'BEGIN {
    printf "{"
    for (crew = 0; crew < days / 25; crew++) {
      printf "%s\"Crew %d\": [", crew ? "," : "", crew
      for (day = 1; day <= 25; day++) printf "%s\"2027-03-%02d\"", (day > 1 ? "," : ""), day
      printf "]"
    }
    printf "}"
  }'
}

# equal_jobs COUNT
# Each needs 1,000 from County, 10 of roll and any day in March.
equal_jobs() {
  awk -v jobs="$1" 'BEGIN {
    for (job = 0; job < jobs; job++) {
      printf "%s{\"home\": \"Home %d\", ", job ? "," : "", job
      printf "\"budget\": \"County\", \"cost\": 1000, \"materials\": {\"roll\": 10}, "
      printf "\"earliest\": \"2027-03-01\", \"latest\": \"2027-03-31\"}"
    }
  }'
}

# with_supplies BUDGETS STOCK DAYS
# Makes a whole plan of the jobs on standard input.
with_supplies() {
  printf '{"budgets": {%s}, "stock": {%s}, "calendars": ' "$1" "$2"
  calendars "$3"
  printf ', "jobs": ['
  cat
  echo ']}'
}
