// The shape of the JSON file that the user supplies.
import json { Json }
import time
import ./calendars { Calendars }
import ./funding { Funding }
import ./money { Funds }
import ./names { Name }
import ./protocol { Amount }

pub data PlanFile is Json {
  budgets: Map<Name, Funds>,
  stock: Map<Name, Amount>,
  calendars: Calendars,
  jobs: List<Job>,
}

pub data Job {
  home: Name,
  budget: Name?,
  funding: Funding?,
  cost: Funds,
  materials: Map<Name, Amount>,
  earliest: time.Date,
  latest: time.Date,
}
  where earliest <= latest, "`earliest` is after `latest`",
    (budget is none) != (funding is none), "must have either `budget` or `funding`, and not both"

// A null never stands for a field that's left out.
Job is Json { null_is_none = false }
