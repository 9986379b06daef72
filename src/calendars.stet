// Turns the installers' calendars into the appointments that the scheduler can book.
import time
import ./mistake { Mistake }
import ./names { Name }

// The days that each installer is free.
pub type Calendars = Map<Name, List<time.Date>>

pub data Appointment { date: time.Date, installer: Text }

spec fn has_no_repeats(appointments: [Appointment]) -> Bool {
  every later in 0..appointments.size {
    every earlier in 0..later { appointments[earlier] != appointments[later] }
  }
}

pub spec fn is_by_date(appointments: [Appointment]) -> Bool {
  every later in 0..appointments.size {
    every earlier in 0..later { appointments[earlier].date <= appointments[later].date }
  }
}

spec fn is_listed(appointment: Appointment, calendars: Calendars) -> Bool {
  calendars.get(appointment.installer) is some(dates) and dates.has(appointment.date)
}

// Sorts them by date, so that the days that suit a job are one range of Items.
pub fn list_appointments(calendars: Calendars) -> List<Appointment> {
  claim if succeeds { is_by_date(result) and has_no_repeats(result) }

  // They're all the days in the calendars, and no others.
  claim if succeeds {
    every each in result { is_listed(each, calendars) }
  }

  claim if succeeds {
    every installer, dates in calendars {
      every date in dates { result.has(Appointment { date, installer }) }
    }
  }

  var appointments = List<Appointment>()
  for installer, dates in calendars {
    invariant has_no_repeats(appointments)
    invariant every each in appointments {
      is_listed(each, calendars) and not _rest.has(each.installer)
    }

    appointments.append(one_calendar(installer, dates))
  }

  appointments.sorted_by(appointment => appointment.date)
}

fn one_calendar(installer: Name, dates: [time.Date]) -> List<Appointment> {
  claim if succeeds { has_no_repeats(result) }
  claim if succeeds {
    result.size == dates.size
      and every at, date in dates { result[at] == Appointment { date, installer } }
  }

  var seen = Set<time.Date>()
  for at, date in dates {
    invariant every earlier in 0..at { seen.has(dates[earlier]) }

    if not seen.add(date) {
      fail Mistake { message: "{installer}'s calendar has {date} twice" }
    }
  }

  dates.map(date => Appointment { date, installer })
}
