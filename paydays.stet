// The days on which a source is paid, given any one of them.

must only panic explicitly

import time { Date, DayNumber }
import ./pay { Frequency }
import ./year { Period, Year }

// How often a source has to pay for one payday to fix all the others.
pub type Cycle = Frequency where it is :weekly | :biweekly | :monthly

// The rule for schedules, kept apart from `is_payday` so that it checks it.
pub spec fn is_on_schedule(day: Int, payday: Date, frequency: Frequency) -> Bool {
  opaque

  date = time.date_of_epoch_day(day)
  ends_month = date.day == time.month_length(date.year, date.month)
  match frequency {
    :weekly => day.floor_mod(7) == time.epoch_day(payday).floor_mod(7)
    :biweekly => day.floor_mod(14) == time.epoch_day(payday).floor_mod(14)
    :monthly => date.day == payday.day or (ends_month and date.day < payday.day)
    :semimonthly | :annual => false
  }
}

// Marks a source's paydays on the year's calendar, as a caseworker would.
pub spec fn paydays_of(payday: Date, frequency: Frequency, period: Period, year: Year) -> [Int] {
  opaque

  range_list(year.first, year.last + 1)
    .filter(day => period.covers(day) and is_on_schedule(day, payday, frequency))
}

// Returns the paydays that are in both `period` and `year`, from the earliest to the latest.
pub fn list(payday: Date, cycle: Cycle, period: Period, year: Year) -> List<DayNumber> {
  claim result == paydays_of(payday, cycle, period, year)

  // Nobody is put down for a check from another year, or from before or after their job, or for
  // one check twice.
  claim every day in result { year.first <= day <= year.last and period.covers(day) }
  claim every at in 1..result.size { result[at - 1] < result[at] }

  days = year.days_in(period) else return []
  var paydays = List<DayNumber>()
  for day in days.first..days.last + 1 {
    invariant paydays == range_list(year.first, day)
      .filter(done => period.covers(done) and is_on_schedule(done, payday, cycle))

    if is_payday(day, payday, cycle) { paydays.push(day) }
  }

  proof range_list_join(year.first, days.last + 1, year.last + 1)
  paydays
}

fn is_payday(day: DayNumber, payday: Date, cycle: Cycle) -> Bool {
  claim result == is_on_schedule(day, payday, cycle)

  match cycle {
    :weekly => (day - payday.day_number()) % 7 == 0
    :biweekly => (day - payday.day_number()) % 14 == 0
    :monthly => {
      date = Date.from_day_number(day)
      date == date.with_day(payday.day)
    }
    :semimonthly | :annual => never
  }
}
