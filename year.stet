// The year that's being certified, and the share of it that a source covers.

must only panic explicitly

import time { Date, DayNumber, YearMonth }
import ./pay { Cents }

// Dates end with 9999, so a year that began any later would have no anniversary.
pub type FirstDay = Date where it.year < 9999, "the year has to start before 9999"

// Twelve months, from a first day to a last one, including both.
pub data Year { first: DayNumber, last: DayNumber } where 365 <= last - first + 1 <= 366

// When a source was paid, including both days. With no date, it's open at that end.
pub data Period { started: Date? = none, ended: Date? = none }

// Returns the year that runs up to the day before `first_day` comes round again.
pub fn Year.starting(first_day: FirstDay) -> Year {
  claim result.first == first_day.day_number()

  // It ends with the last date that comes before the same month and day of the next year.
  claim every date: Date {
    (date.day_number() <= result.last)
      == ((date.year, date.month, date.day) < (first_day.year + 1, first_day.month, first_day.day))
  }

  // No day's pay is stretched or shrunk: there's a 366th day only if a February 29 is among them.
  spec february_year = if first_day.month <= 2 { first_day.year } else { first_day.year + 1 }
  claim result.last - result.first + 1 == if time.is_leap_year(february_year) { 366 } else { 365 }

  // Only February 29 has no anniversary, and its year runs through February 28.
  anniversary = Date.of(first_day.year + 1, first_day.month, first_day.day)
    else Date { year: first_day.year + 1, month: 3, day: 1 }

  Year { first: first_day.day_number(), last: anniversary.day_number() - 1 }
}

pub fn Year.length(self) -> Int { @last - @first + 1 }

pub spec fn Period.covers(self, day: Int) -> Bool {
  (if @started is some(date) { date.day_number() <= day } else { true })
    and (if @ended is some(date) { day <= date.day_number() } else { true })
}

pub fn Period.has_a_day_in(self, month: YearMonth) -> Bool {
  (if @started is some(date) { date <= month.last_day() } else { true })
    and (if @ended is some(date) { month.first_day() <= date } else { true })
}

// Consecutive days, including the first and the last.
pub data Days { first: DayNumber, last: DayNumber } where first <= last

pub fn Days.count(self) -> Int { @last - @first + 1 }

// Returns the days of this year that are in `period`, or none if there aren't any.
pub fn Year.days_in(self, period: Period) -> Days? {
  claim every day: Int {
    (result is some(days) and days.first <= day <= days.last)
      == (@first <= day <= @last and period.covers(day))
  }

  first = if period.started is some(date) { max(date.day_number(), @first) } else { @first }
  last = if period.ended is some(date) { min(date.day_number(), @last) } else { @last }
  if first <= last { Days { first, last } } else { none }
}

// Counts the year's days one at a time, as a caseworker with a calendar would.
pub spec fn days_covered(year: Year, period: Period) -> Int {
  range_list(year.first, year.last + 1).count(day => period.covers(day))
}

pub fn Year.count_days_in(self, period: Period) -> Int {
  claim result == days_covered(self, period)
  claim 0 <= result <= @length()

  proof count_covered(period, @first, @last + 1)
  if @days_in(period) is some(days) { days.count() } else { 0 }
}

// Counting the covered days in `start..end` one at a time comes to a subtraction.
proof fn count_covered(period: Period, start: Int, end: Int) {
  require start <= end
  decreases end - start

  spec low = if period.started is some(date) { max(date.day_number(), start) } else { start }
  spec high = if period.ended is some(date) { min(date.day_number() + 1, end) } else { end }
  claim range_list(start, end).count(day => period.covers(day)) == max(high - low, 0)

  if start < end { count_covered(period, start, end - 1) }
}

// Returns the part of a full year's amount that falls in `period`, rounded down to a cent.
pub fn Year.prorate(self, full_year: Cents, period: Period) -> Cents {
  claim result == full_year * days_covered(self, period) / (@last - @first + 1)

  // Nobody is put down for more than a year's pay, and a job that's held all year counts in full.
  claim result <= full_year
  claim if period.covers(@first) and period.covers(@last) { result == full_year }

  full_year.mul_div(@count_days_in(period), @length(), :floor) else never
}
