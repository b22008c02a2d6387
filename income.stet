// What one source of income counts for, and the lines that explain it.

must only panic explicitly

import time { Date }
import ./basis { Basis }
import ./pay { Cents, Frequency, Pay, annualize, dollars, full_year_of }
import ./paydays { Cycle, paydays_of }
import ./spelling
import ./wording
import ./year { Period, Year, days_covered }

// A job, a benefit or a business, as a member's files describe it.
pub data Source {
  name: Text,
  income_type: Text,
  pay: Pay,
  frequency: Frequency,
  period: Period,
  // Any one day on which it's paid, which fixes all the others. It may be outside `period`.
  payday: Date? = none,
  basis: Basis = :whole_source,
} where payday is none or frequency is :weekly | :biweekly | :monthly

// An amount, and one line that says how it was computed.
pub data Figure { cents: Cents, explanation: Text }

pub data SourceIncome {
  source: Source,
  is_excluded: Bool,
  // Its pay for a whole year, before proration and exclusions.
  full_year: Figure,
  // What it adds to its member's total.
  counted: Figure,
}

// The rule for exclusions, kept apart from `is_excluded` so that it checks it.
pub spec fn is_on_list(income_type: Text, exclusions: [Text]) -> Bool {
  any listed in exclusions { spelling.key(income_type) == spelling.key(listed) }
}

pub fn is_excluded(income_type: Str, exclusions: [Text]) -> Bool {
  claim result == is_on_list(income_type, exclusions)

  key = spelling.key(income_type)
  exclusions.any(listed => spelling.key(listed) == key)
}

// The rule for single payments: once a year, starting and ending on the same day.
spec fn is_paid_once_on(source: Source, day: Date) -> Bool {
  source.frequency == :annual and source.period.started == day and source.period.ended == day
}

// Returns the day of a single payment, or none if the source is any other kind.
fn single_payment_day(source: Source) -> Date? {
  day = try source.period.started
  if source.frequency == :annual and source.period.ended == day { day } else { none }
}

// What a source adds to its member's total.
pub spec fn counted_of(source: Source, year: Year, exclusions: [Text]) -> Int {
  opaque

  claim result >= 0

  if is_on_list(source.income_type, exclusions) { return 0 }
  if source.period.started is some(day) and is_paid_once_on(source, day) {
    return if year.first <= day.day_number() <= year.last { source.pay } else { 0 }
  }

  full_year = full_year_of(source.pay, source.frequency)
  if source.payday is some(payday) {
    count = paydays_of(payday, source.frequency, source.period, year).size
    return paid_of(source.pay, source.frequency, count)
  }

  full_year * days_covered(year, source.period) / (year.last - year.first + 1)
}

// The rule for `count` paydays: a payment for each, up to the full year.
spec fn paid_of(pay: Int, frequency: Frequency, count: Int) -> Int {
  opaque

  claim if pay >= 0 and count >= 0 { 0 <= result <= full_year_of(pay, frequency) }

  min(pay * count, full_year_of(pay, frequency))
}

// The rules for one source's figures.
pub spec fn SourceIncome.is_right(self, year: Year, exclusions: [Text]) -> Bool {
  @is_excluded == is_on_list(@source.income_type, exclusions)
    and @full_year.cents == full_year_of(@source.pay, @source.frequency)
    and @counted.cents == counted_of(@source, year, exclusions)
    and @counted.cents <= @full_year.cents
    and @is_explained(year)
}

// The numbers in each line are those of its own figure.
spec fn SourceIncome.is_explained(self, year: Year) -> Bool {
  opaque

  share_line = if @source.period.started is some(day) and is_paid_once_on(@source, day) {
    wording.single_payment_line(day, year, @counted.cents)
  } else if @source.payday is some(payday) {
    days = paydays_of(payday, @source.frequency, @source.period, year)
    wording.paydays_line(@source.pay, @source.frequency, days, year, @counted.cents)
  } else {
    wording.prorated_line(@full_year.cents, @source.period, year, @counted.cents)
  }

  counted_line = if @is_excluded {
    wording.excluded_line(@source.income_type, @counted.cents)
  } else {
    wording.included_line(@source.income_type, share_line)
  }

  @counted.explanation == counted_line
    and @full_year.explanation
      == wording.basis_clause(@source.basis, @source.pay)
        + wording.full_year_line(@source.pay, @source.frequency, @full_year.cents)
}

pub fn assess(source: Source, year: Year, exclusions: [Text]) -> SourceIncome {
  claim result.source == source
  claim result.is_right(year, exclusions)

  // However types are matched, a family isn't charged for one that's on the list letter for letter,
  // and an agency that excludes nothing has nothing left out.
  claim if exclusions.has(source.income_type) { result.counted.cents == 0 }
  claim if exclusions.is_empty() { not result.is_excluded }

  // Money that comes all on one day of the year isn't spread over days that it wasn't paid for.
  claim every day: Date {
    if is_paid_once_on(source, day) and year.first <= day.day_number() <= year.last {
      result.is_excluded or result.counted.cents == source.pay
    }
  }

  // A family with a payday can match the figure to its checks: it never has a part of one.
  claim if source.payday is not none {
    any payments in 0..=52 { result.counted.cents == source.pay * payments }
  }

  full_year = annualized(source)
  excluded = is_excluded(source.income_type, exclusions)
  counted = if excluded {
    left_out(source)
  } else if single_payment_day(source) is some(day) {
    included(source, paid_once(source.pay, day, year))
  } else if source.payday is some(payday) {
    days = paydays.list(payday, Cycle(source.frequency), source.period, year)
    included(source, paid_on_days(source.pay, source.frequency, days, year))
  } else {
    included(source, prorated(full_year.cents, source.period, year))
  }

  SourceIncome { source, is_excluded: excluded, full_year, counted }
}

fn annualized(source: Source) -> Figure {
  claim result.explanation
    == wording.basis_clause(source.basis, source.pay)
      + wording.full_year_line(source.pay, source.frequency, result.cents)

  cents = annualize(source.pay, source.frequency)
  payments = "{dollars(source.pay)} {source.frequency.wording}"
  line = "{payments} x {source.frequency.payments_per_year} = {dollars(cents)} a year"
  Figure { cents, explanation: "{source.basis.explain(source.pay)}{line}" }
}

fn left_out(source: Source) -> Figure {
  claim result.explanation == wording.excluded_line(source.income_type, result.cents)

  Figure {
    cents: 0,
    explanation: "\"{spelling.one_line(source.income_type)}\" is on the exclusion list, so it counts as $0.00",
  }
}

// Shows the type, so that a caseworker can see one that was meant to be excluded and is misspelled.
fn included(source: Source, share: Figure) -> Figure {
  claim result.explanation == wording.included_line(source.income_type, share.explanation)

  income_type = spelling.one_line(source.income_type)
  Figure {
    cents: share.cents,
    explanation: "\"{income_type}\" isn't on the exclusion list; {share.explanation}",
  }
}

fn paid_once(pay: Pay, day: Date, year: Year) -> Figure {
  claim result.explanation == wording.single_payment_line(day, year, result.cents)

  if not (year.first <= day.day_number() <= year.last) {
    return Figure { cents: 0, explanation: explain_unpaid(year, 0) }
  }

  Figure { cents: pay, explanation: "paid once, on {day}, so it counts in full as {dollars(pay)}" }
}

fn paid_on_days(pay: Pay, frequency: Frequency, days: [time.DayNumber], year: Year) -> Figure {
  claim result.cents == paid_of(pay, frequency, days.size)
  claim result.explanation == wording.paydays_line(pay, frequency, days, year, result.cents)

  if days.is_empty() {
    whole_year = dates(year.first, year.last)
    return Figure {
      cents: 0,
      explanation: "no payday in the year ({whole_year}), so it counts as $0.00",
    }
  }

  // A year can have a 53rd, 27th or 13th payday, but no source counts for more than its full year.
  payments = min(days.size, frequency.payments_per_year)
  cents = pay * payments
  span = "{days.size.with_noun("payday")} ({dates(days[0], days[days.size - 1])})"
  explanation = if payments == days.size {
    "{dollars(pay)} x {span} = {dollars(cents)}"
  } else {
    "{span}, capped at a full year: {dollars(pay)} x {payments} = {dollars(cents)}"
  }

  Figure { cents, explanation }
}

fn prorated(full_year: Cents, period: Period, year: Year) -> Figure {
  claim result.explanation == wording.prorated_line(full_year, period, year, result.cents)

  cents = year.prorate(full_year, period)
  Figure { cents, explanation: explain_proration(full_year, cents, period, year) }
}

fn explain_proration(full_year: Cents, cents: Cents, period: Period, year: Year) -> Text {
  days = year.days_in(period) else return explain_unpaid(year, cents)
  if days.count() == year.length() {
    whole_year = dates(year.first, year.last)
    return "paid all year ({whole_year}), so it counts in full as {dollars(cents)}"
  }

  share = "{days.count()} of {year.length()} days ({dates(days.first, days.last)})"
  is_exact = i128(full_year) * days.count() % year.length() == 0
  "{dollars(full_year)} x {share} = {dollars(cents)}{if is_exact { "" } else { ", rounded down" }}"
}

fn explain_unpaid(year: Year, cents: Cents) -> Text {
  "paid on no day of the year ({dates(year.first, year.last)}), so it counts as {dollars(cents)}"
}

fn dates(first: time.DayNumber, last: time.DayNumber) -> Text {
  claim result == wording.day_range(first, last)

  "{Date.from_day_number(first)} to {Date.from_day_number(last)}"
}
