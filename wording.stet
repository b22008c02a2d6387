// What each explanation has to say, given its figure. This is only for claims, and shares no
// function with the code that writes explanations.

import time
import ./basis { Basis, Ledger, Stubs }
import ./pay { Frequency, full_year_of }
import ./year { Period, Year, days_covered }

pub spec fn money(cents: Int) -> [u8] {
  opaque

  "$" + decimal_with_commas(cents / 100) + "." + zero_padded(cents % 100, 2)
}

// The line for a full year has the source's pay, its multiplier and the figure.
pub spec fn full_year_line(pay: Int, frequency: Frequency, cents: Int) -> [u8] {
  times = match frequency {
    :weekly => " weekly x 52".bytes
    :biweekly => " every two weeks x 26"
    :semimonthly => " twice a month x 24"
    :monthly => " monthly x 12"
    :annual => " once a year x 1"
  }

  money(pay) + times + " = " + money(cents) + " a year"
}

// What comes before that line, if the pay amount had to be worked out.
pub spec fn basis_clause(basis: Basis, pay: Int) -> [u8] {
  opaque

  match basis {
    :whole_source => "".bytes
    :stubs(stubs) => stubs_clause(stubs, pay) + "; "
    :ledger(ledger) => ledger_clause(ledger, pay) + "; "
  }
}

pub spec fn stubs_clause(stubs: Stubs, pay: Int) -> [u8] {
  opaque

  count = stubs.rows.size
  days = time.date_text(stubs.earliest) + " to " + time.date_text(stubs.latest)
  span = counted(count, "stub") + " (" + days + ")"
  money(stubs.total) + " over " + span + " " + average_clause(stubs.total, count, pay)
}

pub spec fn ledger_clause(ledger: Ledger, pay: Int) -> [u8] {
  opaque

  (first, last) = (ledger.earliest, ledger.latest)
  months = (last.year - first.year) * 12 + last.month - first.month + 1
  sums = money(ledger.money_in) + " in and " + money(ledger.money_out) + " out"
  span = counted(months, "month") + " (" + month_text(first) + " to " + month_text(last) + ")"
  outcome = if ledger.money_in < ledger.money_out {
    "is a loss, taken as " + money(pay)
  } else {
    average_clause(ledger.money_in - ledger.money_out, months, pay)
  }

  sums + " over " + span + " " + outcome
}

pub spec fn average_clause(total: Int, count: Int, pay: Int) -> [u8] {
  opaque

  clause = "averages " + money(pay)
  if pay * count == total { clause } else { clause + ", rounded down" }
}

spec fn counted(count: Int, noun: [u8]) -> [u8] {
  decimal_with_commas(count) + " " + if count == 1 { noun } else { noun + "s" }
}

pub spec fn month_text(date: time.Date) -> [u8] {
  opaque

  zero_padded(date.year, 4) + "-" + zero_padded(date.month, 2)
}

pub spec fn day_range(first: Int, last: Int) -> [u8] {
  opaque

  time.date_text(time.date_of_epoch_day(first))
    + " to "
    + time.date_text(time.date_of_epoch_day(last))
}

pub spec fn prorated_line(full_year: Int, period: Period, year: Year, cents: Int) -> [u8] {
  (days, length) = (days_covered(year, period), year.last - year.first + 1)
  whole_year = day_range(year.first, year.last)
  if days == 0 { return unpaid_line(year, cents) }
  if days == length {
    return "paid all year (" + whole_year + "), so it counts in full as " + money(cents)
  }

  first = if period.started is some(date) {
    max(time.epoch_day(date), year.first)
  } else {
    year.first
  }

  share = signed_decimal(days)
    + " of "
    + signed_decimal(length)
    + " days ("
    + day_range(first, first + days - 1)
    + ")"
  line = money(full_year) + " x " + share + " = " + money(cents)
  if cents * length == full_year * days { line } else { line + ", rounded down" }
}

pub spec fn single_payment_line(day: time.Date, year: Year, cents: Int) -> [u8] {
  if not (year.first <= time.epoch_day(day) <= year.last) { return unpaid_line(year, cents) }
  "paid once, on " + time.date_text(day) + ", so it counts in full as " + money(cents)
}

// `days` has every payday in the year, even if there's one more than a full year has payments.
pub spec fn paydays_line(
  pay: Int,
  frequency: Frequency,
  days: [Int],
  year: Year,
  cents: Int,
) -> [u8] {
  opaque

  if days.size == 0 {
    whole_year = day_range(year.first, year.last)
    return "no payday in the year (" + whole_year + "), so it counts as " + money(cents)
  }

  span = counted(days.size, "payday") + " (" + day_range(days[0], days[days.size - 1]) + ")"
  most = full_year_of(1, frequency)
  if days.size <= most { return money(pay) + " x " + span + " = " + money(cents) }
  product = money(pay) + " x " + signed_decimal(most) + " = " + money(cents)
  span + ", capped at a full year: " + product
}

spec fn unpaid_line(year: Year, cents: Int) -> [u8] {
  whole_year = day_range(year.first, year.last)
  "paid on no day of the year (" + whole_year + "), so it counts as " + money(cents)
}

pub spec fn excluded_line(income_type: Text, cents: Int) -> [u8] {
  "\"" + shown(income_type) + "\" is on the exclusion list, so it counts as " + money(cents)
}

pub spec fn included_line(income_type: Text, share_line: [u8]) -> [u8] {
  "\"" + shown(income_type) + "\" isn't on the exclusion list; " + share_line
}

// A name as it's shown, with a space for each character that could break a line.
pub spec fn shown(name: Text) -> [u8] {
  opaque

  name.char_list().flat_map(char => if char.is_unsafe_to_print() { " ".bytes } else { "{char}" })
}

// Printing it can't start another line, or change what the screen shows of any other.
pub spec fn is_one_safe_line(text: Text) -> Bool {
  every char in text.char_list() { not char.is_unsafe_to_print() }
}

// One part of a total.
pub spec fn term(cents: Int, name: Text) -> [u8] { money(cents) + " (" + shown(name) + ")" }

pub spec fn total_line(terms: [[u8]], cents: Int) -> [u8] {
  opaque

  (if terms.is_empty() { "no income".bytes } else { terms.join(" + ") }) + " = " + money(cents)
}
