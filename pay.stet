// Pay amounts, and what they come to in a year.

must only panic explicitly

import ./wording

pub type Cents = Int where 0 <= it

// The largest pay amount whose 52 weeks still fit in 64 bits.
pub const max_pay = Int.max_value() / 52

// One payment, in cents.
pub type Pay = Int where 0 <= it <= max_pay

// The cents in a stub or a ledger entry. Money out is negative.
pub type Amount = Int where -max_pay <= it <= max_pay

// How often a source pays.
pub table Frequency | payments_per_year: Int | wording: Str {
  weekly            | 52                     | "weekly"
  biweekly          | 26                     | "every two weeks"
  semimonthly       | 24                     | "twice a month"
  monthly           | 12                     | "monthly"
  annual            | 1                      | "once a year"
}

// The multipliers as SPEC.md gives them, kept apart from the table so that they check it.
pub spec fn full_year_of(pay: Int, frequency: Frequency) -> Int {
  match frequency {
    :weekly => pay * 52
    :biweekly => pay * 26
    :semimonthly => pay * 24
    :monthly => pay * 12
    :annual => pay
  }
}

pub fn annualize(pay: Pay, frequency: Frequency) -> Cents {
  claim result == full_year_of(pay, frequency)

  pay * frequency.payments_per_year
}

// Writes an amount as a caseworker reads it, such as $1,234.50.
pub fn dollars(cents: Cents) -> Text {
  claim result == wording.money(cents)

  "${(cents / 100).with_commas()}.{(cents % 100).zero_pad(2)}"
}
