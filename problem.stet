// Why a household has no total.

must only panic explicitly

import ./pay { Frequency }
import ./spelling { one_line }
import ./wording

// Where a row is written: a file in its member's folder, and a line that counts from 1.
// Stubs and entries each have one, and a source is listed at that of its first row.
pub data Place { file: Text, line: Int }

// What's wrong with a line of an income file.
pub type Mistake =
  | not_utf8
  | not_csv(reason: Text)
  | missing_column(column: Text)
  // The header has none of amount_cents, gross_cents and entry_cents.
  | no_amount_column
  // It has gross_cents and entry_cents, and no amount_cents.
  | both_stubs_and_ledger
  // The file has a header and nothing else.
  | no_sources
  | blank(column: Text)
  | unknown_frequency(cell: Text)
  // These three are about amount_cents. They date from when it was the only column of amounts, and
  // stay apart from the next three because a Rust tool may match on them.
  | not_cents(cell: Text)
  | negative_amount
  | amount_too_large
  // These three are about gross_cents and entry_cents.
  | not_cents_in(column: Text, cell: Text)
  | negative_stub
  | too_large_in(column: Text)
  | not_a_date(column: Text, cell: Text)
  | ended_before_started
  // A twice-a-month or once-a-year row has a payday.
  | payday_not_allowed(frequency: Frequency)
  // An entry's calendar month is before that of started, or after that of ended.
  | entered_before_started
  | entered_after_ended
  // A cell has both a line break and enough commas to be a row.
  | hidden_row

pub Mistake is Shown {
  fn text(self) -> Text {
    claim wording.is_one_safe_line(result)

    message = match self {
      :not_utf8 => "the text isn't UTF-8; export the file as CSV UTF-8"
      :not_csv(reason) => reason
      :missing_column(column) => "there's no {column} column"
      :no_amount_column => "there's no amount_cents, gross_cents or entry_cents column"
      :both_stubs_and_ledger =>
        "there are gross_cents and entry_cents columns, so this could be pay stubs or a ledger"
      :no_sources => "the file lists no source"
      :blank(column) => "{column} is blank"
      :unknown_frequency(cell) =>
        "frequency \"{cell}\" isn't weekly, biweekly, semimonthly, monthly or annual"
      :not_cents(cell) => "amount_cents \"{cell}\" isn't whole cents, such as 41250 for $412.50"
      :negative_amount => "amount_cents is negative"
      :amount_too_large => "amount_cents is too large to annualize"
      :not_cents_in(column, cell) =>
        "{column} \"{cell}\" isn't whole cents, such as 41250 for $412.50"
      :negative_stub => "gross_cents is negative"
      :too_large_in(column) => "{column} is too large to annualize"
      :not_a_date(column, cell) => "{column} \"{cell}\" isn't a date such as 2027-03-31"
      :ended_before_started => "ended is before started"
      :payday_not_allowed(frequency) =>
        "payday is only for weekly, biweekly or monthly pay, and this is paid {frequency.wording}"
      :entered_before_started =>
        "entered_on is in a month before started, so the business wasn't running in that month"
      :entered_after_ended =>
        "entered_on is in a month after ended, so the business wasn't running in that month"
      :hidden_row => "a cell has a line break and enough commas to be a row, "
        + "so a ditto mark or a stray quote may be hiding one"
    }

    one_line(message)
  }
}

// Why two stubs or two entries can't both be part of their source.
pub table Clash       | wording: Str {
  different_frequency | "don't agree on frequency"
  different_started   | "don't agree on started"
  different_ended     | "don't agree on ended"
  // This is about two stubs' paid_on, and not the payday column.
  same_payday         | "have the same paid_on, so one may be a copy"
  same_month          | "are in the same month in different files, so one may be a copy"
  // The first row is the earliest entry, and the second is the latest.
  too_many_months     | "cover more than 12 calendar months"
  different_type      | "don't agree on type, which all of a business's entries need to share"
}

pub type Problem =
  | unreadable(path: Text, reason: Text)
  // Something in the folder isn't a member's folder or a CSV file in one. It might hold income.
  | misplaced(path: Text)
  // A name starts with a dot and ends in .csv. It might hold income, or be an old copy.
  | hidden_file(path: Text)
  // The folder is empty, so it's probably the wrong one.
  | no_members
  // Two folders have matching names, so one is probably a copy of the other.
  | same_member(first: Text, second: Text)
  | bad_file(member: Text, place: Place, mistake: Mistake)
  | clash(member: Text, first: Place, second: Place, reason: Clash)
  // Two of a job's stubs can't both be regular paychecks. The first was paid before the second.
  | stubs_too_close(member: Text, first: Place, second: Place, frequency: Frequency)
  // The stubs or entries of the source that starts at this row are too large to add up or
  // annualize.
  | source_too_large(member: Text, place: Place)
  // Two of a member's sources have the same name and type, and share a day of the year.
  | listed_twice(member: Text, first: Place, second: Place)
  // A total doesn't fit in 64 bits.
  | total_too_large
  // The call was canceled, ran out of time or broke off.
  | interrupted

pub Problem is Shown {
  fn text(self) -> Text {
    claim wording.is_one_safe_line(result)

    message = match self {
      :unreadable(path, reason) => "can't read {path}: {reason}"
      :misplaced(path) => "{path} isn't a member's folder, or a .csv file in one"
      :hidden_file(path) => "{path} is hidden, and might hold income"
      :no_members => "the household's folder has no members"
      :same_member(first, second) => "the folders \"{first}\" and \"{second}\" have matching names, so one member might be counted twice"
      :bad_file(member, place, mistake) => "{locate(member, place)}: {mistake}"
      :clash(member, first, second, reason) => "{locate(member, first)} and {locate(member, second)} are for one source, but {reason.wording}"
      :stubs_too_close(member, first, second, frequency) =>
        "{locate(member, first)} and {locate(member, second)} are for one source, "
          + "but were paid too close together for {frequency.name} pay, "
          + "so one may be a bonus or void, or the frequency may be wrong"
      :source_too_large(member, place) =>
        "{locate(member, place)}: this source's amounts are too large to add up and annualize"
      :listed_twice(member, first, second) => "{locate(member, second)}: this source is already at {locate(member, first)}, for some of the same days"
      :total_too_large => "the amounts are too large to add up"
      :interrupted => "the files weren't all read before the call was stopped"
    }

    one_line(message)
  }
}

fn locate(member: Str, place: Place) -> Text { "{member}/{place.file}, line {place.line}" }
