// Finds a source that a member's files list twice, as a copied file or a run of pay stubs would.

must only panic explicitly

import unicode
import ./household { Sources }
import ./problem { Place }
import ./year { Days, Year }

data Listing { place: Place, days: Days }

// Returns two rows that have the same name and type, and share a day of the year. Rows that don't
// share one are fine, since that's how a raise or a return to a job is written.
pub fn find(sources: Sources, year: Year) -> (Place, Place)? {
  // The listings under one key share no day, so there are at most 366 to search.
  var seen = Map<(Text, Text), List<Listing>>()
  for place, source in sources {
    days = year.days_in(source.period) else continue
    key = (unicode.name_key(source.name), unicode.name_key(source.income_type))
    edit listings = seen.get_or_insert(key, [])
    if listings.first_where(listing => overlap(listing.days, days)) is some(earlier) {
      return (earlier.place, place)
    }

    listings.push(Listing { place, days })
  }

  none
}

fn overlap(a: Days, b: Days) -> Bool { a.first <= b.last and b.first <= a.last }
