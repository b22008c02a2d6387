// Adds up a household's sources into a total for each member, and one for them all.

must only panic explicitly

import maps
import ./income { Figure, Source, SourceIncome, counted_of }
import ./pay { Cents, dollars }
import ./problem { Place, Problem }
import ./spelling
import ./wording
import ./year { Year }

pub type Sources = Map<Place, Source>

// Each member's sources, by the member's name.
pub type Household = Map<Text, Sources>

pub data MemberIncome { sources: Map<Place, SourceIncome>, total: Figure }

pub data HouseholdIncome {
  // By the name of each member's folder.
  members: Map<Text, MemberIncome>,
  total: Figure,
}

// Each total is the sum of its parts, and each source's figures follow the rules.
pub spec fn HouseholdIncome.is_right(self, year: Year, exclusions: [Text]) -> Bool {
  @total.cents == maps.sum(@members, member => member.total.cents)
    and @total.explanation == wording.total_line(
      @members.entry_list().map(entry => wording.term(entry.value.total.cents, entry.key)),
      @total.cents,
    )
    and every _, member in @members { member.is_right(year, exclusions) }
}

spec fn MemberIncome.is_right(self, year: Year, exclusions: [Text]) -> Bool {
  @total.cents == maps.sum(@sources, each => each.counted.cents)
    and @total.explanation == wording.total_line(
      @sources.entry_list()
        .map(entry => wording.term(entry.value.counted.cents, entry.value.source.name)),
      @total.cents,
    )
    and every _, each in @sources { each.is_right(year, exclusions) }
}

// Nobody and nothing was dropped, added, changed or given to another member.
pub spec fn HouseholdIncome.accounts_for(self, household: Household) -> Bool {
  (every name, _ in @members { household.has(name) }) and every name, sources in household {
    @members.get(name) is some(member) and member.accounts_for(sources)
  }
}

spec fn MemberIncome.accounts_for(self, sources: Sources) -> Bool {
  (every place, _ in @sources { sources.has(place) }) and every place, source in sources {
    @sources.get(place) is some(each) and each.source == source
  }
}

spec fn member_total(sources: Sources, year: Year, exclusions: [Text]) -> Int {
  claim result >= 0

  sources.entry_list().sum(entry => counted_of(entry.value, year, exclusions))
}

pub spec fn total_of(household: Household, year: Year, exclusions: [Text]) -> Int {
  household.entry_list().sum(entry => member_total(entry.value, year, exclusions))
}

pub fn add_up(household: Household, year: Year, exclusions: [Text]) -> HouseholdIncome {
  claim if succeeds { result.is_right(year, exclusions) }
  claim if succeeds { result.accounts_for(household) }

  // The only household that's refused is one whose total doesn't fit.
  spec total = total_of(household, year, exclusions)
  claim if total <= Int.max_value() {
    succeeds and result.total.cents == total
  } else {
    fails Problem.total_too_large
  }

  var members = Map<Text, MemberIncome>()
  for name, sources in household {
    invariant every done, _ in members { not _rest.has(done) }
    invariant maps.sum(members, member => member.total.cents)
        + _rest.entry_list().sum(entry => member_total(entry.value, year, exclusions))
      == total
    invariant every _, member in members { member.is_right(year, exclusions) }

    members[name] = add_up_member(sources, year, exclusions)
  }

  cents = fit(maps.sum(members, member => member.total.cents))
  terms = members.map((name, member) => term(member.total, name))
  HouseholdIncome { members, total: Figure { cents, explanation: explain_sum(terms, cents) } }
}

fn add_up_member(sources: Sources, year: Year, exclusions: [Text]) -> MemberIncome {
  claim if succeeds { result.is_right(year, exclusions) }
  claim if succeeds { result.accounts_for(sources) }
  spec total = member_total(sources, year, exclusions)
  claim if total <= Int.max_value() {
    succeeds and result.total.cents == total
  } else {
    fails Problem.total_too_large
  }

  var incomes = Map<Place, SourceIncome>()
  for place, source in sources {
    invariant every done, _ in incomes { not _rest.has(done) }
    invariant maps.sum(incomes, each => each.counted.cents)
        + _rest.entry_list().sum(entry => counted_of(entry.value, year, exclusions))
      == total

    incomes[place] = income.assess(source, year, exclusions)
  }

  cents = fit(maps.sum(incomes, each => each.counted.cents))
  terms = incomes.map((_, each) => term(each.counted, each.source.name))
  MemberIncome { sources: incomes, total: Figure { cents, explanation: explain_sum(terms, cents) } }
}

fn fit(sum: i128) -> Cents {
  claim if 0 <= sum <= Int.max_value() { succeeds and result == sum } else { fails }

  Cents.of(sum) else fail Problem.total_too_large
}

fn term(figure: Figure, name: Str) -> Text {
  claim result == wording.term(figure.cents, name)

  "{dollars(figure.cents)} ({spelling.one_line(name)})"
}

fn explain_sum(terms: [Text], total: Cents) -> Text {
  claim result == wording.total_line(terms, total)

  "{if terms.is_empty() { "no income" } else { terms.join(" + ") }} = {dollars(total)}"
}
