// Finding who looks like the members of a household. This only reads the register, and
// suspicions.stet stores what it finds.
import ./lookalikes { Lookalike }
import ./names { Name }
import ./state { Age, Ground, HouseholdId, Person, PersonId, State, Strength }

// A common name has many namesakes, and asking about every pair would bury the coordinators.
const max_per_alias = 5

// How many people one examination compares by full name, and again by given name, in equal shares
// for the household's aliases. One that took too long would turn the family away.
const max_compared = 50_000

// A name and an age that someone was registered under. They have one more for each merged
// duplicate, whose `merges` lead from it to them.
data Alias {
  member: PersonId,
  household: HouseholdId,
  name: Name,
  age: Age,
  merges: List<PersonId>,
}

// A member of the household that's being examined, and someone who looks like them. `merges` has
// those of the member's alias.
data Match { member: PersonId, merges: List<PersonId>, other: Lookalike, is_by_given_name: Bool }

// Returns the merges that bring the two names together.
fn Match.all_merges(self) -> List<PersonId> { (@merges + @other.merges).sorted() }

// A member of a household, someone who may be the same person, and a ground for each way that
// their names match. Both are fed, since a merged duplicate's name counts as the kept record's.
pub data Suspect { member: PersonId, other: PersonId, grounds: List<Ground> }

// Returns the best matches for each name that a household's members were registered under.
pub fn find(state: State, household: HouseholdId, limit: Int = max_compared) -> List<Suspect> {
  by_alias = matches_by_alias(state, household, limit)
  var by_household = Map<HouseholdId, List<Match>>()
  for matches in by_alias {
    for found in matches {
      if found.other.household == household { continue }
      by_household.get_or_insert(found.other.household, []).push(found)
    }
  }

  by_alias.flat_map(matches => best_of(matches, by_household))
}

data Rated { member: PersonId, other: PersonId, strength: Strength }

// `matches` are one alias's, and keep their order among those of the same strength.
fn best_of(matches: [Match], by_household: Map<HouseholdId, List<Match>>) -> List<Suspect> {
  rated = first_for_each_person(matches).map(found => Rated {
    member: found.member,
    other: found.other.id,
    strength: strength_of(found, by_household),
  })

  strongest_first = rated.sorted_by(one => one.strength.rank)
  strongest_first.first_items(max_per_alias).map((Rated { member, other, strength }) => {
    ways = matches.filter(found => found.other.id == other)
    grounds = ways.map(way => Ground { strength, merges: merges_behind(way, by_household) })
    Suspect { member, other, grounds }
  })
}

fn aliases_in(state: State, household: HouseholdId) -> List<Alias> {
  state.members_of(household).flat_map(member => state.records_of(member).map(id => {
    Person { name, age, .. } = state.person(id)
    Alias { member, household, name, age, merges: state.merges_from(id) }
  }))
}

// A given name alone is too common to look up, so it's only compared within the households that
// already have a match.
fn matches_by_alias(state: State, household: HouseholdId, limit: Int) -> List<List<Match>> {
  aliases = aliases_in(state, household)
  if aliases.is_empty() { return [] }
  share = limit.ceil_div(aliases.size)
  var by_alias = aliases.map(alias => matches_of(state, alias, share))
  others = in_related_households(state, household, by_alias, share)
  for at, alias in aliases { by_alias[at].append(given_name_matches(alias, others)) }
  by_alias
}

// Siblings often have names one letter apart, so on one card only the same name is suspect.
fn matches_of(state: State, alias: Alias, limit: Int) -> List<Match> {
  Alias { member, household, name, age, merges } = alias
  lookalikes.find_records(state, name, age, limit)
    .filter(other => other.id != member and (other.has_same_name or other.household != household))
    .map(other => Match { member, merges, other, is_by_given_name: false })
}

// A rare name says more than a common one, so its households come first.
fn in_related_households(
  state: State,
  household: HouseholdId,
  by_alias: [List<Match>],
  limit: Int,
) -> List<Alias> {
  homes = by_alias.map(matches => matches.map(found => found.other.household))
  rarest_first = homes.sorted_by(of_alias => of_alias.size).flat_map(of_alias => of_alias)
  var others = List<Alias>()
  for home in Set.of(rarest_first) {
    if others.size >= limit { break }
    if home != household { others.append(aliases_in(state, home)) }
  }

  others
}

fn given_name_matches(alias: Alias, others: [Alias]) -> List<Match> {
  others.filter_map(other => {
    if not lookalikes.are_close(alias.age, other.age) { return none }
    shares_name = alias.name.is_short_for(other.name) or other.name.is_short_for(alias.name)
    if not shares_name { return none }
    (id, household, age_gap) = (other.member, other.household, (alias.age - other.age).abs())
    Match {
      member: alias.member,
      merges: alias.merges,
      other: Lookalike { id, household, has_same_name: false, age_gap, merges: other.merges },
      is_by_given_name: true,
    }
  })
}

// Someone who matches in two ways mustn't take two of the places in `max_per_alias`.
fn first_for_each_person(matches: [Match]) -> List<Match> {
  var first = Map<PersonId, Match>()
  for found in matches { _ = first.get_or_insert(found.other.id, found) }
  first.values()
}

// A match is likely if a companion of one also looks like a companion of the other.
fn strength_of(found: Match, by_household: Map<HouseholdId, List<Match>>) -> Strength {
  nearby = by_household.get(found.other.household) else return :possible
  shares_companion =
    nearby.any(second => second.member != found.member and second.other.id != found.other.id)
  if shares_companion { :likely } else { :possible }
}

// A given name alone also rests on a match that links the two households.
fn merges_behind(found: Match, by_household: Map<HouseholdId, List<Match>>) -> List<PersonId> {
  if not found.is_by_given_name { return found.all_merges() }
  nearby = by_household.get(found.other.household) else panic("it has this match")
  links = nearby.filter_map(link => if link.is_by_given_name { none } else { link.all_merges() })
  link = links.min_by(merges => (merges.size, merges)) else panic("a match made it related")
  found.all_merges() + link
}
