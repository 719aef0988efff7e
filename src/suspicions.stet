// Spotting people who may have registered twice. A suspicion is only a question for a coordinator:
// nothing that decides a portion reads one.
import error
import server/saved_state { Tx }
import ./lookalikes { Lookalike }
import ./names { Name }
import ./state { Age, HouseholdId, Person, PersonId, State, Strength, Suspicion, SuspicionId }

// A common name has many namesakes, and asking about every pair would bury the coordinators.
const max_per_alias = 5

// How many people one examination compares by full name, and again by given name, in equal shares
// for the household's aliases. One that took too long would turn the family away.
const max_compared = 50_000

// A name and an age that someone was registered under. They have one more for each merged
// duplicate.
data Alias { member: PersonId, household: HouseholdId, name: Name, age: Age }

// A member of the household that's being examined, and someone who looks like them.
data Match { member: PersonId, other: Lookalike }

// Call this when someone is registered, moved onto a card, merged or counted again, or their
// details change. It looks at every member, since a new companion can strengthen an old suspicion.
pub fn examine(edit state: State, edit tx: Tx, household: HouseholdId) {
  // Nobody is refused or loses anything by being suspected.
  claim succeeds and identical(state, State { ..old state, suspicions: state.suspicions })

  for (member, other, strength) in suspects(state, household, max_compared) {
    raise(edit state, edit tx, member, other, strength)
  }
}

// Examines the household that a registration is counted in.
pub fn examine_around(edit state: State, edit tx: Tx, id: PersonId) {
  claim succeeds and identical(state, State { ..old state, suspicions: state.suspicions })

  examine(edit state, edit tx, state.person(state.counted_as(id)).household)
}

fn suspects(
  state: State,
  household: HouseholdId,
  limit: Int,
) -> List<(PersonId, PersonId, Strength)> {
  by_alias = matches_by_alias(state, household, limit)
  var by_household = Map<HouseholdId, List<Match>>()
  for matches in by_alias {
    for found in matches {
      if found.other.household == household { continue }
      by_household.get_or_insert(found.other.household, []).push(found)
    }
  }

  by_alias.flat_map(matches => {
    rated = matches.map(found => (found.member, found.other.id, strength_of(found, by_household)))
    copy rated.sorted_by(((_, _, strength)) => strength.rank).first_items(max_per_alias)
  })
}

fn aliases_in(state: State, household: HouseholdId) -> List<Alias> {
  state.members_of(household).flat_map(member => state.records_of(member).map(id => {
    Person { name, age, .. } = state.person(id)
    Alias { member, household, name, age }
  }))
}

// A given name alone is too common to look up, so it's only compared within the households that
// already have a match.
fn matches_by_alias(state: State, household: HouseholdId, limit: Int) -> List<List<Match>> {
  aliases = aliases_in(state, household)
  if aliases.is_empty() { return [] }
  share = limit.ceil_div(aliases.size)
  var by_alias = aliases.map(alias => matches_of(state, alias, share))
  others = in_related_households(state, household, by_alias, share)
  for at, alias in aliases { by_alias[at].append(given_name_matches(alias, others)) }
  by_alias.map(matches => first_for_each_person(matches))
}

// Siblings often have names one letter apart, so on one card only the same name is suspect.
fn matches_of(state: State, alias: Alias, limit: Int) -> List<Match> {
  Alias { member, household, name, age } = alias
  lookalikes.find(state, name, age, limit)
    .filter(other => other.id != member and (other.has_same_name or other.household != household))
    .map(other => Match { member, other })
}

// A rare name says more than a common one, so its households come first.
fn in_related_households(
  state: State,
  household: HouseholdId,
  by_alias: [List<Match>],
  limit: Int,
) -> List<Alias> {
  homes = by_alias.map(matches => matches.map(found => found.other.household))
  rarest_first = homes.sorted_by(of_alias => of_alias.size).flat_map(of_alias => of_alias)
  var others = List<Alias>()
  for home in Set.of(rarest_first) {
    if others.size >= limit { break }
    if home != household { others.append(aliases_in(state, home)) }
  }

  others
}

fn given_name_matches(alias: Alias, others: [Alias]) -> List<Match> {
  others.filter_map(other => {
    if not lookalikes.are_close(alias.age, other.age) { return none }
    shares_name = alias.name.is_short_for(other.name) or other.name.is_short_for(alias.name)
    if not shares_name { return none }
    (id, household, age_gap) = (other.member, other.household, (alias.age - other.age).abs())
    Match {
      member: alias.member,
      other: Lookalike { id, household, has_same_name: false, age_gap },
    }
  })
}

// Someone who matches in two ways mustn't take two of the places in `max_per_alias`.
fn first_for_each_person(matches: [Match]) -> List<Match> {
  var first = Map<PersonId, Match>()
  for found in matches { _ = first.get_or_insert(found.other.id, found) }
  first.values()
}

// A match is likely if a companion of one also looks like a companion of the other.
fn strength_of(found: Match, by_household: Map<HouseholdId, List<Match>>) -> Strength {
  nearby = by_household.get(found.other.household) else return :possible
  shares_companion =
    nearby.any(second => second.member != found.member and second.other.id != found.other.id)
  if shares_companion { :likely } else { :possible }
}

// A pair is only ever asked about once, so one that was dismissed stays dismissed.
fn raise(edit state: State, edit tx: Tx, one: PersonId, other: PersonId, strength: Strength) {
  (earlier, later) = in_order(one, other)
  match state.suspicions.find(it => it.pair, (earlier, later)) {
    none => if not are_told_apart(state, one, other) {
      state.suspicions.insert(SuspicionId(tx.new_id()), Suspicion { earlier, later, strength })
    }
    some((id, known)) => if strength.rank < known.strength.rank {
      state.suspicions.put(id, Suspicion { ..known, strength })
    }
  }
}

// Whether a suspicion between two people has been dismissed, under any registration of either.
fn are_told_apart(state: State, one: PersonId, other: PersonId) -> Bool {
  other_records = state.records_of(other)
  state.records_of(one).any(record => other_records.any(other_record => {
    state.suspicions.find(it => it.pair, in_order(record, other_record)) is some((_, known))
      and not known.is_open()
  }))
}

pub fn in_order(one: PersonId, other: PersonId) -> (PersonId, PersonId) {
  if one < other { (one, other) } else { (other, one) }
}

// Records a coordinator's decision that the two are different people.
pub fn dismiss(edit state: State, tx: Tx, id: SuspicionId) {
  claim identical(state, State { ..old state, suspicions: state.suspicions })

  suspicion = state.suspicions.get(id) else fail error.not_found("There's no such suspicion.")
  if suspicion.is_open() {
    state.suspicions.put(id, Suspicion { ..suspicion, dismissed_by: tx.user_id })
  }
}

// After a merge, this settles the suspicion between the two, and puts the duplicate's other
// suspicions on the record that's kept.
pub fn pass_on(edit state: State, edit tx: Tx, duplicate: PersonId, kept: PersonId) {
  claim succeeds and identical(state, State { ..old state, suspicions: state.suspicions })

  for (id, suspicion) in state.suspicions.all_with_key(it => it.open_about, duplicate).to_list() {
    state.suspicions.remove(id)
    other = if suspicion.earlier == duplicate { suspicion.later } else { suspicion.earlier }
    if other != kept { raise(edit state, edit tx, kept, other, suspicion.strength) }
  }
}
