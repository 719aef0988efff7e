// Spotting people who may have registered twice. A suspicion is only a question for a coordinator:
// nothing that decides a portion reads one.
import error
import server/saved_state { Tx }
import ./lookalikes { Lookalike }
import ./state { HouseholdId, Person, PersonId, State, Strength, Suspicion, SuspicionId }

// A common name has many namesakes, and asking about every pair would bury the coordinators.
const max_per_person = 5

// How many people one examination compares by full name, and again by given name, in equal shares
// for the household's members. One that took too long would turn the family away.
const max_compared = 50_000

// A member of the household that's being examined, and someone who looks like them.
data Match { member: PersonId, other: Lookalike }

// Call this when someone is registered, moved onto a card or counted again, or their details
// change. It looks at every member, since a new companion can strengthen an old suspicion.
pub fn examine(edit state: State, edit tx: Tx, household: HouseholdId) {
  // Nobody is refused or loses anything by being suspected.
  claim succeeds and identical(state, State { ..old state, suspicions: state.suspicions })

  for (member, other, strength) in suspects(state, household, max_compared) {
    raise(edit state, edit tx, member, other, strength)
  }
}

// Examines the household that a registration is counted in.
pub fn examine_around(edit state: State, edit tx: Tx, id: PersonId) {
  claim succeeds and identical(state, State { ..old state, suspicions: state.suspicions })

  examine(edit state, edit tx, state.person(state.counted_as(id)).household)
}

fn suspects(
  state: State,
  household: HouseholdId,
  limit: Int,
) -> List<(PersonId, PersonId, Strength)> {
  by_member = matches_by_member(state, household, limit)
  var by_household = Map<HouseholdId, List<Match>>()
  for matches in by_member {
    for found in matches {
      if found.other.household == household { continue }
      by_household.get_or_insert(found.other.household, []).push(found)
    }
  }

  by_member.flat_map(matches => {
    rated = matches.map(found => (found.member, found.other.id, strength_of(found, by_household)))
    copy rated.sorted_by(((_, _, strength)) => strength.rank).first_items(max_per_person)
  })
}

// A given name alone is too common to look up, so it's only compared within the households that
// already have a match.
fn matches_by_member(state: State, household: HouseholdId, limit: Int) -> List<List<Match>> {
  members = state.members_of(household)
  if members.is_empty() { return [] }
  share = limit / members.size
  var by_member = members.map(member => matches_of(state, member, share))
  others = state.people.get_all(in_related_households(state, household, by_member, share))
  for at, member in members {
    by_member[at].append(given_name_matches(state, member, others))
  }

  by_member.map(matches => first_for_each_person(matches))
}

// Someone who matches in two ways mustn't take two of the places in `max_per_person`.
fn first_for_each_person(matches: [Match]) -> List<Match> {
  var first = Map<PersonId, Match>()
  for found in matches { _ = first.get_or_insert(found.other.id, found) }
  first.values()
}

// A rare name says more than a common one, so its households come first.
fn in_related_households(
  state: State,
  household: HouseholdId,
  by_member: [List<Match>],
  limit: Int,
) -> List<PersonId> {
  homes = by_member.map(matches => matches.map(found => found.other.household))
  var ids = List<PersonId>()
  for home in Set.of(
    homes.sorted_by(of_member => of_member.size).flat_map(of_member => of_member)
  ) {
    if ids.size >= limit { break }
    if home != household { ids.append(state.members_of(home)) }
  }

  ids
}

fn given_name_matches(state: State, member: PersonId, others: [(PersonId, Person)]) -> List<Match> {
  person = state.person(member)
  others.filter_map(((id, other)) => {
    if not lookalikes.are_close(person.age, other.age) { return none }
    shares_name = person.name.is_short_for(other.name) or other.name.is_short_for(person.name)
    if not shares_name { return none }
    age_gap = (person.age - other.age).abs()
    Match {
      member,
      other: Lookalike { id, household: other.household, has_same_name: false, age_gap },
    }
  })
}

// Siblings often have names one letter apart, so on one card only the same name is suspect.
fn matches_of(state: State, member: PersonId, share: Int) -> List<Match> {
  person = state.person(member)
  lookalikes.find(state, person.name, person.age, share)
    .filter(
      other => other.id != member and (other.has_same_name or other.household != person.household)
    )
    .map(other => Match { member, other })
}

// A match is likely if a companion of one also looks like a companion of the other.
fn strength_of(found: Match, by_household: Map<HouseholdId, List<Match>>) -> Strength {
  nearby = by_household.get(found.other.household) else return :possible
  shares_companion =
    nearby.any(second => second.member != found.member and second.other.id != found.other.id)
  if shares_companion { :likely } else { :possible }
}

// A pair is only ever asked about once, so one that was dismissed stays dismissed.
fn raise(edit state: State, edit tx: Tx, one: PersonId, other: PersonId, strength: Strength) {
  (earlier, later) = in_order(one, other)
  match state.suspicions.find(it => it.pair, (earlier, later)) {
    none => if not are_told_apart(state, one, other) {
      state.suspicions.insert(SuspicionId(tx.new_id()), Suspicion { earlier, later, strength })
    }
    some((id, known)) => if strength.rank < known.strength.rank {
      state.suspicions.put(id, Suspicion { ..known, strength })
    }
  }
}

// Whether a suspicion between two people has been dismissed, under any registration of either.
fn are_told_apart(state: State, one: PersonId, other: PersonId) -> Bool {
  other_records = state.records_of(other)
  state.records_of(one).any(record => other_records.any(other_record => {
    state.suspicions.find(it => it.pair, in_order(record, other_record)) is some((_, known))
      and not known.is_open()
  }))
}

fn in_order(one: PersonId, other: PersonId) -> (PersonId, PersonId) {
  if one < other { (one, other) } else { (other, one) }
}

// Records a coordinator's decision that the two are different people.
pub fn dismiss(edit state: State, tx: Tx, id: SuspicionId) {
  claim identical(state, State { ..old state, suspicions: state.suspicions })

  suspicion = state.suspicions.get(id) else fail error.not_found("There's no such suspicion.")
  if suspicion.is_open() {
    state.suspicions.put(id, Suspicion { ..suspicion, dismissed_by: tx.user_id })
  }
}

// After a merge, this settles the suspicion between the two, and puts the duplicate's other
// suspicions on the record that's kept.
pub fn pass_on(edit state: State, edit tx: Tx, duplicate: PersonId, kept: PersonId) {
  claim succeeds and identical(state, State { ..old state, suspicions: state.suspicions })

  for (id, suspicion) in state.suspicions.all_with_key(it => it.open_about, duplicate).to_list() {
    state.suspicions.remove(id)
    other = if suspicion.earlier == duplicate { suspicion.later } else { suspicion.earlier }
    if other != kept { raise(edit state, edit tx, kept, other, suspicion.strength) }
  }
}
