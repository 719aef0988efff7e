// Spotting people who may have registered twice. A suspicion is only a question for a coordinator:
// nothing that decides a portion reads one.
import error
import server/saved_state { Tx }
import ./lookalikes { Lookalike }
import ./names { Name }
import ./state {
  Age, Ground, HouseholdId, Pair, Person, PersonId, State, Strength, Suspicion, SuspicionId,
}

// A common name has many namesakes, and asking about every pair would bury the coordinators.
const max_per_alias = 5

// How many people one examination compares by full name, and again by given name, in equal shares
// for the household's aliases. One that took too long would turn the family away.
const max_compared = 50_000

// A name and an age that someone was registered under. They have one more for each merged
// duplicate, whose `merges` lead from it to them.
data Alias {
  member: PersonId,
  household: HouseholdId,
  name: Name,
  age: Age,
  merges: List<PersonId>,
}

// A member of the household that's being examined, and someone who looks like them. `merges` has
// those of the member's alias.
data Match { member: PersonId, merges: List<PersonId>, other: Lookalike, is_by_given_name: Bool }

// Returns the merges that bring the two names together.
fn Match.all_merges(self) -> List<PersonId> { (@merges + @other.merges).sorted() }

// Call this when someone is registered, moved onto a card, merged or counted again, or their
// details change. It looks at every member, since a new companion can strengthen an old suspicion.
pub fn examine(edit state: State, edit tx: Tx, household: HouseholdId) {
  // Nobody is refused or loses anything by being suspected.
  claim succeeds and identical(state, State { ..old state, suspicions: state.suspicions })

  for (member, other, grounds) in suspects(state, household, max_compared) {
    raise(edit state, edit tx, member, other, grounds)
  }
}

// Examines the household that a registration is counted in.
pub fn examine_around(edit state: State, edit tx: Tx, id: PersonId) {
  claim succeeds and identical(state, State { ..old state, suspicions: state.suspicions })

  examine(edit state, edit tx, state.person(state.counted_as(id)).household)
}

fn suspects(
  state: State,
  household: HouseholdId,
  limit: Int,
) -> List<(PersonId, PersonId, List<Ground>)> {
  by_alias = matches_by_alias(state, household, limit)
  var by_household = Map<HouseholdId, List<Match>>()
  for matches in by_alias {
    for found in matches {
      if found.other.household == household { continue }
      by_household.get_or_insert(found.other.household, []).push(found)
    }
  }

  by_alias.flat_map(matches => {
    rated = first_for_each_person(matches)
      .map(found => (found.member, found.other.id, strength_of(found, by_household)))
    best = rated.sorted_by(((_, _, strength)) => strength.rank)
    best.first_items(max_per_alias).map(((member, other, strength)) => {
      ways = matches.filter(found => found.other.id == other)
      (
        member,
        other,
        ways.map(way => Ground { strength, merges: merges_behind(way, by_household) }),
      )
    })
  })
}

fn aliases_in(state: State, household: HouseholdId) -> List<Alias> {
  state.members_of(household).flat_map(member => state.records_of(member).map(id => {
    Person { name, age, .. } = state.person(id)
    Alias { member, household, name, age, merges: state.merges_from(id) }
  }))
}

// A given name alone is too common to look up, so it's only compared within the households that
// already have a match.
fn matches_by_alias(state: State, household: HouseholdId, limit: Int) -> List<List<Match>> {
  aliases = aliases_in(state, household)
  if aliases.is_empty() { return [] }
  share = limit.ceil_div(aliases.size)
  var by_alias = aliases.map(alias => matches_of(state, alias, share))
  others = in_related_households(state, household, by_alias, share)
  for at, alias in aliases { by_alias[at].append(given_name_matches(alias, others)) }
  by_alias
}

// Siblings often have names one letter apart, so on one card only the same name is suspect.
fn matches_of(state: State, alias: Alias, limit: Int) -> List<Match> {
  Alias { member, household, name, age, merges } = alias
  lookalikes.find_records(state, name, age, limit)
    .filter(other => other.id != member and (other.has_same_name or other.household != household))
    .map(other => Match { member, merges, other, is_by_given_name: false })
}

// A rare name says more than a common one, so its households come first.
fn in_related_households(
  state: State,
  household: HouseholdId,
  by_alias: [List<Match>],
  limit: Int,
) -> List<Alias> {
  homes = by_alias.map(matches => matches.map(found => found.other.household))
  rarest_first = homes.sorted_by(of_alias => of_alias.size).flat_map(of_alias => of_alias)
  var others = List<Alias>()
  for home in Set.of(rarest_first) {
    if others.size >= limit { break }
    if home != household { others.append(aliases_in(state, home)) }
  }

  others
}

fn given_name_matches(alias: Alias, others: [Alias]) -> List<Match> {
  others.filter_map(other => {
    if not lookalikes.are_close(alias.age, other.age) { return none }
    shares_name = alias.name.is_short_for(other.name) or other.name.is_short_for(alias.name)
    if not shares_name { return none }
    (id, household, age_gap) = (other.member, other.household, (alias.age - other.age).abs())
    Match {
      member: alias.member,
      merges: alias.merges,
      other: Lookalike { id, household, has_same_name: false, age_gap, merges: other.merges },
      is_by_given_name: true,
    }
  })
}

// Someone who matches in two ways mustn't take two of the places in `max_per_alias`.
fn first_for_each_person(matches: [Match]) -> List<Match> {
  var first = Map<PersonId, Match>()
  for found in matches { _ = first.get_or_insert(found.other.id, found) }
  first.values()
}

// A match is likely if a companion of one also looks like a companion of the other.
fn strength_of(found: Match, by_household: Map<HouseholdId, List<Match>>) -> Strength {
  nearby = by_household.get(found.other.household) else return :possible
  shares_companion =
    nearby.any(second => second.member != found.member and second.other.id != found.other.id)
  if shares_companion { :likely } else { :possible }
}

// A given name alone also rests on a match that links the two households.
fn merges_behind(found: Match, by_household: Map<HouseholdId, List<Match>>) -> List<PersonId> {
  if not found.is_by_given_name { return found.all_merges() }
  nearby = by_household.get(found.other.household) else panic("it has this match")
  links = nearby.filter_map(link => if link.is_by_given_name { none } else { link.all_merges() })
  link = links.min_by(merges => (merges.size, merges)) else panic("a match made it related")
  found.all_merges() + link
}

// Adds to the grounds for suspecting two records. If either is merged, that suspicion is set aside
// for an undo, and passed on to the record that's kept. A pair is only ever asked about once, so
// one that was dismissed stays dismissed.
// allow(may-not-terminate): each call follows one merge, and merges never form a loop.
fn raise(edit state: State, edit tx: Tx, one: PersonId, other: PersonId, more: [Ground]) {
  claim succeeds and identical(state, State { ..old state, suspicions: state.suspicions })

  (earlier, later) = in_order(one, other)
  known = state.suspicions.find(it => it.pair, (earlier, later))
  var grounds = copy more
  match known {
    none => if are_told_apart(state, one, other) { return }
    some((_, suspicion)) => {
      if suspicion.dismissed_by is not none { return }
      grounds.append(grounds_of(suspicion))
    }
  }

  merged = [one, other].filter_map(id => Pair { duplicate: id, into: try state.merged_into(id) })
  raised = resting_on(grounds, earlier, later, is_set_aside: not merged.is_empty())
  match known {
    none => state.suspicions.insert(SuspicionId(tx.new_id()), raised)
    some((id, suspicion)) => if suspicion != raised { state.suspicions.put(id, raised) }
  }

  Pair { duplicate, into } = merged.first() else return
  third = other_than(duplicate, raised)
  if third == into { return }
  passed = grounds_of(raised).map(it => Ground { ..it, merges: it.merges + [duplicate] })
  raise(edit state, edit tx, into, third, passed)
}

fn other_than(id: PersonId, suspicion: Suspicion) -> PersonId {
  if suspicion.earlier == id { suspicion.later } else { suspicion.earlier }
}

fn grounds_of(suspicion: Suspicion) -> List<Ground> {
  if suspicion.grounds.is_empty() { return [Ground { strength: suspicion.strength, merges: [] }] }
  suspicion.grounds
}

// A ground that needs no merge always stands, so those that are no stronger needn't be kept.
fn resting_on(
  grounds: [Ground],
  earlier: PersonId,
  later: PersonId,
  is_set_aside: Bool,
) -> Suspicion {
  strongest_first = grounds.sorted_by(ground => (ground.strength.rank, ground.merges.size))
  var needed = Map<List<PersonId>, Ground>()
  for ground in strongest_first {
    _ = needed.get_or_insert(ground.merges, ground)
    if ground.merges.is_empty() { break }
  }

  Ground { strength, merges } = strongest_first[0]
  Suspicion {
    earlier,
    later,
    strength,
    is_set_aside,
    grounds: if merges.is_empty() { [] } else { needed.values() },
  }
}

// Whether a suspicion between two people has been dismissed, under any registration of either.
fn are_told_apart(state: State, one: PersonId, other: PersonId) -> Bool {
  other_records = state.records_of(other)
  state.records_of(one).any(record => other_records.any(other_record => {
    state.suspicions.find(it => it.pair, in_order(record, other_record)) is some((_, known))
      and known.dismissed_by is not none
  }))
}

pub fn in_order(one: PersonId, other: PersonId) -> (PersonId, PersonId) {
  if one < other { (one, other) } else { (other, one) }
}

// Records a coordinator's decision that the two are different people.
pub fn dismiss(edit state: State, tx: Tx, id: SuspicionId) {
  claim identical(state, State { ..old state, suspicions: state.suspicions })

  suspicion = state.suspicions.get(id) else fail no_such_suspicion()
  if suspicion.is_set_aside { fail no_such_suspicion() }
  if suspicion.is_open() {
    state.suspicions.put(id, Suspicion { ..suspicion, dismissed_by: tx.user_id })
  }
}

fn no_such_suspicion() -> error.Error { error.not_found("There's no such suspicion.") }

// After a merge, this sets the duplicate's suspicions aside, and puts those about other people on
// the record that's kept.
pub fn pass_on(edit state: State, edit tx: Tx, duplicate: PersonId) {
  claim succeeds and identical(state, State { ..old state, suspicions: state.suspicions })

  for suspicion in state.suspicions.all_with_key(it => it.undecided_about, duplicate).values() {
    if not suspicion.is_open() { continue }
    raise(edit state, edit tx, duplicate, other_than(duplicate, suspicion), [])
  }
}

// After merges are undone, this takes from the kept records what they only had through those, and
// brings back the suspicions that were set aside.
pub fn put_back(edit state: State, edit tx: Tx, undone: [Pair]) {
  claim succeeds and identical(state, State { ..old state, suspicions: state.suspicions })

  kept = Set.of(undone.map(pair => state.counted_as(pair.into)))
  for pair in undone { withdraw_grounds(edit state, pair.duplicate, kept) }
  for Pair { duplicate, .. } in undone {
    for suspicion in state.suspicions.all_with_key(it => it.undecided_about, duplicate).values() {
      raise(edit state, edit tx, duplicate, other_than(duplicate, suspicion), [])
    }
  }
}

// A companion's suspicion may rest on the merge too, as the link between two households. That one
// doesn't lapse, and rests on the merge no longer.
fn withdraw_grounds(edit state: State, duplicate: PersonId, kept: Set<PersonId>) {
  for (id, suspicion) in state.suspicions
      .all_with_key(it => it.rests_on_merge, duplicate)
      .to_list() {
    Suspicion { earlier, later, is_set_aside, grounds, .. } = suspicion
    left = if kept.has(state.counted_as(earlier)) or kept.has(state.counted_as(later)) {
      grounds.filter(it => not it.merges.has(duplicate))
    } else {
      grounds.map(it => Ground { ..it, merges: it.merges.filter(other => other != duplicate) })
    }

    if left.is_empty() {
      state.suspicions.remove(id)
    } else {
      state.suspicions.put(id, resting_on(left, earlier, later, is_set_aside))
    }
  }
}
