// The replies that several routes share.
import json { Json }
import /src/cards
import /src/names { Name }
import /src/neighbors
import /src/registrations
import /src/state { CardNumber, HouseholdId, JoinId, KitchenId, Pair, PersonId, State }
import /src/trails

pub data PersonSummary is Json { id: PersonId, name: Name, age: Int }

pub fn summary(state: State, id: PersonId) -> PersonSummary {
  found = state.person(id)
  PersonSummary { id, name: found.name, age: found.age }
}

pub data MergeView is Json { duplicate: PersonSummary, into: PersonSummary, by: Text, at: Moment }

pub fn merge(state: State, pair: Pair, by: Str, at: Moment) -> MergeView {
  MergeView { duplicate: summary(state, pair.duplicate), into: summary(state, pair.into), by, at }
}

pub data JoinView is Json { id: JoinId, from: CardNumber }

// A merged duplicate shows the card of the record that it's counted as.
pub data PersonView is Json {
  id: PersonId,
  name: Name,
  age: Int,
  card: CardNumber,
  kitchen: KitchenId,
  companions: List<PersonSummary>,
  collectors: List<PersonSummary>,
  merged_into: PersonId?,
  duplicates: List<PersonSummary>,
  joins: List<JoinView>,
}

pub fn person(state: State, id: PersonId) -> PersonView {
  found = registrations.find(state, id)
  (counted, home) = (state.counted_as(id), state.fed_in(id))
  household = state.household(home)
  companions = state.members_of(home).filter(other => other != counted)
  joins = found.joins.filter(join => not state.family_merges.has(join.id))
  PersonView {
    id,
    name: found.name,
    age: found.age,
    card: household.card,
    kitchen: household.kitchen,
    companions: companions.map(other => summary(state, other)),
    collectors: neighbors.collectors_of(state, id).map(neighbor => summary(state, neighbor)),
    merged_into: found.merge?.into,
    duplicates: state.duplicates_of(id).map(duplicate => summary(state, duplicate)),
    joins: joins.map(join => JoinView { id: join.id, from: state.household(join.from).card }),
  }
}

// If the card isn't live, `see_card` says where to look for the people who were on it.
pub data CardView is Json {
  number: CardNumber,
  status: cards.Status,
  kitchen: KitchenId,
  people: List<PersonSummary> = [],
  see_card: CardNumber? = none,
}

pub fn card(state: State, number: CardNumber) -> CardView {
  found = cards.find(state, number)
  household = state.household(found.household)
  var view = CardView { number, status: found.status, kitchen: household.kitchen }
  match found.status {
    :live => view.people = state.members_of(found.household).map(id => summary(state, id))
    :replaced | :empty => view.see_card = trails.see_card(state, number, found.household)
  }

  view
}

pub fn current_card(state: State, household: HouseholdId) -> CardView {
  card(state, state.household(household).card)
}

// The reply to a join or a family merge: the id that undoes it, and the card that everyone is on.
pub data Joined is Json { id: JoinId, card: CardView }
