// The replies that several routes share.
import json { Json }
import /src/cards
import /src/names { Name }
import /src/state { CardNumber, HouseholdId, JoinId, KitchenId, PersonId, State }

pub data PersonSummary is Json { id: PersonId, name: Name, age: Int }

pub fn summary(state: State, id: PersonId) -> PersonSummary {
  found = state.person(id)
  PersonSummary { id, name: found.name, age: found.age }
}

pub data JoinView is Json { id: JoinId, from: CardNumber }

pub data PersonView is Json {
  id: PersonId,
  name: Name,
  age: Int,
  card: CardNumber,
  kitchen: KitchenId,
  companions: List<PersonSummary>,
  collector: PersonSummary?,
  joins: List<JoinView>,
}

pub fn person(state: State, id: PersonId) -> PersonView {
  found = cards.find_person(state, id)
  household = state.household(found.household)
  companions = state.members_of(found.household).filter(other => other != id)
  PersonView {
    id,
    name: found.name,
    age: found.age,
    card: household.card,
    kitchen: household.kitchen,
    companions: companions.map(other => summary(state, other)),
    collector: found.collector.map(neighbor => summary(state, neighbor)),
    joins: found.joins.map(join => JoinView { id: join.id, from: state.household(join.from).card }),
  }
}

// If the card isn't live, `see_card` says where to look for the people who were on it.
pub data CardView is Json {
  number: CardNumber,
  status: cards.Status,
  kitchen: KitchenId,
  people: List<PersonSummary> = [],
  see_card: CardNumber? = none,
}

pub fn card(state: State, number: CardNumber) -> CardView {
  found = cards.find(state, number)
  household = state.household(found.household)
  var view = CardView { number, status: found.status, kitchen: household.kitchen }
  match found.status {
    :live => view.people = state.members_of(found.household).map(id => summary(state, id))
    :replaced => view.see_card = household.card
    :empty => view.see_card = household.left_for.map(other => state.household(other).card)
  }

  view
}

pub fn current_card(state: State, household: HouseholdId) -> CardView {
  card(state, state.household(household).card)
}
