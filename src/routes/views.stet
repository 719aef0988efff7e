// The replies that several routes share.
import json { Json }
import /src/names { Name }
import /src/state { CardNumber, HouseholdId, KitchenId, PersonId, State }

pub data PersonSummary is Json { id: PersonId, name: Name, age: Int }

pub fn summary(state: State, id: PersonId) -> PersonSummary {
  person = state.person(id)
  PersonSummary { id, name: person.name, age: person.age }
}

pub data CardView is Json { number: CardNumber, kitchen: KitchenId, people: List<PersonSummary> }

pub fn current_card(state: State, id: HouseholdId) -> CardView {
  household = state.household(id)
  CardView {
    number: household.card,
    kitchen: household.kitchen,
    people: state.members_of(id).map(member => summary(state, member)),
  }
}
