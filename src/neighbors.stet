// Collecting for someone who's housebound. They stay on their own card, and name a neighbor whose
// card may also fetch their portion. It's between the two people, so it follows them to new cards.
import error
import ./cards
import ./state { HouseholdId, Person, PersonId, State }

pub fn set_collector(edit state: State, id: PersonId, collector: PersonId?) {
  person = cards.find_person(state, id)
  if collector is some(neighbor) {
    _ = cards.find_person(state, neighbor)
    if neighbor == id {
      fail error.conflict("Those are the same person.", code: "same_person")
    }
  }

  state.people.put(id, Person { ..person, collector })
}

// Returns the people on other cards whom someone in this household collects for.
pub fn collected_by(state: State, household: HouseholdId) -> List<PersonId> {
  var housebound = List<PersonId>()
  for member in state.members_of(household) {
    for id in state.people.all_with_key(it => it.collector, member).keys() {
      if state.person(id).household != household { housebound.push(id) }
    }
  }

  housebound
}
