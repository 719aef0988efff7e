// Collecting for someone who's housebound. They stay on their own card, and name a neighbor whose
// card may also fetch their portion. It's between the two people, so it follows them to new cards.
import ./cards
import ./state { HouseholdId, Person, PersonId, State }

// This also replaces any collector that they named under another of their registrations.
pub fn set_collector(edit state: State, id: PersonId, collector: PersonId?) {
  person = cards.find_counted(state, id)
  if collector is some(neighbor) { _ = cards.find_counted(state, neighbor) }
  if collector == id { fail cards.same_person() }

  state.people.put(id, Person { ..person, collector })
  for duplicate in state.duplicates_of(id) {
    state.people.put(duplicate, Person { ..state.person(duplicate), collector: none })
  }
}

// There may be several after a merge.
pub fn collectors_of(state: State, id: PersonId) -> List<PersonId> {
  named = state.records_of(id).filter_map(record => state.person(record).collector)
  Set.of(named.map(collector => state.counted_as(collector))).keys()
}

// Returns the people on other cards whom someone in this household collects for.
pub fn collected_by(state: State, household: HouseholdId) -> List<PersonId> {
  var housebound = Set<PersonId>()
  for collector in state.members_of(household).flat_map(member => state.records_of(member)) {
    for record in state.people.all_with_key(it => it.collector, collector).keys() {
      id = state.counted_as(record)
      if state.person(id).household != household { housebound.add(id) }
    }
  }

  housebound.keys()
}
