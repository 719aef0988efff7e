// How many people each kitchen should cook for.
import ./cards
import ./state { HouseholdId, KitchenId, PersonId, State }

spec fn eats_at(state: State, id: PersonId, kitchen: KitchenId) -> Bool {
  state.people.row(id) is some(person)
    and person.merge is none
    and state.households.row(person.household)?.kitchen == kitchen
}

// Returns how many people a kitchen should cook each meal for.
pub fn head_count(state: State, kitchen: KitchenId) -> Int {
  claim succeeds == (state.kitchens.row(kitchen) is not none)

  // The store only counts up to 2^50.
  claim if succeeds and state.everyone().size <= 1 << 50 {
    result == state.everyone().count(id => eats_at(state, id, kitchen))
  }

  cards.check_kitchen(state, kitchen)
  households = households_at(state, kitchen)
  var total = 0
  for done, household in households {
    invariant if state.everyone().size <= 1 << 50 { total == count_in(state, households[..done]) }

    proof count_one_more(state, households, done)
    total += state.size_of(household)
  }

  total
}

fn households_at(state: State, kitchen: KitchenId) -> List<HouseholdId> {
  claim every id: HouseholdId {
    result.has(id) == (state.households.row(id)?.kitchen == kitchen)
  }

  claim every at in 0..result.size { not result[..at].has(result[at]) }

  state.households.all_with_key(it => it.kitchen, kitchen).keys()
}

spec fn is_in_any(state: State, id: PersonId, homes: [HouseholdId]) -> Bool {
  state.people.row(id) is some(person) and person.merge is none and homes.has(person.household)
}

spec fn count_in(state: State, homes: [HouseholdId]) -> Int {
  state.everyone().count(id => is_in_any(state, id, homes))
}

proof fn count_one_more(state: State, homes: [HouseholdId], at: Int) {
  require 0 <= at < homes.size and not homes[..at].has(homes[at])
  claim count_in(state, homes[..at + 1])
    == count_in(state, homes[..at]) + state.everyone().count(id => state.is_member(id, homes[at]))
}
