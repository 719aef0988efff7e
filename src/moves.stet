// Moving people between cards, as households split and join.
import error
import server/saved_state { Tx }
import ./cards
import ./state { Household, HouseholdId, KitchenId, Person, PersonId, State }

// The caller says which household they're leaving, so that a request which is out of date fails.
pub fn move(edit state: State, people: [PersonId], from: HouseholdId, to: HouseholdId) {
  check_apart(from, to)
  for id in people {
    person = cards.find_person(state, id)
    if person.household != from { fail cards.not_on_card() }
    state.people.put(id, Person { ..person, household: to })
  }

  cards.note_departure(edit state, from, to)
  cards.check_size(state, to)
}

// Moves people to a new household, and returns it.
pub fn split(
  edit state: State,
  edit tx: Tx,
  people: [PersonId],
  from: HouseholdId,
  kitchen: KitchenId,
) -> HouseholdId {
  to = cards.open_household(edit state, edit tx, kitchen)
  move(edit state, people, from, to)
  to
}

fn check_apart(from: HouseholdId, to: HouseholdId) {
  if from == to {
    fail error.conflict("Those are the same card.", code: "same_card")
  }
}
