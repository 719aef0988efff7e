// Issuing cards, and putting people on them.
import error
import server/saved_state { Tx }
import ./names { Name }
import ./state { Age, CardNumber, Household, HouseholdId, KitchenId, Person, PersonId, State }

// A larger group takes several cards.
pub const max_people = 50

// Returns the household that a card feeds.
pub fn holder(state: State, number: CardNumber) -> HouseholdId {
  state.cards.get(number) else fail error.not_found("There's no such card.")
}

pub fn check_kitchen(state: State, kitchen: KitchenId) {
  if not state.kitchens.has(kitchen) { fail error.not_found("There's no such kitchen.") }
}

pub fn check_size(state: State, household: HouseholdId) {
  if state.size_of(household) > max_people {
    fail error.conflict("A card holds at most 50 people.", code: "card_full")
  }
}

// Adds a household that has a new card, and nobody on it yet.
pub fn open_household(edit state: State, edit tx: Tx, kitchen: KitchenId) -> HouseholdId {
  check_kitchen(state, kitchen)
  (id, card) = (HouseholdId(tx.new_id()), unused_number(state))
  state.cards.insert(card, id)
  state.households.insert(id, Household { card, kitchen })
  id
}

// A number is short enough to write by hand. It's random so that a slip or a guess is unlikely to
// be another family's.
fn unused_number(state: State) -> CardNumber {
  loop {
    number = CardNumber(List.filled_by(3, _ => Random.below(1000).zero_pad(3)).join("-"))
    if not state.cards.has(number) { return number }
  }
}

pub fn add_person(edit state: State, edit tx: Tx, household: HouseholdId, name: Name, age: Age) {
  state.people.insert(PersonId(tx.new_id()), Person { name, age, household })
  check_size(state, household)
}
