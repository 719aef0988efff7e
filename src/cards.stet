// Issuing cards, and putting people on them.
import error
import server/saved_state { Tx }
import ./names { Name }
import ./state { Age, CardNumber, Household, HouseholdId, KitchenId, Person, PersonId, State }

// A larger group takes several cards.
pub const max_people = 50

// A card as a request names it, in a path or a body. Each dash may be left out or typed as a space.
// Any other text is kept as it is, and is then an unknown card.
pub type TypedCard { pub readonly as_issued: CardNumber }

pub TypedCard is Shown {
  fn text(self) -> Text { Text(@as_issued) }
}

pub TypedCard is FromText {
  fn read(text: Str) -> TypedCard? {
    TypedCard { as_issued: CardNumber(with_dashes(text) else text) }
  }
}

fn with_dashes(typed: Str) -> Text? {
  var groups = List<Str>(), rest = typed
  for at in 0..3 {
    if at > 0 { rest = rest.strip_prefix("-") else rest.trim_prefix(" ") }
    groups.push(try rest.slice(0, 3))
    rest = rest[3..]
  }

  if rest.is_empty() { groups.join("-") } else { none }
}

pub type Status = live | replaced | empty
pub data Card { household: HouseholdId, status: Status }

pub fn find(state: State, number: CardNumber) -> Card {
  household = state.cards.get(number) else fail error.not_found("There's no such card.")
  if state.household(household).card != number { return Card { household, status: :replaced } }
  Card { household, status: if state.size_of(household) > 0 { :live } else { :empty } }
}

// Returns the household that a live card feeds, and refuses any other card.
pub fn holder(state: State, number: CardNumber) -> HouseholdId {
  claim if succeeds {
    is_card_of(state, number, result) and has_members(state, result)
  }

  // A card that anyone is on is never turned away.
  claim every id: PersonId, home: HouseholdId {
    if state.is_member(id, home) and is_card_of(state, number, home) { succeeds }
  }

  card = find(state, number)
  match card.status {
    :live => card.household
    :replaced => fail error.conflict("This card has been replaced.", code: "card_replaced")
    :empty => fail error.conflict(
      "This card's people are on another now. Look it up to see which.",
      code: "card_empty",
    )
  }
}

pub spec fn is_card_of(state: State, number: CardNumber, home: HouseholdId) -> Bool {
  state.cards.row(number) == home and state.households.row(home)?.card == number
}

pub spec fn has_members(state: State, home: HouseholdId) -> Bool {
  any id: PersonId { state.is_member(id, home) }
}

// Every household has the card and the kitchen that it had.
pub spec fn are_kept(before: State, after: State) -> Bool {
  every id: HouseholdId {
    if before.households.row(id) is some(household) {
      after.households.row(id) is some(now)
        and now.card == household.card
        and now.kitchen == household.kitchen
    }
  }
}

// With the claims on `holder`, this puts each person on exactly one live card.
pub proof fn has_one_card(state: State, id: PersonId, home: HouseholdId) {
  require state.is_valid() and state.is_member(id, home)
  claim state.households.row(home) is some(household) and every number: CardNumber {
    is_card_of(state, number, home) == (number == household.card)
  }
}

// Gives a household a new card in place of the one that it has.
pub fn reissue(edit state: State, household: HouseholdId) {
  claim succeeds

  // The lost card stops working, and the household has one that was never issued before.
  claim every lost: CardNumber, home: HouseholdId {
    if is_card_of(old state, lost, household) { not is_card_of(state, lost, home) }
  }

  claim state.households.row(household) is some(now)
    and is_card_of(state, now.card, household)
    and (old state).cards.row(now.card) is none

  // Its people keep their portions and their kitchen, and other households keep their cards.
  claim identical(state, State { ..old state, cards: state.cards, households: state.households })
  claim every home: HouseholdId {
    state.households.row(home)?.kitchen == (old state).households.row(home)?.kitchen
  }

  claim every number: CardNumber, home: HouseholdId {
    if home != household {
      is_card_of(state, number, home) == is_card_of(old state, number, home)
    }
  }

  card = unused_number(state)
  state.cards.insert(card, household)
  state.households.put(household, Household { ..state.household(household), card })
}

pub fn not_on_card() -> error.Error {
  error.conflict("That person isn't on this card.", code: "not_on_card")
}

pub fn check_kitchen(state: State, kitchen: KitchenId) {
  if not state.kitchens.has(kitchen) { fail error.not_found("There's no such kitchen.") }
}

pub fn check_size(people: Int) {
  if people > max_people {
    fail error.conflict("A card holds at most 50 people.", code: "card_full")
  }
}

// Adds a household that has a new card, and nobody on it yet.
pub fn open_household(edit state: State, edit tx: Tx, kitchen: KitchenId) -> HouseholdId {
  check_kitchen(state, kitchen)
  (id, card) = (HouseholdId(tx.new_id()), unused_number(state))
  state.cards.insert(card, id)
  state.households.insert(id, Household { card, kitchen })
  id
}

// A number is short enough to write by hand. It's random so that a slip or a guess is unlikely to
// be another family's.
fn unused_number(state: State) -> CardNumber {
  loop {
    number = CardNumber(List.filled_by(3, _ => Random.below(1000).zero_pad(3)).join("-"))
    if not state.cards.has(number) { return number }
  }
}

pub fn add_person(edit state: State, edit tx: Tx, household: HouseholdId, name: Name, age: Age) {
  state.people.insert(PersonId(tx.new_id()), Person { name, age, household })
  check_size(state.size_of(household))
}
