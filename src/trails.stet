// Where a card that's no longer live leads. It follows the people who were on it, so later moves
// and merges have nothing to keep up to date.
import ./state { CardNumber, HouseholdId, State }

// Notes who was on each card that a change has replaced or emptied. It runs for every change.
pub fn note_stopped_cards(before: State, edit after: State) {
  claim identical(after, State { ..old after, last_on_card: after.last_on_card })
  claim if identical(after.people, before.people)
      and identical(after.households, before.households) {
    identical(after, old after)
  }

  // Most changes are servings, which stop no card.
  if after.people.all_changes(before.people, (_, _, _) => false)
      and after.households.all_changes(before.households, (_, _, _) => false) {
    return
  }

  for home in touched_households(before, after) {
    card = before.household(home).card
    is_live = after.households.get(home)?.card == card and after.size_of(home) > 0
    if not is_live and before.size_of(home) > 0 {
      after.last_on_card.put(card, before.members_of(home))
    }
  }
}

// Returns the households that a change has edited, and those that its edited people were in.
//
// `all_changes` is the table's way to visit just the rows that a change has edited, where a loop
// would read the whole register. It's meant for testing a rule, and stops at the first row that
// fails, so these closures always return true.
fn touched_households(before: State, after: State) -> Set<HouseholdId> {
  var touched = Set<HouseholdId>()
  _ = after.people.all_changes(before.people, (_, earlier, _) => {
    if earlier is some(person) { touched.add(person.household) }
    true
  })

  _ = after.households.all_changes(before.households, (id, earlier, _) => {
    if earlier is not none { touched.add(id) }
    true
  })

  touched
}

// Returns the card that feeds most of those who were last on this one. A tie goes to the first who
// registered.
pub fn see_card(state: State, stopped: CardNumber, home: HouseholdId) -> CardNumber? {
  people = state.last_on_card.get(stopped) else return older_trail(state, stopped, home)
  homes = people.map(id => state.fed_in(id))
  most = try homes.min_by(one => -homes.count(other => other == one))
  state.household(most).card
}

// A card that stopped before its people were noted leads to its replacement, or to where they went.
fn older_trail(state: State, stopped: CardNumber, home: HouseholdId) -> CardNumber? {
  household = state.household(home)
  if household.card != stopped { return household.card }
  household.left_for.map(other => state.household(other).card)
}
