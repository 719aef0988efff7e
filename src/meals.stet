// Which portions are due, and handing them out. A serving is recorded for the person and not for
// the card, so changing cards during a meal neither gains nor loses a portion.
import time { Date }
import ./cards
import ./neighbors
import ./state { CardNumber, HouseholdId, KitchenId, PersonId, Serving, State }

pub type Meal = breakfast | lunch | dinner

// One meal on one day.
pub data Sitting { date: Date, meal: Meal }

// Turkey keeps this time all year.
const utc_offset = 3h

pub fn local_date(now: Moment) -> Date { time.date(now + utc_offset) }

spec fn has_eaten(state: State, id: PersonId, sitting: Sitting) -> Bool {
  was_served(state, id, sitting)
    or any duplicate in state.duplicates_of(id) { was_served(state, duplicate, sitting) }
}

spec fn was_served(state: State, id: PersonId, sitting: Sitting) -> Bool {
  state.servings.row((id, sitting.meal.name))?.date == sitting.date
}

// Returns none if the person hasn't had this meal yet, under any of their registrations.
pub fn serving_of(state: State, id: PersonId, sitting: Sitting) -> Serving? {
  claim (result is not none) == has_eaten(state, id, sitting)

  if recorded(state, id, sitting) is some(serving) { return serving }
  for duplicate in state.duplicates_of(id) {
    if recorded(state, duplicate, sitting) is some(serving) { return serving }
  }

  none
}

fn recorded(state: State, id: PersonId, sitting: Sitting) -> Serving? {
  serving = try state.servings.get((id, sitting.meal.name))
  if serving.date == sitting.date { serving } else { none }
}

// Returns those in a household who are still due a portion.
pub fn due(state: State, household: HouseholdId, sitting: Sitting) -> List<PersonId> {
  // Nothing else, such as a suspicion, holds a portion back.
  claim every id: PersonId {
    result.has(id) == (state.is_member(id, household) and not has_eaten(state, id, sitting))
  }

  state.members_of(household).filter(id => serving_of(state, id, sitting) is none)
}

// A card that's shown at a kitchen.
pub data Visit { card: CardNumber, kitchen: KitchenId, sitting: Sitting }

// Hands out a portion for each of the people who is still due one, and returns those. With no list,
// it serves everyone on the card. A housebound neighbor has to be listed, since a portion that's
// taken for them by accident may never reach them.
pub fn serve(edit state: State, visit: Visit, people: List<PersonId>?) -> List<PersonId> {
  claim if succeeds {
    every id in result { result.count(other => other == id) == 1 }
  }

  claim if succeeds {
    every id in result {
      not was_served(old state, id, visit.sitting) and was_served(state, id, visit.sitting)
    }
  }

  household = cards.holder(state, visit.card)
  cards.check_kitchen(state, visit.kitchen)
  wanted = people else due(state, household, visit.sitting)
  housebound = neighbors.collected_by(state, household)

  var served = List<PersonId>()
  for id in wanted {
    invariant every other: PersonId {
      was_served(state, other, visit.sitting)
        == (was_served(old state, other, visit.sitting) or served.has(other))
    }

    is_member = cards.find_counted(state, id).household == household
    if not is_member and not housebound.has(id) { fail cards.not_on_card() }
    if hand_out(edit state, visit, id) { served.push(id) }
  }

  served
}

// Returns false if the person has already had this meal.
fn hand_out(edit state: State, visit: Visit, id: PersonId) -> Bool {
  claim result == not has_eaten(old state, id, visit.sitting)
  claim every other: PersonId {
    was_served(state, other, visit.sitting)
      == (was_served(old state, other, visit.sitting) or (result and other == id))
  }

  Visit { card, kitchen, sitting } = visit
  if serving_of(state, id, sitting) is not none { return false }
  state.servings.put((id, sitting.meal.name), Serving { date: sitting.date, kitchen, card })
  true
}

// Returns how many people a kitchen should cook each meal for.
pub fn head_count(state: State, kitchen: KitchenId) -> Int {
  cards.check_kitchen(state, kitchen)
  households = state.households.all_with_key(it => it.kitchen, kitchen).keys()
  households.sum(household => state.size_of(household))
}
