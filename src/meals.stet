// Which portions are due, handing them out and cancelling them. A serving is recorded for the
// person and not for the card, so changing cards during a meal neither gains nor loses a portion.
import time { Date }
import ./cards
import ./neighbors
import ./registrations
import ./sittings { Sitting }
import ./slots { has_breakfast_twice, holds, keeps_other_day, was_served }
import ./state {
  CardNumber, HouseholdId, KitchenId, PersonId, Serving, State, follow_one_link,
  same_merges_give_same_duplicates,
}

spec fn has_eaten(state: State, id: PersonId, sitting: Sitting) -> Bool {
  any record: PersonId {
    state.is_record_of(record, id) and was_served(state, record, sitting)
  }
}

// Returns none if the person hasn't had this meal yet, under any of their registrations.
pub fn serving_of(state: State, id: PersonId, sitting: Sitting) -> Serving? {
  claim (result is not none) == has_eaten(state, id, sitting)

  if slots.find(state, id, sitting) is some(serving) { return serving }
  for duplicate in state.duplicates_of(id) {
    if slots.find(state, duplicate, sitting) is some(serving) { return serving }
  }

  none
}

// Returns those in a household who are still due a portion.
pub fn due(state: State, household: HouseholdId, sitting: Sitting) -> List<PersonId> {
  // Nothing else, such as a suspicion, holds a portion back.
  claim every id: PersonId {
    result.has(id) == (state.is_member(id, household) and not has_eaten(state, id, sitting))
  }

  claim every id in result { result.count_of(id) == 1 }

  state.members_of(household).filter(id => serving_of(state, id, sitting) is none)
}

// Returns the latest remembered date on which anyone in a household had a meal.
pub fn last_served(state: State, household: HouseholdId) -> Date? {
  records = state.members_of(household).flat_map(member => state.records_of(member))
  servings = records.flat_map(record => state.servings.all().under(record).values())
  servings.map(serving => serving.date).max()
}

// A card that's shown at a kitchen.
pub data Visit { card: CardNumber, kitchen: KitchenId, sitting: Sitting }

spec fn may_fetch(state: State, household: HouseholdId, id: PersonId) -> Bool {
  state.is_member(id, household)
    or (state.is_fed(id) and neighbors.collects_for(state, household, id))
}

// Hands out a portion for each of the people who is still due one, and returns those. With no list,
// it serves everyone on the card. A housebound neighbor has to be listed, since a portion that's
// taken for them by accident may never reach them.
pub fn serve(edit state: State, visit: Visit, people: List<PersonId>?) -> List<PersonId> {
  claim if succeeds {
    every id in result { result.count(other => other == id) == 1 }
  }

  claim if succeeds {
    every id in result {
      not was_served(old state, id, visit.sitting) and was_served(state, id, visit.sitting)
    }
  }

  // A live card is only refused at an unknown kitchen, or for listing someone that it may not
  // fetch.
  claim succeeds == any home: HouseholdId {
    cards.is_card_of(old state, visit.card, home)
      and cards.has_members(old state, home)
      and (old state).kitchens.row(visit.kitchen) is not none
      and if people is some(listed) {
        every id in listed { may_fetch(old state, home, id) }
      }
  }

  // Nothing but having eaten holds a portion back, so a suspected duplicate is fed.
  claim every home: HouseholdId, id: PersonId {
    if succeeds and cards.is_card_of(old state, visit.card, home) {
      is_wanted = if people is some(listed) {
        listed.has(id)
      } else {
        (old state).is_member(id, home)
      }

      result.has(id) == (is_wanted and not has_eaten(old state, id, visit.sitting))
    }
  }

  // Nobody's food goes to a stranger.
  claim every home: HouseholdId {
    if succeeds and cards.is_card_of(old state, visit.card, home) {
      every id in result { may_fetch(old state, home, id) }
    }
  }

  // Nobody is marked as having had a meal that wasn't handed out.
  claim identical(state, State { ..old state, servings: state.servings })
  claim if succeeds { only_records(old state, state, result, visit.sitting) }
  claim if succeeds {
    every id in result { not has_breakfast_twice(state, id, visit.sitting) }
  }

  // Collecting one day's breakfast never makes the other's due again, and never uses it up.
  claim if succeeds { keeps_other_day(old state, state, visit.sitting) }

  household = cards.holder(state, visit.card)
  cards.check_kitchen(state, visit.kitchen)
  wanted = people else state.members_of(household)
  check_may_fetch(state, household, wanted)

  var served = List<PersonId>()
  for done, id in wanted {
    invariant identical(state, State { ..old state, servings: state.servings })
    invariant only_records(old state, state, served, visit.sitting)
    invariant every other in served { not has_breakfast_twice(state, other, visit.sitting) }
    invariant keeps_other_day(old state, state, visit.sitting)
    invariant every other: PersonId {
      was_served(state, other, visit.sitting)
        == (was_served(old state, other, visit.sitting) or served.has(other))
    }

    invariant every other: PersonId {
      served.has(other)
        == (wanted[..done].has(other) and not has_eaten(old state, other, visit.sitting))
    }

    // Those served so far aren't anyone's duplicates, so their meals count for nobody else.
    proof same_merges_give_same_duplicates(old state, state)
    prove every other in served { not state.is_duplicate_of(other, id) } by {
      follow_one_link(state, other)
    }

    prove has_eaten(state, id, visit.sitting)
      == (has_eaten(old state, id, visit.sitting) or served.has(id))
    if hand_out(edit state, visit, id) { served.push(id) }
  }

  served
}

fn check_may_fetch(state: State, household: HouseholdId, people: [PersonId]) {
  claim succeeds == every id in people { may_fetch(state, household, id) }

  housebound = neighbors.collected_by(state, household)
  for id in people {
    is_member = registrations.find_counted(state, id).household == household
    if not is_member and not housebound.has(id) { fail cards.not_on_card() }
  }
}

spec fn only_records(before: State, after: State, served: [PersonId], sitting: Sitting) -> Bool {
  every key: (PersonId, Text) {
    (served.has(key.0) and holds(after, key, sitting))
      or after.servings.row(key) == before.servings.row(key)
  }
}

// Returns false if the person has already had this meal.
fn hand_out(edit state: State, visit: Visit, id: PersonId) -> Bool {
  claim result == not has_eaten(old state, id, visit.sitting)
  claim state.servings.differs_only_at(
    (old state).servings,
    (id, slots.free_slot(old state, id, visit.sitting)),
  )
  claim every other: PersonId {
    was_served(state, other, visit.sitting)
      == (was_served(old state, other, visit.sitting) or (result and other == id))
  }

  claim keeps_other_day(old state, state, visit.sitting)

  Visit { card, kitchen, sitting } = visit
  if serving_of(state, id, sitting) is not none { return false }
  slot = slots.free_slot(state, id, sitting)
  state.servings.put((id, slot), Serving { date: sitting.date, kitchen, card })
  true
}

// Makes a meal due again for each of the people who has had it, and returns those. With no list, it
// covers everyone on the card.
pub fn cancel(
  edit state: State,
  card: CardNumber,
  sitting: Sitting,
  people: List<PersonId>?,
) -> List<PersonId> {
  // A live card is only refused for listing someone that it may not fetch.
  claim succeeds == any home: HouseholdId {
    cards.is_card_of(old state, card, home)
      and cards.has_members(old state, home)
      and if people is some(listed) {
        every id in listed { may_fetch(old state, home, id) }
      }
  }

  claim every home: HouseholdId, id: PersonId {
    if succeeds and cards.is_card_of(old state, card, home) {
      is_covered = if people is some(listed) {
        listed.has(id)
      } else {
        (old state).is_member(id, home)
      }

      result.has(id) == (is_covered and has_eaten(old state, id, sitting))
    }
  }

  claim if succeeds { result.all_distinct(id => id) }

  // Those who are told that they may eat again can.
  claim if succeeds {
    every id in result { not has_eaten(state, id, sitting) }
  }

  // No record is left for an undone merge to bring back, and nobody else gets a second portion.
  claim if succeeds { only_erases(old state, state, result, sitting) }
  claim if succeeds { keeps_other_day(old state, state, sitting) }
  claim identical(state, State { ..old state, servings: state.servings })

  household = cards.holder(state, card)
  covered = people else state.members_of(household)
  check_may_fetch(state, household, covered)

  cancelled = Set.of(covered).keys().filter(id => serving_of(state, id, sitting) is not none)
  for done, id in cancelled {
    invariant identical(state, State { ..old state, servings: state.servings })
    invariant only_erases(old state, state, cancelled[..done], sitting)

    proof same_merges_give_same_duplicates(old state, state)
    slots.erase(edit state, state.records_of(id), sitting)
  }

  proof same_merges_give_same_duplicates(old state, state)
  cancelled
}

// This meal is gone from each of these people's registrations, and every other record is as it was.
spec fn only_erases(before: State, after: State, people: [PersonId], sitting: Sitting) -> Bool {
  every key: (PersonId, Text) {
    is_erased = holds(before, key, sitting) and any id in people { before.is_record_of(key.0, id) }
    after.servings.row(key) == if is_erased { none } else { before.servings.row(key) }
  }
}
