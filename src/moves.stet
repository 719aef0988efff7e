// Moving people between cards, as households split and join.
import error
import server/saved_state { Tx }
import ./cards
import ./state { Household, HouseholdId, Join, JoinId, KitchenId, Person, PersonId, State }

// The caller says which household they're leaving, so that a request which is out of date fails.
pub fn move(edit state: State, people: [PersonId], from: HouseholdId, to: HouseholdId) {
  check_apart(from, to)
  for id in people {
    person = cards.find_counted(state, id)
    if person.household != from { fail cards.not_on_card() }
    state.people.put(id, Person { ..person, household: to, joins: [] })
  }

  cards.note_departure(edit state, from, to)
  cards.check_size(state, to)
}

// Moves people to a new household, and returns it.
pub fn split(
  edit state: State,
  edit tx: Tx,
  people: [PersonId],
  from: HouseholdId,
  kitchen: KitchenId,
) -> HouseholdId {
  to = cards.open_household(edit state, edit tx, kitchen)
  move(edit state, people, from, to)
  to
}

// Moves a whole household onto another's card. Its merged duplicates go too, so that one who turns
// out to be a separate person is still with their family.
pub fn join(edit state: State, join_id: JoinId, from: HouseholdId, to: HouseholdId) {
  check_apart(from, to)
  for id in state.people.all_with_key(it => it.household, from).keys() {
    person = state.person(id)
    joins = person.joins + [Join { id: join_id, from }]
    state.people.put(id, Person { ..person, household: to, joins })
  }

  cards.note_departure(edit state, from, to)
  cards.check_size(state, to)
}

// Sends a join's people back, even if later joins have carried them on, and returns their
// household. Anyone who has since been moved by name stays where they were put.
pub fn undo_join(edit state: State, join_id: JoinId) -> HouseholdId {
  var home: HouseholdId? = none
  for id in state.people.all_with_key(it => it.join, join_id).keys() {
    person = state.person(id)
    at = person.joins.find_where(step => step.id == join_id)
      else panic("the index lists their joins")
    from = person.joins[at].from
    if not state.households.has(from) { panic("a household is never removed") }
    state.people.put(id, Person { ..person, household: from, joins: person.joins[..at] })
    if person.is_counted() { cards.note_departure(edit state, person.household, from) }
    home = from
  }

  home else fail error.not_found("There's no such join, or nothing of it is left to undo.")
}

fn check_apart(from: HouseholdId, to: HouseholdId) {
  if from == to {
    fail error.conflict("Those are the same card.", code: "same_card")
  }
}
