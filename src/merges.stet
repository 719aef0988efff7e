// Merging two registrations of one person. The duplicate only gains a link to the record that's
// kept. It keeps its household, its servings and its collector, which are read through that link.
import ./cards
import ./state { Merge, Person, PersonId, State }

pub fn merge(edit state: State, duplicate: PersonId, decision: Merge) {
  person = cards.find_counted(state, duplicate)
  kept = cards.find_counted(state, decision.into)
  if duplicate == decision.into { fail cards.same_person() }
  state.people.put(duplicate, Person { ..person, merge: decision })
  if kept.household != person.household {
    cards.note_departure(edit state, person.household, kept.household)
  }
}
