// Merging two registrations of one person. The duplicate only gains a link to the record that's
// kept. It keeps its household, its servings and its collector, which are read through that link.
import error
import ./cards
import ./registrations
import ./state { Merge, Person, PersonId, State }

spec fn only_sets_merge(before: State, after: State, id: PersonId, decision: Merge?) -> Bool {
  before.people.row(id) is some(person)
    and after.people.row(id) == Person { ..person, merge: decision }
    and after.people.differs_only_at(before.people, id)
    and identical(after.servings, before.servings)
    and identical(after.cards, before.cards)
    and cards.are_kept(before, after)
}

pub fn merge(edit state: State, duplicate: PersonId, decision: Merge) {
  claim if succeeds { only_sets_merge(old state, state, duplicate, decision) }
  claim if succeeds { (old state).people.row(duplicate)?.merge is none }
  claim succeeds
    == ((old state).is_fed(duplicate)
      and (old state).is_fed(decision.into)
      and duplicate != decision.into)

  person = registrations.find_counted(state, duplicate)
  _ = registrations.find_counted(state, decision.into)
  if duplicate == decision.into { fail registrations.same_person() }
  state.people.put(duplicate, Person { ..person, merge: decision })
}

// Counts a duplicate again, in its own household. It works even if that card is now full, since the
// person would otherwise go unfed. Returns the record that it had been merged into.
pub fn undo(edit state: State, duplicate: PersonId) -> PersonId {
  claim succeeds == ((old state).people.row(duplicate)?.merge is not none)
  claim if succeeds { only_sets_merge(old state, state, duplicate, none) }

  person = registrations.find(state, duplicate)
  decision = person.merge else fail error.not_found("That registration isn't merged.")
  state.people.put(duplicate, Person { ..person, merge: none })
  decision.into
}
