// Finding and correcting one person's registration, by an id from a request.
import error
import ./names { Name }
import ./state { Age, Person, PersonId, State }

pub fn find(state: State, id: PersonId) -> Person {
  state.people.get(id) else fail error.not_found("There's no such person.")
}

// Like `find`, but refuses a duplicate that has been merged.
pub fn find_counted(state: State, id: PersonId) -> Person {
  person = find(state, id)
  if not person.is_counted() {
    fail error.conflict("That registration has been merged into another.", code: "merged")
  }

  person
}

pub fn same_person() -> error.Error {
  error.conflict("Those are the same person.", code: "same_person")
}

// Corrects a name and an age, even a merged duplicate's.
pub fn correct(edit state: State, id: PersonId, name: Name, age: Age) {
  claim succeeds == ((old state).people.row(id) is not none)
  claim identical(state, State { ..old state, people: state.people })
  claim state.people.differs_only_at((old state).people, id)
  claim if (old state).people.row(id) is some(before) {
    state.people.row(id) == Person { ..before, name, age }
  }

  state.people.put(id, Person { ..find(state, id), name, age })
}
