// Finding the registrations that could be of a given person.
import system
import ./names { Name }
import ./state { Age, HouseholdId, PersonId, State }

// Rough ages get rougher with age: a child's may be 2 years apart, and those near 70 may be 10.
pub fn are_close(age: Age, other: Age) -> Bool { (age - other).abs() <= 2 + max(age, other) / 8 }

const all_ages: List<Age> = List.filled_by(121, age => Age(age))

pub data Lookalike {
  id: PersonId,
  household: HouseholdId,
  has_same_name: Bool,
  age_gap: Int,
  merges: List<PersonId>,  // those that lead to `id` from the registration that matched
}

// Returns those who have the same or a similar name and a close age, the closest first. A merged
// duplicate is listed as the person that it was merged into. Some may be missing only if more than
// `max_compared` have a close age and part of the name.
pub fn find(
  state: State,
  name: Name,
  age: Age?,
  max_compared: Int = system.no_limit,
) -> List<Lookalike> {
  var closest = Map<PersonId, Lookalike>()
  for lookalike in find_records(state, name, age, max_compared) {
    _ = closest.get_or_insert(lookalike.id, lookalike)
  }

  closest.values()
}

// Like `find`, but lists someone once for each of their registrations that matches.
pub fn find_records(state: State, name: Name, age: Age?, max_compared: Int) -> List<Lookalike> {
  var found = List<Lookalike>()
  for id in candidates(state, name, age, max_compared) {
    // Copying each person's name would take longer than comparing it.
    _ = state.people.read(id, person => {
      likeness = name.likeness(person.name)
      if likeness == :different { return }
      age_gap = (person.age - (age else person.age)).abs()
      counted = if person.is_counted() { id } else { state.counted_as(id) }
      household = if counted == id { person.household } else { state.home_of(counted) }
      merges = if counted == id { List<PersonId>() } else { state.merges_from(id) }
      has_same_name = likeness == :same
      found.push(Lookalike { id: counted, household, has_same_name, age_gap, merges })
    })
  }

  found.sort_by(lookalike => (not lookalike.has_same_name, lookalike.age_gap))
  found
}

fn candidates(state: State, name: Name, age: Age?, limit: Int) -> Set<PersonId> {
  ages = all_ages.filter(other => are_close(age else other, other))
  (youngest, oldest) = (Int(ages[0]), Int(ages[ages.size - 1]))

  var ids = Set<PersonId>()
  for key in name.keys_to_look_up() {
    for row in state.people.all_by(it => it.name).from((key, youngest)).through((key, oldest)) {
      if ids.size >= limit { return ids }
      ids.add(row.key())
    }
  }

  ids
}

expect are_close(4, 6) and not are_close(4, 7) and are_close(70, 60) and not are_close(70, 59)
