// Finding the registrations that could be of a given person.
import ./names { Name }
import ./state { Age, HouseholdId, PersonId, State }

// Rough ages get rougher with age: a child's may be 2 years apart, and those near 70 may be 10.
pub fn are_close(age: Age, other: Age) -> Bool { (age - other).abs() <= 2 + max(age, other) / 8 }

const all_ages: List<Age> = List.filled_by(121, age => Age(age))

// These keep a registration quick even if thousands have one name, as they would a placeholder.
const max_rows_read = 2_000
const max_rows_per_key = 400

pub data Lookalike { id: PersonId, household: HouseholdId, has_same_name: Bool, age_gap: Int }

// Returns those who have the same or a similar name and a close age, the closest first. A merged
// duplicate is listed as the person that it was merged into.
pub fn find(state: State, name: Name, age: Age?) -> List<Lookalike> {
  ages = all_ages.filter(other => are_close(age else other, other))
  (youngest, oldest) = (Int(ages[0]), Int(ages[ages.size - 1]))
  keys = name.keys_to_look_up()

  var seen = Set<PersonId>(), found = List<Lookalike>()
  for at, key in keys {
    // The first key is the whole name, whose rows mustn't be crowded out by a long name's many
    // keys.
    limit = if at == 0 {
      max_rows_per_key
    } else {
      min(max_rows_per_key, max_rows_read / keys.size)
    }

    rows = state.people.all_by(it => it.name).from((key, youngest)).through((key, oldest))
    for id in rows.limit(limit).keys() {
      if seen.has(id) { continue }
      seen.add(id)
      person = state.person(id)
      likeness = name.likeness(person.name)
      if likeness == :different { continue }
      age_gap = (person.age - (age else person.age)).abs()
      counted = state.counted_as(id)
      household = state.person(counted).household
      found.push(Lookalike { id: counted, household, has_same_name: likeness == :same, age_gap })
    }
  }

  found.sort_by(lookalike => (not lookalike.has_same_name, lookalike.age_gap))
  var closest = Map<PersonId, Lookalike>()
  for lookalike in found { _ = closest.get_or_insert(lookalike.id, lookalike) }
  closest.values()
}

expect are_close(4, 6) and not are_close(4, 7) and are_close(70, 60) and not are_close(70, 59)
