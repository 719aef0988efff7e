// Compares what the index finds with a scan of the whole register.
import random
import ./samples { named }
import ./state { Person }

// These share initials and endings, so most who share a key with a name aren't like it.
const words = [
  "Mehmet", "Mehmed", "Murat", "Muhammed", "Ahmed", "Ali", "el", "Yılmaz", "Yılmas", "Akdağ",
  "Akda", "Meh,et", "AkdağAli",
]

fn drawn_name(edit rng: random.Rng) -> Name {
  named(List.filled_by(1 + rng.below(5), _ => words[rng.below(words.size)]).join(" "))
}

fn drawn_register(edit rng: random.Rng, size: Size) -> State {
  var state = State {}
  for at in 0..size {
    (name, age) = (drawn_name(edit rng), Age(60 + rng.below(20)))
    state.people.insert(PersonId("{at}"), Person { name, age, household: HouseholdId("{at}") })
  }

  state
}

test "everyone who's alike is found, closest first, however crowded the register" (seed: u64) {
  set_time_limit(120s)
  var rng = random.new(seed)
  state = drawn_register(edit rng, 1_500)
  for age in [none, some(Age(60 + rng.below(20)))] {
    name = drawn_name(edit rng)
    var scanned = List<(Bool, Int, PersonId)>()
    for (id, person) in state.people.all().to_list() {
      (likeness, wanted_age) = (name.likeness(person.name), age else person.age)
      if likeness == :different or not are_close(wanted_age, person.age) { continue }
      scanned.push((likeness == :similar, (wanted_age - person.age).abs(), id))
    }

    found = find(state, name, age).map(other => (not other.has_same_name, other.age_gap, other.id))
    expect found.size == scanned.size
    expect found.sorted() == scanned.sorted()
    expect found.map(((is_similar, age_gap, _)) => (is_similar, age_gap)).is_sorted()
  }
}

test "a limit on the people compared is spent on the same name first" {
  var state = State {}
  for at, typed in ["Mehmed Kaya", "Murat Kaya", "Kaya Mehmet", "Mehmet Kaya"] {
    person = Person { name: named(typed), age: 40, household: HouseholdId("home") }
    state.people.insert(PersonId("{at}"), person)
  }

  limit = each(0..=2)
  expect find(state, named("Mehmet Kaya"), 40, limit).map(other => other.id)
    == [PersonId("3"), PersonId("2")][..limit]
}
