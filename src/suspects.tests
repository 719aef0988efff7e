// Which matches are chosen when there are too many to compare, or to ask about.
import server/scenarios
import ./samples { named }
import ./scenes { whole_queue, with_camp }

type Gap = Int where 0 <= it <= 9
data Namesake { is_alone: Bool, is_misspelled: Bool, age_gap: Gap }
Namesake is Ordered
type Namesakes = List<Namesake> where it.size <= 9

test "a companion, then the same name, then the age decides the five best matches" (
  namesakes: Namesakes,
) with scenarios {
  with_camp(camp => {
    by_id = Map.of(namesakes, namesake => {
      name = if namesake.is_misspelled { "Mehmed Kaya" } else { "Mehmet Kaya" }
      var people: List<(Str, Int)> = [(name, 70 - namesake.age_gap)]
      if not namesake.is_alone { people.push(("Şule Kaya", 41)) }
      (camp.register(camp.park, people).people[0], namesake)
    })

    newcomer = camp.register(camp.park, [("MEHMET KAYA", 70), ("Sule Kaya", 41)]).people[0]
    rows = whole_queue(camp).filter(row => row.later == newcomer)
    expect rows.filter_map(row => by_id.get(row.earlier)).sorted()
      == namesakes.sorted().first_items(5)
  })
}

fn add_household(edit state: State, home: Str, people: [(Str, Int)]) {
  for at, (typed, age) in people {
    name = named(typed)
    state.people.insert(PersonId("{home} {at}"), Person { name, age, household: HouseholdId(home) })
  }
}

fn suspects_of(
  state: State,
  member: Str,
  home: Str,
  limit: Int = max_compared,
) -> List<(PersonId, Strength)> {
  find(state, HouseholdId(home), limit)
    .filter(suspect => suspect.member == PersonId(member))
    .map(suspect => (suspect.other, suspect.grounds[0].strength))
}

type Crowd = Int where 0 <= it <= 300
type Parent = Int where 0 <= it < 2

test "no crowd of a parent's namesakes hides a child who lacks a surname" (
  crowds: [Crowd; 2],
  parent: Parent,
  is_short_first: Bool,
) {
  parents: [(Str, Int); 2] = [("Mehmet Yılmaz", 40), ("Fatma Yılmaz", 38)]
  var state = State {}
  for at, crowd in crowds {
    for count in 0..crowd {
      add_household(edit state, "crowd {at} {count}", [parents[at]])
    }
  }

  (first, second) = if is_short_first { ("Elif", "Elif Yılmaz") } else { ("Elif Yılmaz", "Elif") }
  add_household(edit state, "first", [(first, 4), parents[parent]])
  add_household(edit state, "second", [(second, 4), parents[0], parents[1]])
  expect suspects_of(state, "second 0", "second") == [(PersonId("first 0"), Strength.likely)]
}

test "when a placeholder uses up the limit, a rare name's households are still searched" {
  var state = State {}
  for count in 0..20 { add_household(edit state, "crowd {count}", [("Bebek", 0)]) }
  add_household(edit state, "first", [("Elif Yılmaz", 4), ("Şükran Yılmaz", 38)])
  add_household(edit state, "second", [("Bebek", 0), ("Sukran Yilmaz", 38), ("Elif", 4)])
  expect suspects_of(state, "second 2", "second", limit: 30)
    == [(PersonId("first 0"), Strength.likely)]
}

test "someone who matches by full name and by given name is suspected once" {
  var state = State {}
  add_household(edit state, "first", [("Ayşe Nur Yılmaz", 4)])
  add_household(edit state, "second", [("Ayşe Nur", 4)])
  expect suspects_of(state, "second 0", "second") == [(PersonId("first 0"), Strength.possible)]
}
