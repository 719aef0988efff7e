// Compares the pages with a plain grouping of the queue, whatever their size and wherever their
// effort runs out.
import ./samples { named }
import ./state { CardNumber, Household, Kitchen, Person, Strength }

type Home = Int where 0 <= it < 4
type Who = Int where 0 <= it < 8
type Limit = Int where 1 <= it <= 4
type Effort = Int where 0 <= it <= 200
data Raised { one: Who, other: Who, strength: Strength, is_dismissed: Bool }

// The last has no household.
const kitchens: List<KitchenId> = [KitchenId("park"), KitchenId("school"), KitchenId("stadium")]

fn register_of(homes: [Home], raised: [Raised]) -> State {
  var state = State {}
  for id in kitchens { state.kitchens.put(id, Kitchen { name: "Kitchen" }) }
  for who, home in homes {
    household = HouseholdId("{home}")
    state.households.put(household, Household {
      card: CardNumber("{home}"),
      kitchen: kitchens[home % 2],
    })

    state.people.put(PersonId("{who}"), Person { name: named("Ali"), age: 9, household })
  }

  for at, Raised { one, other, strength, is_dismissed } in raised {
    (earlier, later) = (PersonId("{min(one, other)}"), PersonId("{max(one, other)}"))
    dismissed_by: Text? = if is_dismissed { "deniz" } else { none }
    (id, suspicion) = (SuspicionId("{at}"), Suspicion { earlier, later, strength, dismissed_by })
    if one != other and not state.suspicions.has_conflict(id, suspicion) {
      state.suspicions.insert(id, suspicion)
    }
  }

  state
}

fn plainly_grouped(state: State, kitchen: KitchenId?) -> List<Entry> {
  var entries = Map<List<HouseholdId>, Entry>()
  for (id, suspicion) in state.suspicions.all_by(it => it.queue).to_list() {
    homes = [suspicion.earlier, suspicion.later].map(who => state.person(who).household)
    if kitchen is not none and not homes.any(home => state.household(home).kitchen == kitchen) {
      continue
    }

    first = Entry { households: Set.of(homes).keys(), suspicions: [] }
    entries.get_or_insert(first.households.sorted(), first).suspicions
      .push(Queued { id, suspicion })
  }

  entries.values()
}

test "the pages give each entry once, in the order of the queue" (
  homes: [Home; 8],
  raised: List<Raised>,
  limit: Limit,
  effort: Effort,
) {
  state = register_of(homes, raised)
  for kitchen in [none] + kitchens.map(id => some(id)) {
    var entries = List<Entry>(), cursor = ""
    loop {
      found = page(state, kitchen, cursor, limit, effort)
      expect found.items.size <= limit
      entries.append(found.items)
      cursor = found.next else break
    }

    expect entries == plainly_grouped(state, kitchen)
  }
}

test "a page only ends early once its effort is spent" {
  raised = List.filled_by(4, at => Raised {
    one: Who(at),
    other: 7,
    strength: :likely,
    is_dismissed: false,
  })

  state = register_of([0, 0, 0, 0, 1, 1, 1, 1], raised)
  expect page(state, none, "", 2).next is none
  expect page(state, none, "", 2, effort_limit: 0).next is not none
}
