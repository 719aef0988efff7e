// The open suspicions, grouped by the cards that their people are on now. None of this is stored,
// so a move or a merge has nothing to keep up to date.
import server/store
import ./cards
import ./state { HouseholdId, KitchenId, PersonId, State, Suspicion, SuspicionId }
import ./suspicions { in_order }

// The work that one page may do, in pairs of people looked up. It's about a quarter of a second.
const max_effort = 1_000_000
const effort_per_suspicion = 10

pub data Queued { id: SuspicionId, suspicion: Suspicion }

// The suspicions between two households, or within one, in the order of the queue.
pub data Entry { households: List<HouseholdId>, suspicions: List<Queued> }

// Walks the queue of suspicions, and gives each entry where its first one stands. A very long run
// of suspicions that belong to earlier entries ends a page early, and may leave it empty.
pub fn page(
  state: State,
  kitchen: KitchenId?,
  cursor: Str,
  limit: Int,
  effort_limit: Int = max_effort,
) -> store.Page<Entry> {
  locals = if kitchen is some(id) { some(people_at(state, id)) } else { none }
  var scan = Scan {}
  found = state.suspicions.all_by(it => it.queue).page<Entry?>(cursor, limit, (id, suspicion) => {
    if locals is some(people)
        and not people.has(suspicion.earlier)
        and not people.has(suspicion.later) {
      return none
    }

    entry = scan.entry_led_by(state, id, suspicion)

    // Past the limit, a suspicion takes a place on the page even if it leads no entry.
    if entry is not none or scan.effort > effort_limit { some(entry) } else { none }
  })

  store.Page { items: found.items.filter_map(entry => entry), next: found.next }
}

// A page may pass over the whole queue, and this is far cheaper than finding each person's kitchen.
fn people_at(state: State, kitchen: KitchenId) -> Set<PersonId> {
  cards.check_kitchen(state, kitchen)
  var people = Set<PersonId>()
  for row in state.households.all_with_key(it => it.kitchen, kitchen) {
    people.extend(state.members_of(row.key()))
  }

  people
}

data Scan { seen: Set<(HouseholdId, HouseholdId)> = Set(), effort: Int = 0 }

// Returns none unless the suspicion is the first of its entry.
fn Scan.entry_led_by(edit self, state: State, id: SuspicionId, suspicion: Suspicion) -> Entry? {
  @effort += effort_per_suspicion
  (one, other) = (state.home_of(suspicion.earlier), state.home_of(suspicion.later))
  either_way = if one < other { (one, other) } else { (other, one) }
  if @seen.has(either_way) { return none }
  @seen.add(either_way)

  (ours, theirs) = (state.members_of(one), state.members_of(other))
  @effort += ours.size * theirs.size
  queued = between(state, ours, theirs)
  if queued[0].id != id { return none }
  Entry { households: if one == other { [one] } else { [one, other] }, suspicions: queued }
}

spec fn is_between(state: State, id: SuspicionId, ours: [PersonId], theirs: [PersonId]) -> Bool {
  state.suspicions.row(id) is some(Suspicion { earlier, later, dismissed_by, is_set_aside, .. })
    and dismissed_by is none
    and not is_set_aside
    and earlier <= later
    and ((ours.has(earlier) and theirs.has(later)) or (ours.has(later) and theirs.has(earlier)))
}

// This looks up each pair, since someone with a common name may be in thousands of suspicions.
fn between(state: State, ours: [PersonId], theirs: [PersonId]) -> List<Queued> {
  claim every id: SuspicionId {
    result.any(queued => queued.id == id) == is_between(state, id, ours, theirs)
  }

  var found = Map<SuspicionId, Queued>()
  for done, one in ours {
    invariant every id, queued in found { queued.id == id }
    invariant every id: SuspicionId { found.has(id) == is_between(state, id, ours[..done], theirs) }

    for at, other in theirs {
      invariant every id: SuspicionId {
        found.has(id)
          == (is_between(state, id, ours[..done], theirs)
            or is_between(state, id, [one], theirs[..at]))
      }

      (id, suspicion) = state.suspicions.find(it => it.pair, in_order(one, other)) else continue
      if suspicion.is_open() { found[id] = Queued { id, suspicion } }
    }
  }

  found.values().sorted_by(queued => (queued.suspicion.strength.rank, queued.id))
}
