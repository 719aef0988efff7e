// Deciding a whole family at once: one household joins another, and pairs of their people are
// merged.
import error
import server/saved_state { Tx }
import ./cards
import ./merges
import ./moves
import ./state { CardNumber, FamilyMerge, HouseholdId, JoinId, Merge, Pair, PersonId, State }

pub fn merge(
  edit state: State,
  tx: Tx,
  id: JoinId,
  from: HouseholdId,
  to: HouseholdId,
  pairs: [Pair],
) {
  moves.check_apart(from, to)
  check_pairs(state, pairs, from, to)
  cards.check_size(state.size_of(from) + state.size_of(to) - pairs.size)

  for pair in pairs {
    decision = Merge { into: pair.into, by: tx.user_id, at: tx.now, family_merge: id }
    merges.merge(edit state, pair.duplicate, decision)
  }

  state.family_merges.insert(id, FamilyMerge {
    by: tx.user_id,
    at: tx.now,
    from: state.household(from).card,
    to: state.household(to).card,
    pairs,
    moved: state.members_of(from),
  })

  moves.carry(edit state, id, from, to)
}

fn check_pairs(state: State, pairs: [Pair], from: HouseholdId, to: HouseholdId) {
  for pair in pairs {
    _ = cards.find_person(state, pair.duplicate)
    _ = cards.find_person(state, pair.into)
  }

  (leaving, staying) = (state.members_of(from), state.members_of(to))
  for at, pair in pairs {
    is_repeat =
      pairs[..at].any(other => other.duplicate == pair.duplicate or other.into == pair.into)
    if is_repeat or not leaving.has(pair.duplicate) or not staying.has(pair.into) {
      fail cards.not_on_card()
    }
  }
}

// `pairs` has those whose merge was still in force.
pub data Undone { from: CardNumber, pairs: List<Pair> }

// It works whatever has happened to the family since, even if nothing is left to take back.
pub fn undo(edit state: State, id: JoinId) -> Undone {
  decided = state.family_merges.get(id) else fail error.not_found("There's no such family merge.")
  in_force = decided.pairs.filter(pair => state.person(pair.duplicate).merge?.family_merge == id)
  state.family_merges.remove(id)

  // This comes first, so that a duplicate doesn't change the `see_card` of a card that it leaves.
  _ = moves.carry_back(edit state, id)
  for pair in in_force { _ = merges.undo(edit state, pair.duplicate) }
  Undone { from: decided.from, pairs: in_force }
}
