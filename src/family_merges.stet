// Deciding a whole family at once: one household joins another, and pairs of their people are
// merged.
import error
import server/saved_state { Tx }
import ./cards
import ./merges
import ./moves
import ./registrations
import ./state {
  CardNumber, FamilyMerge, HouseholdId, JoinId, Merge, Pair, Person, PersonId, State,
}

// Each duplicate is fed on `from`, each record that's kept is fed on `to`, and nobody is in two
// pairs.
spec fn can_pair(state: State, pairs: [Pair], from: HouseholdId, to: HouseholdId) -> Bool {
  (every pair in pairs {
    state.is_member(pair.duplicate, from) and state.is_member(pair.into, to)
  })
    and every later in 0..pairs.size {
      every earlier in 0..later {
        pairs[earlier].duplicate != pairs[later].duplicate
          and pairs[earlier].into != pairs[later].into
      }
    }
}

spec fn is_duplicate(pairs: [Pair], who: PersonId) -> Bool {
  any pair in pairs { pair.duplicate == who }
}

spec fn change_in_fed(before: State, after: State) -> Int? {
  after.people.sum_change(before.people, person => if person.merge is none { 1 } else { 0 })
}

// Each pair is merged as part of this family merge, and nobody else's merge changes.
spec fn merges_only(before: State, after: State, id: JoinId, pairs: [Pair]) -> Bool {
  (every pair in pairs {
    after.people.row(pair.duplicate)?.merge is some(made)
      and made.into == pair.into
      and made.family_merge == id
  })
    and every who: PersonId {
      is_duplicate(pairs, who) or after.people.row(who)?.merge == before.people.row(who)?.merge
    }
}

// Apart from their merge, everyone's record is what a join would make it.
spec fn joins_only(
  before: State,
  after: State,
  id: JoinId,
  from: HouseholdId,
  to: HouseholdId,
) -> Bool {
  every who: PersonId {
    (was, now) = (without_merge(before.people.row(who)), without_merge(after.people.row(who)))
    moves.is_carried(was, now, id, from, to)
  }
}

spec fn without_merge(row: Person?) -> Person? { Person { ..try row, merge: none } }

pub fn merge(
  edit state: State,
  tx: Tx,
  id: JoinId,
  from: HouseholdId,
  to: HouseholdId,
  pairs: [Pair],
) {
  claim succeeds
    == (from != to
      and can_pair(old state, pairs, from, to)
      and (old state).size_of(from) + (old state).size_of(to) - pairs.size <= 50)
  claim if fails { identical(state, old state) }

  // Only the duplicates stop drawing a portion, and everyone else from both cards is fed on `to`.
  claim if succeeds { change_in_fed(old state, state) == -pairs.size }
  claim every who: PersonId {
    was_on_either = (old state).is_member(who, from) or (old state).is_member(who, to)
    if succeeds {
      state.is_member(who, to) == (was_on_either and not is_duplicate(pairs, who))
    }
  }

  claim if succeeds {
    merges_only(old state, state, id, pairs)
      and joins_only(old state, state, id, from, to)
      and state.family_merges.row(id)?.pairs == pairs
  }

  claim identical(state.servings, (old state).servings) and cards.are_kept(old state, state)

  moves.check_apart(from, to)
  check_pairs(state, pairs, from, to)
  cards.check_size(state.size_of(from) + state.size_of(to) - pairs.size)

  for done, pair in pairs {
    invariant change_in_fed(old state, state) == -done
    invariant merges_only(old state, state, id, pairs[..done])
    invariant every who: PersonId {
      without_merge(state.people.row(who)) == without_merge((old state).people.row(who))
    }

    decision = Merge { into: pair.into, by: tx.user_id, at: tx.now, family_merge: id }
    merges.merge(edit state, pair.duplicate, decision)
  }

  state.family_merges.insert(id, FamilyMerge {
    by: tx.user_id,
    at: tx.now,
    from: state.household(from).card,
    to: state.household(to).card,
    pairs,
    moved: state.members_of(from),
  })

  moves.carry(edit state, id, from, to)
}

fn check_pairs(state: State, pairs: [Pair], from: HouseholdId, to: HouseholdId) {
  claim succeeds == can_pair(state, pairs, from, to)

  for pair in pairs {
    _ = registrations.find(state, pair.duplicate)
    _ = registrations.find(state, pair.into)
  }

  (leaving, staying) = (state.members_of(from), state.members_of(to))
  for at, pair in pairs {
    is_repeat =
      pairs[..at].any(other => other.duplicate == pair.duplicate or other.into == pair.into)
    if is_repeat or not leaving.has(pair.duplicate) or not staying.has(pair.into) {
      fail cards.not_on_card()
    }
  }
}

// `pairs` has those whose merge was still in force.
pub data Undone { from: CardNumber, pairs: List<Pair> }

// Each of these pairs' merges that this family merge made is undone, and everyone's record is
// otherwise what undoing a join would make it.
spec fn takes_back(before: State, after: State, id: JoinId, pairs: [Pair]) -> Bool {
  every who: PersonId {
    back = before.people.row(who).map(person => moves.unjoined(person, id))
    is_its_own = is_duplicate(pairs, who) and before.people.row(who)?.merge?.family_merge == id
    after.people.row(who) == if is_its_own { without_merge(back) } else { back }
  }
}

// It works whatever has happened to the family since, even if nothing is left to take back.
pub fn undo(edit state: State, id: JoinId) -> Undone {
  claim succeeds == ((old state).family_merges.row(id) is not none)
  claim state.family_merges.row(id) is none
  claim if (old state).family_merges.row(id) is some(decided) {
    takes_back(old state, state, id, decided.pairs)
  }

  claim identical(state.servings, (old state).servings) and cards.are_kept(old state, state)
  claim if (old state).is_valid() { state.is_valid() }

  decided = state.family_merges.get(id) else fail error.not_found("There's no such family merge.")
  state.family_merges.remove(id)
  _ = moves.carry_back(edit state, id)
  var in_force = List<Pair>()
  for pair in decided.pairs {
    if state.person(pair.duplicate).merge?.family_merge != id { continue }
    _ = merges.undo(edit state, pair.duplicate)
    in_force.push(pair)
  }

  Undone { from: decided.from, pairs: in_force }
}

// These are the claims on `merge` and on `undo`, one after the other, for an id that's new.
pub proof fn undoing_straight_away_restores(
  before: State,
  merged: State,
  undone: State,
  id: JoinId,
  from: HouseholdId,
  to: HouseholdId,
  pairs: [Pair],
  who: PersonId,
) {
  require if before.people.row(who) is some(person) {
    every step in person.joins { step.id != id }
  }

  require can_pair(before, pairs, from, to)
  require merges_only(before, merged, id, pairs) and joins_only(before, merged, id, from, to)
  require takes_back(merged, undone, id, pairs)
  claim undone.people.row(who) == before.people.row(who)
}
