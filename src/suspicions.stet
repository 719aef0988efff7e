// Keeping the suspicions right as people register, are merged and are counted again. A suspicion is
// only a question for a coordinator: nothing that decides a portion reads one.
import error
import server/saved_state { Tx }
import ./state { Ground, HouseholdId, Pair, PersonId, State, Suspicion, SuspicionId }
import ./suspects { Suspect }

// Call this when someone is registered, moved onto a card, merged or counted again, or their
// details change. It looks at every member, since a new companion can strengthen an old suspicion.
pub fn examine(edit state: State, edit tx: Tx, household: HouseholdId) {
  // Nobody is refused or loses anything by being suspected.
  claim succeeds and identical(state, State { ..old state, suspicions: state.suspicions })

  for Suspect { member, other, grounds } in suspects.find(state, household) {
    raise(edit state, edit tx, member, other, grounds)
  }
}

// Examines the household that a registration is counted in.
pub fn examine_around(edit state: State, edit tx: Tx, id: PersonId) {
  claim succeeds and identical(state, State { ..old state, suspicions: state.suspicions })

  examine(edit state, edit tx, state.person(state.counted_as(id)).household)
}

// Adds to the grounds for suspecting two records. If either is merged, that suspicion is set aside
// for an undo, and passed on to the record that's kept. A pair is only ever asked about once, so
// one that was dismissed stays dismissed.
// allow(may-not-terminate): each call follows one merge, and merges never form a loop.
fn raise(edit state: State, edit tx: Tx, one: PersonId, other: PersonId, more: [Ground]) {
  claim succeeds and identical(state, State { ..old state, suspicions: state.suspicions })

  (earlier, later) = in_order(one, other)
  known = state.suspicions.find(it => it.pair, (earlier, later))
  var grounds = copy more
  match known {
    none => if are_told_apart(state, one, other) { return }
    some((_, suspicion)) => {
      if suspicion.dismissed_by is not none { return }
      grounds.append(suspicion.all_grounds())
    }
  }

  merged = [one, other].filter_map(id => Pair { duplicate: id, into: try state.merged_into(id) })
  raised = Suspicion(earlier, later, grounds, is_set_aside: not merged.is_empty())
  match known {
    none => state.suspicions.insert(SuspicionId(tx.new_id()), raised)
    some((id, suspicion)) => if suspicion != raised { state.suspicions.put(id, raised) }
  }

  Pair { duplicate, into } = merged.first() else return
  third = raised.other_than(duplicate)
  if third == into { return }
  passed = raised.all_grounds().map(it => Ground { ..it, merges: it.merges + [duplicate] })
  raise(edit state, edit tx, into, third, passed)
}

// Whether a suspicion between two people has been dismissed, under any registration of either.
fn are_told_apart(state: State, one: PersonId, other: PersonId) -> Bool {
  other_records = state.records_of(other)
  state.records_of(one).any(record => other_records.any(other_record => {
    state.suspicions.find(it => it.pair, in_order(record, other_record)) is some((_, known))
      and known.dismissed_by is not none
  }))
}

pub fn in_order(one: PersonId, other: PersonId) -> (PersonId, PersonId) {
  if one < other { (one, other) } else { (other, one) }
}

// Records a coordinator's decision that the two are different people.
pub fn dismiss(edit state: State, tx: Tx, id: SuspicionId) {
  claim identical(state, State { ..old state, suspicions: state.suspicions })

  suspicion = state.suspicions.get(id) else fail no_such_suspicion()
  if suspicion.is_set_aside { fail no_such_suspicion() }
  if suspicion.is_open() {
    state.suspicions.put(id, Suspicion { ..suspicion, dismissed_by: tx.user_id })
  }
}

fn no_such_suspicion() -> error.Error { error.not_found("There's no such suspicion.") }

// After a merge, this sets the duplicate's suspicions aside, and puts those about other people on
// the record that's kept.
pub fn pass_on(edit state: State, edit tx: Tx, duplicate: PersonId) {
  claim succeeds and identical(state, State { ..old state, suspicions: state.suspicions })

  for suspicion in state.suspicions.all_with_key(it => it.undecided_about, duplicate).values() {
    if not suspicion.is_open() { continue }
    raise(edit state, edit tx, duplicate, suspicion.other_than(duplicate), [])
  }
}

// After merges are undone, this takes from the kept records what they only had through those, and
// brings back the suspicions that were set aside.
pub fn put_back(edit state: State, edit tx: Tx, undone: [Pair]) {
  claim succeeds and identical(state, State { ..old state, suspicions: state.suspicions })

  kept = Set.of(undone.map(pair => state.counted_as(pair.into)))
  for pair in undone { withdraw_grounds(edit state, pair.duplicate, kept) }
  for Pair { duplicate, .. } in undone {
    for suspicion in state.suspicions.all_with_key(it => it.undecided_about, duplicate).values() {
      raise(edit state, edit tx, duplicate, suspicion.other_than(duplicate), [])
    }
  }
}

// A companion's suspicion may rest on the merge too, as the link between two households. That one
// doesn't lapse, and rests on the merge no longer.
fn withdraw_grounds(edit state: State, duplicate: PersonId, kept: Set<PersonId>) {
  for (id, suspicion) in state.suspicions
      .all_with_key(it => it.rests_on_merge, duplicate)
      .to_list() {
    Suspicion { earlier, later, is_set_aside, .. } = suspicion
    grounds = suspicion.all_grounds()
    left = if kept.has(state.counted_as(earlier)) or kept.has(state.counted_as(later)) {
      grounds.filter(it => not it.merges.has(duplicate))
    } else {
      grounds.map(it => Ground { ..it, merges: it.merges.filter(other => other != duplicate) })
    }

    if left.is_empty() {
      state.suspicions.remove(id)
    } else {
      state.suspicions.put(id, Suspicion(earlier, later, left, is_set_aside))
    }
  }
}
