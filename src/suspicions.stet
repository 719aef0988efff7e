// Keeping the suspicions right as people register, are merged and are counted again. A suspicion is
// only a question for a coordinator: nothing that decides a portion reads one.
//
// A suspicion is raised between two records, and is open until it's dismissed. While either record
// is merged, it's set aside, and the record that's kept is suspected instead. An undo withdraws
// that, and reopens what was set aside.
import error
import server/saved_state { Tx }
import ./state { Ground, HouseholdId, Pair, PersonId, State, Suspicion, SuspicionId }
import ./suspects { Suspect }

// Call this when someone is registered, moved onto a card, merged or counted again, or their
// details change. It looks at every member, since a new companion can strengthen an old suspicion.
pub fn examine(edit state: State, edit tx: Tx, household: HouseholdId) {
  // Nobody is refused or loses anything by being suspected.
  claim succeeds and identical(state, State { ..old state, suspicions: state.suspicions })

  for Suspect { member, other, grounds } in suspects.find(state, household) {
    _ = raise(edit state, edit tx, member, other, grounds)
  }
}

// Creates a suspicion between two records, or adds to the grounds of the one that they have, and
// returns it. A pair is only ever asked about once, so this returns none if they were told apart.
fn raise(
  edit state: State,
  edit tx: Tx,
  one: PersonId,
  other: PersonId,
  grounds: [Ground],
) -> Suspicion? {
  claim succeeds and identical(state, State { ..old state, suspicions: state.suspicions })

  (earlier, later) = in_order(one, other)
  if state.suspicions.find(it => it.pair, (earlier, later)) is some((id, known)) {
    if known.dismissed_by is not none { return none }
    return add_grounds(edit state, id, known, grounds)
  }

  if are_told_apart(state, one, other) { return none }
  new = Suspicion(earlier, later, grounds, is_set_aside: is_either_merged(state, one, other))
  state.suspicions.insert(SuspicionId(tx.new_id()), new)
  new
}

fn add_grounds(edit state: State, id: SuspicionId, known: Suspicion, more: [Ground]) -> Suspicion {
  Suspicion { earlier, later, .. } = known
  is_set_aside = is_either_merged(state, earlier, later)
  updated = Suspicion(earlier, later, more + known.all_grounds(), is_set_aside)
  if updated != known { state.suspicions.put(id, updated) }
  updated
}

fn is_merged(state: State, id: PersonId) -> Bool { state.merged_into(id) is not none }

fn is_either_merged(state: State, one: PersonId, other: PersonId) -> Bool {
  is_merged(state, one) or is_merged(state, other)
}

// Whether a suspicion between two people has been dismissed, under any registration of either.
fn are_told_apart(state: State, one: PersonId, other: PersonId) -> Bool {
  other_records = state.records_of(other)
  state.records_of(one).any(record => other_records.any(other_record => {
    state.suspicions.find(it => it.pair, in_order(record, other_record)) is some((_, known))
      and known.dismissed_by is not none
  }))
}

pub fn in_order(one: PersonId, other: PersonId) -> (PersonId, PersonId) {
  if one < other { (one, other) } else { (other, one) }
}

// Records a coordinator's decision that the two are different people.
pub fn dismiss(edit state: State, tx: Tx, id: SuspicionId) {
  claim identical(state, State { ..old state, suspicions: state.suspicions })

  suspicion = state.suspicions.get(id) else fail no_such_suspicion()
  if suspicion.is_set_aside { fail no_such_suspicion() }
  if suspicion.is_open() {
    state.suspicions.put(id, Suspicion { ..suspicion, dismissed_by: tx.user_id })
  }
}

fn no_such_suspicion() -> error.Error { error.not_found("There's no such suspicion.") }

// After a merge, this sets the duplicate's suspicions aside, and puts those about other people on
// the record that's kept.
pub fn pass_on(edit state: State, edit tx: Tx, duplicate: PersonId) {
  claim succeeds and identical(state, State { ..old state, suspicions: state.suspicions })

  for (id, suspicion) in state.suspicions
      .all_with_key(it => it.undecided_about, duplicate)
      .to_list() {
    if not suspicion.is_open() { continue }
    state.suspicions.put(id, Suspicion { ..suspicion, is_set_aside: true })
    raise_against_kept(edit state, edit tx, duplicate, suspicion)
  }
}

// Gives a duplicate's suspicion to the record that it's merged into, on grounds that rest on that
// merge. If that still involves a merged record, it goes on until it's between two who are fed.
// allow(may-not-terminate): each call follows one merge, and merges never form a loop.
fn raise_against_kept(edit state: State, edit tx: Tx, duplicate: PersonId, suspicion: Suspicion) {
  claim succeeds and identical(state, State { ..old state, suspicions: state.suspicions })

  kept = state.merged_into(duplicate) else panic("a duplicate is merged")
  other = suspicion.other_than(duplicate)
  if other == kept { return }
  inherited = suspicion.all_grounds().map(it => Ground { ..it, merges: it.merges + [duplicate] })
  raised = raise(edit state, edit tx, kept, other, inherited) else return
  if not raised.is_set_aside { return }
  raise_against_kept(edit state, edit tx, if is_merged(state, kept) { kept } else { other }, raised)
}

// Does all that follows the undoing of a merge or a family merge. The kept records lose what they
// only had through those merges, the suspicions that were set aside come back, and each household
// that's affected is examined. `home` is the one that the undo sent people back to.
pub fn put_back(edit state: State, edit tx: Tx, undone: [Pair], home: HouseholdId) {
  claim succeeds and identical(state, State { ..old state, suspicions: state.suspicions })

  kept = Set.of(undone.map(pair => state.counted_as(pair.into)))
  for pair in undone { withdraw_grounds(edit state, pair.duplicate, kept) }
  for pair in undone { reopen(edit state, edit tx, pair.duplicate) }

  // A kept record is examined too, since the duplicate's dismissals no longer speak for it.
  var affected = Set.of([home])
  for pair in undone {
    affected.extend([state.fed_in(pair.duplicate), state.fed_in(pair.into)])
  }

  for household in affected { examine(edit state, edit tx, household) }
}

// Takes the grounds that rest on a duplicate's merge from the suspicions about the kept records.
// A companion's suspicion may rest on the merge too, as the link between two households. That one
// doesn't lapse, and rests on the merge no longer.
fn withdraw_grounds(edit state: State, duplicate: PersonId, kept: Set<PersonId>) {
  for (id, suspicion) in state.suspicions
      .all_with_key(it => it.rests_on_merge, duplicate)
      .to_list() {
    Suspicion { earlier, later, is_set_aside, .. } = suspicion
    grounds = suspicion.all_grounds()
    left = if kept.has(state.counted_as(earlier)) or kept.has(state.counted_as(later)) {
      grounds.filter(it => not it.merges.has(duplicate))
    } else {
      grounds.map(it => Ground { ..it, merges: it.merges.filter(other => other != duplicate) })
    }

    if left.is_empty() {
      state.suspicions.remove(id)
    } else {
      state.suspicions.put(id, Suspicion(earlier, later, left, is_set_aside))
    }
  }
}

// Reopens the suspicions of a record that's fed again. One whose other record is merged stays set
// aside, and comes back against whoever is fed in that record's place.
fn reopen(edit state: State, edit tx: Tx, record: PersonId) {
  claim succeeds and identical(state, State { ..old state, suspicions: state.suspicions })

  for id in state.suspicions.all_with_key(it => it.undecided_about, record).keys() {
    // Each is read when its turn comes, since an earlier one may have added to its grounds.
    suspicion = state.suspicions.get(id) else panic("nothing here removes a suspicion")
    other = suspicion.other_than(record)
    if is_merged(state, other) {
      raise_against_kept(edit state, edit tx, other, suspicion)
    } else if suspicion.is_set_aside {
      state.suspicions.put(id, Suspicion { ..suspicion, is_set_aside: false })
    }
  }
}
