// Moving people between cards, as households split and join.
import error
import server/saved_state { Tx }
import ./cards
import ./registrations
import ./state { HouseholdId, Join, JoinId, KitchenId, Person, PersonId, State }

// The total of portions is the same, so are the people who draw them, and so is who has eaten.
spec fn keeps_portions(before: State, after: State) -> Bool {
  after.people.sum_change(before.people, person => if person.merge is none { 1 } else { 0 }) == 0
    and identical(after.servings, before.servings)
    and every id: PersonId { after.is_fed(id) == before.is_fed(id) }
}

// Those who are named change household and leave their joins behind. No other record changes.
spec fn moves_only(before: State, after: State, people: [PersonId], to: HouseholdId) -> Bool {
  every id: PersonId {
    if people.has(id) and before.people.row(id) is some(person) {
      after.people.row(id) == Person { ..person, household: to, joins: [] }
    } else {
      after.people.row(id) == before.people.row(id)
    }
  }
}

// Each of them is in the household, and is named once.
spec fn can_leave(state: State, people: [PersonId], from: HouseholdId) -> Bool {
  every at in 0..people.size {
    state.is_member(people[at], from) and not people[..at].has(people[at])
  }
}

// The caller says which household they're leaving, so that a request which is out of date fails.
pub fn move(edit state: State, people: [PersonId], from: HouseholdId, to: HouseholdId) {
  claim keeps_portions(old state, state)
  claim if succeeds {
    every id in people { state.is_member(id, to) }
  }

  claim if succeeds { moves_only(old state, state, people, to) }
  claim cards.are_kept(old state, state)
  claim succeeds
    == (from != to
      and can_leave(old state, people, from)
      and (old state).size_of(to) + people.size <= 50)

  check_apart(from, to)
  new_size = state.size_of(to) + people.size
  for done, id in people {
    invariant moves_only(old state, state, people[..done], to)
    invariant can_leave(old state, people[..done], from)

    person = registrations.find_counted(state, id)
    if person.household != from { fail cards.not_on_card() }
    state.people.put(id, Person { ..person, household: to, joins: [] })
  }

  cards.check_size(new_size)
}

// Moves people to a new household, and returns it.
pub fn split(
  edit state: State,
  edit tx: Tx,
  people: [PersonId],
  from: HouseholdId,
  kitchen: KitchenId,
) -> HouseholdId {
  claim keeps_portions(old state, state)
  claim if succeeds {
    every id in people { state.is_member(id, result) }
  }

  claim if succeeds { moves_only(old state, state, people, result) }
  claim if succeeds {
    (old state).households.row(result) is none and state.households.row(result)?.kitchen == kitchen
  }

  claim cards.are_kept(old state, state)
  claim if (old state).is_valid() and (old state).households.row(from) is not none {
    succeeds
      == ((old state).kitchens.row(kitchen) is not none
        and can_leave(old state, people, from)
        and people.size <= 50)
  }

  to = cards.open_household(edit state, edit tx, kitchen)
  move(edit state, people, from, to)
  to
}

// Moves a whole household onto another's card.
pub fn join(edit state: State, join_id: JoinId, from: HouseholdId, to: HouseholdId) {
  claim keeps_portions(old state, state)
  claim if succeeds {
    every id: PersonId {
      state.people.row(id)
        == (old state).people.row(id).map(person => joined(person, join_id, from, to))
    }
  }

  claim cards.are_kept(old state, state)
  claim succeeds == (from != to and (old state).size_of(from) + (old state).size_of(to) <= 50)

  check_apart(from, to)
  cards.check_size(state.size_of(from) + state.size_of(to))
  carry(edit state, join_id, from, to)
}

// A record in `from` changes household and lists the join. Any other stays as it was.
pub spec fn is_carried(
  before: Person?,
  after: Person?,
  id: JoinId,
  from: HouseholdId,
  to: HouseholdId,
) -> Bool {
  if before is some(was) and was.household == from {
    after is some(now)
      and now == Person { ..was, household: to, joins: now.joins }
      and now.joins == was.joins + [Join { id, from }]
  } else {
    after == before
  }
}

// The move itself. Merged duplicates go too, so that one who turns out to be a separate person is
// still with their family.
pub fn carry(edit state: State, join_id: JoinId, from: HouseholdId, to: HouseholdId) {
  claim keeps_portions(old state, state)
  claim cards.are_kept(old state, state)
  claim every id: PersonId {
    is_carried((old state).people.row(id), state.people.row(id), join_id, from, to)
  }

  movers = state.people.all_with_key(it => it.household, from).keys()
  for done, id in movers {
    invariant every other: PersonId {
      (was, now) = ((old state).people.row(other), state.people.row(other))
      if movers[..done].has(other) { is_carried(was, now, join_id, from, to) } else { now == was }
    }

    state.people.put(id, joined(state.person(id), join_id, from, to))
  }
}

// Returns the household that the join's people go back to. A family merge's move can't be undone
// apart from its merges.
pub fn undo_join(edit state: State, join_id: JoinId) -> HouseholdId {
  spec is_family_merge = (old state).family_merges.row(join_id) is not none
  claim keeps_portions(old state, state)
  claim cards.are_kept(old state, state)
  claim if (old state).is_valid() { state.is_valid() }
  claim if is_family_merge {
    fails and identical(state, old state)
  } else {
    every id: PersonId {
      state.people.row(id) == (old state).people.row(id).map(person => unjoined(person, join_id))
    }
  }

  claim every id: PersonId {
    if (old state).people.row(id) is some(person) and person.joins.any(step => step.id == join_id) {
      succeeds or is_family_merge
    }
  }

  home = if state.family_merges.has(join_id) { none } else { carry_back(edit state, join_id) }
  home else fail error.not_found("There's no such join, or nothing of it is left to undo.")
}

// Sends a join's people back, even if later joins have carried them on, and returns their
// household if there were any. Anyone who has since been moved by name stays where they were put.
pub fn carry_back(edit state: State, join_id: JoinId) -> HouseholdId? {
  claim keeps_portions(old state, state)
  claim cards.are_kept(old state, state)
  claim if (old state).is_valid() { state.is_valid() }
  claim every id: PersonId {
    state.people.row(id) == (old state).people.row(id).map(person => unjoined(person, join_id))
  }

  var home: HouseholdId? = none
  movers = state.people.all_with_key(it => it.join, join_id).keys()
  for done, id in movers {
    invariant done == 0 or home is not none
    invariant every other: PersonId {
      row = (old state).people.row(other)
      state.people.row(other)
        == if movers[..done].has(other) {
          row.map(person => unjoined(person, join_id))
        } else {
          row
        }
    }

    back = unjoined(state.person(id), join_id)
    if not state.households.has(back.household) { panic("a household is never removed") }
    state.people.put(id, back)
    home = back.household
  }

  home
}

fn joined(person: Person, join_id: JoinId, from: HouseholdId, to: HouseholdId) -> Person {
  if person.household != from { return person }
  Person { ..person, household: to, joins: person.joins + [Join { id: join_id, from }] }
}

pub fn unjoined(person: Person, join_id: JoinId) -> Person {
  at = person.joins.find_where(step => step.id == join_id) else return person
  Person { ..person, household: person.joins[at].from, joins: person.joins[..at] }
}

// The code and its claims share `joined` and `unjoined`, so these lemmas say what those do.
pub proof fn a_join_carries_just_its_household(
  person: Person,
  join_id: JoinId,
  from: HouseholdId,
  to: HouseholdId,
) {
  claim if joined(person, join_id, from, to) returns after {
    if person.household == from { after.household == to } else { after == person }
  }
}

pub proof fn an_undo_leaves_others_alone(person: Person, join_id: JoinId) {
  require every step in person.joins { step.id != join_id }
  claim unjoined(person, join_id) == person
}

pub proof fn undoing_a_join_restores(
  person: Person,
  join_id: JoinId,
  from: HouseholdId,
  to: HouseholdId,
) {
  require every step in person.joins { step.id != join_id }
  claim unjoined(joined(person, join_id, from, to), join_id) == person
}

// However many joins have carried someone on, undoing an earlier one gives the same record.
pub proof fn an_undo_ignores_a_later_join(
  person: Person,
  undone: JoinId,
  later: JoinId,
  from: HouseholdId,
  to: HouseholdId,
) {
  require any step in person.joins { step.id == undone }
  claim unjoined(joined(person, later, from, to), undone) == unjoined(person, undone)
}

pub fn check_apart(from: HouseholdId, to: HouseholdId) {
  if from == to {
    fail error.conflict("Those are the same card.", code: "same_card")
  }
}
