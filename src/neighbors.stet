// Collecting for someone who's housebound. They stay on their own card, and name a neighbor whose
// card may also fetch their portion. It's between the two people, so it follows them to new cards.
import ./registrations
import ./state {
  HouseholdId, Person, PersonId, State, follow_one_link, same_merges_give_same_duplicates,
}

// Whether a person has named someone in this household, under any registration of either.
pub spec fn collects_for(state: State, household: HouseholdId, id: PersonId) -> Bool {
  any record: PersonId {
    state.is_record_of(record, id) and names_member(state, record, household)
  }
}

spec fn names_member(state: State, record: PersonId, household: HouseholdId) -> Bool {
  any member: PersonId {
    state.is_member(member, household) and names(state, record, member)
  }
}

spec fn names(state: State, record: PersonId, neighbor: PersonId) -> Bool {
  state.people.row(record)?.collector is some(named) and state.is_record_of(named, neighbor)
}

// This also replaces any collector that they named under another of their registrations.
pub fn set_collector(edit state: State, id: PersonId, collector: PersonId?) {
  claim succeeds
    == ((old state).is_fed(id)
      and if collector is some(neighbor) { (old state).is_fed(neighbor) and neighbor != id })

  claim identical(state, State { ..old state, people: state.people })
  claim if succeeds {
    every record: PersonId {
      row = (old state).people.row(record)
      state.people.row(record)
        == if record == id {
          with_collector(row, collector)
        } else if (old state).is_duplicate_of(record, id) {
          with_collector(row, none)
        } else {
          row
        }
    }
  }

  // A neighbor who has been dropped or replaced can't take their food.
  claim if succeeds {
    every household: HouseholdId {
      collects_for(state, household, id)
        == (collector is some(neighbor) and state.is_member(neighbor, household))
    }
  }

  person = registrations.find_counted(state, id)
  if collector is some(neighbor) { _ = registrations.find_counted(state, neighbor) }
  if collector == id { fail registrations.same_person() }

  duplicates = state.duplicates_of(id)
  for done, duplicate in duplicates {
    invariant every record: PersonId {
      row = (old state).people.row(record)
      state.people.row(record)
        == if duplicates[..done].has(record) { with_collector(row, none) } else { row }
    }

    state.people.put(duplicate, Person { ..state.person(duplicate), collector: none })
  }

  state.people.put(id, Person { ..person, collector })
  proof same_merges_give_same_duplicates(old state, state)
  if collector is some(neighbor) {
    proof follow_one_link(state, neighbor)
  }
}

spec fn with_collector(row: Person?, collector: PersonId?) -> Person? {
  Person { ..try row, collector }
}

// There may be several after a merge.
pub fn collectors_of(state: State, id: PersonId) -> List<PersonId> {
  // Those who are shown are the other people whom they've named, and so never themselves.
  claim every neighbor: PersonId {
    result.has(neighbor)
      == (state.is_fed(neighbor) and not state.is_record_of(id, neighbor) and any record: PersonId {
        state.is_record_of(record, id) and names(state, record, neighbor)
      })
  }

  var collectors = Set<PersonId>()
  (records, themselves) = (state.records_of(id), state.counted_as(id))
  for done, record in records {
    invariant every neighbor: PersonId {
      collectors.has(neighbor)
        == (state.is_fed(neighbor)
          and neighbor != themselves
          and any earlier in records[..done] { names(state, earlier, neighbor) })
    }

    neighbor = state.counted_as(state.person(record).collector else continue)
    if neighbor != themselves { collectors.add(neighbor) }
  }

  collectors.keys()
}

// Returns the people on other cards whom someone in this household collects for.
pub fn collected_by(state: State, household: HouseholdId) -> List<PersonId> {
  claim every id: PersonId {
    result.has(id)
      == (state.is_fed(id)
        and not state.is_member(id, household)
        and collects_for(state, household, id))
  }

  var housebound = Set<PersonId>()
  records = naming_a_member(state, household)
  for done, record in records {
    invariant every id: PersonId {
      housebound.has(id)
        == (state.is_fed(id)
          and not state.is_member(id, household)
          and any earlier in records[..done] { state.is_record_of(earlier, id) })
    }

    id = state.counted_as(record)
    if state.person(id).household != household { housebound.add(id) }
  }

  housebound.keys()
}

// Returns the registrations whose collector is in this household.
fn naming_a_member(state: State, household: HouseholdId) -> List<PersonId> {
  claim every record: PersonId { result.has(record) == names_member(state, record, household) }

  var records = List<PersonId>()
  members = state.members_of(household)
  for done, member in members {
    invariant every record: PersonId {
      records.has(record) == any earlier in members[..done] { names(state, record, earlier) }
    }

    records.append(naming(state, member))
  }

  records
}

fn naming(state: State, neighbor: PersonId) -> List<PersonId> {
  claim every record: PersonId { result.has(record) == names(state, record, neighbor) }

  var records = List<PersonId>()
  aliases = state.records_of(neighbor)
  for done, alias in aliases {
    invariant every record: PersonId {
      records.has(record)
        == (state.people.row(record)?.collector is some(named) and aliases[..done].has(named))
    }

    records.append(state.people.all_with_key(it => it.collector, alias).keys())
  }

  records
}
