// Lemmas about following a chain of merges, and about counting a household.
part of state

pub proof fn follow_one_link(state: State, id: PersonId) {
  claim every kept: PersonId {
    state.is_duplicate_of(id, kept)
      == (state.people.row(id)?.merge is some(merge) and state.is_record_of(merge.into, kept))
  }

  if state.people.row(id)?.merge is some(merge) {
    chain_makes_duplicate(state, id, merge.into, Chain { links: 1 })
    prove every kept: PersonId, chain: Chain {
      if state.leads_to(merge.into, kept, chain.links) { state.is_duplicate_of(id, kept) }
    } by {
      chain_makes_duplicate(state, id, kept, Chain { links: chain.links + 1 })
    }

    prove every kept: PersonId, chain: Chain {
      if state.leads_to(id, kept, chain.links) { state.is_record_of(merge.into, kept) }
    } by {
      chain_makes_duplicate(state, merge.into, kept, Chain { links: chain.links - 1 })
    }
  }
}

proof fn chain_makes_duplicate(state: State, id: PersonId, kept: PersonId, chain: Chain) {
  claim if state.leads_to(id, kept, chain.links) { state.is_duplicate_of(id, kept) }
}

// A list that has everything merged straight into `kept` or into its own items has whole chains.
proof fn closed_list_has(
  state: State,
  found: [PersonId],
  id: PersonId,
  kept: PersonId,
  links: Int,
) {
  require every other: PersonId {
    if state.people.row(other)?.merge is some(merge)
        and (merge.into == kept or found.has(merge.into)) {
      found.has(other)
    }
  }

  claim if state.leads_to(id, kept, links) { found.has(id) }

  if links > 0 and state.people.row(id)?.merge is some(merge) {
    closed_list_has(state, found, merge.into, kept, links - 1)
  }
}

pub proof fn same_merges_give_same_duplicates(one: State, other: State) {
  require every id: PersonId { one.people.row(id)?.merge == other.people.row(id)?.merge }
  claim every id: PersonId, kept: PersonId {
    one.is_duplicate_of(id, kept) == other.is_duplicate_of(id, kept)
  }

  prove every id: PersonId, kept: PersonId, chain: Chain {
    one.leads_to(id, kept, chain.links) == other.leads_to(id, kept, chain.links)
  } by {
    same_merges_give_same_chain(one, other, id, kept, chain.links)
  }
}

proof fn same_merges_give_same_chain(
  one: State,
  other: State,
  id: PersonId,
  kept: PersonId,
  links: Int,
) {
  require every record: PersonId {
    one.people.row(record)?.merge == other.people.row(record)?.merge
  }

  claim one.leads_to(id, kept, links) == other.leads_to(id, kept, links)

  if links > 0 and one.people.row(id)?.merge is some(merge) {
    same_merges_give_same_chain(one, other, merge.into, kept, links - 1)
  }
}

proof fn members_are_counted(state: State, household: HouseholdId, members: [PersonId]) {
  require members.all_distinct(id => id)
  require every id: PersonId { members.has(id) == state.is_member(id, household) }
  claim members.size == state.everyone().count(id => state.is_member(id, household))

  same_items(members, state.everyone().filter(id => state.is_member(id, household)))
}

proof fn same_items(one: [PersonId], other: [PersonId]) {
  require one.all_distinct(id => id), other.all_distinct(id => id)
  require every id: PersonId { one.has(id) == other.has(id) }
  claim one.size == other.size

  pigeonhole(one, id => id, other)
  pigeonhole(other, id => id, one)
}
