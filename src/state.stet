// The stored data, and the rules that every change to it has to follow.
import time { Date }
import server/saved_state { Tx }
import server/store
import ./names { Name }
import ./slots { first_breakfast, second_breakfast }
import ./trails

part state_lemmas

pub type KitchenId = distinct Text
pub type HouseholdId = distinct Text
pub type PersonId = distinct Text
pub type JoinId = distinct Text
pub type SuspicionId = distinct Text

// What's written on a card.
pub type CardNumber = distinct Text

pub type KitchenName = Text
  where not it.is_blank() and it.char_count() <= 100, "must have 1 to 100 characters"

pub data Kitchen { name: KitchenName }

// The people who share a card. A household outlasts its cards, and is kept when it's empty.
pub data Household {
  card: CardNumber,
  kitchen: KitchenId,
  left_for: HouseholdId? = none,  // where its people went, if an older release emptied it
}

pub data HouseholdIndexes { kitchen: store.Index<KitchenId> }

pub HouseholdIndexes is store.Indexes<HouseholdId, Household> {
  fn add_keys(edit self, _id: HouseholdId, household: Household) { @kitchen.add(household.kitchen) }
}

// A rough age in years, as it was given.
pub type Age = Int where 0 <= it <= 120

// The move of a whole household onto another's card.
pub data Join { id: JoinId, from: HouseholdId }

// A coordinator's decision that a registration is a duplicate of another.
pub data Merge {
  into: PersonId,
  by: Text,
  at: Moment,
  family_merge: JoinId? = none,  // the one that it's part of
}

pub data Pair { duplicate: PersonId, into: PersonId }

// A join and some merges, decided in one step. It has the id of its join, and says what was done
// then, whatever has happened to the family since.
pub data FamilyMerge {
  by: Text,
  at: Moment,
  from: CardNumber,
  to: CardNumber,
  pairs: List<Pair>,
  moved: List<PersonId>,  // those who were fed on `from`, and in no pair
}

// One registration. Someone who registered twice has two.
pub data Person {
  name: Name,
  age: Age,
  household: HouseholdId,
  merge: Merge? = none,
  collector: PersonId? = none,  // a neighbor who may fetch their portions
  // those that carried them since they were last moved by name, oldest first
  joins: List<Join> = [],
}

// Whether this registration draws a portion.
pub fn Person.is_counted(self) -> Bool { @merge is none }

pub data PersonIndexes {
  household: store.Index<HouseholdId>,
  counted_in: store.Index<HouseholdId>,
  merged_into: store.Index<PersonId>,
  merged_at: store.Index<Moment>,
  name: store.Index<(Text, Int)>,
  join: store.Index<JoinId>,
  collector: store.Index<PersonId>,
}

pub PersonIndexes is store.Indexes<PersonId, Person> {
  fn add_keys(edit self, _id: PersonId, person: Person) {
    claim every key: HouseholdId {
      @household.has(key) == ((old @household).has(key) or key == person.household)
    }

    claim every key: HouseholdId {
      @counted_in.has(key)
        == ((old @counted_in).has(key) or (key == person.household and person.merge is none))
    }

    claim every key: PersonId {
      @merged_into.has(key) == ((old @merged_into).has(key) or person.merge?.into == key)
    }

    claim every key: PersonId {
      @collector.has(key) == ((old @collector).has(key) or person.collector == key)
    }

    claim every key: JoinId {
      @join.has(key) == ((old @join).has(key) or person.joins.any(join => join.id == key))
    }

    @household.add(person.household)
    if person.merge is some(merge) {
      @merged_into.add(merge.into)
      @merged_at.add(merge.at)
    } else {
      @counted_in.add(person.household)
    }

    for key in person.name.search_keys() { @name.add((key, person.age)) }
    for join in person.joins { @join.add(join.id) }
    if person.collector is some(collector) { @collector.add(collector) }
  }
}

// A portion that was handed out, and the card that it was collected with.
pub data Serving { date: Date, kitchen: KitchenId, card: CardNumber }

// Coordinators see the lowest rank first.
pub table Strength | rank: Int {
  likely           | 0
  possible         | 1
}

// One reason for a suspicion. It stands until one of its merges is undone.
pub data Ground {
  strength: Strength,
  merges: List<PersonId>,  // by the duplicate's id
}

// Two registrations that may be of one person.
pub data Suspicion {
  earlier: PersonId,
  later: PersonId,
  strength: Strength,          // that of its strongest ground
  dismissed_by: Text? = none,  // the coordinator who found that they're two people
  is_set_aside: Bool = false,  // while either of the two is a merged duplicate
  grounds: List<Ground> = [],  // as they're saved, so read `all_grounds()` instead
}

// Every suspicion has at least one ground. Most have just one, which needs no merge, and that's
// saved as an empty `grounds`, as it was before undos kept track of them. `all_grounds` and `new`
// convert from and to that form, so other modules needn't know of it.
pub fn Suspicion.all_grounds(self) -> List<Ground> {
  if @grounds.is_empty() { [Ground { strength: @strength, merges: [] }] } else { @grounds }
}

// Keeps the strongest ground for each list of merges. One that needs no merge always stands, so
// those that are no stronger than it are dropped.
pub fn Suspicion.new(
  earlier: PersonId,
  later: PersonId,
  grounds: [Ground],
  is_set_aside: Bool,
) -> Suspicion {
  strongest_first = grounds.sorted_by(ground => (ground.strength.rank, ground.merges.size))
  var needed = Map<List<PersonId>, Ground>()
  for ground in strongest_first {
    _ = needed.get_or_insert(ground.merges, ground)
    if ground.merges.is_empty() { break }
  }

  Ground { strength, merges } = strongest_first[0]
  saved: List<Ground> = if merges.is_empty() { [] } else { needed.values() }
  Suspicion { earlier, later, strength, is_set_aside, grounds: saved }
}

pub fn Suspicion.other_than(self, id: PersonId) -> PersonId {
  if @earlier == id { @later } else { @earlier }
}

pub fn Suspicion.is_open(self) -> Bool { @dismissed_by is none and not @is_set_aside }

pub data SuspicionIndexes {
  pair: store.Index<(PersonId, PersonId)>,
  queue: store.Index<Int>,
  undecided_about: store.Index<PersonId>,
  rests_on_merge: store.Index<PersonId>,
}

pub SuspicionIndexes is store.Indexes<SuspicionId, Suspicion> {
  fn add_keys(edit self, _id: SuspicionId, suspicion: Suspicion) {
    claim every key: (PersonId, PersonId) {
      @pair.has(key) == ((old @pair).has(key) or key == (suspicion.earlier, suspicion.later))
    }

    @pair.add_unique((suspicion.earlier, suspicion.later))
    if suspicion.dismissed_by is not none { return }
    if suspicion.is_open() { @queue.add(suspicion.strength.rank) }
    @undecided_about.add(suspicion.earlier)
    @undecided_about.add(suspicion.later)
    for ground in suspicion.grounds {
      for duplicate in ground.merges { @rests_on_merge.add(duplicate) }
    }
  }
}

// A higher rank may do all that a lower one may.
pub table Role | rank: Int {
  volunteer    | 0
  coordinator  | 1
  admin        | 2
}

pub type State {
  pub kitchens: store.Table<KitchenId, Kitchen> = store.Table(),
  pub households: store.Table<HouseholdId, Household, store.InMemory, HouseholdIndexes> =
    store.Table(),
  pub cards: store.Table<CardNumber, HouseholdId> = store.Table(),  // every card ever issued
  pub people: store.Table<PersonId, Person, store.InMemory, PersonIndexes> = store.Table(),
  pub suspicions: store.Table<SuspicionId, Suspicion, store.InMemory, SuspicionIndexes> =
    store.Table(),
  pub family_merges: store.Table<JoinId, FamilyMerge> = store.Table(),  // those not yet undone

  // Who was fed on each card when it last stopped being live, in the order that they registered.
  pub last_on_card: store.Table<CardNumber, List<PersonId>> = store.Table(),

  // Each person's latest serving in each slot (slots.stet), so this doesn't grow as the days pass.
  pub servings: store.Table<(PersonId, Text), Serving> = store.Table(),
}

pub State is store.Tables

pub const database = saved_state.Database<State>.new()

pub State is saved_state.Stored {
  keeps_members = true

  fn add_to_change(before: State, edit after: State, edit _tx: Tx) {
    trails.note_stopped_cards(before, edit after)
  }

  // Each rule is proved for every route, and is also checked as each change is saved.
  fn rules(before: State, after: State, edit tx: Tx) {
    State {
      kitchens,
      households,
      cards,
      people,
      servings,
      suspicions,
      family_merges,
      last_on_card,
    } = after

    rows_stay = kitchens.all_changes(before.kitchens, (_, _, row) => row is not none)
      and households.all_changes(before.households, (_, _, row) => row is not none)
      and people.all_changes(before.people, (_, _, row) => row is not none)
    kept_rows_stay = tx.keeps_rule("no person, household or kitchen is removed", rows_stay)
    proved require kept_rows_stay

    has_household =
      people.all_new_values(before.people, row => row.household, id => households.has(id))
    kept_has_household = tx.keeps_rule("everyone is in a household", has_household)
    proved require kept_has_household

    has_kitchen =
      households.all_new_values(before.households, row => row.kitchen, id => kitchens.has(id))
    kept_has_kitchen = tx.keeps_rule("every household has a kitchen", has_kitchen)
    proved require kept_has_kitchen

    numbers_stay = cards.all_old_rows(before.cards, _ => false)
    kept_numbers_stay = tx.keeps_rule("a card's number is never used again", numbers_stay)
    proved require kept_numbers_stay

    only_new_cards = households.all_changes(before.households, (id, earlier, later) => {
      card = later?.card else return true
      earlier?.card == card or (cards.get(card) == id and not before.cards.has(card))
    })

    kept_only_new_cards =
      tx.keeps_rule("a household's next card is new, and its own", only_new_cards)
    proved require kept_only_new_cards

    served_once =
      servings.all_changes(before.servings, (_, earlier, later) => { earlier?.date != later?.date })

    kept_served_once = tx.keeps_rule("a serving is only replaced by another day's", served_once)
    proved require kept_served_once

    one_breakfast = servings.all_changes(before.servings, (key, _, row) => {
      date = row?.date else return true
      servings.get((key.0, first_breakfast))?.date != date
        or servings.get((key.0, second_breakfast))?.date != date
        or (key.1 != first_breakfast and key.1 != second_breakfast)
    })

    kept_one_breakfast = tx.keeps_rule("a day's breakfast is never in both slots", one_breakfast)
    proved require kept_one_breakfast

    // Only a cancellation erases a serving, and it does nothing else.
    none_erased = servings.all_changes(before.servings, (_, _, row) => row is not none)
    only_erases = servings.all_changes(before.servings, (_, _, row) => row is none)
      and kitchens.all_changes(before.kitchens, (_, _, _) => false)
      and households.all_changes(before.households, (_, _, _) => false)
      and cards.all_changes(before.cards, (_, _, _) => false)
      and people.all_changes(before.people, (_, _, _) => false)
      and suspicions.all_changes(before.suspicions, (_, _, _) => false)
      and family_merges.all_changes(before.family_merges, (_, _, _) => false)
      and last_on_card.all_changes(before.last_on_card, (_, _, _) => false)
    may_erase = none_erased or (only_erases and tx.role >= Role.coordinator.rank)
    kept_may_erase = tx.keeps_rule("only a coordinator's cancellation erases a serving", may_erase)
    proved require kept_may_erase

    no_merge_changed = people.all_changes(
      before.people,
      (_, earlier, later) => earlier?.merge == later?.merge,
    ) and family_merges.all_changes(before.family_merges, (_, _, _) => false)
    may_merge = no_merge_changed or tx.role >= Role.coordinator.rank
    kept_may_merge = tx.keeps_rule("only a coordinator decides who's a duplicate", may_merge)
    proved require kept_may_merge

    still_fed = people.all_new_values(
      before.people,
      person => person.merge?.into,
      into => {
        id = into else return true
        people.get(id) is some(kept) and kept.is_counted()
      },
    )
    kept_still_fed = tx.keeps_rule("a duplicate is merged into someone who's still fed", still_fed)
    proved require kept_still_fed

    if not tx.skips_proof {
      proved require if before.is_valid() { after.is_valid() }
    }
  }
}

// Everyone has a household, and every household has a card that leads back to it.
pub spec fn State.is_valid(self) -> Bool {
  (every id: PersonId {
    if @people.row(id) is some(person) { @households.row(person.household) is not none }
  })
    and (every id: HouseholdId {
      if @households.row(id) is some(household) { @cards.row(household.card) == id }
    })
}

pub proof fn new_state_is_valid() { claim State {}.is_valid() }

pub spec fn State.everyone(self) -> [PersonId] { @people.contents().keys() }

// Whether a registration draws a portion.
pub spec fn State.is_fed(self, id: PersonId) -> Bool {
  @people.row(id) is some(person) and person.merge is none
}

pub spec fn State.is_member(self, id: PersonId, household: HouseholdId) -> Bool {
  @people.row(id) is some(person) and person.merge is none and person.household == household
}

// These four are for ids that were read from the State. Look up one from a request with `get`.
pub fn State.person(self, id: PersonId) -> Person {
  @people.get(id) else panic("a person is never removed")
}

// Like `person(id).household`, without copying the person's name.
pub fn State.home_of(self, id: PersonId) -> HouseholdId {
  @people.read(id, person => person.household) else panic("a person is never removed")
}

pub fn State.merged_into(self, id: PersonId) -> PersonId? {
  @people.read(id, person => person.merge?.into) else panic("a person is never removed")
}

pub fn State.household(self, id: HouseholdId) -> Household {
  @households.get(id) else panic("a household is never removed")
}

// Returns the people who draw a portion on a household's card, in the order that they registered.
pub fn State.members_of(self, household: HouseholdId) -> List<PersonId> {
  claim every id: PersonId { result.has(id) == @is_member(id, household) }
  claim every id in result { result.count_of(id) == 1 }

  @people.all_with_key(it => it.counted_in, household).keys()
}

pub fn State.size_of(self, household: HouseholdId) -> Int {
  claim result >= 0 and (result > 0) == any id: PersonId { @is_member(id, household) }
  claim result == min(@everyone().count(id => @is_member(id, household)), 1 << 50)

  size = @people.count_by(it => it.counted_in, household)
  spec members = @people.rows_with(it => it.counted_in, household).keys()
  proof members_are_counted(self, household, members)
  size
}

// Whether a registration has been merged into another, directly or through others.
pub spec fn State.is_duplicate_of(self, id: PersonId, kept: PersonId) -> Bool {
  opaque
  any chain: Chain { @leads_to(id, kept, chain.links) }
}

spec data Chain { links: Int }

spec fn State.leads_to(self, id: PersonId, kept: PersonId, links: Int) -> Bool {
  if links <= 0 { return false }
  merge = @people.row(id)?.merge else return false
  merge.into == kept or @leads_to(merge.into, kept, links - 1)
}

pub spec fn State.is_record_of(self, id: PersonId, kept: PersonId) -> Bool {
  id == kept or @is_duplicate_of(id, kept)
}

// Returns the registration that draws the portion for this one, which is itself unless it's merged.
pub fn State.counted_as(self, id: PersonId) -> PersonId {
  claim every kept: PersonId {
    (kept == result) == (@is_fed(kept) and @is_record_of(id, kept))
  }

  var current = id
  while @merged_into(current) is some(into) {
    invariant every kept: PersonId {
      if @is_fed(kept) { @is_record_of(current, kept) == @is_record_of(id, kept) }
    }

    proof follow_one_link(self, current)
    current = into
  }

  current
}

// Returns the household that feeds a registration. For a merged duplicate, that's the kept record's
// and not its own.
pub fn State.fed_in(self, id: PersonId) -> HouseholdId { @home_of(@counted_as(id)) }

// Returns the merges that lead from a registration to the one that draws its portion.
pub fn State.merges_from(self, id: PersonId) -> List<PersonId> {
  var duplicates = List<PersonId>(), current = id
  while @merged_into(current) is some(into) { duplicates.push(replace(edit current, into)) }
  duplicates
}

// Returns the registrations that have been merged into this one, directly or through others.
pub fn State.duplicates_of(self, id: PersonId) -> List<PersonId> {
  claim every other: PersonId { result.has(other) == @is_duplicate_of(other, id) }

  var found = @merged_straight_into(id), at = 0
  prove every other in found { @is_duplicate_of(other, id) } by { follow_one_link(self, other) }
  while at < found.size {
    invariant every other in found { @is_duplicate_of(other, id) }
    invariant every other: PersonId {
      if @people.row(other)?.merge is some(merge)
          and (merge.into == id or found[..at].has(merge.into)) {
        found.has(other)
      }
    }

    next = @merged_straight_into(found[at])
    prove every other in next { @is_duplicate_of(other, id) } by { follow_one_link(self, other) }
    found.append(next)
    at += 1
  }

  prove every other: PersonId, chain: Chain {
    if @leads_to(other, id, chain.links) { found.has(other) }
  } by {
    closed_list_has(self, found, other, id, chain.links)
  }

  found
}

fn State.merged_straight_into(self, id: PersonId) -> List<PersonId> {
  claim every other: PersonId { result.has(other) == (@people.row(other)?.merge?.into == id) }

  @people.all_with_key(it => it.merged_into, id).keys()
}

pub fn State.records_of(self, id: PersonId) -> List<PersonId> {
  claim every other: PersonId { result.has(other) == @is_record_of(other, id) }

  [id] + @duplicates_of(id)
}
