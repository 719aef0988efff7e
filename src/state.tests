// These tests break each rule in `State.rules` on purpose. The routes never do, so nothing else
// would notice if a rule were weakened.
import ./samples { named }

const park = KitchenId("park")
const home = HouseholdId("home")
const lost = CardNumber("lost")
const live = CardNumber("live")
const ali = PersonId("ali")
const twin = PersonId("twin")

fn serving_on(day: u8) -> Serving {
  Serving { date: Date.from_day_number(day), kitchen: park, card: live }
}

// Returns whether the rules allow an edit to a State in which two people share a replacement card,
// and one has had lunch.
fn is_allowed(role: Role, make_edit: fn(edit State)) -> Bool {
  var before = State {}
  before.kitchens.put(park, Kitchen { name: "Park" })
  before.households.put(home, Household { card: live, kitchen: park })
  for card in [lost, live] { before.cards.put(card, home) }
  for id in [ali, twin] {
    before.people.put(id, Person { name: named("Ali"), age: 9, household: home })
  }

  before.servings.put((ali, "lunch"), serving_on(1))

  var after = copy before, tx = saved_state.fake_tx("deniz", Moment.epoch(), role.rank)
  make_edit(edit after)
  saved_state.run_rules(before, after, edit tx)
  tx.broken_rule is none
}

fn record_family_merge(edit state: State) {
  decided = FamilyMerge {
    by: "deniz",
    at: Moment.epoch(),
    from: lost,
    to: live,
    pairs: [],
    moved: [],
  }

  state.family_merges.put(JoinId("new"), decided)
}

fn link(edit state: State, duplicate: PersonId, into: PersonId) {
  merge = Merge { into, by: "deniz", at: Moment.epoch() }
  state.people.put(duplicate, Person { ..state.person(duplicate), merge })
}

test "nobody is left without a household or a kitchen" {
  expect not is_allowed(:admin, state => state.people.remove(ali))
  expect not is_allowed(:admin, state => state.households.remove(home))
  expect not is_allowed(:admin, state => state.kitchens.remove(park))
  expect not is_allowed(:admin, state => {
    state.people.put(ali, Person { ..state.person(ali), household: HouseholdId("nowhere") })
  })

  expect not is_allowed(:admin, state => {
    state.households.put(home, Household { card: live, kitchen: KitchenId("nowhere") })
  })
}

test "a lost card isn't forgotten or brought back, and a new one has to be issued" {
  expect not is_allowed(:admin, state => state.cards.remove(lost))
  for card in [lost, CardNumber("never issued")] {
    expect not is_allowed(:admin, state => state.households.put(home, Household {
      card,
      kitchen: park,
    }))
  }
}

test "a serving is only replaced by another day's" {
  again = Serving { ..serving_on(1), card: lost }
  expect is_allowed(:volunteer, state => state.servings.put((ali, "lunch"), serving_on(2)))
  expect not is_allowed(:admin, state => state.servings.put((ali, "lunch"), again))
}

test "someone's two breakfasts are of different days" {
  second_day = each(u8(1), u8(2))
  expect (second_day != 1) == is_allowed(:volunteer, state => {
    state.servings.put((ali, first_breakfast), serving_on(1))
    state.servings.put((ali, second_breakfast), serving_on(second_day))
  })
}

test "only a coordinator erases a serving, and not as part of another change" {
  expect is_allowed(:coordinator, state => state.servings.remove((ali, "lunch")))
  expect not is_allowed(:volunteer, state => state.servings.remove((ali, "lunch")))

  suspicion = Suspicion { earlier: ali, later: twin, strength: :likely }
  for other_edit in 0..8 {
    expect not is_allowed(:admin, state => {
      state.servings.remove((ali, "lunch"))
      match other_edit {
        0 => state.servings.put((twin, "lunch"), serving_on(1))
        1 => state.kitchens.put(park, Kitchen { name: "Okul" })
        2 => state.households.put(home, Household { card: live, kitchen: park, left_for: home })
        3 => state.cards.put(CardNumber("new"), home)
        4 => link(edit state, twin, ali)
        5 => record_family_merge(edit state)
        6 => state.last_on_card.put(lost, [ali])
        else => state.suspicions.put(SuspicionId("new"), suspicion)
      }
    })
  }
}

test "only a coordinator merges, and only into someone who's still fed" {
  expect is_allowed(:coordinator, state => link(edit state, twin, ali))
  expect not is_allowed(:volunteer, state => link(edit state, twin, ali))
  expect not is_allowed(:coordinator, state => link(edit state, ali, ali))
}

test "only a coordinator records a family merge" {
  expect is_allowed(:coordinator, state => record_family_merge(edit state))
  expect not is_allowed(:volunteer, state => record_family_merge(edit state))
}

test "a suspicion keeps just the grounds that could matter after an undo" {
  own = Ground { strength: :possible, merges: [] }
  through_merge = Ground { strength: :likely, merges: [PersonId("duplicate")] }
  weaker = Ground { ..through_merge, strength: :possible }

  plain = Suspicion(ali, twin, [weaker, own], is_set_aside: false)
  expect plain == Suspicion { earlier: ali, later: twin, strength: :possible }
  expect plain.all_grounds() == [own]

  strengthened = Suspicion(ali, twin, [own, weaker, through_merge], is_set_aside: false)
  expect strengthened.strength == :likely and strengthened.all_grounds() == [through_merge, own]
}
