import ./state { Household, KitchenId }

test "a card that stopped before its people were noted keeps its trail" {
  (guests, hosts, kitchen) = (HouseholdId("guests"), HouseholdId("hosts"), KitchenId("park"))
  var state = State {}
  state.households.put(guests, Household { card: "emptied", kitchen, left_for: hosts })
  state.households.put(hosts, Household { card: "live", kitchen })
  expect see_card(state, "lost", guests) == CardNumber("emptied")
  expect see_card(state, "emptied", guests) == CardNumber("live")
}
