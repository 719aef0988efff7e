// Where a registration's servings are recorded. Each meal has a slot for every day that may be
// collected at one time, and a new serving replaces one that's out of date. Lunch and dinner have
// one slot each. Breakfast has two, for today's and tomorrow's, and either may hold either day's.
import time { Date }
import ./sittings { Meal, Sitting }
import ./state { PersonId, Serving, State }

// A slot's name is saved, as part of a serving's key.
pub const first_breakfast: Text = "breakfast"
pub const second_breakfast: Text = "breakfast 2"

table slots_of(meal: Meal) -> [Str] {
  :breakfast => [first_breakfast, second_breakfast]
  :lunch     => ["lunch"]
  :dinner    => ["dinner"]
}

// Returns the serving of this sitting that's recorded under one registration.
pub fn find(state: State, id: PersonId, sitting: Sitting) -> Serving? {
  claim (result is not none) == was_served(state, id, sitting)

  for slot in slots_of(sitting.meal) {
    if serving_in(state, (id, slot), sitting.date) is some(serving) { return serving }
  }

  none
}

// Returns where to record a serving: in its meal's first slot, unless that holds the other day's.
pub fn free_slot(state: State, id: PersonId, sitting: Sitting) -> Text {
  slots = slots_of(sitting.meal)
  is_first_taken =
    sitting.other_day is some(day) and serving_in(state, (id, slots[0]), day) is not none
  if is_first_taken { slots[1] } else { slots[0] }
}

// Erases the servings of this sitting that are recorded under any of these registrations.
pub fn erase(edit state: State, records: [PersonId], sitting: Sitting) {
  claim every key: (PersonId, Text) {
    is_erased = holds(old state, key, sitting) and records.has(key.0)
    state.servings.row(key) == if is_erased { none } else { (old state).servings.row(key) }
  }

  for record in records {
    for slot in slots_of(sitting.meal) {
      key: (PersonId, Text) = (record, slot)
      if serving_in(state, key, sitting.date) is not none { state.servings.remove(key) }
    }
  }
}

fn serving_in(state: State, key: (PersonId, Text), date: Date) -> Serving? {
  serving = try state.servings.get(key)
  if serving.date == date { serving } else { none }
}

// The rest are terms for claims. They name the slots without `slots_of`, so that a slip in that
// table fails a proof.
pub spec fn was_served(state: State, id: PersonId, sitting: Sitting) -> Bool {
  was_served_on(state, id, sitting.meal, sitting.date)
}

spec fn was_served_on(state: State, id: PersonId, meal: Meal, date: Date) -> Bool {
  state.servings.row((id, meal.name))?.date == date
    or (meal == :breakfast and state.servings.row((id, second_breakfast))?.date == date)
}

spec fn is_slot_of(slot: Text, meal: Meal) -> Bool {
  slot == meal.name or (meal == :breakfast and slot == second_breakfast)
}

pub spec fn holds(state: State, key: (PersonId, Text), sitting: Sitting) -> Bool {
  is_slot_of(key.1, sitting.meal) and state.servings.row(key)?.date == sitting.date
}

pub spec fn has_breakfast_twice(state: State, id: PersonId, sitting: Sitting) -> Bool {
  holds(state, (id, first_breakfast), sitting) and holds(state, (id, second_breakfast), sitting)
}

pub spec fn keeps_other_day(before: State, after: State, sitting: Sitting) -> Bool {
  every id: PersonId {
    if sitting.other_day is some(day) and day != sitting.date {
      was_served_on(after, id, sitting.meal, day) == was_served_on(before, id, sitting.meal, day)
    }
  }
}
