// The stored data, and the rules that every change to it has to follow.
import server/saved_state { Tx }
import server/store

pub type KitchenId = distinct Text

pub type KitchenName = Text
  where not it.is_blank() and it.char_count() <= 100, "must have 1 to 100 characters"

pub data Kitchen { name: KitchenName }

// A higher rank may do all that a lower one may.
pub table Role | rank: Int {
  volunteer    | 0
  coordinator  | 1
  admin        | 2
}

pub type State { pub kitchens: store.Table<KitchenId, Kitchen> = store.Table() }
pub State is store.Tables

pub const database = saved_state.Database<State>.new()

pub State is saved_state.Stored {
  keeps_members = true

  fn rules(before: State, after: State, edit tx: Tx) {
    State { kitchens } = after

    kitchens_stay = kitchens.all_changes(before.kitchens, (_, _, kitchen) => kitchen is not none)
    tx.guard_rule("a kitchen is never removed", kitchens_stay)
  }
}
