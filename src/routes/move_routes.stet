// Splitting and joining households. Each route replies with the card that the people are now on.
import json { Json }
import server/http { Created, Reply, Request, Response, SignedIn }
import server/verbs { Verbs }
import /src/cards { TypedCard }
import /src/moves
import /src/state { database, JoinId, KitchenId, PersonId }
import /src/suspicions
import ./views { Joined }

pub fn add_routes(edit router: http.Router<Text>) {
  router.write("POST /moves", move)
  router.write("POST /splits", split)
  router.write("POST /joins", join)
  router.write("DELETE /joins/:id", undo_join)
}

type Movers = List<PersonId> where 1 <= it.size <= cards.max_people
data Move is Json { people: Movers, from: TypedCard, to: TypedCard }

fn move(caller: SignedIn<Text>, request: Request, wanted: Move) -> Response {
  database.write(request, caller, (state, tx) => {
    (from, to) =
      (cards.holder(state, wanted.from.as_issued), cards.holder(state, wanted.to.as_issued))
    moves.move(edit state, wanted.people, from, to)
    suspicions.examine(edit state, edit tx, to)
    http.json_of(200, views.current_card(state, to))
  })
}

data Split is Json { people: Movers, from: TypedCard, kitchen: KitchenId }

fn split(caller: SignedIn<Text>, request: Request, wanted: Split) -> Response {
  database.write(request, caller, (state, tx) => {
    from = cards.holder(state, wanted.from.as_issued)
    to = moves.split(edit state, edit tx, wanted.people, from, wanted.kitchen)
    suspicions.examine(edit state, edit tx, to)
    Created(views.current_card(state, to)).respond()
  })
}

data NewJoin is Json { from: TypedCard, to: TypedCard }

fn join(caller: SignedIn<Text>, request: Request, wanted: NewJoin) -> Response {
  database.write(request, caller, (state, tx) => {
    (from, to) =
      (cards.holder(state, wanted.from.as_issued), cards.holder(state, wanted.to.as_issued))
    id = JoinId(tx.new_id())
    moves.join(edit state, id, from, to)
    suspicions.examine(edit state, edit tx, to)
    Created(Joined { id, card: views.current_card(state, to) }).respond()
  })
}

fn undo_join(caller: SignedIn<Text>, request: Request, id: JoinId) -> Response {
  database.write(request, caller, (state, tx) => {
    home = moves.undo_join(edit state, id)
    suspicions.examine(edit state, edit tx, home)
    http.json_of(200, views.current_card(state, home))
  })
}
