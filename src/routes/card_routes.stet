// Registering households, and looking after their cards.
import json { Json }
import server/http { Created, Reply, Request, Response, SignedIn }
import server/verbs { Verbs }
import /src/cards { TypedCard }
import /src/names { Name }
import /src/state { Age, database, Household, KitchenId }
import /src/suspicions
import ./views { CardView }

pub fn add_routes(edit router: http.Router<Text>) {
  router.write("POST /cards", register)
  router.read("GET /cards/:number", show)
  router.write("POST /cards/:number/people", add_person)
  router.write("POST /cards/:number/replacement", replace_lost)
  router.write("PUT /cards/:number/kitchen", set_kitchen)
}

data NewPerson is Json { name: Name, age: Age }
type NewPeople = List<NewPerson> where 1 <= it.size <= cards.max_people
data Registration is Json { kitchen: KitchenId, people: NewPeople }

fn register(caller: SignedIn<Text>, request: Request, new: Registration) -> Response {
  database.write(request, caller, (state, tx) => {
    household = cards.open_household(edit state, edit tx, new.kitchen)
    for person in new.people {
      cards.add_person(edit state, edit tx, household, person.name, person.age)
    }

    suspicions.examine(edit state, edit tx, household)
    Created(views.current_card(state, household)).respond()
  })
}

fn show(_: SignedIn<Text>, request: Request, number: TypedCard) -> CardView {
  database.read(request, state => views.card(state, number.as_issued))
}

fn add_person(
  caller: SignedIn<Text>,
  request: Request,
  number: TypedCard,
  new: NewPerson,
) -> Response {
  database.write(request, caller, (state, tx) => {
    household = cards.holder(state, number.as_issued)
    cards.add_person(edit state, edit tx, household, new.name, new.age)
    suspicions.examine(edit state, edit tx, household)
    Created(views.current_card(state, household)).respond()
  })
}

fn replace_lost(caller: SignedIn<Text>, request: Request, number: TypedCard) -> Response {
  database.write(request, caller, (state, _) => {
    household = cards.holder(state, number.as_issued)
    cards.reissue(edit state, household)
    Created(views.current_card(state, household)).respond()
  })
}

data KitchenChoice is Json { kitchen: KitchenId }

fn set_kitchen(
  caller: SignedIn<Text>,
  request: Request,
  number: TypedCard,
  new: KitchenChoice,
) -> Response {
  database.write(request, caller, (state, _) => {
    id = cards.holder(state, number.as_issued)
    cards.check_kitchen(state, new.kitchen)
    state.households.put(id, Household { ..state.household(id), kitchen: new.kitchen })
    http.json_of(200, views.card(state, number.as_issued))
  })
}
