// Registering households, and looking after their cards.
import json { Json }
import server/http { Created, Reply, Request, Response, SignedIn }
import server/verbs { Verbs }
import /src/cards
import /src/names { Name }
import /src/state { Age, CardNumber, database, Household, KitchenId }
import /src/suspicions
import ./views { CardView }

pub fn add_routes(edit router: http.Router<Text>) {
  router.write("POST /cards", register)
  router.read("GET /cards/:number", show)
  router.write("POST /cards/:number/people", add_person)
  router.write("POST /cards/:number/replacement", replace_lost)
  router.write("PUT /cards/:number/kitchen", set_kitchen)
}

data NewPerson is Json { name: Name, age: Age }
type NewPeople = List<NewPerson> where 1 <= it.size <= cards.max_people
data Registration is Json { kitchen: KitchenId, people: NewPeople }

fn register(caller: SignedIn<Text>, request: Request, new: Registration) -> Response {
  database.write(request, caller, (state, tx) => {
    household = cards.open_household(edit state, edit tx, new.kitchen)
    for person in new.people {
      cards.add_person(edit state, edit tx, household, person.name, person.age)
    }

    suspicions.examine(edit state, edit tx, household)
    Created(views.current_card(state, household)).respond()
  })
}

fn show(_: SignedIn<Text>, request: Request, number: CardNumber) -> CardView {
  database.read(request, state => views.card(state, number))
}

fn add_person(
  caller: SignedIn<Text>,
  request: Request,
  number: CardNumber,
  new: NewPerson,
) -> Response {
  database.write(request, caller, (state, tx) => {
    household = cards.holder(state, number)
    cards.add_person(edit state, edit tx, household, new.name, new.age)
    suspicions.examine(edit state, edit tx, household)
    Created(views.current_card(state, household)).respond()
  })
}

fn replace_lost(caller: SignedIn<Text>, request: Request, number: CardNumber) -> Response {
  database.write(request, caller, (state, _) => {
    household = cards.holder(state, number)
    cards.reissue(edit state, household)
    Created(views.current_card(state, household)).respond()
  })
}

data KitchenChoice is Json { kitchen: KitchenId }

fn set_kitchen(
  caller: SignedIn<Text>,
  request: Request,
  number: CardNumber,
  new: KitchenChoice,
) -> Response {
  database.write(request, caller, (state, _) => {
    id = cards.holder(state, number)
    cards.check_kitchen(state, new.kitchen)
    state.households.put(id, Household { ..state.household(id), kitchen: new.kitchen })
    http.json_of(200, views.card(state, number))
  })
}
