// What a kitchen asks and records as it serves a meal, and how a coordinator puts that right.
import json { Json }
import time { Date }
import server/http { Request, Response, SignedIn, Staff }
import server/verbs { Verbs }
import /src/cards { TypedCard }
import /src/meals { Visit }
import /src/names { Name }
import /src/neighbors
import /src/sittings { Meal, Sitting }
import /src/state { CardNumber, database, KitchenId, PersonId, State }
import ./views { PersonSummary }

pub fn add_routes(edit router: http.Router<Text>) {
  router.read("GET /cards/:number/due", show_due)
  router.write("POST /servings", serve)
  router.write("POST /cancellations", cancel)
}

data ServingView is Json { kitchen: KitchenId, card: CardNumber }
data Eater is Json { id: PersonId, name: Name, age: Int, served: ServingView? }

fn eater(state: State, id: PersonId, sitting: Sitting) -> Eater {
  person = state.person(id)
  served = meals.serving_of(state, id, sitting)
    .map(serving => ServingView { kitchen: serving.kitchen, card: serving.card })
  Eater { id, name: person.name, age: person.age, served }
}

data WhichMeal { meal: Meal, date: Date? = none }
WhichMeal is http.Query { null_is_none = false }  // A blank date mustn't pass for today's.

// `portions` leaves out the neighbors, who count on their own cards.
data Due is Json {
  date: Date,
  meal: Meal,
  portions: Int,
  people: List<Eater>,
  neighbors: List<Eater>,
}

fn show_due(_: SignedIn<Text>, request: Request, number: TypedCard, which: WhichMeal) -> Due {
  sitting = Sitting.asked_for(Clock.now(), which.meal, which.date)
  database.read(request, state => {
    household = cards.holder(state, number.as_issued)
    Due {
      date: sitting.date,
      meal: sitting.meal,
      portions: meals.due(state, household, sitting).size,
      people: state.members_of(household).map(id => eater(state, id, sitting)),
      neighbors: neighbors.collected_by(state, household).map(id => eater(state, id, sitting)),
    }
  })
}

data NewServing is Json {
  card: TypedCard,
  kitchen: KitchenId,
  meal: Meal,
  date: Date? = none,
  people: List<PersonId>? = none,
}

data Portions is Json { date: Date, meal: Meal, portions: Int, people: List<PersonSummary> }

fn portions_for(state: State, ids: [PersonId], sitting: Sitting) -> Portions {
  people = ids.map(id => views.summary(state, id))
  Portions { date: sitting.date, meal: sitting.meal, portions: ids.size, people }
}

fn serve(caller: SignedIn<Text>, request: Request, new: NewServing) -> Response {
  database.write(request, caller, (state, tx) => {
    sitting = Sitting.asked_for(tx.now, new.meal, new.date)
    visit = Visit { card: new.card.as_issued, kitchen: new.kitchen, sitting }
    served = meals.serve(edit state, visit, new.people)
    http.json_of(200, portions_for(state, served, sitting))
  })
}

data Cancellation is Json {
  card: TypedCard,
  meal: Meal,
  date: Date? = none,
  people: List<PersonId>? = none,
}

fn cancel(caller: Staff<Text>, request: Request, wanted: Cancellation) -> Response {
  database.write(request, caller, (state, tx) => {
    sitting = Sitting.asked_for(tx.now, wanted.meal, wanted.date)
    due_again = meals.cancel(edit state, wanted.card.as_issued, sitting, wanted.people)
    http.json_of(200, portions_for(state, due_again, sitting))
  })
}
