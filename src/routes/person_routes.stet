// Finding people, as when they've lost their card, and changing their details.
import json { Json }
import server/http { Request, Response, SignedIn }
import server/verbs { Verbs }
import /src/lookalikes
import /src/names { Name }
import /src/neighbors
import /src/registrations
import /src/state { Age, database, PersonId }
import /src/suspicions
import ./views { PersonView }

pub fn add_routes(edit router: http.Router<Text>) {
  router.read("GET /people", search)
  router.read("GET /people/:id", show)
  router.write("PUT /people/:id", correct)
  router.write("PUT /people/:id/collector", name_collector)
  router.write("DELETE /people/:id/collector", drop_collector)
}

const max_results = 50

data Search is http.Query { name: Name, age: Age? = none }
data Results is Json { people: List<PersonView>, has_more: Bool }

fn search(_: SignedIn<Text>, request: Request, wanted: Search) -> Results {
  database.read(request, state => {
    found = lookalikes.find(state, wanted.name, wanted.age)
    people = found.first_items(max_results).map(lookalike => views.person(state, lookalike.id))
    Results { people, has_more: found.size > max_results }
  })
}

fn show(_: SignedIn<Text>, request: Request, id: PersonId) -> PersonView {
  database.read(request, state => views.person(state, id))
}

data Correction is Json { name: Name, age: Age }

fn correct(caller: SignedIn<Text>, request: Request, id: PersonId, new: Correction) -> Response {
  database.write(request, caller, (state, tx) => {
    registrations.correct(edit state, id, new.name, new.age)
    suspicions.examine(edit state, edit tx, state.fed_in(id))
    http.json_of(200, views.person(state, id))
  })
}

data Collector is Json { neighbor: PersonId }

fn name_collector(
  caller: SignedIn<Text>,
  request: Request,
  id: PersonId,
  new: Collector,
) -> Response {
  database.write(request, caller, (state, _) => {
    neighbors.set_collector(edit state, id, new.neighbor)
    http.json_of(200, views.person(state, id))
  })
}

fn drop_collector(caller: SignedIn<Text>, request: Request, id: PersonId) -> Response {
  database.write(request, caller, (state, _) => {
    neighbors.set_collector(edit state, id, none)
    http.json_of(200, views.person(state, id))
  })
}
