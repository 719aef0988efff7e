// The coordinators' decisions about people who may have registered twice.
import json { Json }
import server/http { Created, Reply, Request, Response, Staff }
import server/verbs { Verbs }
import /src/merges
import /src/state { database, Merge, PersonId, Strength, SuspicionId }
import /src/suspicions
import ./views { PersonView }

pub fn add_routes(edit router: http.Router<Text>) {
  router.read("GET /suspicions", list_suspicions)
  router.write("POST /suspicions/:id/dismissal", dismiss)
  router.write("POST /merges", merge)
}

type PageSize = Int where 1 <= it <= 100
data WhichPage is http.Query { from: Text = "", limit: PageSize = 50 }

data SuspicionView is Json {
  id: SuspicionId,
  strength: Strength,
  earlier: PersonView,
  later: PersonView,
}

data SuspicionPage is Json { suspicions: List<SuspicionView>, next: Text? }

fn list_suspicions(_: Staff<Text>, request: Request, which: WhichPage) -> SuspicionPage {
  database.read(request, state => {
    queue = state.suspicions.all_by(it => it.queue)
    page = queue.page(which.from, which.limit, (id, suspicion) => SuspicionView {
      id,
      strength: suspicion.strength,
      earlier: views.person(state, suspicion.earlier),
      later: views.person(state, suspicion.later),
    })

    SuspicionPage { suspicions: page.items, next: page.next }
  })
}

fn dismiss(caller: Staff<Text>, request: Request, id: SuspicionId) -> Response {
  database.write(request, caller, (state, tx) => {
    suspicions.dismiss(edit state, tx, id)
    http.empty(204)
  })
}

data NewMerge is Json { duplicate: PersonId, into: PersonId }

fn merge(caller: Staff<Text>, request: Request, new: NewMerge) -> Response {
  database.write(request, caller, (state, tx) => {
    merges.merge(edit state, new.duplicate, Merge { into: new.into, by: tx.user_id, at: tx.now })
    suspicions.pass_on(edit state, edit tx, new.duplicate, new.into)
    Created(views.person(state, new.into)).respond()
  })
}
