// The coordinators' decisions about people who may have registered twice.
import json { Json }
import server/http { Created, Reply, Request, Response, Staff }
import server/verbs { Verbs }
import /src/merges
import /src/state { database, Merge, Pair, PersonId, Strength, SuspicionId }
import /src/suspicions
import ./paging { WhichPage }
import ./views { MergeView, PersonView }

pub fn add_routes(edit router: http.Router<Text>) {
  router.read("GET /suspicions", list_suspicions)
  router.write("POST /suspicions/:id/dismissal", dismiss)
  router.read("GET /merges", list_merges)

  // Someone with a common name may have thousands of suspicions to pass on or to put back.
  router.with(http.Options { cpu: 60s }, slow => {
    slow.write("POST /merges", merge)
    slow.write("DELETE /merges/:id", undo_merge)
  })
}

data SuspicionView is Json {
  id: SuspicionId,
  strength: Strength,
  earlier: PersonView,
  later: PersonView,
}

data SuspicionPage is Json { suspicions: List<SuspicionView>, next: Text? }

fn list_suspicions(_: Staff<Text>, request: Request, which: WhichPage) -> SuspicionPage {
  database.read(request, state => {
    queue = state.suspicions.all_by(it => it.queue)
    page = queue.page(which.from, which.limit, (id, suspicion) => SuspicionView {
      id,
      strength: suspicion.strength,
      earlier: views.person(state, suspicion.earlier),
      later: views.person(state, suspicion.later),
    })

    SuspicionPage { suspicions: page.items, next: page.next }
  })
}

fn dismiss(caller: Staff<Text>, request: Request, id: SuspicionId) -> Response {
  database.write(request, caller, (state, tx) => {
    suspicions.dismiss(edit state, tx, id)
    http.empty(204)
  })
}

data NewMerge is Json { duplicate: PersonId, into: PersonId }

fn merge(caller: Staff<Text>, request: Request, new: NewMerge) -> Response {
  database.write(request, caller, (state, tx) => {
    merges.merge(edit state, new.duplicate, Merge { into: new.into, by: tx.user_id, at: tx.now })
    suspicions.pass_on(edit state, edit tx, new.duplicate)
    suspicions.examine(edit state, edit tx, state.fed_in(new.into))
    Created(views.person(state, new.into)).respond()
  })
}

data MergePage is Json { merges: List<MergeView>, next: Text? }

fn list_merges(_: Staff<Text>, request: Request, which: WhichPage) -> MergePage {
  database.read(request, state => {
    newest_first = state.people.all_by(it => it.merged_at).reversed()
    page = newest_first.page(which.from, which.limit, (id, person) => {
      Merge { into, by, at, .. } = person.merge else panic("the index has only merged records")
      views.merge(state, Pair { duplicate: id, into }, by, at)
    })

    MergePage { merges: page.items, next: page.next }
  })
}

// `id` is the duplicate's.
fn undo_merge(caller: Staff<Text>, request: Request, id: PersonId) -> Response {
  database.write(request, caller, (state, tx) => {
    kept = merges.undo(edit state, id)
    suspicions.put_back(
      edit state,
      edit tx,
      [Pair { duplicate: id, into: kept }],
      state.home_of(id),
    )
    http.json_of(200, views.person(state, id))
  })
}
