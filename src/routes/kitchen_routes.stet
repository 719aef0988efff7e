// The kitchens, and how many people each should cook for.
import json { Json }
import time { Date }
import server/http { Created, Reply, Request, Response, SignedIn, Staff }
import server/verbs { Verbs }
import /src/head_counts
import /src/sittings
import /src/state { database, Kitchen, KitchenId, KitchenName }

pub fn add_routes(edit router: http.Router<Text>) {
  router.write("POST /kitchens", open)
  router.read("GET /kitchens", list)
  router.read("GET /kitchens/:id/head-count", head_count)
}

data NewKitchen is Json { name: KitchenName }
data KitchenView is Json { id: KitchenId, name: Text }

fn open(caller: Staff<Text>, request: Request, new: NewKitchen) -> Response {
  database.write(request, caller, (state, tx) => {
    id = KitchenId(tx.new_id())
    state.kitchens.insert(id, Kitchen { name: new.name })
    Created(KitchenView { id, name: new.name }).respond()
  })
}

data KitchenList is Json { kitchens: List<KitchenView> }

fn list(_: SignedIn<Text>, request: Request) -> KitchenList {
  database.read(request, state => {
    rows = state.kitchens.all().to_list()
    KitchenList { kitchens: rows.map(((id, kitchen)) => KitchenView { id, name: kitchen.name }) }
  })
}

data HeadCount is Json { date: Date, people: Int }

fn head_count(_: SignedIn<Text>, request: Request, id: KitchenId) -> HeadCount {
  tomorrow = sittings.local_date(Clock.now() + 24h)
  database.read(request, state => HeadCount {
    date: tomorrow,
    people: head_counts.head_count(state, id),
  })
}
