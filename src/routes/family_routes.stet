// The coordinators' decisions about whole families that may have registered twice.
import format
import json { Json }
import time { Date }
import server/http { Request, Staff }
import server/verbs { Verbs }
import /src/family_queue { Entry, Queued }
import /src/meals
import /src/state { database, KitchenId, PersonId, State, Strength, SuspicionId }
import ./duplicate_routes { PageSize }
import ./views { CardView }

pub fn add_routes(edit router: http.Router<Text>) {
  router.read("GET /family-suspicions", list_families)
}

data WhichFamilies is http.Query {
  from: Text = "",
  limit: PageSize = 50,
  kitchen: KitchenId? = none,
}

data FamilyCard is Json { card: format.Flat<CardView>, last_served: Date? }

data SuspicionSummary is Json {
  id: SuspicionId,
  strength: Strength,
  earlier: PersonId,
  later: PersonId,
}

data FamilyView is Json {
  strength: Strength,
  cards: List<FamilyCard>,
  suspicions: List<SuspicionSummary>,
}

data FamilyPage is Json { families: List<FamilyView>, next: Text? }

fn family_view(state: State, entry: Entry) -> FamilyView {
  cards = entry.households.map(id => FamilyCard {
    card: format.Flat(views.current_card(state, id)),
    last_served: meals.last_served(state, id),
  })

  suspicions = entry.suspicions.map((Queued { id, suspicion }) => {
    SuspicionSummary {
      id,
      strength: suspicion.strength,
      earlier: suspicion.earlier,
      later: suspicion.later,
    }
  })

  FamilyView { strength: suspicions[0].strength, cards, suspicions }
}

fn list_families(_: Staff<Text>, request: Request, which: WhichFamilies) -> FamilyPage {
  database.read(request, state => {
    page = family_queue.page(state, which.kitchen, which.from, which.limit)
    FamilyPage { families: page.items.map(entry => family_view(state, entry)), next: page.next }
  })
}
