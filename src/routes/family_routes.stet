// The coordinators' decisions about whole families that may have registered twice.
import format
import json { Json }
import time { Date }
import server/http { Created, Reply, Request, Response, Staff }
import server/verbs { Verbs }
import /src/cards { TypedCard }
import /src/family_merges
import /src/family_queue { Entry, Queued }
import /src/meals
import /src/state {
  CardNumber, database, FamilyMerge, JoinId, KitchenId, Pair, PersonId, State, Strength,
  SuspicionId,
}
import /src/suspicions
import ./paging { PageSize, WhichPage }
import ./views { CardView, Joined, MergeView, PersonSummary }

pub fn add_routes(edit router: http.Router<Text>) {
  router.read("GET /family-suspicions", list_families)
  router.read("GET /family-merges", list_merges)

  // Each does the work of up to 50 merges, or of undoing them, and mustn't be refused for that.
  router.with(http.Options { cpu: 60s }, slow => {
    slow.write("POST /family-merges", merge)
    slow.write("DELETE /family-merges/:id", undo)
  })
}

data WhichFamilies is http.Query {
  from: Text = "",
  limit: PageSize = 50,
  kitchen: KitchenId? = none,
}

data FamilyCard is Json { card: format.Flat<CardView>, last_served: Date? }

data SuspicionSummary is Json {
  id: SuspicionId,
  strength: Strength,
  earlier: PersonId,
  later: PersonId,
}

data FamilyView is Json {
  strength: Strength,
  cards: List<FamilyCard>,
  suspicions: List<SuspicionSummary>,
}

data FamilyPage is Json { families: List<FamilyView>, next: Text? }

fn family_view(state: State, entry: Entry) -> FamilyView {
  shown_cards = entry.households.map(id => FamilyCard {
    card: format.Flat(views.current_card(state, id)),
    last_served: meals.last_served(state, id),
  })

  summaries = entry.suspicions.map((Queued { id, suspicion }) => {
    SuspicionSummary {
      id,
      strength: suspicion.strength,
      earlier: suspicion.earlier,
      later: suspicion.later,
    }
  })

  FamilyView { strength: summaries[0].strength, cards: shown_cards, suspicions: summaries }
}

fn list_families(_: Staff<Text>, request: Request, which: WhichFamilies) -> FamilyPage {
  database.read(request, state => {
    page = family_queue.page(state, which.kitchen, which.from, which.limit)
    FamilyPage { families: page.items.map(entry => family_view(state, entry)), next: page.next }
  })
}

type Pairs = List<Pair> where not it.is_empty(), "must have at least one pair"
data NewFamilyMerge is Json { from: TypedCard, to: TypedCard, pairs: Pairs }

fn merge(caller: Staff<Text>, request: Request, new: NewFamilyMerge) -> Response {
  database.write(request, caller, (state, tx) => {
    (from, to) = (cards.holder(state, new.from.as_issued), cards.holder(state, new.to.as_issued))
    id = JoinId(tx.new_id())
    family_merges.merge(edit state, tx, id, from, to, new.pairs)
    for pair in new.pairs { suspicions.pass_on(edit state, edit tx, pair.duplicate) }

    suspicions.examine(edit state, edit tx, to)
    Created(Joined { id, card: views.current_card(state, to) }).respond()
  })
}

data FamilyMergeView is Json {
  id: JoinId,
  by: Text,
  at: Moment,
  from: CardNumber,
  to: CardNumber,
  pairs: List<MergeView>,
  moved: List<PersonSummary>,
}

data FamilyMergePage is Json { family_merges: List<FamilyMergeView>, next: Text? }

fn list_merges(_: Staff<Text>, request: Request, which: WhichPage) -> FamilyMergePage {
  database.read(request, state => {
    newest_first = state.family_merges.all().reversed()
    page = newest_first.page(which.from, which.limit, (id, decided) => {
      FamilyMerge { by, at, from, to, .. } = decided
      pairs = decided.pairs.map(pair => views.merge(state, pair, by, at))
      moved = decided.moved.map(person => views.summary(state, person))
      FamilyMergeView { id, by, at, from, to, pairs, moved }
    })

    FamilyMergePage { family_merges: page.items, next: page.next }
  })
}

fn undo(caller: Staff<Text>, request: Request, id: JoinId) -> Response {
  database.write(request, caller, (state, tx) => {
    undone = family_merges.undo(edit state, id)
    from = cards.find(state, undone.from).household
    suspicions.put_back(edit state, edit tx, undone.pairs, from)
    http.json_of(200, views.current_card(state, from))
  })
}
