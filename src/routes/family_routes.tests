import tasks
import server/scenarios { kill, move_clock, start }
import /src/scenes { Camp, dated_portions, Family, open_kitchen, texts_at, whole_queue, with_camp }

with scenarios

// Returns card A and card B.
fn register_polats(camp: Camp) -> (Family, Family) {
  a = camp.register(camp.park, [("Hasan Polat", 50), ("Zehra Polat", 47), ("Can Polat", 10)])
  b = camp.register(camp.school, [("HASAN POLAT", 50), ("zehra polat", 45), ("Ada Polat", 0)])
  (a, b)
}

// Pairs the first people of one family with those of another.
fn first_pairs(from: Family, to: Family, count: Int) -> List<(Text, Text)> {
  List.filled_by(count, at => (from.people[at], to.people[at]))
}

fn merge_polats(camp: Camp, a: Family, b: Family) -> Text {
  reply = camp.merge_family(a.card, b.card, first_pairs(a, b, 2))
  expect reply.status() == 201 and reply.json_at("card") == camp.card(b.card).body
  reply.text_at("id")
}

fn merged_duplicates(camp: Camp) -> List<Text> {
  texts_at(camp.coordinator.get("/merges"), "merges", "duplicate.id").sorted()
}

fn family_merge_ids(camp: Camp) -> List<Text> {
  texts_at(camp.coordinator.get("/family-merges"), "family_merges", "id")
}

fn families(camp: Camp, query: Str = "") -> scenarios.Reply {
  camp.coordinator.get("/family-suspicions?{query}")
}

// Returns the numbers of each entry's cards.
fn cards_in(page: scenarios.Reply) -> List<List<Text>> {
  List.filled_by(
    page.int_at("families.size"),
    at => texts_at(page, "families.{at}.cards", "number"),
  )
}

fn last_served_in(page: scenarios.Reply) -> List<Text?> {
  cards = json.parse(page.body)
  cards.at("families").item(0).at("cards").items().map(card => card.at("last_served").opt_text())
}

test "the family queue has an entry for each two cards, and for a card with a suspicion within it" {
  with_camp(camp => {
    stadium = open_kitchen(camp.coordinator, "Stadium")
    alis = List.filled_by(2, _ => camp.register(camp.park, [("Ali Kaya", 40)]).card)
    gul = camp.register(stadium, List.filled(2, ("Gül Demir", 84)))
    (a, b) = register_polats(camp)
    today = camp.serve(b.card).text_at("date")

    page = families(camp)
    entries: List<List<Text>> = [[a.card, b.card], alis, [gul.card]]
    expect cards_in(page) == entries
    expect texts_at(page, "families", "strength") == ["likely", "possible", "possible"]
    expect texts_at(page, "families.0.suspicions", "earlier") == a.people[..2]
    expect texts_at(page, "families.0.suspicions", "later") == b.people[..2]
    expect page.json_at("families.0.cards.0") == camp.card(a.card).body
    expect last_served_in(page) == [none, today]

    expect cards_in(families(camp, "kitchen={camp.school}")) == entries[..1]
    expect cards_in(families(camp, "kitchen={camp.park}")) == entries[..2]
    expect families(camp, "kitchen=nowhere").status() == 404
    expect camp.volunteer.get("/family-suspicions").status() == 403

    var cursor = ""
    for at in 0..3 {
      single = families(camp, "limit=1&from={cursor}")
      expect cards_in(single) == [entries[at]] and single.contains(`"next"`) == (at < 2)
      if at < 2 { cursor = single.text_at("next") }
    }

    own = camp.split([a.people[1]], a.card, camp.park).text_at("number")
    expect cards_in(families(camp)) == [[a.card, b.card], [own, b.card], alis, [gul.card]]
  })
}

test "a card was last served when any of its people last ate, under any registration" {
  with_camp(camp => {
    (a, b) = register_polats(camp)
    stray = camp.register(camp.park, [("Bilinmiyor", 10)])
    first_day = camp.serve(a.card, [a.people[0]], "dinner").text_at("date")
    move_clock(24h)
    second_day = camp.serve(stray.card, meal: "breakfast").text_at("date")
    expect last_served_in(families(camp)) == [first_day, none]

    expect camp.merge(stray.people[0], a.people[2]).status() == 201
    expect last_served_in(families(camp)) == [second_day, none]
    expect camp.move([a.people[2]], a.card, b.card).status() == 200
    expect last_served_in(families(camp)) == [first_day, second_day]
    expect camp.cancel(b.card, meal: "breakfast").int_at("portions") == 1
    expect last_served_in(families(camp)) == [first_day, none]
  })
}

test "a family merge leaves the whole family on the card that it keeps, with its meals" {
  with_camp(camp => {
    (a, b) = register_polats(camp)
    expect camp.serve(a.card).int_at("portions") == 3
    expect camp.as_volunteer().merge_family(a.card, b.card, first_pairs(a, b, 2)).status() == 403
    id = merge_polats(camp, a, b)

    expect camp.people_on(b.card) == [a.people[2]] + b.people
    expect camp.due(b.card).int_at("portions") == 1
      and camp.due(b.card, "dinner").int_at("portions") == 4
    expect camp.card(a.card).text_at("status") == "empty"
    expect camp.card(a.card).text_at("see_card") == b.card
    expect camp.head_counts() == [0, 4]
    expect whole_queue(camp).is_empty() and cards_in(families(camp)).is_empty()
    expect merged_duplicates(camp) == a.people[..2] and family_merge_ids(camp) == [id]

    listed = camp.coordinator.get("/family-merges")
    expect texts_at(listed, "family_merges.0.pairs", "duplicate.id") == a.people[..2]
    expect texts_at(listed, "family_merges.0.moved", "name") == ["Can Polat"]
    expect camp.volunteer.get("/family-merges").status() == 403

    expect camp.person(a.people[2]).int_at("joins.size") == 0
    expect camp.undo_join(id).status() == 404
    expect texts_at(camp.serve(b.card), "people", "id") == [b.people[2]]
  })
}

test "a breakfast that was collected ahead shows in the queue, and counts after a family merge" {
  with_camp(camp => {
    move_clock(7h)
    (a, b) = register_polats(camp)
    expect camp.collect_ahead(a.card).int_at("portions") == 3
    expect last_served_in(families(camp)) == ["2027-03-02", none]

    _ = merge_polats(camp, a, b)
    expect dated_portions(camp.due(b.card, "breakfast", "2027-03-02")) == ("2027-03-02", 1)
    expect texts_at(camp.collect_ahead(b.card), "people", "name") == ["Ada Polat"]
  })
}

test "a card was last served on its later breakfast's date, whichever was collected first" {
  with_camp(camp => {
    (a, _) = register_polats(camp)
    for date in each(["2027-03-01", "2027-03-02"], ["2027-03-02", "2027-03-01"]) {
      expect camp.serve(a.card, meal: "breakfast", date: date).int_at("portions") == 3
    }

    expect last_served_in(families(camp)) == ["2027-03-02", none]
    expect camp.cancel(a.card, meal: "breakfast", date: "2027-03-02").int_at("portions") == 3
    expect last_served_in(families(camp)) == ["2027-03-01", none]
  })
}

test "a family merge passes on a duplicate's collector and suspicions, and leaves the others open" {
  with_camp(camp => {
    (a, b) = register_polats(camp)
    third = camp.register(camp.park, [("Zehra Polat", 55)])
    expect camp.name_collector(a.people[1], third.people[0]).status() == 200

    // Zehra and Ada weren't suspected.
    expect camp.merge_family(a.card, b.card, [(a.people[1], b.people[2])]).status() == 201
    expect texts_at(camp.due(third.card), "neighbors", "id") == [b.people[2]]
    expect whole_queue(camp).map(row => (row.earlier, row.later)).sorted()
      == [(a.people[0], b.people[0]), (b.people[1], b.people[2]), (b.people[2], third.people[0])]
    expect cards_in(families(camp)).sorted() == [[b.card], [b.card, third.card]]
  })
}

test "a family merge that's refused changes nothing" {
  with_camp(camp => {
    (a, b) = register_polats(camp)
    (hasan, zehra, kept, ada) = (a.people[0], a.people[1], b.people[0], b.people[2])
    expect camp.merge_family(a.card, b.card, []).status() == 400
    expect camp.merge_family(a.card, a.card, [(hasan, zehra)]).text_at("error") == "same_card"
    expect camp.merge_family(a.card, "nowhere", [(hasan, kept)]).status() == 404

    // Ada isn't on A, Can isn't on B, and the rest name someone twice.
    for second in [
      (ada, b.people[1]),
      (zehra, a.people[2]),
      (zehra, kept),
      (hasan, ada),
      (zehra, zehra),
    ] {
      reply = camp.merge_family(a.card, b.card, [(hasan, kept), second])
      expect reply.status() == 409 and reply.text_at("error") == "not_on_card"
    }

    expect camp.merge_family(a.card, b.card, [(ada, kept), ("nobody", ada)]).status() == 404
    expect camp.merge_family(a.card, b.card, [(ada, kept), (zehra, "nobody")]).status() == 404

    new = camp.replace(b.card).text_at("number")
    expect camp.merge_family(a.card, b.card, first_pairs(a, b, 2)).text_at("error")
      == "card_replaced"
    expect camp.people_on(a.card) == a.people and camp.people_on(new) == b.people
    expect merged_duplicates(camp).is_empty() and whole_queue(camp).size == 2
    expect family_merge_ids(camp).is_empty()
  })
}

test "a record that's already merged isn't on its card" {
  with_camp(camp => {
    (a, b) = register_polats(camp)
    merged = each(a, b)
    expect camp.merge(merged.people[0], merged.people[2]).status() == 201
    expect camp.merge_family(a.card, b.card, first_pairs(a, b, 2)).text_at("error") == "not_on_card"
  })
}

test "two full cards only fit if everyone is paired, and of two opposite merges one wins" {
  set_time_limit(120s)
  with_camp(camp => {
    names = List.filled_by(50, at => "Sakin {at}")
    both = List.filled_by(2, _ => camp.register(camp.park, names.map(name => (name[..], 30))))
    too_few = camp.merge_family(both[0].card, both[1].card, first_pairs(both[0], both[1], 49))
    expect too_few.status() == 409 and too_few.text_at("error") == "card_full"

    replies = simulate(only: [], () => tasks.map_index(2, at => {
      (from, to) = (both[at], both[1 - at])
      camp.merge_family(from.card, to.card, first_pairs(from, to, 50))
    }))

    winner = if replies[0].status() == 201 { 0 } else { 1 }
    expect replies[winner].status() == 201 and replies[1 - winner].text_at("error") == "card_empty"
    expect camp.people_on(both[1 - winner].card) == both[1 - winner].people
    expect camp.head_counts() == [50, 0]
  })
}

test "family merges are listed newest first, across pages, as they were made" {
  with_camp(camp => {
    (a, b) = register_polats(camp)
    first = merge_polats(camp, a, b)
    move_clock(1m)
    e = camp.register(camp.park, [("Hasan Polat", 51)])
    second = camp.merge_family(b.card, e.card, first_pairs(b, e, 1)).text_at("id")
    expect camp.replace(e.card).status() == 201
    newest_merge = camp.coordinator.get("/merges")
    expect camp.undo_merge(b.people[0]).status() == 200

    page = camp.coordinator.get("/family-merges?limit=1")
    expect texts_at(page, "family_merges", "id") == [second]
    expect page.text_at("family_merges.0.from") == b.card
      and page.text_at("family_merges.0.to") == e.card
    expect page.json_at("family_merges.0.pairs.0") == newest_merge.json_at("merges.0")
    expect texts_at(page, "family_merges.0.moved", "id") == [a.people[2]] + b.people[1..]
    for name in ["by", "at"] {
      expect page.text_at("family_merges.0.{name}") == newest_merge.text_at("merges.0.{name}")
    }

    rest = camp.coordinator.get("/family-merges?limit=1&from={page.text_at("next")}")
    expect texts_at(rest, "family_merges", "id") == [first] and not rest.contains(`"next"`)
  })
}

test "an undo after a restart puts every record back, and queues the pairs again" {
  with_camp(camp => {
    (a, b) = register_polats(camp)
    expect camp.serve(a.card).int_at("portions") == 3
    records = (a.people + b.people).map(person => camp.person(person).body)
    id = merge_polats(camp, a, b)
    kill()
    start([])

    expect camp.as_volunteer().undo_family_merge(id).status() == 403
    undone = camp.undo_family_merge(id)
    expect undone.status() == 200 and undone.body == camp.card(a.card).body
    expect camp.people_on(a.card) == a.people and camp.people_on(b.card) == b.people
    expect (a.people + b.people).map(person => camp.person(person).body) == records
    expect camp.head_counts() == [3, 3]
    expect camp.due(a.card).int_at("portions") == 0 and camp.due(b.card).int_at("portions") == 3

    page = families(camp)
    expect texts_at(page, "families", "strength") == ["likely"]
    expect page.int_at("families.0.suspicions.size") == 2
    expect merged_duplicates(camp).is_empty() and family_merge_ids(camp).is_empty()
    expect camp.undo_family_merge(id).status() == 404
    expect camp.undo_family_merge(camp.join(a.card, b.card).text_at("id")).status() == 404
  })
}

test "a pair that was undone alone and merged again stays merged" {
  with_camp(camp => {
    (a, b) = register_polats(camp)
    zehra = a.people[1]
    id = merge_polats(camp, a, b)
    expect camp.undo_merge(zehra).text_at("card") == b.card
    expect camp.people_on(b.card).size == 5 and camp.card(a.card).text_at("status") == "empty"

    expect camp.merge(zehra, b.people[1]).status() == 201
    expect camp.undo_family_merge(id).status() == 200
    expect camp.people_on(a.card) == [a.people[0], a.people[2]]
      and camp.people_on(b.card) == b.people
    expect merged_duplicates(camp) == [zehra]
    expect camp.undo_merge(zehra).text_at("card") == a.card
  })
}

test "an undo leaves someone who has split off, and doesn't bring back a replaced card" {
  with_camp(camp => {
    (a, b) = register_polats(camp)
    id = merge_polats(camp, a, b)
    c = camp.split([a.people[2]], b.card, camp.park).text_at("number")
    d = camp.replace(b.card).text_at("number")

    expect camp.undo_family_merge(id).status() == 200
    expect camp.people_on(a.card) == a.people[..2] and camp.people_on(c) == [a.people[2]]
    expect camp.people_on(d) == b.people and camp.card(b.card).text_at("status") == "replaced"
  })
}

test "two family merges are undone in either order" {
  with_camp(camp => {
    (a, b) = register_polats(camp)
    e = camp.register(camp.park, [("Hasan Polat", 51), ("Can Polat", 10)])
    first = merge_polats(camp, a, b)
    pairs = [(b.people[0], e.people[0]), (a.people[2], e.people[1])]
    second = camp.merge_family(b.card, e.card, pairs).text_at("id")
    four = b.people[1..] + e.people
    expect camp.people_on(e.card) == four

    if each(true, false) {
      expect camp.undo_family_merge(first).status() == 200
      expect camp.people_on(a.card) == a.people[..2] and camp.people_on(e.card) == four
      expect camp.undo_family_merge(second).status() == 200
    } else {
      for id in [second, first] { expect camp.undo_family_merge(id).status() == 200 }
    }

    for family in [a, b, e] { expect camp.people_on(family.card) == family.people }
  })
}

test "a family merge is undone even when nothing of it is left" {
  with_camp(camp => {
    (a, b) = register_polats(camp)
    id = merge_polats(camp, a, b)
    for duplicate in a.people[..2] { expect camp.undo_merge(duplicate).status() == 200 }
    own = camp.split(a.people, b.card, camp.park).text_at("number")

    undone = camp.undo_family_merge(id)
    expect undone.status() == 200
      and undone.text_at("number") == a.card
      and undone.text_at("status") == "empty"
    expect camp.people_on(own) == a.people and family_merge_ids(camp).is_empty()
  })
}

test "after an undo, the kept card still leads to where its own people went" {
  with_camp(camp => {
    (a, b) = register_polats(camp)
    id = merge_polats(camp, a, b)
    own = camp.split(camp.people_on(b.card), b.card, camp.park).text_at("number")

    expect camp.undo_family_merge(id).status() == 200
    expect camp.card(b.card).text_at("see_card") == own
    expect cards_in(families(camp)) == [[a.card, own]]
  })
}

test "of two coordinators who merge a family or undo that at once, only one does" {
  with_camp(camp => {
    (a, b) = register_polats(camp)
    both = [a, b]
    replies = simulate(only: [], () => tasks.map_index(2, at => {
      camp.merge_family(both[at].card, both[1 - at].card, first_pairs(both[at], both[1 - at], 2))
    }))

    expect replies.map(reply => reply.status()).sorted() == [201, 409]
    expect camp.head_counts().sorted() == [0, 4]
    id = family_merge_ids(camp)[0]
    statuses =
      simulate(only: [], () => tasks.map_index(2, _ => camp.undo_family_merge(id).status()))
    expect statuses.sorted() == [200, 404]
    for family in both { expect camp.people_on(family.card) == family.people }
  })
}
