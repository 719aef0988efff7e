import tasks
import server/scenarios { kill, start }
import /src/scenes { registration, texts_at, with_camp }

with scenarios

test "a family gets a card, which keeps their names as they were typed" {
  with_camp(camp => {
    family = camp.register(camp.park, [("Ayşe Yılmaz", 35), ("ELİF", 4)])
    added = camp.add_person(family.card, "Bebek", 0)
    expect added.status() == 201

    kill()
    start([])
    expect texts_at(camp.card(family.card), "people", "name") == ["Ayşe Yılmaz", "ELİF", "Bebek"]
    expect camp.card("000").status() == 404
  })
}

test "a registration needs a kitchen, and people with names and ages" {
  with_camp(camp => {
    expect camp.volunteer.post("/cards", registration("nowhere", [("Ali", 5)])).status() == 404
    expect camp.volunteer.post("/cards", registration(camp.park, [])).status() == 400
    for person in [("?", 5), ("Ali", -1), ("Ali", 121)] {
      expect camp.volunteer.post("/cards", registration(camp.park, [person])).status() == 400
    }
  })
}

test "a card holds 50 people" {
  with_camp(camp => {
    group = camp.register(camp.park, List.filled(50, ("Ali", 20)))
    refusal = camp.add_person(group.card, "Can", 9)
    expect refusal.text_at("error") == "card_full"
    expect camp.people_on(group.card).size == 50
  })
}

test "a replacement has the same people, and the lost card stops working" {
  with_camp(camp => {
    family = camp.register(camp.park, [("Ayşe Yılmaz", 35), ("Elif Yılmaz", 4)])
    new = camp.replace(family.card).text_at("number")
    expect camp.people_on(new) == family.people

    lost = camp.card(family.card)
    expect lost.text_at("status") == "replaced" and lost.text_at("see_card") == new
    expect lost.int_at("people.size") == 0
    refusal = camp.add_person(family.card, "Can", 9)
    expect refusal.text_at("error") == "card_replaced"
  })
}

test "a replaced or emptied card can only be looked up" {
  with_camp(camp => {
    ali = camp.register(camp.park, [("Ali Kaya", 40)])
    other = camp.register(camp.park, [("Gül Demir", 70)])
    code = each("card_replaced", "card_empty")
    _ = if code == "card_empty" { camp.join(ali.card, other.card) } else { camp.replace(ali.card) }

    replies = [
      camp.due(ali.card),
      camp.serve(ali.card),
      camp.add_person(ali.card, "Can", 9),
      camp.replace(ali.card),
      camp.set_kitchen(ali.card, camp.school),
      camp.move(ali.people, ali.card, other.card),
      camp.move(other.people, other.card, ali.card),
      camp.split(ali.people, ali.card, camp.park),
      camp.join(ali.card, other.card),
      camp.join(other.card, ali.card),
    ]
    for reply in replies { expect reply.text_at("error") == code }
  })
}

test "a card's number may be typed without its dashes, or with spaces for them" {
  with_camp(camp => {
    card = camp.register(camp.park, [("Ali Kaya", 40)]).card
    (bare, spaced) = (card.replace("-", ""), card.replace("-", " "))
    for typed in [bare, spaced] {
      expect camp.card(typed.percent_encode()).text_at("number") == card
    }

    expect camp.serve(bare).int_at("portions") == 1 and camp.serve(card).int_at("portions") == 0
    joined = camp.join(bare, card)
    expect joined.status() == 409 and joined.text_at("error") == "same_card"

    expect camp.replace(card).status() == 201
    for typed in [card, bare, spaced] {
      refusal = camp.serve(typed)
      expect refusal.status() == 409 and refusal.text_at("error") == "card_replaced"
    }

    expect camp.card(bare[..8]).status() == 404 and camp.serve(bare[..8]).status() == 404
  })
}

table Gap  | typed: Str {
  dash     | "-"
  space    | " "
  left_out | ""
}

fn with_gaps(card: Str, gaps: [Gap; 2]) -> Text {
  "{card[..3]}{gaps[0].typed}{card[4..7]}{gaps[1].typed}{card[8..]}"
}

test "every request that names a card takes any way of typing it, and replies with its dashes" {
  with_camp(camp => {
    gaps = [each(Gap.all), each(Gap.all)]
    a = camp.register(camp.park, [("Ali Kaya", 40), ("Su Kaya", 9), ("Can Kaya", 19)])
    b = camp.register(camp.park, [("Gül Demir", 70)])
    (one, other) = (with_gaps(a.card, gaps), with_gaps(b.card, gaps))
    in_path = one.percent_encode()

    expect camp.card(in_path).text_at("number") == a.card
    added = camp.add_person(in_path, "Bebek", 0)
    expect added.text_at("number") == a.card
    changed = camp.set_kitchen(in_path, camp.school)
    expect changed.text_at("number") == a.card
    expect camp.serve(one).int_at("portions") == 4
    expect camp.due(in_path).text_at("people.0.served.card") == a.card
    expect camp.cancel(one).int_at("portions") == 4

    expect camp.move([a.people[1]], one, other).text_at("number") == b.card
    expect camp.split([a.people[2]], one, camp.park).status() == 201
    expect camp.undo_join(camp.join(one, other).text_at("id")).text_at("number") == a.card
    id = camp.merge_family(one, other, [(a.people[0], b.people[0])]).text_at("id")
    listed = camp.coordinator.get("/family-merges")
    expect ["from", "to"].map(end => listed.text_at("family_merges.0.{end}")) == [a.card, b.card]
    expect camp.undo_family_merge(id).text_at("number") == a.card

    new = camp.replace(in_path).text_at("number")
    expect camp.card(in_path).text_at("number") == a.card and camp.end_of_trail(in_path) == new
    expect camp.serve(one).text_at("error") == "card_replaced"
  })
}

type Place = Int where 0 <= it <= 9
const strays = ["-", " ", "0", "x", ".", "+", "\t", "–", "\u{a0}"]
type Stray = Int where 0 <= it < 9
type Added = List<(Place, Stray)> where it.size <= 3

test "any other text is an unknown card" (added: Added) {
  with_camp(camp => {
    card = camp.register(camp.park, [("Ali Kaya", 40)]).card
    digits = card.replace("-", "")
    var typed = ""
    for place in 0..=9 {
      for (at, stray) in added {
        if at == place { typed.add(strays[stray]) }
      }

      typed.add(digits[place..].first_bytes(1))
    }

    forms = Gap.all.flat_map(first => Gap.all.map(second => with_gaps(card, [first, second])))
    status = if forms.has(typed) { 200 } else { 404 }
    expect camp.serve(typed).status() == status

    // The server library refuses any path that has a control character.
    expect camp.card(typed.percent_encode()).status() == if typed.has('\t') { 400 } else { status }
  })
}

test "when two kitchens replace a card at once, only one hands out a new one" {
  with_camp(camp => {
    card = camp.register(camp.park, [("Ayşe Yılmaz", 35)]).card
    statuses = simulate(only: [], () => tasks.map_index(2, _ => camp.replace(card).status()))
    expect statuses.sorted() == [201, 409]
  })
}
