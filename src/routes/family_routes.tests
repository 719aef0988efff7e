import server/scenarios { Reply, move_clock }
import /src/scenes { Camp, dated_portions, Family, open_kitchen, texts_at, with_camp }

with scenarios

// Returns card A and card B.
fn register_polats(camp: Camp) -> (Family, Family) {
  a = camp.register(camp.park, [("Hasan Polat", 50), ("Zehra Polat", 47), ("Can Polat", 10)])
  b = camp.register(camp.school, [("HASAN POLAT", 50), ("zehra polat", 45), ("Ada Polat", 0)])
  (a, b)
}

fn families(camp: Camp, query: Str = "") -> Reply {
  camp.coordinator.get("/family-suspicions?{query}")
}

// Returns the numbers of each entry's cards.
fn cards_in(page: Reply) -> List<List<Text>> {
  List.filled_by(
    page.int_at("families.size"),
    at => texts_at(page, "families.{at}.cards", "number"),
  )
}

fn last_served_in(page: Reply) -> List<Text?> {
  cards = json.parse(page.body)
  cards.at("families").item(0).at("cards").items().map(card => card.at("last_served").opt_text())
}

test "the family queue has an entry for each two cards, and for a card with a suspicion within it" {
  with_camp(camp => {
    stadium = open_kitchen(camp.coordinator, "Stadium")
    alis = List.filled_by(2, _ => camp.register(camp.park, [("Ali Kaya", 40)]).card)
    gul = camp.register(stadium, List.filled(2, ("Gül Demir", 84)))
    (a, b) = register_polats(camp)
    today = camp.serve(b.card).text_at("date")

    page = families(camp)
    entries: List<List<Text>> = [[a.card, b.card], alis, [gul.card]]
    expect cards_in(page) == entries
    expect texts_at(page, "families", "strength") == ["likely", "possible", "possible"]
    expect texts_at(page, "families.0.suspicions", "earlier") == a.people[..2]
    expect texts_at(page, "families.0.suspicions", "later") == b.people[..2]
    expect page.json_at("families.0.cards.0") == camp.card(a.card).body
    expect last_served_in(page) == [none, today]

    expect cards_in(families(camp, "kitchen={camp.school}")) == entries[..1]
    expect cards_in(families(camp, "kitchen={camp.park}")) == entries[..2]
    expect families(camp, "kitchen=nowhere").status() == 404
    expect camp.volunteer.get("/family-suspicions").status() == 403

    var cursor = ""
    for at in 0..3 {
      single = families(camp, "limit=1&from={cursor}")
      expect cards_in(single) == [entries[at]] and single.contains(`"next"`) == (at < 2)
      if at < 2 { cursor = single.text_at("next") }
    }

    own = camp.split([a.people[1]], a.card, camp.park).text_at("number")
    expect cards_in(families(camp)) == [[a.card, b.card], [own, b.card], alis, [gul.card]]
  })
}

test "a card was last served when any of its people last ate, under any registration" {
  with_camp(camp => {
    (a, b) = register_polats(camp)
    stray = camp.register(camp.park, [("Bilinmiyor", 10)])
    first_day = camp.serve(a.card, [a.people[0]], "dinner").text_at("date")
    move_clock(24h)
    second_day = camp.serve(stray.card, meal: "breakfast").text_at("date")
    expect last_served_in(families(camp)) == [first_day, none]

    expect camp.merge(stray.people[0], a.people[2]).status() == 201
    expect last_served_in(families(camp)) == [second_day, none]
    expect camp.move([a.people[2]], a.card, b.card).status() == 200
    expect last_served_in(families(camp)) == [first_day, second_day]
    expect camp.cancel(b.card, meal: "breakfast").int_at("portions") == 1
    expect last_served_in(families(camp)) == [first_day, none]
  })
}
