import tasks
import server/scenarios { move_clock }
import /src/scenes { with_camp }

with scenarios

test "a card gets each meal once a day, at any kitchen, and the day is Turkey's" {
  with_camp(camp => {
    card = camp.register(camp.school, [("Ayşe Yılmaz", 35), ("Elif Yılmaz", 4)]).card
    expect camp.due(card).int_at("portions") == 2
    expect camp.serve(card).int_at("portions") == 2
    expect camp.serve(card).int_at("portions") == 0
    expect camp.due(card).text_at("people.0.served.kitchen") == camp.park
    expect camp.volunteer.get("/cards/{card}/due?meal=dinner").int_at("portions") == 2

    move_clock(12h - 1m)  // A scene starts just after noon in Turkey.
    expect camp.due(card).int_at("portions") == 0
    move_clock(1m)
    expect camp.due(card).text_at("date") == "2027-03-02"
    expect camp.serve(card).int_at("portions") == 2
  })
}

test "changing cards during a meal neither gains nor loses a portion" {
  with_camp(camp => {
    family = camp.register(camp.park, [("Ali Kaya", 40), ("Can Kaya", 19), ("Su Kaya", 9)])
    expect camp.serve(family.card, [family.people[1], family.people[1]]).int_at("portions") == 1

    own = camp.split(family.people[1..], family.card, camp.park).text_at("number")
    new = camp.volunteer.post("/cards/{own}/replacement", "").text_at("number")
    expect camp.serve(own).text_at("error") == "card_replaced"
    expect camp.serve(new, [family.people[0]]).text_at("error") == "not_on_card"
    expect camp.serve(new).int_at("portions") == 1

    expect camp.join(family.card, new).status() == 201
    expect camp.serve(family.card).text_at("error") == "card_empty"
    expect camp.serve(new).int_at("portions") == 1
  })
}

test "a card that's served twice at once gets its portions once" {
  with_camp(camp => {
    card = camp.register(camp.park, [("Ali Kaya", 40), ("Su Kaya", 9)]).card
    portions =
      simulate(only: [], () => tasks.map_index(2, _ => camp.serve(card).int_at("portions")))
    expect portions.sorted() == [0, 2]
  })
}

test "a meal that was served while the clock ran ahead doesn't keep anyone from eating" {
  with_camp(camp => {
    card = camp.register(camp.park, [("Ali Kaya", 40)]).card
    move_clock(240h)
    expect camp.serve(card).int_at("portions") == 1
    move_clock(-216h)
    expect camp.serve(card).int_at("portions") == 1
  })
}
