import tasks
import server/scenarios { Reply, kill, move_clock, start }
import /src/scenes { Camp, dated_portions, Family, signed_in, texts_at, with_camp }

with scenarios

test "a card gets each meal once a day, at any kitchen, and the day is Turkey's" {
  with_camp(camp => {
    card = camp.register(camp.school, [("Ayşe Yılmaz", 35), ("Elif Yılmaz", 4)]).card
    expect camp.due(card).int_at("portions") == 2
    expect camp.serve(card).int_at("portions") == 2
    expect camp.serve(card).int_at("portions") == 0
    expect camp.due(card).text_at("people.0.served.kitchen") == camp.park
    expect camp.due(card, "dinner").int_at("portions") == 2

    move_clock(12h - 1m)  // A scene starts just after noon in Turkey.
    expect camp.due(card).int_at("portions") == 0 and camp.serve(card).int_at("portions") == 0
    move_clock(1m)
    expect camp.due(card).text_at("date") == "2027-03-02"
    expect camp.serve(card).int_at("portions") == 2
  })
}

test "a dinner that's collected after midnight doesn't use up the next evening's" {
  with_camp(camp => {
    card = camp.register(camp.park, [("Ayşe Yılmaz", 35), ("Elif Yılmaz", 4)]).card
    move_clock(12h + 5m)  // to 00:05 on 2 March
    expect dated_portions(camp.serve(card, meal: "dinner")) == ("2027-03-01", 2)
    move_clock(3h + 54m)
    expect dated_portions(camp.due(card, "dinner")) == ("2027-03-01", 0)
    move_clock(1m)
    expect dated_portions(camp.due(card, "dinner")) == ("2027-03-02", 2)
    move_clock(15h)
    expect dated_portions(camp.serve(card, meal: "dinner")) == ("2027-03-02", 2)
  })
}

test "midnight brings no second dinner, but a meal before dawn is the new day's breakfast" {
  with_camp(camp => {
    card = camp.register(camp.park, [("Ali Kaya", 40)]).card
    move_clock(7h)  // to 19:00 on 1 March
    expect dated_portions(camp.serve(card, meal: "dinner")) == ("2027-03-01", 1)
    move_clock(5h + 5m)
    expect dated_portions(camp.serve(card, meal: "dinner")) == ("2027-03-01", 0)

    move_clock(5m)
    expect dated_portions(camp.cancel(card, meal: "dinner")) == ("2027-03-01", 1)
    for portions in [1, 0] {
      expect dated_portions(camp.serve(card, meal: "dinner")) == ("2027-03-01", portions)
    }

    move_clock(3h + 20m)
    expect dated_portions(camp.serve(card, meal: "breakfast")) == ("2027-03-02", 1)
    expect camp.head_count(camp.park).text_at("date") == "2027-03-03"
  })
}

test "changing cards during a meal neither gains nor loses a portion" {
  with_camp(camp => {
    family = camp.register(camp.park, [("Ali Kaya", 40), ("Can Kaya", 19), ("Su Kaya", 9)])
    expect camp.serve(family.card, [family.people[1], family.people[1]]).int_at("portions") == 1

    own = camp.split(family.people[1..], family.card, camp.park).text_at("number")
    new = camp.replace(own).text_at("number")
    expect camp.serve(own).text_at("error") == "card_replaced"
    expect camp.serve(new, [family.people[0]]).text_at("error") == "not_on_card"
    expect camp.serve(new).int_at("portions") == 1

    expect camp.join(family.card, new).status() == 201
    expect camp.serve(family.card).text_at("error") == "card_empty"
    expect camp.serve(new).int_at("portions") == 1
  })
}

test "a card that's served twice at once gets its portions once" {
  with_camp(camp => {
    card = camp.register(camp.park, [("Ali Kaya", 40), ("Su Kaya", 9)]).card
    portions =
      simulate(only: [], () => tasks.map_index(2, _ => camp.serve(card).int_at("portions")))
    expect portions.sorted() == [0, 2]
  })
}

test "a portion that a neighbor and its owner's card ask for at once is handed out once" {
  with_camp(camp => {
    elder = camp.register(camp.park, [("Gül Demir", 84)])
    neighbor = camp.register(camp.park, [("Ali Kaya", 40)])
    expect camp.name_collector(elder.people[0], neighbor.people[0]).status() == 200
    shown = [elder.card, neighbor.card]
    portions = simulate(only: [], () => {
      tasks.map_index(2, at => camp.serve(shown[at], elder.people).int_at("portions"))
    })

    expect portions.sorted() == [0, 1]
  })
}

test "a list that's empty or refused uses up nobody's meal" {
  with_camp(camp => {
    ali = camp.register(camp.park, [("Ali Kaya", 40)])
    stranger = camp.register(camp.park, [("Gül Demir", 84)])
    expect camp.serve(ali.card, people: []).int_at("portions") == 0
    expect camp.serve(ali.card, ali.people + stranger.people).text_at("error") == "not_on_card"
    expect camp.serve(ali.card).int_at("portions") == 1
  })
}

test "a meal that was served while the clock ran ahead doesn't keep anyone from eating" {
  with_camp(camp => {
    card = camp.register(camp.park, [("Ali Kaya", 40)]).card
    move_clock(240h)
    expect camp.serve(card).int_at("portions") == 1
    move_clock(-216h)
    expect camp.serve(card).int_at("portions") == 1
  })
}

test "a neighbor collects for someone housebound, who is counted and served once" {
  with_camp(camp => {
    elder = camp.register(camp.park, [("Gül Demir", 84)])
    neighbor = camp.register(camp.park, [("Ali Kaya", 40)])
    expect camp.serve(neighbor.card, elder.people).text_at("error") == "not_on_card"
    expect camp.name_collector(elder.people[0], elder.people[0]).status() == 409
    expect camp.name_collector(elder.people[0], neighbor.people[0]).status() == 200
    expect texts_at(camp.due(neighbor.card), "neighbors", "id") == elder.people
    expect camp.head_counts() == [2, 0]

    expect texts_at(camp.serve(neighbor.card), "people", "id") == neighbor.people
    expect texts_at(camp.serve(neighbor.card, elder.people), "people", "id") == elder.people
    expect camp.serve(elder.card).int_at("portions") == 0
    expect camp.due(elder.card).text_at("people.0.served.card") == neighbor.card
  })
}

test "the right to collect follows the neighbor to a new card, until it's withdrawn" {
  with_camp(camp => {
    elder = camp.register(camp.park, [("Gül Demir", 84)])
    kaya = camp.register(camp.park, [("Ali Kaya", 40), ("Can Kaya", 19)])
    expect camp.name_collector(elder.people[0], kaya.people[1]).status() == 200
    own = camp.split([kaya.people[1]], kaya.card, camp.park).text_at("number")
    expect camp.serve(kaya.card, elder.people).status() == 409
    expect texts_at(camp.due(own), "neighbors", "id") == elder.people

    expect camp.drop_collector(elder.people[0]).status() == 200
    expect camp.serve(own, elder.people).status() == 409
    expect camp.serve(elder.card).int_at("portions") == 1
  })
}

test "a neighbor who's dropped or replaced can't collect through a merged duplicate" {
  with_camp(camp => {
    [first, second, kept] = camp.register(camp.park, List.filled(3, ("Gül Demir", 84))).people
      else panic("there are three")
    dropped = camp.register(camp.park, [("Ali Kaya", 40)])
    trusted = camp.register(camp.park, [("Nur Aydın", 30)])
    expect camp.name_collector(first, dropped.people[0]).status() == 200
    expect camp.merge(first, second).status() == 201 and camp.merge(second, kept).status() == 201
    expect texts_at(camp.due(dropped.card), "neighbors", "id") == [kept]

    is_replaced = each(false, true)
    reply = if is_replaced {
      camp.name_collector(kept, trusted.people[0])
    } else {
      camp.drop_collector(kept)
    }

    expect texts_at(reply, "collectors", "id") == if is_replaced { trusted.people } else { [] }
    expect camp.serve(dropped.card, [kept]).text_at("error") == "not_on_card"
    expect camp.serve(trusted.card, [kept]).status() == if is_replaced { 200 } else { 409 }
  })
}

test "someone whose collector was merged into them isn't shown as having one" {
  with_camp(camp => {
    [housebound, neighbor] = [84, 60].map(
      age => camp.register(camp.park, [("Gül Demir", age)]).people[0]
    ) else panic("there are two")
    expect camp.name_collector(housebound, neighbor).status() == 200
    expect texts_at(camp.merge(neighbor, housebound), "collectors", "id").is_empty()

    expect camp.undo_merge(neighbor).status() == 200
    expect texts_at(camp.person(housebound), "collectors", "id") == [neighbor]
  })
}

test "a coordinator or an admin cancels a meal that was picked by mistake, and only that meal" {
  with_camp(camp => {
    family = camp.register(camp.park, [("Ali Kaya", 40), ("Su Kaya", 9)])
    card = family.card
    for meal in ["lunch", "dinner"] { expect camp.serve(card, meal: meal).int_at("portions") == 2 }
    expect camp.as_volunteer().cancel(card, meal: "dinner").status() == 403

    staff = Camp { ..camp, coordinator: signed_in(each("deniz", "root")) }
    reply = staff.cancel(card, meal: "dinner")
    expect reply.status() == 200 and dated_portions(reply) == ("2027-03-01", 2)
    expect reply.text_at("meal") == "dinner" and texts_at(reply, "people", "id") == family.people
    expect staff.cancel(card, meal: "dinner").int_at("portions") == 0

    kill()
    start([])
    expect camp.due(card, "dinner").int_at("portions") == 2
    expect camp.due(card, "lunch").int_at("portions") == 0
    for portions in [2, 0] {
      expect camp.serve(card, meal: "dinner").int_at("portions") == portions
    }
  })
}

test "a lunch that a stranger took with a lost card is cancelled with the new one" {
  with_camp(camp => {
    lost = camp.register(camp.school, [("Emine Bulut", 38), ("Ömer Bulut", 11)])
    other = camp.register(camp.park, [("Gül Demir", 84)])
    omer = lost.people[1]
    for card in [lost.card, other.card] { expect camp.serve(card).status() == 200 }
    new = camp.replace(lost.card).text_at("number")

    refusals = [camp.cancel(lost.card), camp.cancel(new, [omer, other.people[0]])]
    expect refusals.all(reply => reply.status() == 409)
    expect refusals.map(reply => reply.text_at("error")) == ["card_replaced", "not_on_card"]
    expect camp.cancel("unknown").status() == 404 and camp.cancel(new, ["unknown"]).status() == 404
    expect camp.cancel(new, people: []).int_at("portions") == 0
    for card in [new, other.card] { expect camp.due(card).int_at("portions") == 0 }

    expect camp.cancel(new, [omer, omer]).int_at("portions") == 1
    expect texts_at(camp.serve(new), "people", "id") == [omer]
  })
}

test "a cancellation covers every merged registration, and outlasts the merge" {
  with_camp(camp => {
    families = List.filled_by(each(2, 3), _ => camp.register(camp.park, [("Hasan Polat", 50)]))
    for family in families { expect camp.serve(family.card).int_at("portions") == 1 }
    for at in reverse 1..families.size {
      expect camp.merge(families[at].people[0], families[at - 1].people[0]).status() == 201
    }

    kept = families[0].card
    expect camp.cancel(kept).int_at("portions") == 1 and camp.due(kept).int_at("portions") == 1
    for family in families[1..] { expect camp.undo_merge(family.people[0]).status() == 200 }
    for family in families { expect camp.due(family.card).int_at("portions") == 1 }
  })
}

test "two cancellations and two servings at once hand out no more than was cancelled" {
  with_camp(camp => {
    card = camp.register(camp.park, [("Ali Kaya", 40)]).card
    expect camp.serve(card).int_at("portions") == 1
    portions = simulate(only: [], () => tasks.map_index(4, at => {
      reply = if at < 2 { camp.cancel(card) } else { camp.serve(card) }
      reply.int_at("portions")
    }))

    (cancelled, served) = (portions[..2].sum(), portions[2..].sum())
    expect cancelled >= 1 and cancelled - served == camp.due(card).int_at("portions")
  })
}

const march_1 = "2027-03-01"
const march_2 = "2027-03-02"
const march_3 = "2027-03-03"

// Starts at 19:00 on 1 March, with a family of three who haven't eaten.
fn with_polats_at_dinner(scene: fn(Camp, Family)) {
  with_camp(camp => {
    move_clock(7h)
    polats = [("Hasan Polat", 50), ("Zehra Polat", 47), ("Can Polat", 10)]
    scene(camp, camp.register(camp.park, polats))
  })
}

fn on_each_route(camp: Camp, card: Str, meal: Str, date: Str) -> [Reply; 3] {
  [
    camp.due(card, meal, date),
    camp.cancel(card, meal: meal, date: date),
    camp.serve(card, meal: meal, date: date),
  ]
}

fn is_wrong_date(reply: Reply) -> Bool {
  reply.status() == 409 and reply.text_at("error") == "wrong_date"
}

test "a wrong date is refused before the card is looked at, and changes nothing" {
  with_polats_at_dinner((camp, family) => {
    expect camp.serve(family.card, family.people[..1]).int_at("portions") == 1
    before = Meal.all.map(meal => camp.due(family.card, meal.name).body)

    wrong = [
      ("lunch", march_2),
      ("dinner", march_2),
      ("breakfast", march_3),
      ("breakfast", "2027-02-28"),
      ("breakfast", "2028-03-02"),
      ("breakfast", "9999-12-31"),
    ]
    for (meal, date) in wrong {
      for card in [family.card[..], "unknown"] {
        expect on_each_route(camp, card, meal, date).all(reply => is_wrong_date(reply))
      }
    }

    for text in ["tomorrow", "2027-02-30", "", "2027-3-1", "20270301", "2027-03-01T19:00:00Z"] {
      expect on_each_route(camp, family.card, "breakfast", text).all(reply => reply.status() == 400)
    }

    expect Meal.all.map(meal => camp.due(family.card, meal.name).body) == before
    expect dated_portions(camp.serve(family.card, meal: "dinner", date: march_1)) == (march_1, 3)
  })
}

test "a request that was refused for its date doesn't use up its idempotency key" {
  with_polats_at_dinner((camp, family) => {
    keyed = camp.with_key("dinner")
    expect is_wrong_date(keyed.serve(family.card, meal: "dinner", date: march_2))
    expect keyed.serve(family.card, meal: "dinner", date: march_1).int_at("portions") == 3

    // Nor is a retry refused because its date has passed meanwhile.
    move_clock(10h)
    expect dated_portions(keyed.serve(family.card, meal: "dinner", date: march_1)) == (march_1, 3)
  })
}

test "after midnight, dinner's date is the evening before's, and breakfast's is the new day's" {
  with_polats_at_dinner((camp, family) => {
    card = family.card
    move_clock(5h + 30m)
    expect is_wrong_date(camp.serve(card, meal: "dinner", date: march_2))
    expect dated_portions(camp.serve(card, meal: "dinner", date: march_1)) == (march_1, 3)
    expect is_wrong_date(camp.serve(card, meal: "breakfast", date: march_1))
    expect dated_portions(camp.serve(card, meal: "breakfast", date: march_2)) == (march_2, 3)
    expect dated_portions(camp.due(card, "breakfast")) == (march_2, 0)
  })
}

test "tomorrow's breakfast is handed out with dinner" {
  with_polats_at_dinner((camp, family) => {
    expect dated_portions(camp.serve(family.card, meal: "dinner")) == (march_1, 3)
    expect dated_portions(camp.collect_ahead(family.card)) == (march_2, 3)

    due = camp.due(family.card, "breakfast", march_2)
    expect dated_portions(due) == (march_2, 0)
    expect texts_at(due, "people", "served.kitchen") == List.filled(3, camp.park)
    expect camp.head_counts() == [3, 0]
  })
}

test "a breakfast that was collected ahead is the next morning's, also after a restart" {
  with_polats_at_dinner((camp, family) => {
    expect camp.collect_ahead(family.card).int_at("portions") == 3
    kill()
    start([])

    move_clock(12h)
    expect dated_portions(camp.due(family.card, "breakfast")) == (march_2, 0)
    expect dated_portions(camp.due(family.card, "lunch")) == (march_2, 3)
    move_clock(24h)
    expect dated_portions(camp.due(family.card, "breakfast")) == (march_3, 3)
  })
}

test "those who weren't collected for ahead get their breakfast in the morning, at any kitchen" {
  with_polats_at_dinner((camp, family) => {
    expect camp.collect_ahead(family.card, family.people[2..]).int_at("portions") == 1
    move_clock(12h)
    at_school = Camp { ..camp, park: camp.school }.serve(family.card, meal: "breakfast")
    expect dated_portions(at_school) == (march_2, 2)
    expect texts_at(at_school, "people", "id") == family.people[..2]
  })
}

test "a neighbor collects ahead for someone housebound" {
  with_polats_at_dinner((camp, family) => {
    elder = camp.register(camp.park, [("Gül Demir", 84)])
    expect camp.name_collector(elder.people[0], family.people[1]).status() == 200
    expect camp.collect_ahead(family.card, elder.people).int_at("portions") == 1

    move_clock(12h)
    expect dated_portions(camp.due(elder.card, "breakfast")) == (march_2, 0)
    expect dated_portions(camp.due(family.card, "breakfast")) == (march_2, 3)
  })
}

test "only a coordinator cancels a breakfast that was collected ahead" {
  with_polats_at_dinner((camp, family) => {
    card = family.card
    expect camp.collect_ahead(card).int_at("portions") == 3
    for date in [march_2, march_3] {
      expect camp.as_volunteer().cancel(card, meal: "breakfast", date: date).status() == 403
    }

    expect dated_portions(camp.cancel(card, meal: "breakfast", date: march_2)) == (march_2, 3)
    expect camp.collect_ahead(card).int_at("portions") == 3
  })
}

test "serving or cancelling today's breakfast or tomorrow's leaves the other as it was" {
  with_polats_at_dinner((camp, family) => {
    card = family.card
    dates = each([march_1, march_2], [march_2, march_1])
    for portions in [3, 0] {
      for date in dates {
        expect dated_portions(camp.serve(card, meal: "breakfast", date: date)) == (date, portions)
      }
    }

    cancelled = each(march_1, march_2)
    expect camp.cancel(card, meal: "breakfast", date: cancelled).int_at("portions") == 3
    for date in dates {
      portions = if date == cancelled { 3 } else { 0 }
      expect camp.serve(card, meal: "breakfast", date: date).int_at("portions") == portions
    }

    for date in dates {
      expect camp.due(card, "breakfast", date).int_at("portions") == 0
    }
  })
}

test "a null date means today's breakfast, even when a cancellation finds a pack out" {
  with_camp(camp => {
    card = camp.register(camp.park, [("Can Yel", 10)]).card
    undated = json.object().put("card", card).put("meal", "breakfast").raw("date", "null")
    served = camp.volunteer.post("/servings", undated.put("kitchen", camp.park).finish())
    expect dated_portions(served) == (march_1, 1)
    expect dated_portions(camp.collect_ahead(card)) == (march_2, 1)

    expect dated_portions(camp.coordinator.post("/cancellations", undated.finish())) == (march_1, 1)
    expect dated_portions(camp.due(card, "breakfast")) == (march_1, 1)
    expect dated_portions(camp.due(card, "breakfast", march_2)) == (march_2, 0)
  })
}

test "a family that collects ahead every day gets each breakfast once" {
  with_polats_at_dinner((camp, family) => {
    card = family.card
    expect camp.serve(card, meal: "breakfast").int_at("portions") == 3
    for day in 1..=5 {
      (today, tomorrow) = ("2027-03-0{day}", "2027-03-0{day + 1}")
      expect dated_portions(camp.serve(card, meal: "breakfast", date: tomorrow)) == (tomorrow, 3)
      expect dated_portions(camp.serve(card, meal: "breakfast")) == (today, 0)
      move_clock(if day == 1 { 5h } else { 24h })  // to just after midnight
    }
  })
}

test "two breakfasts that are each asked for twice at once are each handed out once" {
  with_polats_at_dinner((camp, family) => {
    dates = [march_1, march_1, march_2, march_2]
    portions = simulate(only: [], () => tasks.map_index(4, at => {
      camp.serve(family.card, meal: "breakfast", date: dates[at]).int_at("portions")
    }))

    expect portions[..2].sorted() == [0, 3] and portions[2..].sorted() == [0, 3]
  })
}
