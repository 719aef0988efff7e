import tasks
import server/scenarios { kill, start }
import /src/scenes { texts_at, with_camp }

with scenarios

test "someone splits off to another kitchen, and comes back" {
  with_camp(camp => {
    family = camp.register(camp.park, [("Ayşe Yılmaz", 35), ("Can Yılmaz", 16)])
    (mother, son) = (family.people[0], family.people[1])
    own = camp.split([son], family.card, camp.school).text_at("number")
    expect camp.people_on(family.card) == [mother] and camp.people_on(own) == [son]
    expect camp.card(own).text_at("kitchen") == camp.school

    expect camp.move([son], own, family.card).status() == 200
    expect camp.people_on(family.card) == [mother, son]
    expect camp.card(own).text_at("status") == "empty"
    expect camp.card(own).text_at("see_card") == family.card
    expect camp.move([son], family.card, own).text_at("error") == "card_empty"
  })
}

test "a move that's refused moves nobody" {
  with_camp(camp => {
    one = camp.register(camp.park, [("Ayşe Yılmaz", 35)])
    full = camp.register(camp.park, List.filled(50, ("Ali", 20)))
    both = [one.people[0], full.people[0]]
    expect camp.move(both, one.card, full.card).text_at("error") == "not_on_card"
    expect camp.move(one.people, one.card, one.card).text_at("error") == "same_card"
    expect camp.move(one.people, one.card, full.card).text_at("error") == "card_full"
    expect camp.people_on(one.card) == one.people
  })
}

test "a move or a join may fill a card, but not overfill it" {
  with_camp(camp => {
    dormitory = camp.register(camp.park, List.filled(49, ("Ali", 20))).card
    is_join = each(false, true)
    for is_last_place in [true, false] {
      one = camp.register(camp.park, [("Ayşe Yılmaz", 35)])
      reply = if is_join {
        camp.join(one.card, dormitory)
      } else {
        camp.move(one.people, one.card, dormitory)
      }

      expect reply.contains("card_full") == not is_last_place
      expect camp.people_on(dormitory).size == 50
    }
  })
}

test "someone whom two kitchens split off at once ends up on one card" {
  with_camp(camp => {
    family = camp.register(camp.park, [("Ayşe Yılmaz", 35), ("Can Yılmaz", 16)])
    statuses = simulate(only: [], () => {
      tasks.map_index(2, _ => camp.split([family.people[1]], family.card, camp.school).status())
    })

    expect statuses.sorted() == [201, 409]
  })
}

test "a mistaken join is undone, and the old card works again" {
  with_camp(camp => {
    kaya = camp.register(camp.park, [("Ali Kaya", 40), ("Su Kaya", 9)])
    demir = camp.register(camp.school, [("Gül Demir", 70)])
    id = camp.join(kaya.card, demir.card).text_at("id")
    expect camp.people_on(demir.card) == kaya.people + demir.people
    expect camp.card(kaya.card).text_at("see_card") == demir.card
    expect camp.person(kaya.people[0]).text_at("joins.0.id") == id

    expect camp.undo_join(id).text_at("number") == kaya.card
    expect camp.people_on(kaya.card) == kaya.people and camp.people_on(demir.card) == demir.people
    expect camp.undo_join(id).status() == 404
  })
}

test "two joins are undone in either order, leaving alone someone who has split off since" {
  with_camp(camp => {
    kaya = camp.register(camp.park, [("Ali Kaya", 40), ("Can Kaya", 19)])
    demir = camp.register(camp.park, [("Gül Demir", 70)])
    aydin = camp.register(camp.park, [("Nur Aydın", 30)])
    joins = [camp.join(kaya.card, demir.card), camp.join(demir.card, aydin.card)]
    own = camp.split([kaya.people[1]], aydin.card, camp.park).text_at("number")

    for at in each([0, 1], [1, 0]) {
      expect camp.undo_join(joins[at].text_at("id")).status() == 200
    }

    expect camp.people_on(kaya.card) == [kaya.people[0]] and camp.people_on(own) == [kaya.people[1]]
    expect camp.people_on(demir.card) == demir.people and camp.people_on(aydin.card) == aydin.people
  })
}

test "undoing a join sends back someone whose details were corrected meanwhile" {
  with_camp(camp => {
    kaya = camp.register(camp.park, [("Ali Kaya", 40), ("Bebek", 0)])
    demir = camp.register(camp.school, [("Gül Demir", 70)])
    id = camp.join(kaya.card, demir.card).text_at("id")
    expect camp.correct(kaya.people[1], "Su Kaya", 1).status() == 200

    expect camp.undo_join(id).status() == 200
    expect camp.people_on(kaya.card) == kaya.people and camp.people_on(demir.card) == demir.people
  })
}

test "undoing a join leaves a baby who arrived meanwhile on the hosts' card" {
  with_camp(camp => {
    a = camp.register(camp.park, [("Zehra Aksu", 30)])
    b = camp.register(camp.park, [("Veli Boz", 60)])
    id = camp.join(a.card, b.card).text_at("id")
    expect camp.add_person(b.card, "Ada Aksu", 0).status() == 201

    expect camp.undo_join(id).status() == 200
    expect camp.people_on(a.card) == a.people
    expect texts_at(camp.card(b.card), "people", "name") == ["Veli Boz", "Ada Aksu"]
    expect camp.head_counts() == [3, 0]
  })
}

test "an emptied card's trail follows its person when he leaves his hosts" {
  with_camp(camp => {
    a = camp.register(camp.park, [("Okan Tan", 35)])
    b = camp.register(camp.park, [("Pelin Bal", 35)])
    expect camp.join(a.card, b.card).status() == 201 and camp.end_of_trail(a.card) == b.card

    c = camp.split(a.people, b.card, camp.park).text_at("number")
    expect camp.end_of_trail(a.card) == c
    kill()
    start([])
    expect camp.end_of_trail(a.card) == c

    d = camp.replace(c).text_at("number")
    expect camp.end_of_trail(a.card) == d
  })
}

test "a replaced card's trail follows its people when they leave the replacement" {
  with_camp(camp => {
    a = camp.register(camp.park, [("Tan Uz", 35), ("Su Uz", 30)])
    n = camp.replace(a.card).text_at("number")
    oya = camp.register(camp.park, [("Oya Ar", 35)])
    expect camp.move(oya.people, oya.card, n).status() == 200

    s = camp.split(a.people, n, camp.park).text_at("number")
    expect camp.end_of_trail(a.card) == s and camp.end_of_trail(oya.card) == n
  })
}

test "a trail leads to most of a scattered family, or else to the first who registered" {
  with_camp(camp => {
    a = camp.register(camp.park, [("Tan Uz", 35), ("Su Uz", 30), ("Can Uz", 9)])
    n = camp.replace(a.card).text_at("number")
    tans = camp.split([a.people[0]], n, camp.park).text_at("number")
    expect camp.end_of_trail(a.card) == n
    expect camp.split([a.people[1]], n, camp.park).status() == 201
    expect camp.end_of_trail(a.card) == tans
  })
}
