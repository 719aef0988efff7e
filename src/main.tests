// Tests of the whole server: under faults, and under requests that the tests make up themselves.
import tasks
import server/access_test { Customer }
import server/request_search
import server/scenarios { Reply, anonymous, move_clock, power_loss, start }
import ./scenes {
  Camp, dated_portions, enlist, open_kitchen, registration, signed_in, with_camp, with_server,
}

test "the health check needs no token" with scenarios {
  with_server(() => { expect anonymous().get("/healthz").status() == 200 })
}

test "every paged list takes a limit from 1 to 100" with scenarios {
  with_camp(camp => {
    for list in ["suspicions", "merges", "family-suspicions", "family-merges"] {
      for (limit, status) in [(0, 400), (1, 200), (100, 200), (101, 400)] {
        expect camp.coordinator.get("/{list}?limit={limit}").status() == status
      }
    }
  })
}

fn register_with_key(camp: Camp, key: Int) -> Reply {
  body = registration(camp.park, [("Ali Kaya", 40), ("Su Kaya", 9)])
  camp.with_key("key-{key}").volunteer.post("/cards", body)
}

test "whatever fails, a card that was handed out works, and a retry doesn't make another"
    with scenarios {
  with_camp(camp => {
    replies = simulate(() => tasks.map_index(2, key => register_with_key(camp, key)))
    for reply in replies {
      if reply.end is :status(201) { expect camp.people_on(reply.text_at("number")).size == 2 }
    }

    for key in 0..2 { expect register_with_key(camp, key).status() == 201 }
    expect camp.head_counts() == [4, 0]
  })
}

test "a kitchen that never got its reply is told the same portions again" with scenarios {
  with_camp(camp => {
    card = camp.register(camp.park, [("Ali Kaya", 40), ("Su Kaya", 9)]).card
    retrying = camp.with_key("lunch")
    expect retrying.serve(card).int_at("portions") == 2

    power_loss()
    start([])
    expect retrying.serve(card).int_at("portions") == 2
    expect camp.serve(card).int_at("portions") == 0
  })
}

test "whatever fails, a breakfast that went home the evening before isn't due again"
    with scenarios {
  with_camp(camp => {
    card = camp.register(camp.park, [("Ali Kaya", 40), ("Su Kaya", 9)]).card
    retrying = camp.with_key("pack")
    expect camp.serve(card, meal: "breakfast").int_at("portions") == 2

    _ = simulate(() => retrying.collect_ahead(card))
    expect retrying.collect_ahead(card).int_at("portions") == 2
    power_loss()
    start([])
    expect camp.due(card, "breakfast").int_at("portions") == 0
    move_clock(19h)
    expect dated_portions(camp.due(card, "breakfast")) == ("2027-03-02", 0)
  })
}

test "a cancellation that's sent again doesn't cancel the serving that followed it" with scenarios {
  with_camp(camp => {
    card = camp.register(camp.park, [("Ali Kaya", 40), ("Su Kaya", 9)]).card
    retrying = camp.with_key("mistake")
    expect camp.serve(card).int_at("portions") == 2

    _ = simulate(() => retrying.cancel(card))
    expect retrying.cancel(card).int_at("portions") == 2
    expect camp.serve(card).int_at("portions") == 2
    expect retrying.cancel(card).int_at("portions") == 2
    expect camp.due(card).int_at("portions") == 0
  })
}

test "whatever fails, a family merge and its undo each happen whole, and once" with scenarios {
  with_camp(camp => {
    people: List<(Str, Int)> = [("Ali Kaya", 40), ("Su Kaya", 9), ("Can Kaya", 3)]
    (lost, kept) = (camp.register(camp.park, people), camp.register(camp.school, people[..2]))
    pairs = List.filled_by(2, at => (lost.people[at], kept.people[at]))
    (merging, undoing) = (camp.with_key("merge"), camp.with_key("undo"))

    _ = simulate(() => {
      reply = merging.merge_family(lost.card, kept.card, pairs)
      if reply.end is :status(201) { _ = undoing.undo_family_merge(reply.text_at("id")) }
    })

    expect camp.head_counts() is [3, 2] | [0, 3]
    id = merging.merge_family(lost.card, kept.card, pairs).text_at("id")
    expect undoing.undo_family_merge(id).status() == 200
    expect camp.people_on(lost.card) == lost.people and camp.people_on(kept.card) == kept.people
  })
}

// Uses each route once, so that the next two tests have working requests to vary.
fn set_up_team(name: Str) -> Customer {
  admin = enlist(signed_in("root"), "{name}-admin", "admin")
  coordinator = enlist(admin, name, "coordinator")
  volunteer = enlist(coordinator, "{name}-helper", "volunteer")
  (park, school) =
    (open_kitchen(coordinator, "{name} park"), open_kitchen(coordinator, "{name} school"))
  camp = Camp { coordinator, volunteer, park, school }

  people: List<(Text, Int)> = [("Ali {name}", 40), ("Can {name}", 19), ("Su {name}", 4)]
  entered = people.map(((typed, age)) => (typed[..], age))
  (first, second) = (camp.register(park, entered), camp.register(school, entered))
  _ = camp.name_collector(first.people[2], second.people[2])
  _ = camp.due(second.card)
  _ = camp.serve(second.card, [first.people[2]])
  _ = camp.serve(first.card)
  _ = camp.collect_ahead(first.card)
  _ = camp.cancel(first.card, [first.people[1]])
  _ = volunteer.get("/people?name=Ali+{name}")
  _ = camp.set_kitchen(second.card, park)

  _ = camp.merge(second.people[0], first.people[0])
  _ = camp.undo_merge(second.people[0])
  _ = camp.merge(second.people[0], first.people[0])

  own = camp.split([first.people[0]], first.card, school).text_at("number")
  _ = camp.move([first.people[1]], first.card, own)
  _ = camp.undo_join(camp.join(own, second.card).text_at("id"))
  _ = camp.join(own, first.card)

  (lost, kept) = (camp.register(park, entered), camp.register(school, entered))
  pairs = [(lost.people[0], kept.people[0])]
  _ = camp.undo_family_merge(camp.merge_family(lost.card, kept.card, pairs).text_at("id"))
  _ = camp.merge_family(lost.card, kept.card, pairs)

  Customer {
    people: [admin, coordinator, volunteer],
    refused: [
      (volunteer, "/accounts/*"),
      (volunteer, "/cancellations"),
      (volunteer, "/family-merges/*"),
      (volunteer, "/family-suspicions"),
      (volunteer, "/merges/*"),
      (volunteer, "/suspicions/*"),
      (volunteer, "POST /kitchens"),
    ],
  }
}

// All kitchens share one register, since families move between them.
test "strangers see nothing, and volunteers can't act as coordinators" with scenarios {
  set_time_limit(5m)
  access_test.run(with_server, set_up_team, [:shared("/*")])
}

test "no sequence of requests breaks a rule" (seed: request_search.Seed) with scenarios {
  set_time_limit(5m)
  request_search.run(with_server, seed, set_up_team)
}
