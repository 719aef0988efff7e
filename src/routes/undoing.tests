// What undoing a merge does to the cards, the collectors and the queue of suspicions.
import server/scenarios { kill, start }
import /src/scenes {
  Camp, Family, is_suspected, queue_of, texts_at, whole_family_queue, whole_queue, with_camp,
}

with scenarios

// Returns card A and card B.
fn register_ucars(camp: Camp) -> (Family, Family) {
  a = camp.register(camp.park, [("Ayşe Uçar", 35), ("Ece", 4)])
  b = camp.register(camp.park, [("Ayşe Uçar", 35), ("Ece Uçar", 4), ("Mert Uçar", 6)])
  expect queue_of(camp) == ["likely, Ayşe Uçar, Ayşe Uçar", "likely, Ece, Ece Uçar"]
  (a, b)
}

fn dismiss_first(camp: Camp) {
  id = whole_queue(camp)[0].id
  expect camp.dismiss(id).status() == 204
}

test "after a mistaken merge is undone, the other person eats on their own card" {
  with_camp(camp => {
    ali = camp.register(camp.park, [("Ali Kaya", 40)])
    cousin = camp.register(camp.school, [("ALİ KAYA", 42)])
    expect camp.merge(cousin.people[0], ali.people[0]).status() == 201
    expect camp.serve(ali.card).int_at("portions") == 1
    expect texts_at(camp.coordinator.get("/merges"), "merges", "duplicate.id") == cousin.people

    expect camp.as_volunteer().undo_merge(cousin.people[0]).status() == 403
    expect camp.undo_merge(cousin.people[0]).text_at("card") == cousin.card
    expect camp.undo_merge(cousin.people[0]).status() == 404
    expect camp.serve(cousin.card).int_at("portions") == 1 and camp.head_counts() == [1, 1]
    expect queue_of(camp) == ["possible, Ali Kaya, ALİ KAYA"]
  })
}

test "a mistaken merge doesn't cost someone a suspicion under their earlier name" {
  with_camp(camp => {
    [ayse, maiden, stranger] = ["Ayşe Kaya", "Ayşe Demir", "Zeynep Öz"].map(
      name => camp.register(camp.park, [(name, 30)]).people[0]
    ) else panic("there are three")
    expect camp.merge(maiden, ayse).status() == 201
    again = camp.register(camp.school, [("Ayse Demir", 30)]).people[0]
    expect is_suspected(camp, ayse, again)

    expect camp.merge(ayse, stranger).status() == 201 and camp.undo_merge(ayse).status() == 200
    expect is_suspected(camp, ayse, again)
  })
}

test "undoing a merge with the wrong child brings back the true suspicion, and no other" {
  with_camp(camp => {
    (a, b) = register_ucars(camp)
    expect camp.merge(a.people[0], b.people[0]).status() == 201
    expect camp.merge(a.people[1], b.people[2]).status() == 201
    expect queue_of(camp) == ["likely, Ece Uçar, Mert Uçar"]
    if each(false, true) { dismiss_first(camp) }
    kill()
    start([])

    expect camp.undo_merge(a.people[1]).status() == 200
    expect queue_of(camp) == ["likely, Ece, Ece Uçar"]
    expect whole_family_queue(camp).map(entry => entry.suspicions) == [whole_queue(camp)]
  })
}

test "so does undoing a family merge that paired the wrong child" {
  with_camp(camp => {
    (a, b) = register_ucars(camp)
    pairs = [(a.people[0], b.people[0]), (a.people[1], b.people[2])]
    id = camp.merge_family(a.card, b.card, pairs).text_at("id")
    expect camp.undo_family_merge(id).status() == 200
    expect queue_of(camp) == ["likely, Ayşe Uçar, Ayşe Uçar", "likely, Ece, Ece Uçar"]
    expect whole_family_queue(camp).map(entry => entry.suspicions) == [whole_queue(camp)]
  })
}

test "an undo takes back a suspicion that was raised since by the duplicate's name" {
  with_camp(camp => {
    ela = camp.register(camp.park, [("Ela Işık", 4)]).people[0]
    mert = camp.register(camp.park, [("Mert Işık", 6)]).people[0]
    expect camp.merge(ela, mert).status() == 201
    _ = camp.register(camp.park, [("Ela Işık", 4)])
    expect queue_of(camp) == ["possible, Mert Işık, Ela Işık"]

    expect camp.undo_merge(ela).status() == 200
    expect queue_of(camp) == ["possible, Ela Işık, Ela Işık"]
  })
}

test "an undo leaves the kept record its own suspicions" {
  with_camp(camp => {
    hasans = List.filled_by(3, _ => camp.register(camp.park, [("Hasan Polat", 50)]).people[0])
    before = whole_queue(camp).map(row => (row.earlier, row.later)).sorted()
    expect before.size == 3
    expect camp.merge(hasans[0], hasans[1]).status() == 201 and whole_queue(camp).size == 1
    expect camp.undo_merge(hasans[0]).status() == 200
    expect whole_queue(camp).map(row => (row.earlier, row.later)).sorted() == before
  })
}

test "an undo leaves a suspicion of the kept record's own at its own strength" {
  with_camp(camp => {
    kept = camp.register(camp.park, [("Hasan Polat", 50)])
    both = List.filled_by(2, _ => camp.register(camp.park, [("Hasan Polat", 50), ("Su Polat", 9)]))
    before = whole_queue(camp)
    expect before.map(row => row.strength) == ["likely", "likely", "possible", "possible"]
    expect camp.merge(both[0].people[0], kept.people[0]).status() == 201
    expect whole_queue(camp).map(row => row.strength) == ["likely", "likely"]

    // The duplicate's suspicions can't be decided while they're out of the queue.
    expect camp.dismiss(before[0].id).status() == 404
    expect camp.undo_merge(both[0].people[0]).status() == 200
    expect whole_queue(camp) == before
  })
}

test "an undo reopens a suspicion that was open in spite of an older duplicate's dismissal" {
  with_camp(camp => {
    [older, _] = [30, 36].map(age => camp.register(camp.park, [("Ali Kaya", age)]).people[0])
      else panic("there are two")
    dismiss_first(camp)
    [ali, stranger] = ["Ali Kaya", "Can Öz"].map(
      name => camp.register(camp.park, [(name, 42)]).people[0]
    ) else panic("there are two")
    expect camp.merge(older, ali).status() == 201
    before = whole_queue(camp)
    expect before.size == 1

    expect camp.merge(ali, stranger).status() == 201 and camp.undo_merge(ali).status() == 200
    expect whole_queue(camp) == before
  })
}

test "a suspicion comes back against whoever the other record has been merged into" {
  with_camp(camp => {
    (a, b) = register_ucars(camp)
    baby = camp.register(camp.park, [("Bebek", 4)]).people[0]
    merges = [(a.people[1], b.people[2]), (b.people[1], baby)]
    expect camp.merge(a.people[0], b.people[0]).status() == 201
    for at in each([0, 1], [1, 0]) {
      expect camp.merge(merges[at].0, merges[at].1).status() == 201
    }

    expect queue_of(camp) == ["likely, Mert Uçar, Bebek"]

    expect camp.undo_merge(a.people[1]).status() == 200
    expect queue_of(camp) == ["likely, Ece, Bebek"]
    expect camp.undo_merge(b.people[1]).status() == 200
    expect queue_of(camp) == ["likely, Ece, Ece Uçar"]
  })
}

test "a given name that only matched because a duplicate linked two cards is taken back" {
  with_camp(camp => {
    _ = camp.register(camp.park, [("Ece Uçar", 4), ("Mert Uçar", 6), ("Can Uçar", 9)])
    ece = camp.register(camp.park, [("Ece Ucar", 4)]).people[0]
    mert = camp.register(camp.park, [("Mert", 6), ("Can", 9)]).people[0]
    expect camp.merge(ece, mert).status() == 201
    expect queue_of(camp).has("likely, Mert Uçar, Mert")

    // Can isn't the kept record, so his suspicion doesn't lapse.
    expect camp.undo_merge(ece).status() == 200
    expect queue_of(camp) == ["likely, Can Uçar, Can", "possible, Ece Uçar, Ece Ucar"]
  })
}

test "an undo leaves the kept record what another duplicate gave it, whatever was corrected" {
  with_camp(camp => {
    [kept, first, second] = ["Ayşe Kaya", "Ayşe Demir", "AYŞE DEMİR"].map(
      name => camp.register(camp.park, [(name, 30)]).people[0]
    ) else panic("there are three")
    for duplicate in [first, second] { expect camp.merge(duplicate, kept).status() == 201 }
    again = camp.register(camp.school, [("Ayse Demir", 30)]).people[0]
    expect camp.correct(again, "Zeynep Öz", 30).status() == 200

    (one, other) = each((first, second), (second, first))
    expect camp.undo_merge(one).status() == 200 and is_suspected(camp, kept, again)
    expect camp.undo_merge(other).status() == 200 and not is_suspected(camp, kept, again)
  })
}

test "an undone merge returns someone to their family, even on a card that's now full" {
  with_camp(camp => {
    ali = camp.register(camp.school, [("Ali Kaya", 40)])
    cousins = camp.register(camp.park, [("Ali Kaya", 42), ("Su Kaya", 9)])
    dormitory = camp.register(camp.park, List.filled(49, ("Can", 20)))
    expect camp.merge(cousins.people[0], ali.people[0]).status() == 201
    expect camp.join(cousins.card, dormitory.card).status() == 201

    expect camp.undo_merge(cousins.people[0]).text_at("card") == dormitory.card
    expect camp.serve(dormitory.card).int_at("portions") == 51
  })
}

test "an undo revives a child's old card, even though his mother has left it" {
  with_camp(camp => {
    a = camp.register(camp.park, [("Su Ak", 30), ("Cem Ak", 8)])
    b = camp.register(camp.park, [("Cem Ak", 9)])
    (su, cem) = (a.people[0], a.people[1])
    expect camp.merge(cem, b.people[0]).status() == 201
    c = camp.split([su], a.card, camp.park).text_at("number")
    expect camp.card(a.card).text_at("see_card") == c

    expect camp.undo_merge(cem).status() == 200
    revived = camp.card(a.card)
    expect revived.text_at("status") == "live" and not revived.contains("see_card")
    expect camp.people_on(a.card) == [cem] and camp.people_on(c) == [su]
  })
}

test "an undo doesn't restore a collector who was replaced meanwhile" {
  with_camp(camp => {
    first = camp.register(camp.park, [("Gül Demir", 84)]).people[0]
    second = camp.register(camp.park, [("Gül Demir", 80)]).people[0]
    zehra = camp.register(camp.park, [("Zehra Er", 40)])
    veli = camp.register(camp.park, [("Veli Tan", 60)])
    expect camp.name_collector(first, zehra.people[0]).status() == 200
    expect camp.merge(first, second).status() == 201
    expect camp.name_collector(second, veli.people[0]).status() == 200

    expect camp.undo_merge(first).status() == 200
    expect texts_at(camp.person(first), "collectors", "id").is_empty()
    expect texts_at(camp.person(second), "collectors", "id") == veli.people
    refusal = camp.serve(zehra.card, [first])
    expect refusal.status() == 409 and refusal.text_at("error") == "not_on_card"
  })
}
