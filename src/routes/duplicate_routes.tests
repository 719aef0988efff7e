// Dismissing suspicions and merging records. Spotting duplicates is in matching.tests, and undoing
// a merge is in undoing.tests.
import tasks
import server/scenarios { move_clock }
import /src/scenes { queue_of, texts_at, whole_queue, with_camp }

with scenarios

test "only a coordinator dismisses a suspicion, and it doesn't come back" {
  with_camp(camp => {
    _ = camp.register(camp.park, [("Ali Kaya", 40)])
    other = camp.register(camp.park, [("Ali Kaya", 42)])
    id = camp.coordinator.get("/suspicions").text_at("suspicions.0.id")
    expect camp.as_volunteer().dismiss(id).status() == 403
    expect camp.dismiss(id).status() == 204

    _ = camp.add_person(other.card, "Su Kaya", 3)
    expect queue_of(camp).is_empty() and camp.head_counts() == [3, 0]
  })
}

test "a dismissal may be repeated, but not for an unknown suspicion" {
  with_camp(camp => {
    for name in ["Nur Gül", "Gülnur"] { _ = camp.register(camp.park, [(name, 30)]) }
    expect queue_of(camp) == ["possible, Nur Gül, Gülnur"]
    id = whole_queue(camp)[0].id
    for _ in 0..2 { expect camp.dismiss(id).status() == 204 }
    expect queue_of(camp).is_empty()
    expect camp.dismiss("unknown").status() == 404
  })
}

test "a dismissed pair doesn't come back when one of them is merged into another record" {
  with_camp(camp => {
    ali = camp.register(camp.park, [("Ali Kaya", 40)])
    cousin = camp.register(camp.park, [("Ali Kaya", 42)])
    id = camp.coordinator.get("/suspicions").text_at("suspicions.0.id")
    expect camp.dismiss(id).status() == 204

    unnamed = camp.register(camp.school, [("Bilinmiyor", 42)])
    expect camp.merge(cousin.people[0], unnamed.people[0]).status() == 201
    _ = camp.add_person(ali.card, "Su Kaya", 3)
    expect queue_of(camp).is_empty()

    // The dismissal covers the other record only while the merge stands.
    expect camp.correct(unnamed.people[0], "ALİ KAYA", 34).status() == 200
    expect queue_of(camp).is_empty()
    expect camp.undo_merge(cousin.people[0]).status() == 200
    expect queue_of(camp) == ["possible, Ali Kaya, ALİ KAYA"]
  })
}

test "a coordinator's merge leaves a person on one card" {
  with_camp(camp => {
    first = camp.register(camp.park, [("Ayşe Yılmaz", 35), ("Elif Yılmaz", 4)])
    second = camp.register(camp.school, [("Ayse Yilmaz", 35)])
    (kept, duplicate) = (first.people[0], second.people[0])
    expect camp.as_volunteer().merge(duplicate, kept).status() == 403
    expect camp.merge(kept, kept).text_at("error") == "same_person"
    expect camp.merge(duplicate, kept).text_at("duplicates.0.id") == duplicate

    expect queue_of(camp).is_empty() and camp.head_counts() == [2, 0]
    expect camp.card(second.card).text_at("see_card") == first.card
    expect camp.person(duplicate).text_at("card") == first.card
    expect texts_at(camp.volunteer.get("/people?name=ayse+yilmaz"), "people", "id") == [kept]
  })
}

test "correcting a merged duplicate finds a third registration" {
  with_camp(camp => {
    [kept, duplicate, _] = ["Ayşe Kaya", "Bilinmiyor", "Ayşe Demir"].map(
      name => camp.register(camp.park, [(name, 30)]).people[0]
    ) else panic("there are three")
    expect camp.merge(duplicate, kept).status() == 201
    expect camp.correct(duplicate, "Ayse Demir", 30).status() == 200
    expect queue_of(camp) == ["possible, Ayşe Kaya, Ayşe Demir"]
  })
}

test "a child's given name is recognized in a duplicate that was merged into her" {
  with_camp(camp => {
    family = camp.register(camp.park, [("Gül Kaya", 30), ("Bebek", 2)])
    named = camp.register(camp.park, [("Elif Kaya", 2)])
    expect camp.merge(named.people[0], family.people[1]).status() == 201
    _ = camp.register(camp.school, [("Gul Kaya", 30), ("Elif", 2)])
    expect queue_of(camp) == ["likely, Gül Kaya, Gul Kaya", "likely, Bebek, Elif"]
  })
}

test "two opposite merges at once don't leave the person without a card" {
  with_camp(camp => {
    ids = camp.register(camp.park, [("Ali Kaya", 40), ("Ali Kaya", 40)]).people
    statuses =
      simulate(only: [], () => tasks.map_index(2, at => camp.merge(ids[at], ids[1 - at]).status()))
    expect statuses.sorted() == [201, 409] and camp.head_counts() == [1, 0]
  })
}

test "someone who registered three times keeps their suspicions, their meal and their neighbor" {
  with_camp(camp => {
    [a, b, c] = [70, 78, 86].map(age => camp.register(camp.park, [("Gül Demir", age)]))
      else panic("there are three")
    neighbor = camp.register(camp.park, [("Ali Kaya", 40)])
    expect camp.name_collector(b.people[0], neighbor.people[0]).status() == 200
    expect camp.serve(b.card).int_at("portions") == 1

    expect camp.merge(b.people[0], c.people[0]).status() == 201
    left = camp.coordinator.get("/suspicions")
    expect texts_at(left, "suspicions", "earlier.id") == a.people
    expect texts_at(left, "suspicions", "later.id") == c.people

    expect camp.merge(c.people[0], a.people[0]).status() == 201
    expect camp.serve(a.card).int_at("portions") == 0

    neighbor_again = camp.register(camp.park, [("Ali Kaya", 40)])
    expect camp.merge(neighbor.people[0], neighbor_again.people[0]).status() == 201
    expect texts_at(camp.due(neighbor_again.card), "neighbors", "id") == a.people
  })
}

test "the merges in force are listed newest first, across pages" {
  with_camp(camp => {
    ids = camp.register(camp.park, List.filled(5, ("Ali Kaya", 40))).people
    for at in [2, 4, 1, 3] {
      expect camp.merge(ids[at], ids[0]).status() == 201
      move_clock(1m)
    }

    expect camp.undo_merge(ids[4]).status() == 200
    first = camp.coordinator.get("/merges?limit=2")
    expect texts_at(first, "merges", "duplicate.id") == [ids[3], ids[1]]
    second = camp.coordinator.get("/merges?limit=2&from={first.text_at("next")}")
    expect texts_at(second, "merges", "duplicate.id") == [ids[2]]
    expect second.text_at("merges.0.into.id") == ids[0]
    expect second.text_at("merges.0.by")
      == camp.coordinator.get("/accounts").text_at("accounts.1.id")
  })
}
