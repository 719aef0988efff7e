import tasks
import server/scenarios { kill, move_clock, start }
import /src/scenes { Camp, Family, texts_at, whole_family_queue, whole_queue, with_camp }

with scenarios

// Returns a line for each open suspicion.
fn queue_of(camp: Camp) -> List<Text> {
  reply = camp.coordinator.get("/suspicions?limit=100")
  List.filled_by(reply.int_at("suspicions.size"), at => {
    parts = ["strength", "earlier.name", "later.name"]
    parts.map(part => reply.text_at("suspicions.{at}.{part}")).join(", ")
  })
}

fn is_suspected(camp: Camp, earlier: Str, later: Str) -> Bool {
  whole_queue(camp).any(row => row.earlier == earlier and row.later == later)
}

test "a family that registers again is suspected, and is fed on both cards meanwhile" {
  with_camp(camp => {
    first = camp.register(camp.park, [("Ayşe Yılmaz", 35), ("Çağrı Yılmaz", 6)])
    second = camp.register(camp.school, [("AYSE YILMAZ", 40), ("Cagri Yilmaz", 5)])
    expect queue_of(camp)
      == ["likely, Ayşe Yılmaz, AYSE YILMAZ", "likely, Çağrı Yılmaz, Cagri Yilmaz"]
    for family in [first, second] { expect camp.serve(family.card).int_at("portions") == 2 }
    expect camp.head_counts() == [2, 2]
  })
}

// Registers two people who live alone, in each order, and checks the queue and both searches.
fn check_matching(one: Str, other: Str, do_match: Bool) {
  with_camp(camp => {
    names = each([one, other], [other, one])
    ids = names.map(name => camp.register(camp.park, [(name, 30)]).people[0])
    expect queue_of(camp) == if do_match { ["possible, {names[0]}, {names[1]}"] } else { [] }
    expect whole_family_queue(camp).flat_map(entry => entry.suspicions) == whole_queue(camp)
    for at, name in names {
      found = camp.volunteer.get("/people?name={name.percent_encode()}")
      expect texts_at(found, "people", "id").sorted() == if do_match { ids } else { [ids[at]] }
    }
  })
}

test "a name that's written by ear, without its ğ, is suspected and found" {
  (one, other) = each(
    ("Çağrı Doğan", "Cari Doan"),
    ("Tuba Akda", "Tuğba Akdağ"),
    ("Tuba Akda", "Tugba Akdag"),
    ("Uğur Dağ", "Uur Da"),
    ("Ayşe Gül Er", "Aysegul Er"),
  )

  check_matching(one, other, do_match: true)
}

test "a symbol in place of a letter is one typo" {
  (one, other, do_match) = each(
    ("Ayşe Yılmaz", "Ay;e Yilmaz", true),
    ("Ayşe Yılmaz", "Ay$e Yılmaz", true),
    ("Ayşe Yılmaz", "Ay?e Yılmaz", true),
    ("Ayşe Yılmaz", "Yılmaz,Ayşe", true),
    ("Mehmet Doğan", "Meh,et Doğan", true),
    ("Ayşe Yılmaz", "Ay$e Yılmas", false),
  )

  check_matching(one, other, do_match)
}

test "a name matches with its surname first and no space" {
  (one, other, do_match) = each(
    ("Ayşe Çelik", "ÇelikAyşe", true),
    ("Ayşe Çelik", "CelikAyse", true),
    ("Ayşe Nur Yılmaz", "YılmazAyşeNur", true),
    ("Nurgül", "Gülnur", false),
    ("Nurgül Kaya", "Gülnur Kaya", false),
  )

  check_matching(one, other, do_match)
}

test "a shared companion puts a suspicion at the front of the queue" {
  with_camp(camp => {
    for name in ["Ali Kaya", "ALİ KAYA"] { _ = camp.register(camp.park, [(name, 40)]) }
    _ = camp.register(camp.park, [("Gül Öz", 30), ("Su Öz", 3)])
    again = camp.register(camp.school, [("Gul Oz", 30)])
    expect queue_of(camp) == ["possible, Ali Kaya, ALİ KAYA", "possible, Gül Öz, Gul Oz"]

    _ = camp.add_person(again.card, "Su Oz", 3)
    expect queue_of(camp)
      == ["likely, Gül Öz, Gul Oz", "likely, Su Öz, Su Oz", "possible, Ali Kaya, ALİ KAYA"]
    next = camp.coordinator.get("/suspicions?limit=2").text_at("next")
    expect camp.coordinator.get("/suspicions?from={next}").int_at("suspicions.size") == 1
  })
}

test "a child who's entered without a surname is recognized by who they're with" {
  with_camp(camp => {
    _ = camp.register(camp.park, [("Ayşe Yılmaz", 35), ("Işıl Yılmaz", 4), ("Can", 9)])
    _ = camp.register(camp.park, [("Işıl Demir", 4)])
    _ = camp.register(camp.school, [("Ayse Yilmaz", 35), ("Isil", 5), ("Can Yilmaz", 60)])
    expect queue_of(camp) == ["likely, Ayşe Yılmaz, Ayse Yilmaz", "likely, Işıl Yılmaz, Isil"]
  })
}

test "a child without a surname is recognized even if her father has 40 namesakes" {
  with_camp(camp => {
    for _ in 0..40 { _ = camp.register(camp.park, [("Mehmet Yılmaz", 40)]) }
    first = camp.register(camp.park, [("Şükran Yılmaz", 38), ("Elif Yılmaz", 4)])
    again = camp.register(camp.school, [("Mehmet Yılmaz", 40), ("Sukran Yilmaz", 38), ("Elif", 4)])
    expect is_suspected(camp, first.people[1], again.people[2])
  })
}

test "a child without a surname is recognized whether she's Ayşe Nur or Ayşenur" {
  with_camp(camp => {
    (full, given) = each(("Ayşe Nur Yılmaz", "Aysenur"), ("Ayşenur Yılmaz", "Ayse Nur"))
    _ = camp.register(camp.park, [("Gül Yılmaz", 35), (full, 4)])
    _ = camp.register(camp.school, [("Gul Yilmaz", 35), (given, 4)])
    expect queue_of(camp) == ["likely, Gül Yılmaz, Gul Yilmaz", "likely, {full}, {given}"]
  })
}

test "a child who was found alone is recognized once she's back with her mother" {
  with_camp(camp => {
    _ = camp.register(camp.park, [("Ayşe Yılmaz", 35), ("Işıl Yılmaz", 4)])
    mother = camp.register(camp.school, [("Ayse Yilmaz", 35)])
    child = camp.register(camp.school, [("Isil", 5)])
    expect queue_of(camp) == ["possible, Ayşe Yılmaz, Ayse Yilmaz"]

    _ = if each(false, true) {
      camp.join(child.card, mother.card)
    } else {
      camp.move(child.people, child.card, mother.card)
    }

    expect queue_of(camp) == ["likely, Ayşe Yılmaz, Ayse Yilmaz", "likely, Işıl Yılmaz, Isil"]
  })
}

test "twins and a grandfather's namesake aren't suspected, but someone entered twice is" {
  with_camp(camp => {
    family = camp.register(camp.park, [("Ercan Öz", 7), ("Erkan Öz", 7), ("Ercan Öz", 70)])
    expect queue_of(camp).is_empty()
    _ = camp.correct(family.people[1], "Ercan Oz", 7)
    expect queue_of(camp) == ["possible, Ercan Öz, Ercan Oz"]
  })
}

test "among many namesakes, the one with the same companion is found" {
  with_camp(camp => {
    for _ in 0..7 { _ = camp.register(camp.park, [("Mehmet Kaya", 40)]) }
    _ = camp.register(camp.park, [("Mehmed Kaya", 45), ("Şule Kaya", 41)])
    before = queue_of(camp).size
    _ = camp.register(camp.park, [("MEHMET KAYA", 40), ("Sule Kaya", 40)])
    expect queue_of(camp)[0] == "likely, Mehmed Kaya, MEHMET KAYA"
    expect queue_of(camp).size == before + 5 + 1
  })
}

test "a misspelled name is suspected behind 100 people who only share part of it" {
  set_time_limit(120s)
  with_camp(camp => {
    first = camp.register(camp.park, [("Hanan Muhammed el Ali", 35)])
    for name in ["Hatice Hasan Muhammed el Ali", "Halid Hüseyin Muhammed el Ali"] {
      _ = camp.register(camp.park, List.filled(50, (name, 33)))
    }

    again = camp.register(camp.school, [("Hanna Muhammed el Ali", 35)])
    expect is_suspected(camp, first.people[0], again.people[0])
  })
}

test "only a coordinator dismisses a suspicion, and it doesn't come back" {
  with_camp(camp => {
    _ = camp.register(camp.park, [("Ali Kaya", 40)])
    other = camp.register(camp.park, [("Ali Kaya", 42)])
    id = camp.coordinator.get("/suspicions").text_at("suspicions.0.id")
    expect camp.as_volunteer().dismiss(id).status() == 403
    expect camp.dismiss(id).status() == 204

    _ = camp.add_person(other.card, "Su Kaya", 3)
    expect queue_of(camp).is_empty() and camp.head_counts() == [3, 0]
  })
}

test "a dismissal may be repeated, but not for an unknown suspicion" {
  with_camp(camp => {
    for name in ["Nur Gül", "Gülnur"] { _ = camp.register(camp.park, [(name, 30)]) }
    expect queue_of(camp) == ["possible, Nur Gül, Gülnur"]
    id = whole_queue(camp)[0].id
    for _ in 0..2 { expect camp.dismiss(id).status() == 204 }
    expect queue_of(camp).is_empty()
    expect camp.dismiss("unknown").status() == 404
  })
}

test "a dismissed pair doesn't come back when one of them is merged into another record" {
  with_camp(camp => {
    ali = camp.register(camp.park, [("Ali Kaya", 40)])
    cousin = camp.register(camp.park, [("Ali Kaya", 42)])
    id = camp.coordinator.get("/suspicions").text_at("suspicions.0.id")
    expect camp.dismiss(id).status() == 204

    unnamed = camp.register(camp.school, [("Bilinmiyor", 42)])
    expect camp.merge(cousin.people[0], unnamed.people[0]).status() == 201
    _ = camp.add_person(ali.card, "Su Kaya", 3)
    expect queue_of(camp).is_empty()

    // The dismissal covers the other record only while the merge stands.
    expect camp.correct(unnamed.people[0], "ALİ KAYA", 34).status() == 200
    expect queue_of(camp).is_empty()
    expect camp.undo_merge(cousin.people[0]).status() == 200
    expect queue_of(camp) == ["possible, Ali Kaya, ALİ KAYA"]
  })
}

test "a coordinator's merge leaves a person on one card" {
  with_camp(camp => {
    first = camp.register(camp.park, [("Ayşe Yılmaz", 35), ("Elif Yılmaz", 4)])
    second = camp.register(camp.school, [("Ayse Yilmaz", 35)])
    (kept, duplicate) = (first.people[0], second.people[0])
    expect camp.as_volunteer().merge(duplicate, kept).status() == 403
    expect camp.merge(kept, kept).text_at("error") == "same_person"
    expect camp.merge(duplicate, kept).text_at("duplicates.0.id") == duplicate

    expect queue_of(camp).is_empty() and camp.head_counts() == [2, 0]
    expect camp.card(second.card).text_at("see_card") == first.card
    expect camp.person(duplicate).text_at("card") == first.card
    expect texts_at(camp.volunteer.get("/people?name=ayse+yilmaz"), "people", "id") == [kept]
  })
}

test "correcting a merged duplicate finds a third registration" {
  with_camp(camp => {
    [kept, duplicate, _] = ["Ayşe Kaya", "Bilinmiyor", "Ayşe Demir"].map(
      name => camp.register(camp.park, [(name, 30)]).people[0]
    ) else panic("there are three")
    expect camp.merge(duplicate, kept).status() == 201
    expect camp.correct(duplicate, "Ayse Demir", 30).status() == 200
    expect queue_of(camp) == ["possible, Ayşe Kaya, Ayşe Demir"]
  })
}

test "a mistaken merge doesn't cost someone a suspicion under their earlier name" {
  with_camp(camp => {
    [ayse, maiden, stranger] = ["Ayşe Kaya", "Ayşe Demir", "Zeynep Öz"].map(
      name => camp.register(camp.park, [(name, 30)]).people[0]
    ) else panic("there are three")
    expect camp.merge(maiden, ayse).status() == 201
    again = camp.register(camp.school, [("Ayse Demir", 30)]).people[0]
    expect is_suspected(camp, ayse, again)

    expect camp.merge(ayse, stranger).status() == 201 and camp.undo_merge(ayse).status() == 200
    expect is_suspected(camp, ayse, again)
  })
}

test "a child's given name is recognized in a duplicate that was merged into her" {
  with_camp(camp => {
    family = camp.register(camp.park, [("Gül Kaya", 30), ("Bebek", 2)])
    named = camp.register(camp.park, [("Elif Kaya", 2)])
    expect camp.merge(named.people[0], family.people[1]).status() == 201
    _ = camp.register(camp.school, [("Gul Kaya", 30), ("Elif", 2)])
    expect queue_of(camp) == ["likely, Gül Kaya, Gul Kaya", "likely, Bebek, Elif"]
  })
}

test "two opposite merges at once don't leave the person without a card" {
  with_camp(camp => {
    ids = camp.register(camp.park, [("Ali Kaya", 40), ("Ali Kaya", 40)]).people
    statuses =
      simulate(only: [], () => tasks.map_index(2, at => camp.merge(ids[at], ids[1 - at]).status()))
    expect statuses.sorted() == [201, 409] and camp.head_counts() == [1, 0]
  })
}

test "someone who registered three times keeps their suspicions, their meal and their neighbor" {
  with_camp(camp => {
    [a, b, c] = [70, 78, 86].map(age => camp.register(camp.park, [("Gül Demir", age)]))
      else panic("there are three")
    neighbor = camp.register(camp.park, [("Ali Kaya", 40)])
    expect camp.name_collector(b.people[0], neighbor.people[0]).status() == 200
    expect camp.serve(b.card).int_at("portions") == 1

    expect camp.merge(b.people[0], c.people[0]).status() == 201
    left = camp.coordinator.get("/suspicions")
    expect texts_at(left, "suspicions", "earlier.id") == a.people
    expect texts_at(left, "suspicions", "later.id") == c.people

    expect camp.merge(c.people[0], a.people[0]).status() == 201
    expect camp.serve(a.card).int_at("portions") == 0

    neighbor_again = camp.register(camp.park, [("Ali Kaya", 40)])
    expect camp.merge(neighbor.people[0], neighbor_again.people[0]).status() == 201
    expect texts_at(camp.due(neighbor_again.card), "neighbors", "id") == a.people
  })
}

test "after a mistaken merge is undone, the other person eats on their own card" {
  with_camp(camp => {
    ali = camp.register(camp.park, [("Ali Kaya", 40)])
    cousin = camp.register(camp.school, [("ALİ KAYA", 42)])
    expect camp.merge(cousin.people[0], ali.people[0]).status() == 201
    expect camp.serve(ali.card).int_at("portions") == 1
    expect texts_at(camp.coordinator.get("/merges"), "merges", "duplicate.id") == cousin.people

    expect camp.as_volunteer().undo_merge(cousin.people[0]).status() == 403
    expect camp.undo_merge(cousin.people[0]).text_at("card") == cousin.card
    expect camp.undo_merge(cousin.people[0]).status() == 404
    expect camp.serve(cousin.card).int_at("portions") == 1 and camp.head_counts() == [1, 1]
    expect queue_of(camp) == ["possible, Ali Kaya, ALİ KAYA"]
  })
}

// Returns card A and card B.
fn register_ucars(camp: Camp) -> (Family, Family) {
  a = camp.register(camp.park, [("Ayşe Uçar", 35), ("Ece", 4)])
  b = camp.register(camp.park, [("Ayşe Uçar", 35), ("Ece Uçar", 4), ("Mert Uçar", 6)])
  expect queue_of(camp) == ["likely, Ayşe Uçar, Ayşe Uçar", "likely, Ece, Ece Uçar"]
  (a, b)
}

fn dismiss_first(camp: Camp) {
  id = whole_queue(camp)[0].id
  expect camp.dismiss(id).status() == 204
}

test "undoing a merge with the wrong child brings back the true suspicion, and no other" {
  with_camp(camp => {
    (a, b) = register_ucars(camp)
    expect camp.merge(a.people[0], b.people[0]).status() == 201
    expect camp.merge(a.people[1], b.people[2]).status() == 201
    expect queue_of(camp) == ["likely, Ece Uçar, Mert Uçar"]
    if each(false, true) { dismiss_first(camp) }
    kill()
    start([])

    expect camp.undo_merge(a.people[1]).status() == 200
    expect queue_of(camp) == ["likely, Ece, Ece Uçar"]
    expect whole_family_queue(camp).map(entry => entry.suspicions) == [whole_queue(camp)]
  })
}

test "so does undoing a family merge that paired the wrong child" {
  with_camp(camp => {
    (a, b) = register_ucars(camp)
    pairs = [(a.people[0], b.people[0]), (a.people[1], b.people[2])]
    id = camp.merge_family(a.card, b.card, pairs).text_at("id")
    expect camp.undo_family_merge(id).status() == 200
    expect queue_of(camp) == ["likely, Ayşe Uçar, Ayşe Uçar", "likely, Ece, Ece Uçar"]
    expect whole_family_queue(camp).map(entry => entry.suspicions) == [whole_queue(camp)]
  })
}

test "an undo takes back a suspicion that was raised since by the duplicate's name" {
  with_camp(camp => {
    ela = camp.register(camp.park, [("Ela Işık", 4)]).people[0]
    mert = camp.register(camp.park, [("Mert Işık", 6)]).people[0]
    expect camp.merge(ela, mert).status() == 201
    _ = camp.register(camp.park, [("Ela Işık", 4)])
    expect queue_of(camp) == ["possible, Mert Işık, Ela Işık"]

    expect camp.undo_merge(ela).status() == 200
    expect queue_of(camp) == ["possible, Ela Işık, Ela Işık"]
  })
}

test "an undo leaves the kept record its own suspicions" {
  with_camp(camp => {
    hasans = List.filled_by(3, _ => camp.register(camp.park, [("Hasan Polat", 50)]).people[0])
    before = whole_queue(camp).map(row => (row.earlier, row.later)).sorted()
    expect before.size == 3
    expect camp.merge(hasans[0], hasans[1]).status() == 201 and whole_queue(camp).size == 1
    expect camp.undo_merge(hasans[0]).status() == 200
    expect whole_queue(camp).map(row => (row.earlier, row.later)).sorted() == before
  })
}

test "an undo leaves a suspicion of the kept record's own at its own strength" {
  with_camp(camp => {
    kept = camp.register(camp.park, [("Hasan Polat", 50)])
    both = List.filled_by(2, _ => camp.register(camp.park, [("Hasan Polat", 50), ("Su Polat", 9)]))
    before = whole_queue(camp)
    expect before.map(row => row.strength) == ["likely", "likely", "possible", "possible"]
    expect camp.merge(both[0].people[0], kept.people[0]).status() == 201
    expect whole_queue(camp).map(row => row.strength) == ["likely", "likely"]

    // The duplicate's suspicions can't be decided while they're out of the queue.
    expect camp.dismiss(before[0].id).status() == 404
    expect camp.undo_merge(both[0].people[0]).status() == 200
    expect whole_queue(camp) == before
  })
}

test "an undo reopens a suspicion that was open in spite of an older duplicate's dismissal" {
  with_camp(camp => {
    [older, _] = [30, 36].map(age => camp.register(camp.park, [("Ali Kaya", age)]).people[0])
      else panic("there are two")
    dismiss_first(camp)
    [ali, stranger] = ["Ali Kaya", "Can Öz"].map(
      name => camp.register(camp.park, [(name, 42)]).people[0]
    ) else panic("there are two")
    expect camp.merge(older, ali).status() == 201
    before = whole_queue(camp)
    expect before.size == 1

    expect camp.merge(ali, stranger).status() == 201 and camp.undo_merge(ali).status() == 200
    expect whole_queue(camp) == before
  })
}

test "a suspicion comes back against whoever the other record has been merged into" {
  with_camp(camp => {
    (a, b) = register_ucars(camp)
    baby = camp.register(camp.park, [("Bebek", 4)]).people[0]
    merges = [(a.people[1], b.people[2]), (b.people[1], baby)]
    expect camp.merge(a.people[0], b.people[0]).status() == 201
    for at in each([0, 1], [1, 0]) {
      expect camp.merge(merges[at].0, merges[at].1).status() == 201
    }

    expect queue_of(camp) == ["likely, Mert Uçar, Bebek"]

    expect camp.undo_merge(a.people[1]).status() == 200
    expect queue_of(camp) == ["likely, Ece, Bebek"]
    expect camp.undo_merge(b.people[1]).status() == 200
    expect queue_of(camp) == ["likely, Ece, Ece Uçar"]
  })
}

test "a given name that only matched because a duplicate linked two cards is taken back" {
  with_camp(camp => {
    _ = camp.register(camp.park, [("Ece Uçar", 4), ("Mert Uçar", 6), ("Can Uçar", 9)])
    ece = camp.register(camp.park, [("Ece Ucar", 4)]).people[0]
    mert = camp.register(camp.park, [("Mert", 6), ("Can", 9)]).people[0]
    expect camp.merge(ece, mert).status() == 201
    expect queue_of(camp).has("likely, Mert Uçar, Mert")

    // Can isn't the kept record, so his suspicion doesn't lapse.
    expect camp.undo_merge(ece).status() == 200
    expect queue_of(camp) == ["likely, Can Uçar, Can", "possible, Ece Uçar, Ece Ucar"]
  })
}

test "an undo leaves the kept record what another duplicate gave it, whatever was corrected" {
  with_camp(camp => {
    [kept, first, second] = ["Ayşe Kaya", "Ayşe Demir", "AYŞE DEMİR"].map(
      name => camp.register(camp.park, [(name, 30)]).people[0]
    ) else panic("there are three")
    for duplicate in [first, second] { expect camp.merge(duplicate, kept).status() == 201 }
    again = camp.register(camp.school, [("Ayse Demir", 30)]).people[0]
    expect camp.correct(again, "Zeynep Öz", 30).status() == 200

    (one, other) = each((first, second), (second, first))
    expect camp.undo_merge(one).status() == 200 and is_suspected(camp, kept, again)
    expect camp.undo_merge(other).status() == 200 and not is_suspected(camp, kept, again)
  })
}

test "an undone merge returns someone to their family, even on a card that's now full" {
  with_camp(camp => {
    ali = camp.register(camp.school, [("Ali Kaya", 40)])
    cousins = camp.register(camp.park, [("Ali Kaya", 42), ("Su Kaya", 9)])
    dormitory = camp.register(camp.park, List.filled(49, ("Can", 20)))
    expect camp.merge(cousins.people[0], ali.people[0]).status() == 201
    expect camp.join(cousins.card, dormitory.card).status() == 201

    expect camp.undo_merge(cousins.people[0]).text_at("card") == dormitory.card
    expect camp.serve(dormitory.card).int_at("portions") == 51
  })
}

test "an undo revives a child's old card, even though his mother has left it" {
  with_camp(camp => {
    a = camp.register(camp.park, [("Su Ak", 30), ("Cem Ak", 8)])
    b = camp.register(camp.park, [("Cem Ak", 9)])
    (su, cem) = (a.people[0], a.people[1])
    expect camp.merge(cem, b.people[0]).status() == 201
    c = camp.split([su], a.card, camp.park).text_at("number")
    expect camp.card(a.card).text_at("see_card") == c

    expect camp.undo_merge(cem).status() == 200
    revived = camp.card(a.card)
    expect revived.text_at("status") == "live" and not revived.contains("see_card")
    expect camp.people_on(a.card) == [cem] and camp.people_on(c) == [su]
  })
}

test "an undo doesn't restore a collector who was replaced meanwhile" {
  with_camp(camp => {
    first = camp.register(camp.park, [("Gül Demir", 84)]).people[0]
    second = camp.register(camp.park, [("Gül Demir", 80)]).people[0]
    zehra = camp.register(camp.park, [("Zehra Er", 40)])
    veli = camp.register(camp.park, [("Veli Tan", 60)])
    expect camp.name_collector(first, zehra.people[0]).status() == 200
    expect camp.merge(first, second).status() == 201
    expect camp.name_collector(second, veli.people[0]).status() == 200

    expect camp.undo_merge(first).status() == 200
    expect texts_at(camp.person(first), "collectors", "id").is_empty()
    expect texts_at(camp.person(second), "collectors", "id") == veli.people
    refusal = camp.serve(zehra.card, [first])
    expect refusal.status() == 409 and refusal.text_at("error") == "not_on_card"
  })
}

test "the merges in force are listed newest first, across pages" {
  with_camp(camp => {
    ids = camp.register(camp.park, List.filled(5, ("Ali Kaya", 40))).people
    for at in [2, 4, 1, 3] {
      expect camp.merge(ids[at], ids[0]).status() == 201
      move_clock(1m)
    }

    expect camp.undo_merge(ids[4]).status() == 200
    first = camp.coordinator.get("/merges?limit=2")
    expect texts_at(first, "merges", "duplicate.id") == [ids[3], ids[1]]
    second = camp.coordinator.get("/merges?limit=2&from={first.text_at("next")}")
    expect texts_at(second, "merges", "duplicate.id") == [ids[2]]
    expect second.text_at("merges.0.into.id") == ids[0]
    expect second.text_at("merges.0.by")
      == camp.coordinator.get("/accounts").text_at("accounts.1.id")
  })
}
