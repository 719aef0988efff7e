// Who is suspected of registering twice, and how strongly.
import server/scenarios
import /src/scenes { is_suspected, queue_of, texts_at, whole_family_queue, whole_queue, with_camp }

with scenarios

// Registers two people who live alone, in each order, and checks the queue and both searches.
fn check_matching(one: Str, other: Str, do_match: Bool) {
  with_camp(camp => {
    names = each([one, other], [other, one])
    ids = names.map(name => camp.register(camp.park, [(name, 30)]).people[0])
    expect queue_of(camp) == if do_match { ["possible, {names[0]}, {names[1]}"] } else { [] }
    expect whole_family_queue(camp).flat_map(entry => entry.suspicions) == whole_queue(camp)
    for at, name in names {
      found = camp.volunteer.get("/people?name={name.percent_encode()}")
      expect texts_at(found, "people", "id").sorted() == if do_match { ids } else { [ids[at]] }
    }
  })
}

test "a family that registers again is suspected, and is fed on both cards meanwhile" {
  with_camp(camp => {
    first = camp.register(camp.park, [("Ayşe Yılmaz", 35), ("Çağrı Yılmaz", 6)])
    second = camp.register(camp.school, [("AYSE YILMAZ", 40), ("Cagri Yilmaz", 5)])
    expect queue_of(camp)
      == ["likely, Ayşe Yılmaz, AYSE YILMAZ", "likely, Çağrı Yılmaz, Cagri Yilmaz"]
    for family in [first, second] { expect camp.serve(family.card).int_at("portions") == 2 }
    expect camp.head_counts() == [2, 2]
  })
}

test "a name that's written by ear, without its ğ, is suspected and found" {
  (one, other) = each(
    ("Çağrı Doğan", "Cari Doan"),
    ("Tuba Akda", "Tuğba Akdağ"),
    ("Tuba Akda", "Tugba Akdag"),
    ("Uğur Dağ", "Uur Da"),
    ("Ayşe Gül Er", "Aysegul Er"),
  )

  check_matching(one, other, do_match: true)
}

test "a symbol in place of a letter is one typo" {
  (one, other, do_match) = each(
    ("Ayşe Yılmaz", "Ay;e Yilmaz", true),
    ("Ayşe Yılmaz", "Ay$e Yılmaz", true),
    ("Ayşe Yılmaz", "Ay?e Yılmaz", true),
    ("Ayşe Yılmaz", "Yılmaz,Ayşe", true),
    ("Mehmet Doğan", "Meh,et Doğan", true),
    ("Ayşe Yılmaz", "Ay$e Yılmas", false),
  )

  check_matching(one, other, do_match)
}

test "a name matches with its surname first and no space" {
  (one, other, do_match) = each(
    ("Ayşe Çelik", "ÇelikAyşe", true),
    ("Ayşe Çelik", "CelikAyse", true),
    ("Ayşe Nur Yılmaz", "YılmazAyşeNur", true),
    ("Nurgül", "Gülnur", false),
    ("Nurgül Kaya", "Gülnur Kaya", false),
  )

  check_matching(one, other, do_match)
}

test "a shared companion puts a suspicion at the front of the queue" {
  with_camp(camp => {
    for name in ["Ali Kaya", "ALİ KAYA"] { _ = camp.register(camp.park, [(name, 40)]) }
    _ = camp.register(camp.park, [("Gül Öz", 30), ("Su Öz", 3)])
    again = camp.register(camp.school, [("Gul Oz", 30)])
    expect queue_of(camp) == ["possible, Ali Kaya, ALİ KAYA", "possible, Gül Öz, Gul Oz"]

    _ = camp.add_person(again.card, "Su Oz", 3)
    expect queue_of(camp)
      == ["likely, Gül Öz, Gul Oz", "likely, Su Öz, Su Oz", "possible, Ali Kaya, ALİ KAYA"]
    next = camp.coordinator.get("/suspicions?limit=2").text_at("next")
    expect camp.coordinator.get("/suspicions?from={next}").int_at("suspicions.size") == 1
  })
}

test "a child who's entered without a surname is recognized by who they're with" {
  with_camp(camp => {
    _ = camp.register(camp.park, [("Ayşe Yılmaz", 35), ("Işıl Yılmaz", 4), ("Can", 9)])
    _ = camp.register(camp.park, [("Işıl Demir", 4)])
    _ = camp.register(camp.school, [("Ayse Yilmaz", 35), ("Isil", 5), ("Can Yilmaz", 60)])
    expect queue_of(camp) == ["likely, Ayşe Yılmaz, Ayse Yilmaz", "likely, Işıl Yılmaz, Isil"]
  })
}

test "a child without a surname is recognized even if her father has 40 namesakes" {
  with_camp(camp => {
    for _ in 0..40 { _ = camp.register(camp.park, [("Mehmet Yılmaz", 40)]) }
    first = camp.register(camp.park, [("Şükran Yılmaz", 38), ("Elif Yılmaz", 4)])
    again = camp.register(camp.school, [("Mehmet Yılmaz", 40), ("Sukran Yilmaz", 38), ("Elif", 4)])
    expect is_suspected(camp, first.people[1], again.people[2])
  })
}

test "a child without a surname is recognized whether she's Ayşe Nur or Ayşenur" {
  with_camp(camp => {
    (full, given) = each(("Ayşe Nur Yılmaz", "Aysenur"), ("Ayşenur Yılmaz", "Ayse Nur"))
    _ = camp.register(camp.park, [("Gül Yılmaz", 35), (full, 4)])
    _ = camp.register(camp.school, [("Gul Yilmaz", 35), (given, 4)])
    expect queue_of(camp) == ["likely, Gül Yılmaz, Gul Yilmaz", "likely, {full}, {given}"]
  })
}

test "a child who was found alone is recognized once she's back with her mother" {
  with_camp(camp => {
    _ = camp.register(camp.park, [("Ayşe Yılmaz", 35), ("Işıl Yılmaz", 4)])
    mother = camp.register(camp.school, [("Ayse Yilmaz", 35)])
    child = camp.register(camp.school, [("Isil", 5)])
    expect queue_of(camp) == ["possible, Ayşe Yılmaz, Ayse Yilmaz"]

    _ = if each(false, true) {
      camp.join(child.card, mother.card)
    } else {
      camp.move(child.people, child.card, mother.card)
    }

    expect queue_of(camp) == ["likely, Ayşe Yılmaz, Ayse Yilmaz", "likely, Işıl Yılmaz, Isil"]
  })
}

test "twins and a grandfather's namesake aren't suspected, but someone entered twice is" {
  with_camp(camp => {
    family = camp.register(camp.park, [("Ercan Öz", 7), ("Erkan Öz", 7), ("Ercan Öz", 70)])
    expect queue_of(camp).is_empty()
    _ = camp.correct(family.people[1], "Ercan Oz", 7)
    expect queue_of(camp) == ["possible, Ercan Öz, Ercan Oz"]
  })
}

test "among many namesakes, the one with the same companion is found" {
  with_camp(camp => {
    for _ in 0..7 { _ = camp.register(camp.park, [("Mehmet Kaya", 40)]) }
    _ = camp.register(camp.park, [("Mehmed Kaya", 45), ("Şule Kaya", 41)])
    before = queue_of(camp).size
    _ = camp.register(camp.park, [("MEHMET KAYA", 40), ("Sule Kaya", 40)])
    expect queue_of(camp)[0] == "likely, Mehmed Kaya, MEHMET KAYA"
    expect queue_of(camp).size == before + 5 + 1
  })
}

test "a misspelled name is suspected behind 100 people who only share part of it" {
  set_time_limit(120s)
  with_camp(camp => {
    first = camp.register(camp.park, [("Hanan Muhammed el Ali", 35)])
    for name in ["Hatice Hasan Muhammed el Ali", "Halid Hüseyin Muhammed el Ali"] {
      _ = camp.register(camp.park, List.filled(50, (name, 33)))
    }

    again = camp.register(camp.school, [("Hanna Muhammed el Ali", 35)])
    expect is_suspected(camp, first.people[0], again.people[0])
  })
}
