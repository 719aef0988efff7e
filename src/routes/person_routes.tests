import server/scenarios
import /src/scenes { Camp, texts_at, with_camp }

with scenarios

fn cards_found(camp: Camp, query: Str) -> List<Text> {
  texts_at(camp.volunteer.get("/people?{query}"), "people", "card")
}

test "a lost card is found by a name and a rough age, with the closest first" {
  with_camp(camp => {
    misspelled = camp.register(camp.park, [("Şükrü Dogam", 60)]).card
    older = camp.register(camp.park, [("Şükrü Doğan", 65), ("Gül Doğan", 61)]).card
    child = camp.register(camp.school, [("Şükrü Doğan", 8)]).card

    expect cards_found(camp, "name=sukru+dogan&age=60") == [older, misspelled]
    expect cards_found(camp, "name=sukru+dogan") == [child, older, misspelled]
    expect cards_found(camp, "name=sukru+kaya").is_empty()
    found = camp.volunteer.get("/people?name=GUL+DOGAN")
    expect found.text_at("people.0.companions.0.name") == "Şükrü Doğan"
  })
}

test "someone is found by their corrected name" {
  with_camp(camp => {
    baby = camp.register(camp.park, [("Bebek", 0)])
    corrected = camp.correct(baby.people[0], "Umut Öz", 1)
    expect corrected.int_at("age") == 1
    expect cards_found(camp, "name=umut+oz") == [baby.card]
    expect cards_found(camp, "name=bebek").is_empty()
  })
}

test "a search shows the best 50, and says whether there are more" {
  with_camp(camp => {
    name = each("Ali Kaya", "Muhammed Nur Hasan Abdullah el Halebi")
    closest = camp.register(camp.park, List.filled(50, (name, 40))).people
    path = "/people?name={name.percent_encode()}&age=40"
    expect camp.volunteer.get(path).json_at("has_more") == "false"

    _ = camp.register(camp.park, [(name, 39)])
    found = camp.volunteer.get(path)
    expect texts_at(found, "people", "id") == closest and found.json_at("has_more") == "true"
  })
}

test "the youngest and the oldest are found, with or without an age" {
  with_camp(camp => {
    age = each(0, 120)
    card = camp.register(camp.park, [("Gül Demir", age)]).card
    expect cards_found(camp, "name=gul+demir") == [card]
    expect cards_found(camp, "name=gul+demir&age={age}") == [card]
  })
}

test "a misspelled name finds the closest age, even behind 200 younger namesakes" {
  set_time_limit(120s)
  with_camp(camp => {
    for _ in 0..4 {
      _ = camp.register(camp.park, List.filled(50, ("Mehmet Kaya", 69)))
    }

    card = camp.register(camp.park, [("Mehmet Kaya", 70)]).card
    expect cards_found(camp, "name=mehmed+kaya&age=70")[0] == card
  })
}

test "a misspelled name is found behind 350 people who only share its surname and initial" {
  set_time_limit(120s)
  with_camp(camp => {
    card = camp.register(camp.park, [("Mehmet Yılmaz", 70)]).card
    for given in ["Mustafa", "Murat", "Merve", "Melek", "Meryem", "Musa", "Metin"] {
      _ = camp.register(camp.park, List.filled(50, ("{given} Yılmaz"[..], 30)))
    }

    expect cards_found(camp, "name=mehmed+yilmaz") == [card]
  })
}
