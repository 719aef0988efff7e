import server/scenarios { anonymous, kill, move_clock, start }
import /src/scenes { open_kitchen, signed_in, with_camp, with_server }

with scenarios

test "a kitchen is listed after a crash, but not to a stranger" {
  with_server(() => {
    admin = signed_in("root")
    id = open_kitchen(admin, "Antakya Parkı")
    expect admin.post("/kitchens", `{"name":" "}`).status() == 400

    kill()
    start([])
    expect admin.get("/kitchens").json_at("kitchens")
      == `[{"id":"` + id + `","name":"Antakya Parkı"}]`
    expect anonymous().get("/kitchens").status() == 401
  })
}

test "tomorrow's head count follows people from one kitchen to another" {
  with_camp(camp => {
    kaya = camp.register(camp.park, [("Ali Kaya", 40), ("Can Kaya", 19), ("Su Kaya", 9)])
    expect camp.serve(kaya.card).status() == 200
    expect camp.head_counts() == [3, 0]
    expect camp.head_count(camp.park).text_at("date") == "2027-03-02"

    expect camp.split([kaya.people[1]], kaya.card, camp.school).status() == 201
    expect camp.head_counts() == [2, 1]

    expect camp.set_kitchen(kaya.card, camp.school).status() == 200
    expect camp.set_kitchen(kaya.card, "nowhere").status() == 404
    expect camp.head_counts() == [0, 3]
  })
}

test "the head count is for Turkey's tomorrow at both ends of every hour" {
  with_camp(camp => {
    for hour in 12..36 {  // A scene starts just after noon in Turkey, on March 1.
      for step in [59m, 1m] {
        expect camp.head_count(camp.park).text_at("date")
          == if hour < 24 { "2027-03-02" } else { "2027-03-03" }
        move_clock(step)
      }
    }
  })
}
