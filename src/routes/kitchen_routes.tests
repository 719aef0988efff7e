import server/scenarios { anonymous, kill, start }
import /src/scenes { signed_in, open_kitchen, with_server }

with scenarios

test "a kitchen is listed after a crash, but not to a stranger" {
  with_server(() => {
    admin = signed_in("root")
    id = open_kitchen(admin, "Antakya Parkı")
    expect admin.post("/kitchens", `{"name":" "}`).status() == 400

    kill()
    start([])
    expect admin.get("/kitchens").json_at("kitchens")
      == `[{"id":"` + id + `","name":"Antakya Parkı"}]`
    expect anonymous().get("/kitchens").status() == 401
  })
}
