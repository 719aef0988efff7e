import tasks
import server/scenarios { TestClient, anonymous, kill, start }
import /src/scenes { enlist, signed_in, new_account, texts_at, with_server }

with scenarios

test "only coordinators add accounts, and none above their own role" {
  with_server(() => {
    coordinator = enlist(signed_in("root"), "deniz", "coordinator")
    volunteer = enlist(coordinator, "umut", "volunteer")
    expect anonymous().post("/accounts", new_account("x", "volunteer")).status() == 401
    expect volunteer.post("/accounts", new_account("x", "volunteer")).status() == 403
    expect coordinator.post("/accounts", new_account("x", "admin")).status() == 403
    expect coordinator.post("/accounts", new_account("umut", "volunteer")).status() == 409
    expect coordinator.get("/accounts").int_at("accounts.size") == 3
  })
}

test "a disabled volunteer is shut out, and a coordinator can't disable the admin" {
  with_server(() => {
    coordinator = enlist(signed_in("root"), "deniz", "coordinator")
    volunteer = enlist(coordinator, "umut", "volunteer")
    accounts = coordinator.get("/accounts")
    expect coordinator.delete("/accounts/{accounts.text_at("accounts.0.id")}").status() == 403
    expect coordinator.delete("/accounts/{accounts.text_at("accounts.2.id")}").status() == 204
    expect volunteer.get("/kitchens").status() == 401
    expect coordinator.get("/accounts").json_at("accounts.2.disabled") == "true"
  })
}

// Returns the path of each account, in the order that they were added.
fn account_paths(staff: TestClient) -> List<Text> {
  texts_at(staff.get("/accounts"), "accounts", "id").map(id => "/accounts/{id}")
}

test "an admin disables anyone else, and a coordinator only a volunteer" {
  with_server(() => {
    (root, roles) = (signed_in("root"), ["volunteer", "coordinator", "admin"])
    (caller_role, other_role) = (roles[each(0..3)], roles[each(0..3)])
    (caller, other) = (enlist(root, "eda", caller_role), enlist(root, "mert", other_role))
    paths = account_paths(root)
    expect caller.delete(paths[1]).status() == 403

    works = caller_role == "admin" or (caller_role == "coordinator" and other_role == "volunteer")
    expect caller.delete(paths[2]).status() == if works { 204 } else { 403 }
    expect other.get("/kitchens").status() == if works { 401 } else { 200 }
    expect caller.get("/kitchens").status() == 200
  })
}

test "the first admin is shut out for good, even after a restart with the same settings" {
  with_server(() => {
    root = signed_in("root")
    eda = enlist(root, "eda", "admin")
    expect eda.delete(account_paths(eda)[0]).status() == 204
    for _ in 0..2 {
      expect root.get("/kitchens").status() == 401
      login = anonymous().post("/login", `{"name":"root","password":"root's password"}`)
      expect login.text_at("error") == "shut_out"
      kill()
      start([])
    }
  })
}

test "when the last admins each disable the next at once, one of them remains" {
  with_server(() => {
    root = signed_in("root")
    admins = ["eda", "mert", "naz"][..each(2, 3)].map(name => enlist(root, name, "admin"))
    coordinator = enlist(root, "deniz", "coordinator")
    paths = account_paths(root)
    expect admins[0].delete(paths[0]).status() == 204

    statuses = simulate(only: [], () => {
      tasks.map_index(
        admins.size,
        at => admins[at].delete(paths[1 + (at + 1) % admins.size]).status(),
      )
    })

    accounts = coordinator.get("/accounts")
    disabled = List
      .filled_by(admins.size, at => accounts.json_at("accounts.{at + 1}.disabled"))
      .count(shown => shown == "true")
    expect 1 <= disabled < admins.size and disabled == statuses.count(status => status == 204)
  })
}

test "a volunteer replaces the password that they were given" {
  with_server(() => {
    volunteer = enlist(signed_in("root"), "umut", "volunteer")
    change = `{"old_password":"umut's password","new_password":"only I know this"}`
    expect volunteer.post("/password", change).status() == 200
    expect anonymous().post("/login", `{"name":"umut","password":"umut's password"}`).status()
      == 401
    expect anonymous().post("/login", `{"name":"umut","password":"only I know this"}`).status()
      == 200
  })
}

test "a retry adds no account and changes no password, but doesn't get the first reply" {
  with_server(() => {
    root = signed_in("root")
    adding = root.with_header("idempotency-key", "account")
    expect adding.post("/accounts", new_account("umut", "volunteer")).status() == 201
    again = adding.post("/accounts", new_account("umut", "volunteer"))
    expect again.status() == 409 and again.text_at("error") == "already_done"
    expect texts_at(root.get("/accounts"), "accounts", "name") == ["root", "umut"]

    changing = signed_in("umut").with_header("idempotency-key", "password")
    change = `{"old_password":"umut's password","new_password":"only I know this"}`
    for status in [200, 401] { expect changing.post("/password", change).status() == status }
    expect anonymous().post("/login", `{"name":"umut","password":"only I know this"}`).status()
      == 200
  })
}

test "logging out ends the session" {
  with_server(() => {
    admin = signed_in("root")
    expect admin.post("/logout", "").status() == 204
    expect admin.get("/kitchens").status() == 401
  })
}
