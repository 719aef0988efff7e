import server/scenarios { anonymous }
import /src/scenes { enlist, signed_in, new_account, with_server }

with scenarios

test "only coordinators add accounts, and none above their own role" {
  with_server(() => {
    coordinator = enlist(signed_in("root"), "deniz", "coordinator")
    volunteer = enlist(coordinator, "umut", "volunteer")
    expect anonymous().post("/accounts", new_account("x", "volunteer")).status() == 401
    expect volunteer.post("/accounts", new_account("x", "volunteer")).status() == 403
    expect coordinator.post("/accounts", new_account("x", "admin")).status() == 403
    expect coordinator.post("/accounts", new_account("umut", "volunteer")).status() == 409
    expect coordinator.get("/accounts").int_at("accounts.size") == 3
  })
}

test "a disabled volunteer is shut out, and a coordinator can't disable the admin" {
  with_server(() => {
    coordinator = enlist(signed_in("root"), "deniz", "coordinator")
    volunteer = enlist(coordinator, "umut", "volunteer")
    accounts = coordinator.get("/accounts")
    expect coordinator.delete("/accounts/{accounts.text_at("accounts.0.id")}").status() == 403
    expect coordinator.delete("/accounts/{accounts.text_at("accounts.2.id")}").status() == 204
    expect volunteer.get("/kitchens").status() == 401
    expect coordinator.get("/accounts").json_at("accounts.2.disabled") == "true"
  })
}

test "a volunteer replaces the password that they were given" {
  with_server(() => {
    volunteer = enlist(signed_in("root"), "umut", "volunteer")
    change = `{"old_password":"umut's password","new_password":"only I know this"}`
    expect volunteer.post("/password", change).status() == 200
    expect anonymous().post("/login", `{"name":"umut","password":"umut's password"}`).status()
      == 401
    expect anonymous().post("/login", `{"name":"umut","password":"only I know this"}`).status()
      == 200
  })
}

test "logging out ends the session" {
  with_server(() => {
    admin = signed_in("root")
    expect admin.post("/logout", "").status() == 204
    expect admin.get("/kitchens").status() == 401
  })
}
