// Meal cards for relief kitchens. state.stet has the data and its rules, and routes/ has the API.
// NOTES.md lists what must always hold.

import cores
import settings
import system
import server/auth
import server/config
import server/http
import server/members
import server/saved_state
import ./routes/account_routes
import ./routes/card_routes
import ./routes/duplicate_routes
import ./routes/family_routes
import ./routes/kitchen_routes
import ./routes/meal_routes
import ./routes/move_routes
import ./routes/person_routes
import ./state { database, Role }

fn add_routes(edit router: http.Router<Text>) {
  account_routes.add_routes(edit router)
  kitchen_routes.add_routes(edit router)
  card_routes.add_routes(edit router)
  person_routes.add_routes(edit router)
  move_routes.add_routes(edit router)
  meal_routes.add_routes(edit router)
  duplicate_routes.add_routes(edit router)
  family_routes.add_routes(edit router)
  router.health("/healthz", () => true)
}

fn sign_in(request: http.SignInRequest) -> auth.SignIn<Text> {
  members.identify_caller(request, database.members())
}

pub fn main() {
  system.private_file_modes()  // so that this machine's other users can't read what it saves
  host = settings.host("HOST") else "127.0.0.1"
  port = settings.port("PORT") else 8080
  http_config = http.Config {
    max_body: 65_536,
    staff_role: Role.coordinator.rank,
    logged_params: ["id"],
  }

  // Check the settings first, since opening the data may upgrade it, and that can't be undone.
  http_config.validate(host)
  with saved_state.Store = database.open() {
    members.add_admin_from_env("ADMIN_NAME", "ADMIN_PASSWORD", database, role: Role.admin.rank)
    cores.each(config.core_count(port), _ => {
      http.serve(
        host,
        port,
        http_config,
        sign_in,
        http.coded_errors,
        add_routes,
        store: database.upkeep(),
      )
    })
  }
}
