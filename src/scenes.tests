// Helpers for the tests that run the real server on a simulated network, disk and clock.
import json { Json }
import server/scenarios { Reply, TestClient, anonymous, as_user }
import ./main

pub fn with_server(scene: fn()) {
  scenarios.run(main.main, settings: ["ADMIN_NAME=root", "ADMIN_PASSWORD=root's password"], scene)
}

pub fn signed_in(name: Str) -> TestClient {
  login = json.object().put("name", name).put("password", "{name}'s password").finish()
  as_user(name).with_login(anonymous().post("/login", login))
}

// Returns a JSON object that has one field.
pub fn field(name: Str, value: Str) -> Text { json.object().put(name, value).finish() }

pub fn open_kitchen(coordinator: TestClient, name: Str) -> Text {
  coordinator.post("/kitchens", field("name", name)).text_at("id")
}

// Adds an account, and returns a client that's signed in to it.
pub fn enlist(by: TestClient, name: Str, role: Str) -> TestClient {
  expect by.post("/accounts", new_account(name, role)).status() == 201
  signed_in(name)
}

pub fn new_account(name: Str, role: Str) -> Text {
  json.object().put("name", name).put("password", "{name}'s password").put("role", role).finish()
}

// A server that has two kitchens, a coordinator and a volunteer.
pub data Camp { coordinator: TestClient, volunteer: TestClient, park: Text, school: Text }

pub fn with_camp(scene: fn(Camp)) {
  with_server(() => {
    coordinator = enlist(signed_in("root"), "deniz", "coordinator")
    volunteer = enlist(coordinator, "umut", "volunteer")
    (park, school) = (open_kitchen(coordinator, "Park"), open_kitchen(coordinator, "Okul"))
    scene(Camp { coordinator, volunteer, park, school })
  })
}

// The same camp, with a volunteer sending the coordinator's requests.
pub fn Camp.as_volunteer(self) -> Camp { Camp { ..self, coordinator: @volunteer } }

// The same camp, with an idempotency key on every request.
pub fn Camp.with_key(self, key: Str) -> Camp {
  Camp {
    ..self,
    coordinator: @coordinator.with_header("idempotency-key", key),
    volunteer: @volunteer.with_header("idempotency-key", key),
  }
}

data Entry is Json { name: Text, age: Int }

pub fn registration(kitchen: Str, people: [(Str, Int)]) -> Text {
  entries = people.map(((name, age)) => Entry { name, age })
  json.object().put("kitchen", kitchen).put("people", entries).finish()
}

// A card's number, and the ids of the people on it.
pub data Family { card: Text, people: List<Text> }

pub fn Camp.register(self, kitchen: Str, people: [(Str, Int)]) -> Family {
  reply = @volunteer.post("/cards", registration(kitchen, people))
  expect reply.status() == 201
  Family { card: reply.text_at("number"), people: texts_at(reply, "people", "id") }
}

// Returns one field of each item in a reply's list.
pub fn texts_at(reply: Reply, list: Str, name: Str) -> List<Text> {
  List.filled_by(reply.int_at("{list}.size"), at => reply.text_at("{list}.{at}.{name}"))
}

pub fn Camp.card(self, number: Str) -> Reply { @volunteer.get("/cards/{number}") }
pub fn Camp.people_on(self, number: Str) -> List<Text> { texts_at(@card(number), "people", "id") }

pub fn Camp.add_person(self, card: Str, name: Str, age: Int) -> Reply {
  @volunteer.post("/cards/{card}/people", json.encode(Entry { name, age }))
}

pub fn Camp.replace(self, lost: Str) -> Reply { @volunteer.post("/cards/{lost}/replacement", "") }

pub fn Camp.set_kitchen(self, card: Str, kitchen: Str) -> Reply {
  @volunteer.put("/cards/{card}/kitchen", field("kitchen", kitchen))
}

// Follows `see_card` to a live card.
pub fn Camp.end_of_trail(self, number: Str) -> Text {
  var seen = Set<Text>(), next: Text = number
  while @card(next).text_at("status") != "live" {
    expect not seen.has(next)
    seen.add(next)
    next = @card(next).text_at("see_card")
  }

  next
}

pub fn Camp.move(self, people: List<Text>, from: Str, to: Str) -> Reply {
  body = json.object().put("people", people).put("from", from).put("to", to)
  @volunteer.post("/moves", body.finish())
}

pub fn Camp.split(self, people: List<Text>, from: Str, kitchen: Str) -> Reply {
  body = json.object().put("people", people).put("from", from).put("kitchen", kitchen)
  @volunteer.post("/splits", body.finish())
}

pub fn Camp.join(self, from: Str, to: Str) -> Reply {
  @volunteer.post("/joins", json.object().put("from", from).put("to", to).finish())
}

pub fn Camp.undo_join(self, id: Str) -> Reply { @volunteer.delete("/joins/{id}") }

pub fn Camp.person(self, id: Str) -> Reply { @volunteer.get("/people/{id}") }

pub fn Camp.correct(self, id: Str, name: Str, age: Int) -> Reply {
  @volunteer.put("/people/{id}", json.encode(Entry { name, age }))
}

pub fn Camp.due(self, card: Str, meal: Str = "lunch", date: Str? = none) -> Reply {
  var query = "meal={meal}"
  if date is some(day) { query.add("&date={day}") }
  @volunteer.get("/cards/{card}/due?{query}")
}

// What a serving and a cancellation both say. A `date` or a list that's none is left out.
fn which_portions(card: Str, people: List<Text>?, meal: Str, date: Str?) -> json.Writer {
  var body = json.object().put("card", card).put("meal", meal)
  if date is some(day) { body = body.put("date", day) }
  if people is some(listed) { body = body.put("people", listed) }
  body
}

// Serves a meal at the park, to the people who are listed or else to everyone on the card.
pub fn Camp.serve(
  self,
  card: Str,
  people: List<Text>? = none,
  meal: Str = "lunch",
  date: Str? = none,
) -> Reply {
  body = which_portions(card, people, meal, date).put("kitchen", @park)
  @volunteer.post("/servings", body.finish())
}

// Cancels a meal, for the people who are listed or else for everyone on the card.
pub fn Camp.cancel(
  self,
  card: Str,
  people: List<Text>? = none,
  meal: Str = "lunch",
  date: Str? = none,
) -> Reply {
  @coordinator.post("/cancellations", which_portions(card, people, meal, date).finish())
}

// Serves the breakfast of 2 March, which is tomorrow when a scene starts.
pub fn Camp.collect_ahead(self, card: Str, people: List<Text>? = none) -> Reply {
  @serve(card, people, "breakfast", "2027-03-02")
}

pub fn dated_portions(reply: Reply) -> (Text, Int) {
  (reply.text_at("date"), reply.int_at("portions"))
}

pub fn Camp.head_count(self, kitchen: Str) -> Reply {
  @volunteer.get("/kitchens/{kitchen}/head-count")
}

// Returns the park's head count and the school's.
pub fn Camp.head_counts(self) -> List<Int> {
  [@park, @school].map(id => @head_count(id).int_at("people"))
}

pub fn Camp.name_collector(self, housebound: Str, neighbor: Str) -> Reply {
  @volunteer.put("/people/{housebound}/collector", field("neighbor", neighbor))
}

pub fn Camp.drop_collector(self, housebound: Str) -> Reply {
  @volunteer.delete("/people/{housebound}/collector")
}

pub fn Camp.dismiss(self, suspicion: Str) -> Reply {
  @coordinator.post("/suspicions/{suspicion}/dismissal", "")
}

data NewPair is Json { duplicate: Text, into: Text }

pub fn Camp.merge(self, duplicate: Str, into: Str) -> Reply {
  @coordinator.post("/merges", json.encode(NewPair { duplicate, into }))
}

pub fn Camp.undo_merge(self, duplicate: Str) -> Reply { @coordinator.delete("/merges/{duplicate}") }

// Each pair has the duplicate first.
pub fn Camp.merge_family(self, from: Str, to: Str, pairs: [(Text, Text)]) -> Reply {
  listed = pairs.map(((duplicate, into)) => NewPair { duplicate, into })
  body = json.object().put("from", from).put("to", to).put("pairs", listed)
  @coordinator.post("/family-merges", body.finish())
}

pub fn Camp.undo_family_merge(self, id: Str) -> Reply { @coordinator.delete("/family-merges/{id}") }

pub data QueueRow is Json { id: Text, earlier: Text, later: Text, strength: Text }

pub fn whole_queue(camp: Camp) -> List<QueueRow> {
  var rows = List<QueueRow>(), cursor = ""
  loop {
    page = json.parse(camp.coordinator.get("/suspicions?limit=10&from={cursor}").body)
    for row in page.at("suspicions").items() {
      (earlier, later) = (row.at("earlier").at("id").text(), row.at("later").at("id").text())
      rows.push(QueueRow {
        id: row.at("id").text(),
        earlier,
        later,
        strength: row.at("strength").text(),
      })
    }

    cursor = page.at("next").opt_text() else return rows
  }
}

// Returns a line for each open suspicion.
pub fn queue_of(camp: Camp) -> List<Text> {
  reply = camp.coordinator.get("/suspicions?limit=100")
  List.filled_by(reply.int_at("suspicions.size"), at => {
    parts = ["strength", "earlier.name", "later.name"]
    parts.map(part => reply.text_at("suspicions.{at}.{part}")).join(", ")
  })
}

pub fn is_suspected(camp: Camp, earlier: Str, later: Str) -> Bool {
  whole_queue(camp).any(row => row.earlier == earlier and row.later == later)
}

pub data FamilyRow { strength: Text, cards: List<Text>, suspicions: List<QueueRow> }

pub fn whole_family_queue(camp: Camp) -> List<FamilyRow> {
  var rows = List<FamilyRow>(), cursor = ""
  loop {
    page = json.parse(camp.coordinator.get("/family-suspicions?limit=4&from={cursor}").body)
    for row in page.at("families").items() {
      rows.push(FamilyRow {
        strength: row.at("strength").text(),
        cards: row.at("cards").items().map(card => card.at("number").text()),
        suspicions: row.at("suspicions").decode<List<QueueRow>>(),
      })
    }

    cursor = page.at("next").opt_text() else return rows
  }
}
