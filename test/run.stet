// Runs the built server with real sockets and files, and sends it the requests that cost the most.
// It fills a register with full cards of namesakes, reads and feeds them, kills the server to see
// what was saved, and ends with the slowest registrations, merges and undos.
import exec
import json { Json }
import settings
import time { Date }
import web

data Session is Json { token: Text }
data Kitchen is Json { id: Text }
data Entry is Json { name: Text, age: Int }
data Registration is Json { kitchen: Text, people: List<Entry> }
data Person is Json { id: Text }
data Card is Json { number: Text, people: List<Person> }
data NewJoin is Json { from: Text, to: Text }
data Join is Json { id: Text }
data Move is Json { people: List<Text>, from: Text, to: Text }
data Pair is Json { duplicate: Text, into: Text }
data NewFamilyMerge is Json { from: Text, to: Text, pairs: List<Pair> }
data Serving is Json { card: Text, kitchen: Text, meal: Text, date: Date? = none }
data Cancellation is Json { card: Text, meal: Text }
data Served is Json { portions: Int }
data HeadCount is Json { date: Date, people: Int }
data Found is Json { people: List<Entry>, has_more: Bool }
data Suspicion is Json { strength: Text }
data Page is Json { suspicions: List<Suspicion>, next: Text? }
data FamilyPage is Json { families: List<Suspicion> }

const full_card = 50
const cards_per_name = 12

const most_words: Text = List.filled_by(12, at => "Çağrı{at}").join(" ")

// A placeholder that many babies share, a name with the most words, and the longest name.
const crowd_names: List<Text> = ["Bebek", most_words, "şü".repeat(50)]

// Starts the server, and waits until it says that it's ready.
fn start() -> exec.Child {
  program = settings.program("PROGRAM") else panic("PROGRAM isn't set")
  options = exec.Start {
    settings: [
      exec.EnvVar { name: "ADMIN_NAME", value: "root" },
      exec.EnvVar { name: "ADMIN_PASSWORD", value: "a long password" },
    ],
    output: :pipe,
    error: :inherit,
    overrides: exec.any_environment(),
  }

  :started(server) = exec.start(program, options) else panic("the server didn't start")
  if Exec.stream(server, :output)?.next() is none { panic("the server didn't start") }
  server
}

fn log_in() -> web.Client {
  url = settings.url("URL") else panic("URL isn't set")
  var api = web.Client { site: web.site(url) }
  session = api.post_json<Session>("/login", `{"name":"root","password":"a long password"}`)
  api.auth = web.bearer_from_secret(copy session.token, url)
  api
}

fn household(kitchen: Str, name: Str, size: Int) -> Text {
  json.encode(Registration { kitchen, people: List.filled(size, Entry { name, age: 30 }) })
}

// Registers cards on which everyone looks like everyone so far, and returns the last full one.
fn register_crowds(api: web.Client, kitchen: Str) -> Text {
  var card = ""
  for name in crowd_names {
    full = household(kitchen, name, full_card)
    for _ in 0..cards_per_name { card = api.post_json<Card>("/cards", full).number }
    join_and_undo(api, household(kitchen, name, full_card / 2))
  }

  card
}

// These look for duplicates too, and mustn't be refused for what that costs.
fn join_and_undo(api: web.Client, half: Str) {
  (from, to) =
    (api.post_json<Card>("/cards", half).number, api.post_json<Card>("/cards", half).number)
  join = api.post_json<Join>("/joins", json.encode(NewJoin { from, to }))
  _ = api.request("/joins/{join.id}", web.Request { method: "DELETE" })
}

fn check_search(api: web.Client) {
  found = api.get_json<Found>("/people?name=bebek")
  if found.people.size != 50 or not found.has_more { panic("the search isn't full") }
}

// A page of rows this large ends before its limit.
fn check_queue(api: web.Client) {
  var queue = List<Suspicion>(), cursor = ""
  while queue.size < 100 {
    page = api.get_json<Page>("/suspicions?limit=100&from={cursor}")
    queue.append(page.suspicions)
    cursor = page.next else panic("the queue is too short")
  }

  if queue.any(pair => pair.strength != "likely") { panic("a companion was overlooked") }
}

fn check_family_queue(api: web.Client, kitchen: Str) {
  families = api.get_json<FamilyPage>("/family-suspicions?limit=100&kitchen={kitchen}").families
  if families.first()?.strength != "likely" { panic("the family queue lacks its likely entries") }
}

fn head_count(api: web.Client, kitchen: Str) -> HeadCount {
  api.get_json<HeadCount>("/kitchens/{kitchen}/head-count")
}

// Returns how many portions were handed out.
fn serve(api: web.Client, serving: Serving) -> Int {
  api.post_json<Served>("/servings", json.encode(serving)).portions
}

fn serve_and_cancel_lunch(api: web.Client, kitchen: Str, card: Str) {
  if serve(api, Serving { card, kitchen, meal: "lunch" }) != full_card {
    panic("a suspect went unfed")
  }

  mistake = json.encode(Cancellation { card, meal: "lunch" })
  if api.post_json<Served>("/cancellations", mistake).portions != full_card {
    panic("a serving wasn't cancelled")
  }
}

// Returns the breakfast's date. If midnight passes meanwhile, it's today's, with the same portions.
fn collect_ahead(api: web.Client, kitchen: Str, card: Str) -> Date {
  tomorrow = head_count(api, kitchen).date
  if serve(api, Serving { card, kitchen, meal: "breakfast", date: tomorrow }) != full_card {
    panic("tomorrow's breakfast wasn't handed out")
  }

  tomorrow
}

fn check_nothing_was_lost(api: web.Client, kitchen: Str, card: Str, tomorrow: Date) {
  if head_count(api, kitchen).people != crowd_names.size * (cards_per_name + 1) * full_card {
    panic("someone was lost in the crash")
  }

  if serve(api, Serving { card, kitchen, meal: "lunch" }) != full_card {
    panic("a cancellation was lost in the crash")
  }

  if api.get_json<Served>("/cards/{card}/due?meal=breakfast&date={tomorrow}").portions != 0 {
    panic("tomorrow's breakfast was lost in the crash")
  }
}

// These have part of their name in common, and any of their hyphens could be a typo.
fn register_hyphenated(api: web.Client, kitchen: Str) {
  for card in 0..2 * cards_per_name {
    people = List.filled_by(full_card, at => {
      own_words = List.filled_by(10, word => "ç{10 * (card * full_card + at) + word}")
      Entry { name: "Çağlaroğlu-Çağlayanlı-{own_words.join("-")}", age: 30 }
    })

    _ = api.post_json<Card>("/cards", json.encode(Registration { kitchen, people }))
  }
}

fn merge_full_cards(api: web.Client, lost: Card, kept: Card) -> Text {
  pairs = List.filled_by(full_card, at => Pair {
    duplicate: lost.people[at].id,
    into: kept.people[at].id,
  })

  wanted = NewFamilyMerge { from: lost.number, to: kept.number, pairs }
  api.post_json<Join>("/family-merges", json.encode(wanted)).id
}

// An undo has to examine many full cards if the kept records have moved to them. That takes longer
// than a change is usually allowed.
fn undo_scattered_family(api: web.Client, kitchen: Str) {
  (full, hosts) =
    (household(kitchen, most_words, full_card), household(kitchen, most_words, full_card - 1))
  (lost, kept) = (api.post_json<Card>("/cards", full), api.post_json<Card>("/cards", full))
  id = merge_full_cards(api, lost, kept)
  for person in kept.people[..cards_per_name] {
    to = api.post_json<Card>("/cards", hosts).number
    _ = api.post_json<Card>("/moves", json.encode(Move {
      people: [person.id],
      from: kept.number,
      to,
    }))
  }

  _ = api.request("/family-merges/{id}", web.Request { method: "DELETE" })
  if api.get_json<Card>("/cards/{lost.number}") != lost { panic("the undo left someone behind") }
}

// The first of many namesakes are suspected against all the rest, so passing their suspicions on is
// slow too.
fn merge_first_namesakes(api: web.Client, kitchen: Str) {
  full = household(kitchen, "Bilinmiyor", full_card)
  cards = List.filled_by(150, _ => api.post_json<Card>("/cards", full))
  _ = merge_full_cards(api, cards[0], cards[1])
  if api.get_json<Card>("/cards/{cards[1].number}") != cards[1] {
    panic("a duplicate is still fed")
  }
}

fn main() {
  var server = start()
  api = log_in()
  kitchen = api.post_json<Kitchen>("/kitchens", `{"name":"Park"}`).id

  card = register_crowds(api, kitchen)
  check_search(api)
  check_queue(api)

  serve_and_cancel_lunch(api, kitchen, card)
  tomorrow = collect_ahead(api, kitchen, card)
  _ = exec.stop(server, :kill, 0s)
  server = start()
  check_nothing_was_lost(api, kitchen, card, tomorrow)

  register_hyphenated(api, kitchen)
  undo_scattered_family(api, kitchen)
  merge_first_namesakes(api, kitchen)
  check_family_queue(api, kitchen)

  if exec.stop(server, :term, 10s) is not :exited(0) { panic("the server didn't stop cleanly") }
}
