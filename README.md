# Relief Kitchen Family Cards

An HTTP service that keeps household meal cards right as displaced families split, reunite and register twice. It spots likely duplicates however their Turkish letters were typed, and keeps feeding them until a coordinator decides.

## Running it

    stet build
    ADMIN_NAME=root ADMIN_PASSWORD='a long password' tmp/main

It listens on `HOST` and `PORT` (127.0.0.1:8080), and keeps its data in the folder `DATA` (data/). In the field, put it behind a proxy with TLS, and list its names in `HOSTS`.

Log in, open a kitchen, register a family and serve it lunch. `TOKEN`, `KITCHEN` and `CARD` are the `token`, `id` and `number` in the first three replies.

    curl 127.0.0.1:8080/login --json '{"name": "root", "password": "a long password"}'
    curl 127.0.0.1:8080/kitchens -H 'Authorization: Bearer TOKEN' --json '{"name": "Antakya Parkı"}'
    curl 127.0.0.1:8080/cards -H 'Authorization: Bearer TOKEN' --json '{"kitchen": "KITCHEN", "people": [{"name": "Ayşe Yılmaz", "age": 35}, {"name": "Elif", "age": 4}]}'
    curl 127.0.0.1:8080/servings -H 'Authorization: Bearer TOKEN' --json '{"card": "CARD", "kitchen": "KITCHEN", "meal": "lunch"}'
    curl 127.0.0.1:8080/kitchens/KITCHEN/head-count -H 'Authorization: Bearer TOKEN'

## The API

Send an `Idempotency-Key` header with each write, and a retry gets the first reply without doing anything twice. A refusal looks like `{"error": "card_replaced", "message": "…"}`.

| Any volunteer | Body | What it does |
|-|-|-|
| `POST /cards` | `kitchen`, `people`: `[{name, age}]` | Registers a household |
| `GET /cards/:number` | | Shows a card as `live`, `replaced` or `empty`. If it isn't live, follow `see_card` to its people |
| `POST /cards/:number/people` | `name`, `age` | Registers one more person |
| `POST /cards/:number/replacement` | | Replaces a lost card |
| `PUT /cards/:number/kitchen` | `kitchen` | Changes which kitchen counts the household |
| `GET /cards/:number/due?meal=` | | The `portions` due today for `breakfast`, `lunch` or `dinner`, who has been `served`, and the `neighbors` that the card may collect for |
| `POST /servings` | `card`, `kitchen`, `meal`, optional `people` | Records a collection, and says how many `portions` to hand over. List ids in `people` to serve part of a household, or a neighbor |
| `GET /people?name=&age=` | | Finds people and their cards. The age is optional |
| `GET`, `PUT /people/:id` | `name`, `age` | Shows or corrects a person |
| `PUT`, `DELETE /people/:id/collector` | `neighbor`, a person's id | Names or drops the neighbor who collects for them |
| `POST /moves` | `people`, `from`, `to` | Moves people from one card to another |
| `POST /splits` | `people`, `from`, `kitchen` | Moves people to a new card |
| `POST /joins` | `from`, `to` | Moves a whole household onto another's card |
| `DELETE /joins/:id` | | Undoes a join. Each person that it moved lists it in `joins` |
| `GET /kitchens`, `/kitchens/:id/head-count` | | The kitchens, and one's head count for tomorrow |
| `POST /password` | `old_password`, `new_password` | Changes the caller's password |
| `POST /logout` | | Ends the session |

| Coordinators | Body | What it does |
|-|-|-|
| `GET /suspicions` | | Suspected duplicates, `likely` before `possible` |
| `POST /suspicions/:id/dismissal` | | Decides that they're two people |
| `POST /merges` | `duplicate`, `into` | Decides that two registrations are one person, who stays on `into`'s card |
| `GET /merges` | | The merges in force, newest first |
| `DELETE /merges/:id` | | Undoes a merge, by the duplicate's id |
| `POST /kitchens` | `name` | Opens a kitchen |
| `GET`, `POST /accounts` | `name`, `password`, `role` | Lists accounts, or adds a `volunteer`, `coordinator` or `admin`, up to the caller's own role |
| `DELETE /accounts/:id` | | Disables an account of a lower role |

Suspicions and merges come in pages. Pass a reply's `next` as `?from=` until there is none.

## What's proved

- Each person who isn't a merged duplicate is on exactly one live card, and that card isn't refused. A replaced number never comes back.
- A card's portions are due to exactly those on it who haven't had that meal. Looking for duplicates changes nothing but the list of suspicions.
- A collection never serves a registration that's already recorded for that meal and day, whichever card it's made with.
- Moving, splitting, joining and undoing a join keep the total of portions, who draws them and who has eaten.
- Only a coordinator or an admin can make or undo a merge, and a record is only merged into someone who's still fed.
- Any merge can be undone. Doing so straight away puts every person's record back as it was, and the same holds for a join.

The proofs trust the server library's store and sign-in. The rules in src/state.stet are also checked at every write.

## What's only tested

Matching names and ages, spotting duplicates, following a chain of merges (and so remembering a meal eaten under a duplicate), who may collect for whom, head counts, Turkey's date, the other permissions, and how the routes read requests and write replies. The tests include a plain model, simultaneous requests, crashes and disk faults.

With 200,000 people, on four cores, registering a family of five took about 6 ms, a restart 3 s, and the server about 200 MB.
