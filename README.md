# Relief Kitchen Family Cards

This is an HTTP service for the kitchens that feed displaced families after an earthquake in Turkey. Each household gets a meal card. A kitchen asks how many portions are due on a card, records what it hands out, and gets a head count for tomorrow.

Families split up, reunite, lose their cards and register again elsewhere. The service keeps each person on exactly one card through all of that. It spots people who have probably registered twice, however their Turkish letters were typed, and keeps feeding them until a coordinator decides.

## The words that it uses

- A **volunteer** registers people and serves meals. A **coordinator** can also decide about duplicates, cancel a serving, and add kitchens and accounts. An **admin** can do all that a coordinator can.
- A **record** is one registration of a person, so someone who has registered twice has two. A **live** card is one that hasn't been replaced and has someone on it.
- A **move** takes some people to another card, and a **split** takes them to a new one.
- A **join** moves a whole household onto another's card, as when they go to stay with relatives. Everyone keeps their portion.
- A **suspicion** is the service's guess that two records are one person. It waits in a queue until a coordinator dismisses it or merges the two, and both records draw a portion meanwhile.
- A **merge** is a coordinator's decision that two records are one person. One of them, the **duplicate**, stops drawing a portion, and the person is fed under the other, the **kept record**.
- A **family merge** is for a family that has registered twice. In one step, it joins the two households and merges pairs of their records.
- A **collector** is a neighbor whose card may also fetch the portion of someone housebound.

A join, a merge and a family merge can each be undone.

## Running it

Build the server and start it. The two settings create the first admin.

    stet build
    ADMIN_NAME=root ADMIN_PASSWORD='a long password' tmp/main

It listens on `HOST` and `PORT` (127.0.0.1:8080), and keeps its data in the folder `DATA` (data/). In the field, put it behind a proxy with TLS, and list its names in `HOSTS`.

The example below starts from an empty register. Run it in a second terminal, with jq and curl 7.82 or later. First log in, and open a kitchen.

    token=$(curl -s 127.0.0.1:8080/login --json '{"name": "root", "password": "a long password"}' | jq -r .token)
    api() { route=$1; shift; curl -s "127.0.0.1:8080$route" -H "Authorization: Bearer $token" "$@"; }
    kitchen=$(api /kitchens --json '{"name": "Antakya Parkı"}' | jq -r .id)

Register a mother and her daughter, and serve them lunch. This prints 2, the number of portions to hand over.

    family='[{"name": "Ayşe Yılmaz", "age": 35}, {"name": "Elif Yılmaz", "age": 4}]'
    lost=$(api /cards --json "{\"kitchen\": \"$kitchen\", \"people\": $family}" | jq -r .number)
    api /servings --json "{\"card\": \"$lost\", \"kitchen\": \"$kitchen\", \"meal\": \"lunch\"}" | jq .portions

They lose their card and register again, and their names are typed differently. The head count is now 4, and the queue has two `likely` suspicions.

    family='[{"name": "AYSE YILMAZ", "age": 36}, {"name": "Elif", "age": 4}]'
    card=$(api /cards --json "{\"kitchen\": \"$kitchen\", \"people\": $family}" | jq -r .number)
    api "/kitchens/$kitchen/head-count" | jq .people
    api /suspicions | jq -c '.suspicions[] | [.strength, .earlier.name, .later.name]'

A coordinator agrees, and merges the family onto its new card. The head count is 2 again, and 0 portions of lunch are due, since they've had it on the old card.

    pairs=$(api /family-suspicions | jq '[.families[0].suspicions[] | {duplicate: .earlier, into: .later}]')
    api /family-merges --json "{\"from\": \"$lost\", \"to\": \"$card\", \"pairs\": $pairs}" | jq -c '[.card.people[].name]'
    api "/kitchens/$kitchen/head-count" | jq .people
    api "/cards/$card/due?meal=lunch" | jq .portions

## The API

Bodies and replies are JSON. Apart from the first two, every route needs the header `Authorization: Bearer` with a token.

| Anyone | Body | What it does |
|-|-|-|
| `GET /healthz` | | Replies 200 while the server is up |
| `POST /login` | `name`, `password` | Starts a session, and replies with its `token` |

| Any volunteer | Body | What it does |
|-|-|-|
| `POST /cards` | `kitchen`, `people`: `[{name, age}]` | Registers a household |
| `GET /cards/:number` | | Shows a card as `live`, `replaced` or `empty`. If it isn't live, follow `see_card` to its people |
| `POST /cards/:number/people` | `name`, `age` | Registers one more person |
| `POST /cards/:number/replacement` | | Replaces a lost card |
| `PUT /cards/:number/kitchen` | `kitchen` | Changes which kitchen counts the household |
| `GET /cards/:number/due?meal=&date=` | | The `portions` due for `breakfast`, `lunch` or `dinner`, who has been `served`, and the `neighbors` that the card may collect for. The date is optional |
| `POST /servings` | `card`, `kitchen`, `meal`, optional `date` and `people` | Records a collection, and says how many `portions` to hand over. List ids in `people` to serve part of a household, or a neighbor |
| `GET /people?name=&age=` | | Finds people and their cards. The age is optional |
| `GET`, `PUT /people/:id` | `name`, `age` | Shows or corrects a person |
| `PUT`, `DELETE /people/:id/collector` | `neighbor`, a person's id | Names or drops the neighbor who collects for them |
| `POST /moves` | `people`, `from`, `to` | Moves people from one card to another |
| `POST /splits` | `people`, `from`, `kitchen` | Moves people to a new card |
| `POST /joins` | `from`, `to` | Moves a whole household onto another's card |
| `DELETE /joins/:id` | | Undoes a join. Each person that it moved lists it in `joins` |
| `GET /kitchens`, `/kitchens/:id/head-count` | | The kitchens, and one's head count for tomorrow |
| `POST /password` | `old_password`, `new_password` | Changes the caller's password |
| `POST /logout` | | Ends the session |

| Coordinators | Body | What it does |
|-|-|-|
| `POST /cancellations` | `card`, `meal`, optional `date` and `people` | Takes back a serving that was recorded by mistake, and says which `people` and how many `portions` are due again |
| `GET /suspicions` | | Suspected duplicates, `likely` before `possible` |
| `POST /suspicions/:id/dismissal` | | Decides that they're two people |
| `POST /merges` | `duplicate`, `into` | Decides that two registrations are one person, who stays on `into`'s card |
| `GET /merges` | | The merges in force, newest first |
| `DELETE /merges/:id` | | Undoes a merge, by the duplicate's id |
| `GET /family-suspicions?kitchen=` | | The same suspicions as `families`, with an entry for each two `cards`, or for one that has any within it. A card's `last_served` helps to tell the one in use from the lost one. It's the meal's date, so it may be tomorrow. The kitchen is optional |
| `POST /family-merges` | `from`, `to`, `pairs`: `[{duplicate, into}]` | Moves a whole household onto `to`, the card that it keeps, and merges each pair, in one step |
| `GET /family-merges` | | The family merges that haven't been undone, newest first, each with its `pairs` and the others whom it `moved` |
| `DELETE /family-merges/:id` | | Undoes a family merge, and replies with the `from` card |
| `POST /kitchens` | `name` | Opens a kitchen |
| `GET`, `POST /accounts` | `name`, `password`, `role` | Lists accounts, or adds a `volunteer`, `coordinator` or `admin`, up to the caller's own role |
| `DELETE /accounts/:id` | | Disables an account of a lower role. An admin may also disable another admin |

### Refusals, retries and pages

A refusal looks like `{"error": "card_replaced", "message": "…"}`.

Send an `Idempotency-Key` header with each write, and a retry within a day gets the first reply without doing anything twice. The exceptions are under [Limits](#limits).

Suspicions and merges come in pages, and so do their family lists. A page has 50 items at most, or the `limit` that you ask for, from 1 to 100. Pass a reply's `next` as `?from=` until there is none, even after a page that's short or empty.

### Cards

In a path or a body, each dash of a card's number may be left out or typed as a space, so 548-815-580 is also `548815580` and `548 815 580`. Any other text is an unknown card, and replies always show the dashes.

A card that isn't live has a `see_card`, which is the live card that now feeds the people who were on it when it last stopped, under whichever record. If they've scattered, it's the card that feeds most of them, and a tie goes to the first who registered. A card that stopped before the server kept track of this leads to its replacement, or to where its last person went then.

### Meals and dates

Each person, of any age, gets one portion each of breakfast, lunch and dinner. The volunteer says which meal is being served, and any kitchen serves any live card.

When you serve a meal, cancel one or ask what's due, a `date` such as `2027-03-02` says which day's is meant. Without one, it's today's in Turkey (UTC+3), but until 04:00 `dinner` is the previous evening's. Giving that day is the same as giving none.

For `breakfast` alone, the `date` may also be tomorrow, so that a pack can go home with dinner. It's then that morning's breakfast, and today's is unaffected. Any other day gets 409 `wrong_date`, and text that isn't a date gets 400.

### Suspicions, merges and undos

A suspicion is `likely` if the two people also have a companion who matches, and `possible` otherwise. NOTES.md says which names and ages match.

A merge passes the duplicate's meals, collector, housebound neighbors and open suspicions to the kept record, and undoing it takes them back.

After a merge or a family merge is undone, the duplicate's suspicions are open again, and the kept record loses those that it only got through the duplicate. It keeps its own, at their own strength, and a dismissal stays with the two records that were shown.

Whatever has been merged or corrected since, a suspicion goes by the records and the names that it was raised for. So if the other record has been merged meanwhile, it comes back against the one that's fed, unless those two have been told apart. A suspicion that was passed on or raised before the server kept track of this counts as the kept record's own.

## Limits

- **Some retries don't get the first reply.** A retry of `POST /accounts` gets 409 `already_done`, and the account is added once. A retry of `POST /password` or `POST /logout` gets 401, because the first request ended the session. The new password still works. A retry of `POST /login` starts another session.
- **Undoing a join only sends back the people whom it moved.** Anyone who arrived later, such as a baby, stays on the hosts' card.
- **Undoing a merge revives the duplicate's old card,** even if it was lost, or if a child is then alone on it because the mother has left it. A volunteer has to replace the lost card, or move the child. A card that was already replaced stays stopped. The undo doesn't restore a collector who was replaced meanwhile.
- **A cancellation of breakfast with no `date` is today's,** even if a pack for tomorrow is out. To cancel the pack, give its date.
- **A search shows its best 50 matches.** `has_more` says whether there are others, but there's no page after that.
- **A correction keeps no old name,** so a search no longer finds the person by it.
- **Nobody comes off a head count for dying or leaving,** since nobody is taken off the register.
- **Going back to an older build isn't safe,** so back up the data folder before you upgrade.

## What's proved

`stet prove` checks what's listed here for every input. In all of it, someone who has registered twice counts as two people, and draws two portions, until a coordinator merges them.

These rules hold for every route, including any that's added later:

- Each person who isn't a merged duplicate is on exactly one live card. Nobody is removed, and a replaced number never comes back.
- Only a coordinator or an admin can make or undo a merge, or change the list of family merges, and a record is only merged into someone who's still fed.
- The record of a meal is only replaced by another day's, and no day's breakfast is recorded twice under one registration. Only a coordinator or an admin can erase such a record, in a change that does nothing else to the register.

The rest is proved of the functions that the routes call. That a route calls the right one with what was sent, changes nothing else and reports its answer is only tested.

- **Serving.** A collection serves exactly those on the card, or those listed, who haven't had that meal, once each, whatever is suspected. A meal eaten under a merged duplicate counts, through any chain of merges. Nobody else is marked as fed. The portions due on a card follow the same rule.
- **A meal's day.** In Turkey's time, a day's dinner runs from 04:00 to 04:00, and its other meals from midnight to midnight. A `date` is accepted just if it's that day, or for breakfast the next, and is then the day that's meant. That's proved for the years 1970 to 8000.
- **Two breakfasts.** Serving or cancelling today's breakfast doesn't change who has had tomorrow's, nor the reverse.
- **Cancelling.** A cancellation makes a meal due again for exactly those on the card, or those listed, who have had it. It erases that day's record of the meal under each of their registrations, and changes nothing else. It refuses the same cards and lists as a collection.
- **Refusing.** If the date is accepted, a live card is only refused a meal at an unknown kitchen, or for listing someone who is neither on it nor a neighbor that it collects for. Such a list is always refused, and so is a card that isn't live.
- **Neighbors.** A card collects for exactly those who named someone on it, under any registration of either. Once a collector is dropped or replaced, that neighbor's card no longer collects for the person, unless the new collector is on it. A person's collectors are exactly the other people whom they've named.
- **Lost cards.** A replacement stops the lost card, and has a number that was never issued. Its people keep their portions and their kitchen, and other households keep their cards. Only a replacement stops a card for good. One that was emptied works again if an undo brings someone back to it.
- **Moving.** Moving, splitting, joining and undoing a join keep the total of portions, who draws them and who has eaten. A move or a split takes just those named, and a join just that household. Between live cards and at a known kitchen, they're only refused if the two cards are the same, a card would have over 50 people, or someone is named twice or isn't on the card.
- **Undoing.** Any two people who are still fed can be merged, and any merge can be undone. So can any join that's still in someone's `joins`, and later joins don't change where that sends anyone. Undoing a merge, a join or a family merge straight away puts every person's record back as it was. What it does to the queue of suspicions is only tested.
- **Family merges.** A family merge lowers the number of people fed by exactly its number of pairs, leaves everyone else from both cards fed on `to`, and changes no record of a meal. Given live cards and at least one pair, it's refused just if the cards are the same, someone in a pair isn't fed on their card or is named twice, or `to` would feed over 50, and then it changes nothing.
- **Undoing a family merge.** Any that's listed can be undone, once. That undoes the merges that it made, if they're still in force, and no others. Its people go back as when a join is undone. Its move can't be undone as a join.
- **The family queue.** Looking up two cards finds exactly the open suspicions between them, provided that each was stored with the earlier registration first. That it was, and that the queue shows every suspicion once, is only tested.
- **Corrections and suspicions.** A correction changes only that name and age. Raising, dismissing, passing on or putting back a suspicion changes nothing but the suspicions. That a duplicate is spotted is only tested.
- **Head counts.** A kitchen's count has each person who's fed on one of its cards, once.

The proofs trust the server library's store and sign-in, and say nothing about a request that panics or is stopped by a limit. That merges never form a loop isn't proved, though merging only into someone who's still fed prevents one. The first list's rules are also checked at every write, apart from "exactly one live card", which rests on its proof.

## What's only tested

`stet test --scripts` runs the tests. They try the following on chosen and generated cases, and nothing proves it.

- **Matching.** Comparing names and ages, searching, and spotting duplicates are only tested. src/lookalikes.tests compares a search with a scan of a crowded register.
- **The queues.** src/suspicions.tests compares the suspicions with a plain comparison of every pair, as generated families register, move and are merged, and as merges and family merges are undone. That file and src/family_queue.tests compare the family queue with a plain grouping, to check its order, its pages, its kitchens, and that every open suspicion is in exactly one entry.
- **Long histories.** src/model.tests compares the server with a plain list after each step. That covers undoing a join or a family merge, or collecting for a neighbor, after later moves and merges.
- **Dates.** Tests check that a breakfast collected the day before still counts after the night and a restart, and that a wrong date is refused before the card is looked at and changes nothing.
- **Accounts.** Tests check accounts, the other permissions, and that an admin always remains. That rests on the server library refusing the change of an admin who has just been disabled.
- **What's shown.** Tests check the head count's date, `last_served`, the ways of typing a card's number, the trail of `see_card`, the order of lists and what's shown of a person.
- **Faults.** Tests simulate simultaneous requests, retries, crashes and disk faults.

## Speed

With 200,000 people, on four cores, registering a family took 2 to 10 ms, the costliest full card about 0.35 s, a search up to 60 ms, a restart 3 s, and the server about 300 MB. A page of the family queue usually took under 0.1 s, and at most 0.45 s among a million suspicions. A family merge of two full cards, or its undo, took about 0.1 s. Either can take seconds, while other writes wait, if its people have many thousands of suspicions or have scattered over dozens of full cards. Merging the first of 20,000 namesakes, or undoing that, took about 0.6 s.
