# Notes

## Open questions
None.

## Rules that must always hold
1. Each registered person is on exactly one live card, and a card that was replaced never works again.
2. A suspected duplicate keeps receiving food. Only a coordinator's merge stops a record's portions.
3. Splitting or joining households never changes the total number of portions.
4. A family merge lowers the number of people fed by exactly its number of pairs, and everyone else from both cards is fed on the card that's kept.
5. A mistaken merge, join or family merge can be undone, and nothing that has happened since makes a family merge's undo refuse. Undone straight away, a family merge puts every person's record back as it was, and a merge reopens every suspicion that was open before it and leaves the kept record none that it only got through the duplicate.
6. A person gets one portion of each meal, even if they change cards during it, a neighbor collects for them or the server restarts. A breakfast collected the day before is that morning's, whether it was collected before or after that day's own. They get another portion only after a coordinator or an admin has cancelled the one before.
7. A cancellation changes nothing but that one meal of the people it covers. Nothing else erases the record of a meal.
8. A refused family merge changes nothing, and nor does a request that's refused for its date.
9. A name is the same name however its Turkish letters were typed, and a card is the same card however its number is typed.
10. Every open suspicion is in exactly one entry of the family queue.
11. There is always an admin who isn't disabled, even if two try to disable each other at once.

## Other rules
These are the ones that neither SPEC.md nor README.md gives.

### Cards and kitchens
- A card holds 50 people, but an undo is never refused for that. A name has up to 12 words and 100 characters, and an age is 0 to 120.
- A family counts at the kitchen named on its card, until a volunteer changes that. So does someone housebound, whoever collects for them.

### Meals and collectors
- A `date` is checked after the caller's role, and before the card, the kitchen or the list. An empty one gets 400, in a query too, and a null is the same as none.
- Only each person's latest breakfast, lunch and dinner are remembered, and one more breakfast once they've had today's and tomorrow's together.
- An empty list of `people` serves nobody, and cancels nothing. Undoing a merge doesn't bring a cancelled serving back.
- A collector has to be registered, since they show their own card. Anyone else can carry the housebound person's card. A collector who's merged with the person doesn't count as one, until that's undone.

### Matching names and ages
- Names match whatever their case, accents, spacing, doubled letters or word order, and with ch, gh, sh, oe and ue for ç, ğ, ş, ö and ü. If both the spacing and the order differ, the first words may only have moved to the end, as in "Yılmaz, Ayşenur" or "YılmazAyşeNur" for "Ayşe Nur Yılmaz". So "Nur Gül" matches "Gülnur", though "Nurgül" doesn't. Between cards, full names that are spaced alike also match with extra words and one typo in a word of four letters or more.
- One symbol in place of a letter is one typo, as in "Ay;e Yılmaz". Anywhere else, a symbol separates words as a space does, apart from an apostrophe, which is skipped.
- Leaving out a ğ is one more way of typing it, and not a typo, in a search too. A g or a gh stands for a ğ only after a vowel in its own word, as ğ always is in Turkish, so "Ali Göz" isn't "Ali Öz". A ğ that's left out still counts toward a word's four letters, unless the typo is in the first: "Ous" matches "Oğuz", and "Nur" doesn't match "Uğur".
- A lone given name, of up to three words and however it's spaced, matches a full name only between households that have another match. A merge doesn't count as one, so once a mother's records are merged, her child as "Elif" on one card and "Elif Kaya" on the other isn't newly suspected. Nor does a search for "Elif" find "Elif Yılmaz", or the reverse.
- These aren't suspected or found: other spacing with a typo or an extra word ("Aysenur Yilmas" and "Ayşe Nur Yılmaz"), two typos ("Mehmed Yilmas" and "Mehmet Yılmaz"), an initial for a name ("M. Ali Kaya" and "Mehmet Ali Kaya"), garbled UTF-8 ("AyÅŸe"), Arabic script against Latin, and the two Arabic spellings of Ali (علي and على).
- Ages match within 2 years plus an eighth of the older one.
- A merged duplicate's name and age count as another of the kept record's, in a search and whenever anyone is examined.

### Suspicions
- A household is examined for duplicates when someone on it is registered, corrected or counted again, gains or loses a merged duplicate, or arrives by a move, a split, a join, a family merge or the undo of either. A new way of matching applies to searches at once, and to people who are already registered when their household is next examined. A suspicion only weakens or lapses when a merge is undone, and not when a name is corrected.
- Each time a household is examined, each member is suspected against their five best matches at most, and five more for each merged duplicate. Matches that were dismissed count among the five, so a true duplicate behind five better namesakes is never asked about. An examination compares 50,000 people at most, in equal shares for those records, and only those who have a close age and part of the name use up a share. It compares about as many again by given name, starting with the households that match the rarest name. A search compares everyone who could match.
- A dismissed pair isn't suspected again, even under a record that one of them is merged into. A suspicion that's already open stays so, and a coordinator may merge any two records.
- While a record is merged, its own suspicions are out of the queue, and dismissing one gets 404. One that's raised meanwhile by its name isn't handed to it by the undo, which examines its household instead, and so also queues the pair if they look alike.
- A suspicion by a lone given name counts as got through a duplicate if that duplicate's name linked the two households. An undo takes it from a kept record, but not from a companion. One that came from people moving in with a family merge stays, as after a join.
- The family queue goes by where people are now, and an entry stands where its first suspicion does. A card's `last_served` is the latest remembered meal of the people now on it, whichever card or registration they had it under.

### Joins and family merges
- Undoing a join sends its people back even after later joins or family merges, whose merges stay in force. Anyone who has since been moved or split off by name stays put.
- A family merge is refused for the first of these: no pairs, a card that isn't live, the same card twice, an unknown id in any pair, someone who isn't fed on their card or is named twice, and over 50 people after the merges. Its pairs are all merged before any suspicion is passed on, so a dismissal counts whatever their order.
- A pair of a family merge that's undone alone is fed with the family, and `GET /family-merges` still shows it, as a record of what was done. If it's merged again, undoing the family merge leaves it merged.
- A family merge's `moved` leaves out the older merged duplicates that went with the family. The reply to its undo is the card that the `from` household has now, which may be empty.

### Accounts
- Every account can see every family, and nobody can sign themselves up. Someone who forgets their password needs a new account.
- Nobody can disable their own account. A disabled account stays disabled, even the first admin's after a restart with the same settings.
