# Notes

## Open questions
None.

## Rules that must always hold
1. Each registered person is on exactly one live card, and a card that was replaced never works again.
2. A suspected duplicate keeps receiving food. Only a coordinator's merge stops a record's portions.
3. Splitting or joining households never changes the total number of portions.
4. A mistaken merge, join or family merge can be undone. Undoing a family merge straight away puts every person's record back as it was, and nothing that has happened since makes the undo refuse.
5. A person gets one portion of each meal, even if they change cards during it, a neighbor collects for them, or today's and tomorrow's breakfasts are collected in either order. They get another only after a coordinator or an admin has cancelled the one before.
6. A name is the same name however its Turkish letters were typed.
7. A cancellation changes nothing but that one meal of the people it covers. Nothing else erases the record of a meal.
8. There is always an admin who isn't disabled, even if two try to disable each other at once.
9. A family merge lowers the number of people fed by exactly its number of pairs, and everyone else from both cards is fed on the card that's kept. A refused one changes nothing.
10. Every open suspicion is in exactly one entry of the family queue.
11. A breakfast collected the day before is that morning's breakfast when the morning comes, also after a restart.
12. A request that's refused for its date changes nothing.
13. Undoing a merge straight away reopens every suspicion that was open before it, and leaves the kept record none that it only got through the duplicate.
14. However a card's number is typed, it's the same card.
15. A new way of matching only adds matches, so names that matched before it still do.

## Other rules
- Two records of a person are *merged*, and two households are *joined*. A *family merge* joins two households and merges pairs of their people, in one step.
- The meals are breakfast, lunch and dinner, with one portion each for a person of any age. The volunteer says which is being served.
- A day runs from midnight to midnight in Turkey (UTC+3), but from midnight until just before 04:00, dinner is the previous evening's. That goes for serving, portions due, cancelling and the `date` in their replies. A meal before dawn is the new day's breakfast.
- A `date` may be the meal's present day, or for breakfast the day after, so at 00:30 on 2 March it may be 2 or 3 March for breakfast, and only 1 March for dinner. Any other day gets 409 `wrong_date`, after the caller's role is checked and before the card, the kitchen or the list is. An empty `date` gets 400, in a query too, and a null is the same as none.
- Today's breakfast and tomorrow's are two meals. Serving or cancelling one leaves the other as it was, so a pack that was collected ahead is cancelled with tomorrow's `date` until midnight.
- Only each person's latest breakfast, lunch and dinner are remembered, and one more breakfast once they've had today's and tomorrow's together.
- A collection that lists anyone whom the card may not fetch is refused whole, and an empty list serves nobody. A move or a split that names someone twice is refused.
- A cancellation makes that day's meal due again, whichever kitchen, card or merged registration it was recorded under, and skips anyone who hadn't had it. It accepts or refuses a card and a list as a collection does, so it covers a neighbor only if they're listed. Undoing a merge doesn't bring a cancelled serving back.
- A neighbor who collects has to be registered, since they show their own card. Anyone else can carry the housebound person's card.
- A family counts at the kitchen named on its card, until a volunteer changes that. Any kitchen serves any live card.
- A head count includes both records of a suspected duplicate. Someone housebound counts at their own card's kitchen.
- Nobody is taken off the register, so someone who dies or leaves the region stays in a head count.
- A card holds 50 people, but an undo is never refused for that. A name has up to 12 words and 100 characters, and an age is 0 to 120.
- A card with nobody left on it is refused, and works again if an undo brings someone back.
- Names match whatever their case, accents, spacing, doubled letters or word order, and with ch, gh, sh, oe and ue for ç, ğ, ş, ö and ü. If both the spacing and the order differ, the first words may only have moved to the end, as in "Yılmaz, Ayşenur" or "YılmazAyşeNur" for "Ayşe Nur Yılmaz". So "Nur Gül" matches "Gülnur", though "Nurgül" doesn't. Between cards, full names that are spaced alike also match with extra words and one typo in a word of four letters or more.
- One symbol in place of a letter is one typo, as in "Ay;e Yılmaz". Anywhere else, a symbol separates words as a space does, apart from an apostrophe, which is skipped.
- Leaving out a ğ is one more way of typing it, and not a typo, in a search too. A g or a gh stands for a ğ only after a vowel in its own word, as ğ always is in Turkish, so "Ali Göz" isn't "Ali Öz". A ğ that's left out still counts toward a word's four letters, unless the typo is in the first: "Ous" matches "Oğuz", and "Nur" doesn't match "Uğur".
- These aren't suspected or found: other spacing with a typo or an extra word ("Aysenur Yilmas" and "Ayşe Nur Yılmaz"), two typos ("Mehmed Yilmas" and "Mehmet Yılmaz"), garbled UTF-8 ("AyÅŸe"), and Arabic script against Latin. Nor does a search for "Elif" find "Elif Yılmaz", or the reverse.
- Ages match within 2 years plus an eighth of the older one.
- A suspicion is `likely` if the two also have a companion who matches. A lone given name, of up to three words and however it's spaced, matches a full name only between households that have another match.
- A household is examined for duplicates when someone on it is registered, corrected or counted again, gains or loses a merged duplicate, or arrives by a move, a split, a join, a family merge or the undo of either. A new way of matching applies to searches at once, and to people who are already registered when their household is next examined. A suspicion only weakens or lapses when a merge is undone, and not when a name is corrected.
- A merged duplicate's name and age count as another of the kept record's, in a search and whenever anyone is examined.
- Each time a household is examined, each member is suspected against their five best matches at most, and five more for each merged duplicate. Matches that were dismissed count among the five, so a true duplicate behind five better namesakes is never asked about. An examination compares 50,000 people at most, in equal shares for those records, and only those who have a close age and part of the name use up a share. It compares about as many again by given name, starting with the households that match the rarest name.
- A search compares everyone who could match, and shows the best 50.
- A dismissed pair isn't suspected again, even under a record that one of them is merged into. A suspicion that's already open stays so, and a coordinator may merge any two records.
- A merge passes the duplicate's meals, collector, housebound neighbors and open suspicions to the record that's kept. Undoing it takes all of those back, and also queues the pair if they look alike. It doesn't bring back a collector who was replaced meanwhile. It does bring back the person's old card, even one that was lost, which a volunteer then has to replace.
- While a record is merged, its own suspicions are out of the queue, and dismissing one gets 404. One that's raised meanwhile by its name isn't handed to it by the undo, which examines its household instead.
- A suspicion by a lone given name counts as got through a duplicate if that duplicate's name linked the two households. An undo takes it from a kept record, but not from a companion. One that came from people moving in with a family merge stays, as after a join.
- A merge doesn't link the two households. Once a mother's records are merged, her child as "Elif" on one card and "Elif Kaya" on the other isn't newly suspected.
- Naming or dropping a collector also replaces any that the person had under a merged duplicate. A collector who's merged with the person no longer counts as one, until that's undone.
- Undoing a join sends its people back even after later joins or family merges, whose merges stay in force. Anyone who has since been moved or split off by name stays put.
- The family queue has an entry for each two cards with open suspicions between them, and for each card with any within it, going by where people are now. An entry stands where its first suspicion does. To stay under a second, a page may be short or even empty before the last, so only a missing `next` ends the list. A card's `last_served` is the latest remembered meal of the people now on it, whichever card or registration they had it under. It goes by the meal's date, so it may be tomorrow.
- A family merge is refused for the first of these: no pairs, a card that isn't live, the same card twice, an unknown id in any pair, someone who isn't fed on their card or is named twice, and over 50 people after the merges. Its pairs are all merged before any suspicion is passed on, so a dismissal counts whatever their order.
- A family merge's move is nobody's join, and only undoing the family merge takes it back as a whole. A pair that's undone alone is fed with the family, and `GET /family-merges` still shows it, as a record of what was done. `moved` has the unpaired people who were fed on `from`, and not the older merged duplicates that went with them.
- Undoing a family merge undoes those of its own merges that are still in force, and no other, even of the same pair. Its people go back as when a join is undone. The reply is the card that the `from` household has now, which may be empty.
- Every account can see every family, and nobody can sign themselves up. A disabled account stays disabled, and someone who forgets their password needs a new one.
- An admin may disable any account but their own, and a coordinator only a volunteer's. A disabled first admin stays disabled after a restart with the same settings.
