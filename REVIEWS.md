# Reviews

## 2027-01-08, of 2bdd0ca

I found three small bugs. None loses data, or gives or withholds a portion by itself.

### What I tried
- On the built server: odd dates, names, cursors and unknown fields, a stranger and a volunteer on coordinators' routes, retries across a crash, a kill during writes, and a second server on the same data. A journal that's cut short opens with what's left, and the log says so.
- 4,000 random steps of registering, moving, merging, undoing, serving and cancelling, with restarts, and four callers at once for each serving. The cards, head counts, portions and paged lists agreed after every step.
- About 26,000 pairs of Turkish names, typed in different ways. A change of letters, of word order or by an extra word was always found. About 1 in 80 with a typo was missed, mostly a typo beside a ğ, ş, ç or ü that was also typed differently. So were three of 5,700 with other spacing, all of them "Dağhan" with another ğ.
- 160,000 people with common names, and merging one of 50,000 namesakes. The slowest request that I timed took 0.34 s.
- In a scene: breakfast packs on both sides of midnight and for 25 days running, and dinner on both sides of 04:00.

### Bugs
1. **`see_card` can lead to a live card that has none of the old card's people.**
   - Input: card A has "Okan Tan" 35, and card B has "Pelin Bal" 35. Join A to B, then split Okan from B to a new card C. Look up A, as its `card_empty` refusal says to.
   - Right answer: the trail reaches C. README.md says of a card that isn't live, "follow `see_card` to its people", and staying with relatives and then moving out is the spec's own story.
   - It did: A's `see_card` is B, which is `live`, lists only Pelin and has no `see_card`. Nothing says that the trail is stale, so a volunteer could serve or replace the wrong family's card. A search by name does find Okan on C.
2. **A name with the surname first and no space isn't matched.**
   - Input: register "Ayşe Çelik" 30, and "ÇelikAyşe" 30 on another card. Or search for "ÇelikAyşe".
   - Right answer: a suspicion, and a search that finds her. NOTES.md says that names match when both the spacing and the order differ if the first words have moved to the end, and this isn't among its exceptions.
   - It did: no suspicion, and the search doesn't find her. "AyşeÇelik" and "Çelik Ayşe" each do.
3. **A retry of `POST /accounts` doesn't get the first reply.**
   - Input: send `{"name": "umut", "password": "a long password", "role": "volunteer"}` twice, with one `Idempotency-Key`.
   - Right answer: the same 201 twice. README.md says of each write that "a retry gets the first reply".
   - It did: 201, and then 409 `already_done`, with no id. The account is made once. A retry of `POST /password` gets 401, since the first ended the session.

### For the owner to decide
NOTES.md names each of these, so they aren't bugs. I tried each, and each could hurt someone.
1. **An undo brings a lost card back to life.** Hasan loses card A, registers again on B and is merged. Replacing A is now refused with `card_empty`, so it can't be stopped in advance. Once the merge is undone, whoever holds A is served. Undoing a family merge or a join revives a card too, and any volunteer may undo a join. The reply doesn't warn of it. Should an undo issue a new number?
2. **Cancelling a pack without its `date` cancels the breakfast that was eaten.** Can had today's breakfast, and tomorrow's was recorded by mistake. A cancellation of `breakfast` with no `date` replies with 1 portion. Today's is due again, and tomorrow's still isn't, so he's refused in the morning. Only the reply's `date` shows the slip. The ticket asks for this default.
3. **Undoing a mistaken merge can leave someone housebound with no collector.** Gül names Zehra, and is merged into another Gül, who then names Veli. After the undo the first Gül has no collector, and Zehra gets `not_on_card`.
4. **A second registration behind five namesakes is never asked about.** With five of "Mehmet Yılmaz" 40 registered, a sixth who registers again alone is suspected against those five, and not against himself. In my register of 160,000, which was heavy with common names, that missed 8 of 43 people who live alone. Each of 357 families had at least one member suspected.
5. **Some second registrations aren't suspected or found,** so they draw two portions: "Fatma Nur Erdem" and "Fatmanur Erden", "Muhammed Halil" and "محمد خليل", "Hatice Şen" and "Hatice Åžen", and "Elif Sarı" and "Elif". Nor is a child who's "Ece" on one card suspected when she's added to the other as "Ece Uçar", once her mother's records are merged.

## 2027-01-08, of a90a16b

The code is the same as above, so those three bugs are still open. I looked elsewhere, and found one more small one. It loses no data and turns nobody away.

### What I tried
- Data that was written by three earlier commits (e344416, 8ac203a and 6a0097a), each killed and then opened by this one. Cards, people, portions, suspicions and merges were the same, and every old merge could be undone.
- A data folder that's reached through a link, copied while in use, or replaced while in use (the write gets 503), a flipped bit in the journal (it won't start), and a file that can't grow (507). No write that had succeeded was lost.
- Eight callers at once, for 12,000 random steps of merging, joining, undoing, splitting, replacing and serving. There was no 5xx, nobody was served twice, and the head counts and both queues added up. Dismissing each page of the family queue before asking for the next skipped nothing.
- 64,000 people with five-word Arabic names in Latin letters, from a small stock, and then one full card that was registered and family-merged 12 more times. The slowest request that I timed took 0.18 s.
- About 90 pairs of names with symbols, initials, apostrophes, invisible characters or Arabic script. Turkish letters in accounts' names and passwords, and retries by another account or after a new login. Families' names, card numbers and passwords stayed out of the log.
- Merging the wrong pair, undoing a join after a family merge, and a card of 51 after an undo.

### Bugs
1. **A typo isn't allowed for when it's a symbol inside a word.**
   - Input: register "Ayşe Yılmaz" 30, and "Ay$e Yılmaz" 30 on another card. Or search for "Ay$e Yılmaz". The same goes for "Ay;e Yılmaz", which is what the ş key gives on a US layout, for "Ay?e Yılmaz", and for "Meh,et Doğan" against "Mehmet Doğan".
   - Right answer: a suspicion, and a search that finds her. NOTES.md says that full names that are spaced alike match with one typo in a word of four letters or more, and SPEC.md asks for Turkish letters typed in different ways.
   - It did: no suspicion, so she draws two portions, and the search finds nobody. "Ayxe Yılmaz" and "Ay5e Yılmaz" each match, and so does "Hasan $ahin" with "Hasan Şahin".

### For the owner to decide
These follow from what NOTES.md says, or it promises nothing about them, so they aren't bugs. I tried each, and each could hurt someone.
1. **Undoing a join can leave a small child on a card without their mother.** Zehra's card A is joined to Veli's B. She registers again with Can, 2, on C, which is family-merged into B. Once any volunteer undoes the join, Zehra is on A and Can is on B with Veli, so her card can't fetch his food. The same happens to a baby who's added to B during the stay. The reply doesn't say who stayed behind.
2. **Merging the wrong child, and undoing it, swaps a true suspicion for a false one.** A has "Ayşe Uçar" 35 and "Ece" 4. B has "Ayşe Uçar" 35, "Ece Uçar" 4 and "Mert Uçar" 6. Merge the mothers, merge Ece into Mert by a slip, and undo that. The two Eces are no longer suspected, so she draws two portions. The queue instead calls Ece Uçar and her brother Mert `likely` duplicates, and merging them would stop a child's food. Should an undo put the suspicions back?
3. **A search can't reach the 51st namesake.** With 60 of "Mehmet Yılmaz" 40, the last to register isn't among the 50 shown. There's `has_more`, but no next page and no way to narrow by kitchen. If he lives alone and loses his card, it can't be found and replaced unless someone knows its number.
4. **A correction can't be taken back.** Any volunteer who corrects the wrong person's record, say "Fatma Şahin" 60 to "Ali Er" 3, erases her name. A search no longer finds her, and no route shows what it was.
5. **More second registrations that aren't suspected or found:** an initial, as in "M. Ali Kaya" or "Mehmet A. Kaya" against "Mehmet Ali Kaya", and the two usual Arabic spellings of Ali, as in "علي حسن" and "على حسن".
6. **Going back to the release before breakfast packs can serve a breakfast twice.** Someone collects tomorrow's breakfast and then today's. 6a0097a opens that data without refusing, and serves today's again. README.md doesn't warn against going back.
