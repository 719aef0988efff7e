# Reviews

## 2027-01-08, of 2bdd0ca

I found three small bugs. None loses data, or gives or withholds a portion by itself.

### What I tried
- On the built server: odd dates, names, cursors and unknown fields, a stranger and a volunteer on coordinators' routes, retries across a crash, a kill during writes, and a second server on the same data. A journal that's cut short opens with what's left, and the log says so.
- 4,000 random steps of registering, moving, merging, undoing, serving and cancelling, with restarts, and four callers at once for each serving. The cards, head counts, portions and paged lists agreed after every step.
- About 26,000 pairs of Turkish names, typed in different ways. A change of letters, of word order or by an extra word was always found. About 1 in 80 with a typo was missed, mostly a typo beside a ğ, ş, ç or ü that was also typed differently. So were three of 5,700 with other spacing, all of them "Dağhan" with another ğ.
- 160,000 people with common names, and merging one of 50,000 namesakes. The slowest request that I timed took 0.34 s.
- In a scene: breakfast packs on both sides of midnight and for 25 days running, and dinner on both sides of 04:00.

### Bugs
1. **`see_card` can lead to a live card that has none of the old card's people.**
   - Input: card A has "Okan Tan" 35, and card B has "Pelin Bal" 35. Join A to B, then split Okan from B to a new card C. Look up A, as its `card_empty` refusal says to.
   - Right answer: the trail reaches C. README.md says of a card that isn't live, "follow `see_card` to its people", and staying with relatives and then moving out is the spec's own story.
   - It did: A's `see_card` is B, which is `live`, lists only Pelin and has no `see_card`. Nothing says that the trail is stale, so a volunteer could serve or replace the wrong family's card. A search by name does find Okan on C.
2. **A name with the surname first and no space isn't matched.**
   - Input: register "Ayşe Çelik" 30, and "ÇelikAyşe" 30 on another card. Or search for "ÇelikAyşe".
   - Right answer: a suspicion, and a search that finds her. NOTES.md says that names match when both the spacing and the order differ if the first words have moved to the end, and this isn't among its exceptions.
   - It did: no suspicion, and the search doesn't find her. "AyşeÇelik" and "Çelik Ayşe" each do.
3. **A retry of `POST /accounts` doesn't get the first reply.**
   - Input: send `{"name": "umut", "password": "a long password", "role": "volunteer"}` twice, with one `Idempotency-Key`.
   - Right answer: the same 201 twice. README.md says of each write that "a retry gets the first reply".
   - It did: 201, and then 409 `already_done`, with no id. The account is made once. A retry of `POST /password` gets 401, since the first ended the session.

### For the owner to decide
NOTES.md names each of these, so they aren't bugs. I tried each, and each could hurt someone.
1. **An undo brings a lost card back to life.** Hasan loses card A, registers again on B and is merged. Replacing A is now refused with `card_empty`, so it can't be stopped in advance. Once the merge is undone, whoever holds A is served. Undoing a family merge or a join revives a card too, and any volunteer may undo a join. The reply doesn't warn of it. Should an undo issue a new number?
2. **Cancelling a pack without its `date` cancels the breakfast that was eaten.** Can had today's breakfast, and tomorrow's was recorded by mistake. A cancellation of `breakfast` with no `date` replies with 1 portion. Today's is due again, and tomorrow's still isn't, so he's refused in the morning. Only the reply's `date` shows the slip. The ticket asks for this default.
3. **Undoing a mistaken merge can leave someone housebound with no collector.** Gül names Zehra, and is merged into another Gül, who then names Veli. After the undo the first Gül has no collector, and Zehra gets `not_on_card`.
4. **A second registration behind five namesakes is never asked about.** With five of "Mehmet Yılmaz" 40 registered, a sixth who registers again alone is suspected against those five, and not against himself. In my register of 160,000, which was heavy with common names, that missed 8 of 43 people who live alone. Each of 357 families had at least one member suspected.
5. **Some second registrations aren't suspected or found,** so they draw two portions: "Fatma Nur Erdem" and "Fatmanur Erden", "Muhammed Halil" and "محمد خليل", "Hatice Şen" and "Hatice Åžen", and "Elif Sarı" and "Elif". Nor is a child who's "Ece" on one card suspected when she's added to the other as "Ece Uçar", once her mother's records are merged.
