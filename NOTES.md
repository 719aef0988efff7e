# Notes

## Open questions
- **Does "a mistaken merge" mean two records of a person, or two households?** Both can be undone. Here records are *merged*, and households are *joined*.
- **Which meals are there?** Breakfast, lunch and dinner, with one portion each for a person of any age. The volunteer says which is being served.
- **Which kitchen counts a family that moves around?** The one named on its card, until a volunteer changes that. Any kitchen serves any live card.

## Rules that must always hold
1. Each registered person is on exactly one live card, and a lost card never works again.
2. A suspected duplicate keeps receiving food. Only a coordinator's merge stops a record's portions.
3. Splitting or joining households never changes the total number of portions.
4. A mistaken merge or join can be undone.
5. A person gets one portion of each meal, even if they change cards during it or a neighbor collects for them.
6. A name is the same name however its Turkish letters were typed.
