# Reviews

## 2027-01-07, at 167db05
**No bug was found.** All of this was tried on the built server.

- About 27,000 random edits by a harbormaster, two owners and a diver, with the server killed now and
  then. Each status, and every page of the moorings, hazards, proposals, waivers and ledges, agreed
  with a model that was written for this review.
- Surveys with 5,000 digits, huge exponents and halves. Null, repeated and unknown fields, odd names
  and passwords, and a `from` that came from another list.
- Strangers, repeats under one `Idempotency-Key`, and 200 races each of two clashing chains and of two
  launches against a neighbor's longer chain. No clash was accepted.
- Kills during surveys, two servers on one folder, each data file cut short, altered or removed, a
  chart from before ledges, and resets. The server either had the latest survey or refused to start.
- 3,000 boats, each with a held proposal, 10,000 waivers and 200 huge ledges, and then every anchor
  on one spot. No request that was timed took 0.2 s, even a survey while 99 callers read the chart.

### For the owner to decide
Each was seen, and could hurt someone, but may be what's wanted. Unless it says otherwise, mooring 1
is at (0, 0) and mooring 2 at (130, 0). Both are 30 deep, with a boat of length 20, draft 4 and chain 50.

1. **Should a different boat count as new, if the old one wasn't hauled first?** Give the pair a
   waiver of 5, and chart a rock at (-30, 0), at depth 0. Send mooring 1
   `{"name":"Loon","length":19,"draft":4,"chain":50}`. It's taken as an edit of the old boat, so it's
   accepted though it swings over the rock, and it keeps the waiver. The reply does list the rock.
   On an empty mooring the same boat is held.
2. **Should room be kept for a hauled boat?** Haul boat 1. A chain of 85 on mooring 2 is then accepted
   with no warning, and boat 1's launch is held with a gap of -28.6 and no workable chain. So a
   neighbor can take a mooring's water over the winter. This bears on the open question in NOTES.md.
3. **Should a mistyped `HARBORMASTER_NAME` make a second harbormaster?** An ordinary restart with
   `hall` for `hal` adds one, with the password in the settings, even if hal has since given that one
   up. The account can't be demoted or deleted. Only a reset refuses an unknown name.
4. **Should an outline that goes twice around be hollow?** The square with corners at (±200, ±200), at
   depth 0, threatens both boats. With its corners listed twice, as from a track that circles the
   ledge twice, it gets 200 and threatens nobody.
5. **Should a launch refuse a body?** One with `{"chain":45}` gets 200, and charts the hauled chain
   and not 45. An owner whose launch was held might well send the `longest_chain` that way.
6. **Should a second haul end a held launch?** `DELETE /moorings/1/boat` on the empty mooring gets 204,
   and the proposal that was waiting for the harbormaster is gone. The boat stays hauled.
7. **Should one owner be able to use this much disk?** Among 1,000 boats, 42,000 held chains of 2,000,
   each under a new `Idempotency-Key`, grew the data to 1.5 GB in 90 s. Other callers were still
   served. The server library allows each member 100,000 keys a day.

`HARBORMASTER_RESET=YES` resets, and an empty value counts as unset, though NOTES.md says that the
server won't start with either. That looks harmless.
