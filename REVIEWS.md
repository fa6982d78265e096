# Reviews

The owner has answered all 13 questions below. Numbers 3, 5, 8, 9 and 11 were faults, and are mended.
For the rest, the behavior stands, and NOTES.md has it as rules.

## 2027-01-07, at 167db05
**No bug was found.** All of this was tried on the built server.

- About 27,000 random edits by a harbormaster, two owners and a diver, with the server killed now and
  then. Each status, and every page of the moorings, hazards, proposals, waivers and ledges, agreed
  with a model that was written for this review.
- Surveys with 5,000 digits, huge exponents and halves. Null, repeated and unknown fields, odd names
  and passwords, and a `from` that came from another list.
- Strangers, repeats under one `Idempotency-Key`, and 200 races each of two clashing chains and of two
  launches against a neighbor's longer chain. No clash was accepted.
- Kills during surveys, two servers on one folder, each data file cut short, altered or removed, a
  chart from before ledges, and resets. The server either had the latest survey or refused to start.
- 3,000 boats, each with a held proposal, 10,000 waivers and 200 huge ledges, and then every anchor
  on one spot. No request that was timed took 0.2 s, even a survey while 99 callers read the chart.

### For the owner to decide
Each was seen, and could hurt someone, but may be what's wanted. Unless it says otherwise, mooring 1
is at (0, 0) and mooring 2 at (130, 0). Both are 30 deep, with a boat of length 20, draft 4 and chain 50.

1. **Should a different boat count as new, if the old one wasn't hauled first?** Give the pair a
   waiver of 5, and chart a rock at (-30, 0), at depth 0. Send mooring 1
   `{"name":"Loon","length":19,"draft":4,"chain":50}`. It's taken as an edit of the old boat, so it's
   accepted though it swings over the rock, and it keeps the waiver. The reply does list the rock.
   On an empty mooring the same boat is held.
2. **Should room be kept for a hauled boat?** Haul boat 1. A chain of 85 on mooring 2 is then accepted
   with no warning, and boat 1's launch is held with a gap of -28.6 and no workable chain. So a
   neighbor can take a mooring's water over the winter. This bears on the open question in NOTES.md.
3. **Should a mistyped `HARBORMASTER_NAME` make a second harbormaster?** An ordinary restart with
   `hall` for `hal` adds one, with the password in the settings, even if hal has since given that one
   up. The account can't be demoted or deleted. Only a reset refuses an unknown name.
4. **Should an outline that goes twice around be hollow?** The square with corners at (±200, ±200), at
   depth 0, threatens both boats. With its corners listed twice, as from a track that circles the
   ledge twice, it gets 200 and threatens nobody.
5. **Should a launch refuse a body?** One with `{"chain":45}` gets 200, and charts the hauled chain
   and not 45. An owner whose launch was held might well send the `longest_chain` that way.
6. **Should a second haul end a held launch?** `DELETE /moorings/1/boat` on the empty mooring gets 204,
   and the proposal that was waiting for the harbormaster is gone. The boat stays hauled.
7. **Should one owner be able to use this much disk?** Among 1,000 boats, 42,000 held chains of 2,000,
   each under a new `Idempotency-Key`, grew the data to 1.5 GB in 90 s. Other callers were still
   served. The server library allows each member 100,000 keys a day.

`HARBORMASTER_RESET=YES` resets, and an empty value counts as unset, though NOTES.md says that the
server won't start with either. That looks harmless.

## 2027-01-07, a second review, at dff5676
**No bug was found.** This looked where the review above didn't, and all of it was on the built server.

- Memory filled at limits of 64, 128 and 256 MB, and then a restart and a reset. A limit on file size
  stood in for a full disk, and all 7,709 surveys that got 201 were there after a kill.
- Charts saved by real builds of d35e832 and 4255c8a, with waivers and held proposals. Each opened as
  it was, even after a kill while starting, and took 1,500 more edits. Going back to either build is
  refused, and loses nothing.
- A data folder that's reached through a link, and one that's replaced while in use. Writes then get
  503, so none is acknowledged and lost.
- 400 races of eight surveys, and the anchor was always the newest one's. 300 races of an acceptance
  against a new or withdrawn proposal, and 300 of a launch against a removal or a new owner.
- 3,000 boats with 200 ledges whose every side lies abreast of them, which is the costliest distance.
  The slowest page took 0.33 s, and 32 callers at once all got `GET /hazards`.
- Odd bodies for `PATCH /harbor`, odd numbers in paths, odd names and passwords in the settings, and
  every `call` in README.md.

### For the owner to decide
Each was seen, and follows from NOTES.md or README.md, but could hurt someone. The boats are as above.

8. **Should sending the `longest_chain` by itself lose the rest of the proposal?** With mooring 2 at
   (162, 0), `{"length":40,"chain":90}` on mooring 1 is held, with a `longest_chain` of 60. The owner
   sends `{"chain":60}`. That's accepted, the proposal is gone, and the length is still 20, though
   nothing says that the 40 was dropped. Mooring 2 is then allowed a chain of 67, and if the 40-foot
   boat is on the water, the circles overlap by 10 feet with no hazard listed.
9. **Should a thief be able to block a change of password?** Someone with a diver's token, and not
   the password, sent a wrong `old_password` ten times a second, and so took each try that's allowed.
   The diver logged in afresh and sent the right one 22 times in five minutes, and got 429 each time.
   The thief's survey still got 201 after the diver logged out. The harbormaster can take away the
   role, but no route ends that token. The guesses and the diver came from one address.
10. **Should correcting a mistyped tide end every waiver?** Give a pair a waiver, set `tide_range` to
    11, and put it back to 10. The chart is as it was, but the waivers are gone, and the reply doesn't
    say so. Nothing keeps a list from which to grant them again.
11. **Should a ledge be replaced without a word?** `PUT /ledges/1` with another ledge's name and
    outline gets 200, as a new one does, and the first is gone. So a slip of a number takes a rock off
    the chart, where the same slip for a mooring gets 409 `number_taken`.
12. **Should a diver's own boat be judged by their own surveys?** A diver who owns mooring 1 is held
    for a chain of 90. They survey mooring 2 far away, get the chain accepted, and survey it back. The
    circles overlap by 34.9 feet. The hazard is listed, and both surveys have their name.
13. **Should an owner be able to keep everyone from logging in?** With `STET_MEMORY=64M`, 55,000 held
    chains, each under a new `Idempotency-Key`, filled memory in a minute. Every login then got 503,
    even after a restart, so a diver with no token couldn't record a survey. A reset still ran, and
    the harbormaster couldn't log in after it. At 128 and 256 MB logins still worked, and it took a
    flood of surveys as well to have a survey refused with 507.

A reset takes a password that ends in a line break, as from a settings file written on Windows,
though a first start refuses one. A login then needs that character too. Another reset mends it.
