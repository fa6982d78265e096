# Notes

## Open questions about the spec
None.

## What must always hold
1. No accepted change lets my boat swing into a neighbor's, or crowds one without a waiver. That
   includes two changes that are each safe alone.
2. No accepted change puts my boat on the bottom at low tide, or on a chain that's too short for
   high tide.
3. When I'm told the longest workable chain, it works and keeps me clear of ledges and neighbors,
   and no longer one does. If I'm told of none, there is none.
4. A position that I measured as a diver is always recorded, to the nearest tenth of a foot, however
   finely I give it, and even when it reveals a collision.
5. A waiver lapses when either boat's circle grows, whoever's edit made it grow.
6. Nobody else's edit undoes mine, and nobody edits a field that isn't theirs.
7. When a waiver is granted, it's for less room than the harbor then asks.
8. Once my password is changed or reset, neither the old one nor any earlier token gets in, even
   after a restart.
9. No accepted change to my boat brings it under threat from a ledge, or leaves it nearer to or
   deeper over one that threatens it, whatever is waived.
10. Only the harbormaster charts or removes a ledge.
11. A launched boat has exactly the name, length, draft and chain that it was hauled with.
12. Only a mooring's owner or the harbormaster launches its boat.
13. No change to my boat ends or replaces my held proposal unless it gives every field that the
    proposal would have changed.
14. A ledge leaves the chart only when it's removed, or replaced under its own name.
15. Once I've logged out everywhere, none of my earlier tokens gets in, even after a restart.

## Other rules
- A new chart has a tide range of 10 feet, a swing clearance of 10 and a keel clearance of 1, until
  the harbormaster sets the real ones.
- A mooring has one depth, and the bottom is taken to be flat across its circle, but for the ledges
  that are charted. A ledge's depth never changes a radius.
- A gap that's exactly the clearance is enough, and so is exactly the clearance under a keel.
- Where a ledge's outline crosses itself, a spot is inside if the way out crosses the line an odd
  number of times. A stretch that's drawn twice counts twice, so an outline that goes twice around
  is only a line.
- A mooring with no boat has no circle, so it takes no room and none is kept for it, even if it has
  a hauled boat. So a neighbor may take that water, and the launch is then held.
- A boat is new only on an empty mooring. Another boat's figures, sent for a mooring that has one,
  are a change to that boat, so they may keep its hazards and waivers.
- A diver may survey any mooring, even their own or a neighbor's, and their own boat is judged by
  those surveys as by anyone's.
- A survey is rounded from its digits as they're written, so 162.34999999999999 is 162.3. The range
  applies to the rounded figure, and only that figure is kept.
- Of two edits to the same field, the one that arrives later stands. That goes for surveys too.
- The harbormaster's depths, ledges, tide and clearances aren't proposals. They're always recorded,
  as a diver's position is, and the hazards that they reveal are listed.
- Charting, replacing or removing a ledge changes no mooring, waiver or held proposal.
- A change that eases a hazard isn't held for it, even if it doesn't end it. Crowding holds a change
  only if the circle grows, grounding only if the draft deepens, and a short chain only if it's
  shortened. A ledge holds it only if the circle grows or the draft deepens. A new boat is held for
  any of them.
- No waiver covers a ledge. Accepting a proposal that one holds gets 409 `still_held`, and grants no
  waiver.
- Growth at either tide counts as growth, and is measured from the chart just before the edit. So a
  circle that shrinks and then grows back ends its waivers, and a crowded boat that shrinks at low
  water is held if it grows at high.
- A mooring has at most one held proposal. It ends when another is held, when an accepted change
  sets one of the same fields, when the boat is taken off, or when the mooring changes owner. The
  harbormaster's edit of the boat ends it just as its owner's would, and the owner isn't told.
- A change of boat that would end or replace the held proposal has to give every field in which that
  differs from the charted boat, with any value, whoever sends it. Otherwise it gets 409 `leaves_out`,
  which names those that are missing. That comes after a 400, a 404 or a 403.
- A held proposal isn't accepted by itself once there's room. The owner sends it again, or the
  harbormaster accepts it.
- An acceptance is judged against the chart as it is then, within the waiver that's named. So the
  gap may be smaller than the one that the harbormaster read, but never than that waiver's clearance.
- A boat stays on the chart when its mooring changes owner, and so does a hauled one.
- A mooring's hauled boat is the last that was taken off it. It's forgotten once any boat goes on,
  but not when one is only held, or when a boat is taken off the empty mooring. A new boat borrows
  no field from it.
- Taking a boat off an empty mooring gets 204, and ends any held proposal, even a held launch.
- A launch is a proposal of a new boat, with the hauled one's four fields. So it's held for any
  hazard, even one that the boat had when it was hauled, and even when the harbormaster sends it. The
  boat then stays hauled. Accepted or held, a launch ends the proposal that was held before.
- A launch is refused for the first of these that applies: it has a body other than `{}` (400), the
  mooring isn't there (404), it's someone else's (403), or it has no hauled boat (409
  `nothing_hauled`).
- A chain is workable if the proposal would be accepted with it, it reaches high water, no ledge
  would threaten the boat on it, and it crowds nobody, counting the waivers that would survive. So a
  boat that's already too near the bottom may have one, unless its draft deepens, and one that's
  already threatened may be told of none, though it can still take in chain. For a proposal whose
  chain was too short, the longest is longer than the one that was asked for.
- A smaller tide range widens the circles at high water, so it ends waivers all over the harbor.
  That goes for correcting one that was typed too large, and the reply doesn't say so.
- A waiver's clearance is above zero, so none lets two circles overlap. An overlap stays listed as a
  hazard.
- A waiver ends when either boat is taken off, and a launch doesn't bring it back. It stands when an
  anchor is corrected, but covers only the clearance that it names. One that has ended is gone from
  the list, and nobody is told.
- A waiver is refused for the first of these that applies: a mooring isn't there (404), it isn't
  between two boats (`not_two_boats`), it's for no less than the harbor's clearance
  (`waives_nothing`), or the circles are already closer than it allows (`too_close`). Any waiver that
  the pair has is left.
- A saved waiver stays when the harbor's clearance is at or below it, and has no effect until that's
  larger again.
- Accepting a proposal grants waivers only for the named neighbors that it does crowd.
- When the store is full and other edits get 507, a survey is still recorded, for as long as the
  store's small reserve lasts.
- Removing a mooring removes its surveys and its hauled boat.
- Sign-up is open, and every member may see the chart.
- A member has no quota of disk or memory, so one member's requests can fill either.
- A password has at least 8 characters and at most 4,096 bytes. It can't be a common one, or the
  member's name.
- Wrong guesses at `old_password` are slowed after five. After ten, that member's changes of password
  get 429, but for one try every 30 s. Logging out everywhere doesn't clear that count.
- Logging out everywhere works when the disk is too full for other edits, and ignores an
  `Idempotency-Key`, so it's done each time that it's sent.
- A password can be changed or reset when the disk is too full for other edits. It may be set to the
  one that it was, which still ends the tokens.
- `HARBORMASTER_RESET` is `yes` or `no`, in upper or lower case, and spaces around the word are
  ignored. An empty value counts as unset, which is `no`. The server won't start with any other.
- A reset takes a password that ends in a line break, though a first start refuses one. A login then
  needs that character too.
- A member who forgets a password joins again, and the harbormaster moves their mooring or role.
- Accounts can't be deleted, and a harbormaster can't be demoted. So a chart that was saved with two
  harbormasters keeps both.
- A start never makes a harbormaster of a member who has already joined under that name.
