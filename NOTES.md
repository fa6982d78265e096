# Notes

## What must always hold
1. No accepted change lets my boat swing into a neighbor's, or crowds one without a waiver. That
   includes two changes that are each safe alone.
2. No accepted change puts my boat on the bottom at low tide, or on a chain that's too short for
   high tide.
3. When I'm told the longest workable chain, it works and keeps me clear of ledges and neighbors,
   and no longer one does. If I'm told of none, there is none.
4. A position that I measured as a diver is always recorded, to the nearest tenth of a foot, however
   finely I give it, and even when it reveals a collision.
5. A waiver lapses when either boat's circle grows, whoever's edit made it grow.
6. Nobody else's edit undoes mine, and nobody edits a field that isn't theirs.
7. When a waiver is granted, it's for less room than the harbor then asks.
8. Once my password is changed or reset, neither the old one nor any earlier token gets in, even
   after a restart.
9. No accepted change to my boat brings it under threat from a ledge, or leaves it nearer to or
   deeper over one that threatens it, whatever is waived.
10. Only the harbormaster charts or removes a ledge.
11. A launched boat has exactly the name, length, draft and chain that it was hauled with.
12. Only a mooring's owner or the harbormaster launches its boat.
13. No change to my boat ends or replaces my held proposal unless it gives every field that the
    proposal would have changed.
14. A ledge leaves the chart only when it's removed, or replaced under its own name.
15. Once I've logged out everywhere, none of my earlier tokens gets in, even after a restart.

## Other rules
These are the ones that neither SPEC.md nor README.md gives.

### Circles and hazards
- A mooring has one depth, and the bottom is taken to be flat across its circle, but for the ledges
  that are charted. A ledge's depth never changes a radius.
- A mooring with no boat has no circle, so a neighbor may take its water.
- Growth at either tide counts as growth, and is measured from the chart just before the edit. So a
  circle that shrinks and then grows back has grown.
- Where a ledge's outline crosses itself, a spot is inside if the way out crosses the line an odd
  number of times. A stretch that's drawn twice counts twice.

### Edits and surveys
- Of two edits to the same field, the one that arrives later stands. That goes for surveys too.
- The harbormaster's depths, ledges, tide and clearances aren't proposals. They're always recorded,
  as a survey is, and the hazards that they reveal are listed. The harbormaster's change or launch of
  a boat is judged as its owner's would be.
- A diver may survey any mooring, even their own or a neighbor's, and their own boat is judged by
  those surveys as by anyone's.
- A survey is rounded from its digits as they're written, so 162.34999999999999 is 162.3. The range
  applies to the rounded figure, and only that figure is kept.
- A mooring keeps its boat, moored or hauled, when it changes owner. Removing it removes its surveys.

### Held proposals
- Besides the ways in README.md, a held proposal ends when its mooring changes owner or is removed,
  when a launch is accepted or held, and when the boat is taken off. Taking a boat off an empty
  mooring gets 204, and does that too, even to a held launch. The harbormaster's edit ends a proposal
  just as its owner's would, and the owner isn't told.
- `leaves_out` names the fields that are missing, and any value will do for each. It applies to the
  harbormaster too, and comes after a 400, a 404 or a 403.
- An acceptance is judged against the chart as it is then, within the waiver that's named. So the
  gap may be smaller than the one that the harbormaster read, but never than that waiver's clearance.
- The longest workable chain counts the waivers that would survive it. A boat that's already too near
  the bottom may have one, unless its draft deepens. One that a ledge already threatens may be told
  of none, though it can still take in chain. If the proposal's chain was too short, the longest is
  longer than the one that was asked for.

### Waivers
- A waiver ends when it's revoked or replaced, or when either boat grows or is taken off. A smaller
  tide range widens the circles at high water, so it ends waivers all over the harbor, even if it
  corrects one that was typed too large. A waiver that has ended is gone from the list, and neither
  the reply nor anything else says so.
- A waiver stands when an anchor is corrected, but covers only the clearance that it names. It also
  stands when the harbor's clearance is at or below it, and has no effect until that's larger again.
- A waiver's clearance is above zero, so an overlap is always listed as a hazard.
- A waiver is refused for the first of these that applies: a mooring isn't there (404), it isn't
  between two boats (`not_two_boats`), it's for no less than the harbor's clearance
  (`waives_nothing`), or the circles are already closer than it allows (`too_close`). Any waiver that
  the pair has is left.

### Hauled boats
- A hauled boat isn't forgotten when another is only held, or when a boat is taken off the empty
  mooring. A new boat borrows no field from it.
- A launch is refused for the first of these that applies: it has a body other than `{}` (400), the
  mooring isn't there (404), it's someone else's (403), or it has no hauled boat (409
  `nothing_hauled`).

### Accounts
- A password has at least 8 characters and at most 4,096 bytes. It can't be a common one, or the
  member's name. It may be changed or reset to the one that it was, which still ends the tokens.
- Wrong guesses at `old_password` are slowed after five. After ten, that member's changes of password
  get 429, but for one try every 30 s. Logging out everywhere doesn't clear that count.
- Logging out everywhere ignores an `Idempotency-Key`, so it's done each time that it's sent.
- When the disk is too full for other edits, a password can still be changed or reset, and a member
  can still log out everywhere.
- A member who forgets a password joins again, and the harbormaster moves their mooring or role.
- Accounts can't be deleted, and a harbormaster can't be demoted, even on a chart that has two.
- A start never makes a harbormaster of a member who has already joined under that name.
- `HARBORMASTER_RESET` is `yes` or `no`, in upper or lower case, and spaces around the word are
  ignored. An empty value counts as unset, which is `no`. The server won't start with any other.
- A reset takes a password that ends in a line break, though a first start refuses one. A login then
  needs that character too.
