# Harbor Mooring Chart

This is an HTTP service that keeps a harbor's shared mooring chart. Owners update their boats and
gear, divers correct anchor positions, and the harbormaster edits depths and clearances. The service
merges their edits, and holds back a change to a boat that could make it swing into a neighbor, touch
bottom at low tide or strike a ledge, or that leaves its chain too short. NOTES.md has the finer
rules.

## The words that it uses
- A boat swings around its anchor in a **circle**, which is worked out at low and at high water. The
  radius is `√(chain² − depth²) + boat length`, rounded up. The **gap** between two boats is the open
  water between their circles at low water, and is negative if they overlap.
- The harbormaster sets the **tide range** and two **clearances**. The swing clearance is the gap that
  boats must keep, and the keel clearance is the water that they need under them. A new chart has a
  tide range of 10 feet, a swing clearance of 10 and a keel clearance of 1, so set the real ones.
- A **ledge** is a rock, bar or shoal that the harbormaster has charted.
- A **hazard** is one of four things. A boat *crowds* a neighbor if their gap is less than the swing
  clearance. It's *too near the bottom* if it has less than the keel clearance at low water. Its chain
  is *too short* if it can't reach high water. A ledge *threatens* it if it's both too near that ledge
  and too deep for it.
- A **waiver** is the harbormaster's leave for two boats to keep a smaller gap than the swing
  clearance. It covers no other hazard, and it ends when either boat's circle grows.
- A **proposal** is a change to a boat's name, length, draft or chain. One that would add a hazard or
  make one worse is **held**, which means that it waits, and the charted boat stays as it was.
- A boat is **new** only when it goes on an empty mooring. Sending another boat's figures for a
  mooring that has one is a change to the boat that's there, so it can keep that boat's hazards and
  waivers.
- A **survey** is a diver's measurement of where an anchor lies. It's recorded even if it reveals a
  hazard.

Every measurement is in feet, to a tenth. Depths are at low water, and positions are east and north of
a point that the harbor picks. A survey may be finer, and is rounded to the nearest tenth, with a half
going away from zero. Any other measurement that's finer gets 400.

## Running it
Build the server, and start it with a name and a password for the harbormaster:

    stet build
    HARBORMASTER_NAME=hal HARBORMASTER_PASSWORD='a long password' tmp/main

It listens on 127.0.0.1:8080 and saves to data/. `HOST`, `PORT` and `DATA` change those. It creates
the harbormaster's account only if the chart has none. Otherwise it changes no account, and logs a
warning if the name isn't a harbormaster's.

The examples below make up one session on a new chart, so run them in order, in another bash shell.
They use two helpers. `call` sends a request with a member's token, and `field` picks a text out of
the reply.

    call() { curl -s -X "$2" "127.0.0.1:8080$3" -H "Authorization: Bearer $1" ${4:+--json "$4"}; echo; }
    field() { sed "s/.*\"$1\":\"\([^\"]*\)\".*/\1/"; }

Hal logs in, and charts two moorings that are 162 feet apart. The harbormaster may do everything, so
he puts a boat on the second himself.

    hal=$(curl -s 127.0.0.1:8080/login --json '{"name":"hal","password":"a long password"}' | field token)

    call $hal POST /moorings '{"number":1,"anchor":{"east":0,"north":0},"depth":30}'
    call $hal POST /moorings '{"number":2,"anchor":{"east":162,"north":0},"depth":30}'
    call $hal PATCH /moorings/2/boat '{"name":"Loon","length":20,"draft":4,"chain":50}'

### An owner joins and gets a mooring
Anyone may join, and every member may read the chart. Ann joins, and Hal makes her the owner of
mooring 1 by her id, which he can also find in `GET /members`. She can then put her boat on it.

    joined=$(curl -s 127.0.0.1:8080/join --json '{"name":"ann","password":"a password for ann"}')
    ann=$(echo "$joined" | field token)
    ann_id=$(echo "$joined" | field id)

    call $hal PATCH /moorings/1 "{\"owner\":\"$ann_id\"}"
    call $ann PATCH /moorings/1/boat '{"name":"Tern","length":20,"draft":4,"chain":50}'

### A proposal is held, and then settled
Ann asks for 90 feet of chain, which would crowd Loon. The reply has a `status` of `held`, the
`hazards` that hold it, and a `longest_chain` of 78, which is the most that would work.

    call $ann PATCH /moorings/1/boat '{"chain":90}'

A held proposal is never accepted by itself, even once there's room. There are three ways to settle
one. The owner can send a change that fits, which is accepted and ends the proposal:

    call $ann PATCH /moorings/1/boat '{"chain":78}'

The owner can withdraw it, and the harbormaster can turn it down with the same request:

    call $ann PATCH /moorings/1/boat '{"length":30}'
    call $ann DELETE /moorings/1/proposal

Or the harbormaster can accept it by its id, with a waiver for each neighbor that it crowds. Here 80
feet of chain leaves a gap of 7.8, and Hal allows as little as 5. If anything that the waiver doesn't
cover still holds the proposal, he gets 409 `still_held`, and nothing changes.

    call $ann PATCH /moorings/1/boat '{"chain":80}'
    id=$(call $hal GET /moorings/1/proposal | field id)
    call $hal POST /moorings/1/proposal/accept "{\"id\":\"$id\",\"waiver\":{\"neighbors\":[2],\"clearance\":5}}"

A mooring has one held proposal at a time. A change that sets any of the same fields ends it, and one
that's held too replaces it. Either has to give every field that the proposal would have changed, or
it gets 409 `leaves_out`. So if `{"length":40,"chain":90}` is held with a `longest_chain` of 60, send
`{"length":40,"chain":60}`, or withdraw the proposal first.

### A member becomes a diver
Dee joins as anyone does, and Hal makes her a diver. She finds that mooring 2's anchor has dragged.
Her survey is recorded, though the circles then overlap by 4.2 feet, and both moorings are listed
among the hazards.

    joined=$(curl -s 127.0.0.1:8080/join --json '{"name":"dee","password":"a password for dee"}')
    dee=$(echo "$joined" | field token)
    dee_id=$(echo "$joined" | field id)

    call $hal PUT /divers/$dee_id
    call $dee POST /moorings/2/surveys '{"anchor":{"east":150,"north":0}}'
    call $ann GET /hazards

### Charting a ledge
The harbormaster gives its outline, and the least water over it at low tide. A ledge that dries has a
negative depth.

    call $hal PUT /ledges/1 '{"name":"The Hen","depth":3,"outline":[{"east":-110,"north":-50},
      {"east":-150,"north":-50},{"east":-150,"north":50},{"east":-110,"north":50}]}'

    # This is held for mooring 2, and for the Hen, with a gap of 5.1 and an under_keel of -1.
    call $ann PATCH /moorings/1/boat '{"chain":90}'

    # This rock dries. It's recorded, though it threatens mooring 1.
    call $hal PUT /ledges/2 '{"name":"The Chick","depth":-2,"outline":[{"east":-30,"north":40}]}'

An outline is 1 to 30 positions, joined in order and the last to the first, so one is a rock and two
are a bar. The ledge is that line and all inside it. **An outline must go around only once.** One that
goes around twice is taken without a warning, but has no inside, so it misses a boat that lies within.

Charting under a number that's in use replaces that ledge only if the name is exactly the same, and
otherwise gets 409 `number_taken`. So to rename a ledge, remove it first. A slip of a number between
two ledges of one name isn't caught.

A boat's `gap` is the distance from its anchor to the ledge's nearest point, rounded down, less its
low-water radius. Its `under_keel` is the ledge's depth less its draft. A ledge threatens a boat when
the gap is less than the swing clearance and `under_keel` is less than the keel clearance, so a skiff
may swing over one that a deeper boat must keep off. Every `hazards` lists those under `ledges`.

### Hauling and launching
A boat that's taken off stays with its mooring as `hauled`, until any boat goes on. One request puts
it back with the same name, length, draft and chain.

    call $hal POST /moorings '{"number":3,"anchor":{"east":500,"north":0},"depth":30}'
    call $hal PATCH /moorings/3 "{\"owner\":\"$dee_id\"}"
    call $dee PATCH /moorings/3/boat '{"name":"Puffin","length":20,"draft":4,"chain":50}'

    # Dee hauls Puffin in the fall. The mooring then shows a null boat, and Puffin as hauled.
    call $dee DELETE /moorings/3/boat
    call $dee GET /moorings/3

    # She launches it in the spring.
    call $dee POST /moorings/3/boat/launch

No room is kept for a hauled boat, and its waivers end, so a launch is judged as a new boat is. If it
would have any hazard, it's held with 202, and the boat stays hauled. The owner can launch again once
there's room, or `PATCH` the boat with all four fields and the `longest_chain`, since a launch that
has any field gets 400. If it's only crowded, the harbormaster can accept it with a waiver.

## Taking back an account
Any member can change their own password:

    call $hal POST /password '{"old_password":"a long password","new_password":"a better password"}'

Use the `token` in the reply from then on, since every earlier one has ended. The member keeps their
id, role and moorings. A wrong old password gets 403, and a new one that joining would refuse gets 400.

A thief who has one of your tokens can keep guessing `old_password`, so that your own change gets 429.
To get the account back:

1. Send `POST /logout/all` with any token of yours. It needs no password, wrong guesses don't hold it
   up, and it ends all of your tokens, including that one and the thief's.
2. Log in again with the same password. You keep your id, role and moorings.
3. Change the password. If that gets 429, wait 30 seconds for the thief's last guess to wear off.

If a thief has changed the harbormaster's password first, stop the server, and start it like this:

    HARBORMASTER_RESET=yes HARBORMASTER_NAME=hal HARBORMASTER_PASSWORD='another password' tmp/main

Before it serves any request, that sets hal's password and ends all of hal's tokens. Hal keeps the
same id, role and moorings. If the name isn't already a harbormaster's, or the password is missing or
is one that joining would refuse, the server says why and exits with a failure, having changed no
account.

**Then take `HARBORMASTER_RESET` out of the settings,** or each start will put that password back.
Without it, a restart never changes a password. None of this undoes what a thief did, so look over the
chart, and the divers in `GET /members`.

## Routes
A diver may also own a mooring, and the harbormaster may do everything.

| Route | Who | Body, and what it does |
|-|-|-|
| `POST /join`, `POST /login` | anyone | `name`, `password`. Returns the member's `id` and a `token` |
| `POST /logout` | members | Ends just the token that it's sent with |
| `POST /logout/all` | members | Ends all of the member's tokens, including the one that it's sent with |
| `POST /password` | members | `old_password`, `new_password`. Returns a new `token`, and ends the member's earlier ones |
| `GET /healthz` | anyone | |
| `GET /members` | harbormaster | |
| `PUT`, `DELETE /divers/:id` | harbormaster | Makes a member a diver, or ends that |
| `GET /harbor` | members | |
| `PATCH /harbor` | harbormaster | Any of `tide_range`, `swing_clearance`, `keel_clearance` |
| `GET /moorings`, `/moorings/:number` | members | Each has its `boat`, its `hauled` boat, its `swing` radii and its `hazards` |
| `GET /hazards` | members | The moorings that have any |
| `POST /moorings` | harbormaster | `number`, `anchor`, `depth` |
| `PATCH /moorings/:number` | harbormaster | Any of `depth`, `owner` (a member's id, or null) |
| `DELETE /moorings/:number` | harbormaster | Only if it has no boat. A hauled one goes with it |
| `PATCH /moorings/:number/boat` | its owner | Any of `name`, `length`, `draft`, `chain`, or all for a new boat. 200 is accepted. 202 is held, with `hazards` and `longest_chain`. 409 `leaves_out` if it would lose part of a held proposal |
| `DELETE /moorings/:number/boat` | its owner | Takes the boat off, and keeps it as `hauled` |
| `POST /moorings/:number/boat/launch` | its owner | No body, or `{}`. Puts the hauled boat back, and replies as a change of boat does. 409 `nothing_hauled` if there's none |
| `GET /proposals`, `/moorings/:number/proposal` | members | Held proposals, judged against the chart as it is now |
| `DELETE /moorings/:number/proposal` | its owner | |
| `POST /moorings/:number/proposal/accept` | harbormaster | The proposal's `id`, and if it needs one, `"waiver":{"neighbors":[2],"clearance":5}` |
| `POST /moorings/:number/surveys` | divers | `anchor`, which is rounded to a tenth |
| `GET /moorings/:number/surveys` | members | Newest first |
| `GET /waivers` | members | |
| `PUT`, `DELETE /waivers/:number/:neighbor` | harbormaster | `clearance`, which has to be less than the harbor's, and replaces it for that pair while it's the smaller |
| `GET /ledges`, `/ledges/:number` | members | Each has the moorings that it `threatens` |
| `PUT`, `DELETE /ledges/:number` | harbormaster | `name`, `depth`, `outline`. Adds a ledge, or replaces the one of that name whole. 409 `number_taken` if the number is another's |

A list returns `items` and `next`. Pass `next` as `?from=` for the following page, and `limit` for up
to 100 items. A chart holds 3,000 moorings, 10,000 waivers and 200 ledges, and src/feet.stet has
each measurement's range.

**A member's flood of requests can fill the disk, or a memory limit of 64 MB,** since a member has
no quota, and the reply to each write with a new `Idempotency-Key` is kept for a day. Most edits then
get 507. With 64 MB full, logins get 503 too, even after a restart. With 128 MB full, they still worked.

## What's proved
A rule that's *proved* has been shown to hold for every chart and every edit. One that's only *tested*
has held in the cases that were tried.

It's proved that no change to a boat is accepted if it adds a hazard or makes one worse, apart from
crowding that the harbormaster waives. Even with a waiver, no such change brings two circles to touch.
A survey is never refused for what it reveals. A waiver ends when either circle grows, unless the
harbormaster grants it again, and nobody edits a field that isn't theirs. The hazards and the longest
chain that are worked out for a boat are right, for the figures on the chart.

Passwords and logins are only tested, as is the rounding of a survey. So is working out where a ledge
lies from an anchor, which every rule about ledges depends on. It's also only tested that a request
makes the edit that was asked for, and that a list leaves nothing out.

The rest of this page gives the details. In the code, start with src/promises.stet, which has the main
promises. The words that they use are in src/promises_terms.stet.

### Of every route
These hold of any route that's added later, too. They're in `State.rules`, in src/state.stet. All but
the last three are also checked before each change is saved.

- No change to a boat gives it a larger circle that crowds a neighbor without a waiver, a deeper
  draft that's too near the bottom, or a shorter chain that can't reach high water. A new boat has
  none of those hazards. A survey, or a new depth, tide or clearance, may still reveal one.
- When a boat's circle grows or the boat is taken off, its waivers end, unless the harbormaster
  grants one again in that same change, as when accepting a proposal.
- A waiver that's added, or given a new clearance, is for less room than the harbor then asks.
- Nobody edits a field that isn't theirs, so only a mooring's owner or the harbormaster hauls or
  launches its boat, and only the harbormaster charts, replaces or removes a ledge. Even the
  harbormaster's edit changes just one part of a mooring: its boat, its anchor, or its depth and
  owner. Nobody removes a mooring from under a moored boat.
- An anchor is moved only by a survey. A survey is charted under its diver's name, and is never
  altered, or removed while its mooring is there.
- No change to a boat brings it under threat from a ledge, or leaves it nearer to or deeper over one
  that threatens it, whatever is waived. A ledge, a survey, a depth or a clearance may still reveal
  a threat.
- A ledge is replaced only by one with exactly its name.
- Only a corrected position or depth brings two circles to touch, and only a corrected depth puts a
  keel on the bottom at its own mooring.
- No waiver is left without its two boats. No held proposal is left without its mooring, or without
  the boat that it would change.
- A boat that's taken off is kept exactly as it was, until a boat goes on its mooring or the mooring
  is removed. No mooring has both a boat and a hauled one.

### Of each edit
These are proved of the edits in src/chart.stet, which the routes call.

- An edit sets what it was given, and leaves the rest of that mooring's fields. It leaves every other
  mooring's fields, held proposal and surveys. A waiver ends only if it's revoked, replaced or
  outgrown, or one of its boats goes.
- Charting or removing a ledge changes that ledge and nothing else, and no other edit changes one.
  Charting is refused exactly when a ledge with another name has that number.
- A change of boat never ends or replaces a held proposal without giving every field that the
  proposal would have changed. One that would is refused, and changes nothing. No other is refused,
  if its mooring is there and it describes a whole boat. The refusal's message is only tested.
- A new boat is held exactly when it would have a hazard. Any other proposal that isn't refused is
  held exactly when the boat would:
  - crowd a neighbor, and its circle grows at either tide,
  - be too near the bottom, and its draft deepens,
  - have too short a chain, and the chain is shortened, or
  - be threatened by a ledge, and its circle grows or its draft deepens.
- A proposal that's held replaces any that the mooring had, and changes nothing else.
- An accepted change ends the mooring's held proposal exactly when they set any of the same fields.
  So accepting one that's left can't undo that change.
- The harbormaster's acceptance goes through exactly when it names the held proposal, and nothing
  still holds that but crowding which its waiver covers. It charts the boat that was proposed, and
  grants waivers only for the neighbors that need one.
- An accepted proposal adds no hazard and makes none worse, though a waiver may let it come closer to
  a neighbor than the harbor's clearance. So two proposals are never both accepted if they clash, and
  no waiver lets one bring two circles to touch.
- If the hauled boat would have no hazard, a launch charts exactly that boat, and ends any held
  proposal. Otherwise that same boat is held as a proposal. With no hauled boat, a launch is refused.
- Nothing on the chart can refuse a survey of a mooring that's there, or a depth for it.
- A waiver is granted exactly when it's between two boats that have that much room, and is for less
  than the harbor's clearance.

### Of what's reported
These are proved of the reply for one mooring, proposal or ledge, before it's written as JSON.

- With its longest workable chain, a held proposal would be accepted, crowd nobody, be threatened by
  no ledge and reach high water. No longer chain would do all that. If none is reported, none would.
- A mooring is shown with just the hazards that it has, and a held proposal with just those that
  would hold it again. Each hazard's figures are right. A ledge is shown with just the moorings that
  it threatens.
- A mooring is shown with exactly the hauled boat that it has.
- The distance from an anchor to a ledge's line is exact, rounded down to a tenth.
- The radii that are shown are the boat's full reach at low and high water, rounded up to a tenth. No
  tide makes a circle wider than at low water, and circles with a gap between them share no spot.

### Where the proofs stop
- They trust the store, and who the caller is and what role they have. They say nothing of a call
  that panics or runs out of time.
- An edit that's allowed above is still refused if it would pass the chart's limit of moorings,
  waivers or ledges, or if the store is full. A survey is still recorded on a full store, but only
  while a small reserve lasts.
- It's only tested that a route makes the edit that was asked for and sends its result, and that a
  list leaves nothing out. So a mooring's hazards are proved, but not that `GET /hazards` lists every
  mooring that has one.
- Every rule about ledges rests on two steps that are only tested: placing the corners relative to
  the anchor, and telling whether the anchor is inside the outline, which makes the distance zero.
- Three rules for every route are proved only as the server's own checks word them: those on a larger
  circle, deeper draft or shorter chain, on who edits which field, and on surveys. That those checks
  mean what's said above is only tested. They're in src/safeguards.stet and src/access.stet.

## What's only tested, or checked as it runs
- The chart's size is checked before every change is saved.
- src/chart.tests breaks each checked rule on purpose, and sees it refused.
- src/agreement.tests compares the server with a plain model over long runs of edits. It and the
  routes' own tests cover that each route makes the edit that was asked for, its JSON, and the other
  fields in a reply.
- src/outline.tests compares the distance to a ledge, and so what's inside one, with the model's, on
  drawn outlines that cross themselves, repeat corners and span the chart. The order of `ledges` and
  `threatens` is only tested, as is opening a chart that was saved before there were ledges or
  hauled boats.
- Reading and rounding a survey's position are only tested, on numbers that are drawn from all over
  the range, at and near each half, and written with and without an exponent.
- Changing and resetting a password, and logging out everywhere, are only tested. src/accounts.tests
  tries every old token over drawn runs of those, logins and power losses, and has a member race a
  thief.
- That an ordinary start adds a harbormaster only to a chart that has none is only tested.
- The tests also cover signing in, each role's routes, generated requests, simultaneous edits, crashes
  and disk faults, that a launch refuses a body, and that a survey is recorded on a full disk.
- test/full_harbor.stet runs the built server on a full chart, and test/full_memory.stet has it
  record surveys, haul a boat and end a member's tokens when its memory is full.
  test/full_ledges.stet adds 200 ledges of 30 corners to 3,000 boats, and prints how long each kind
  of request takes.
