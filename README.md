# Harbor Mooring Chart

An HTTP service for a shared mooring chart. Owners update their boats and gear, divers correct
anchor positions, and the harbormaster edits depths and clearances. The service merges those edits,
works out each boat's swing circle at high and low water, and holds a proposal that would crowd a
neighbor, touch bottom or leave the chain too short. NOTES.md has the finer rules.

A circle's radius is `√(chain² − depth²) + boat length`, rounded up. Every measurement is in feet, to
a tenth. Depths are at low water, and positions are east and north of a point that the harbor picks.

## Running it
    stet build
    HARBORMASTER_NAME=hal HARBORMASTER_PASSWORD='a long password' tmp/main

That creates the harbormaster's account, listens on 127.0.0.1:8080 and saves to data/. `HOST`, `PORT`
and `DATA` change those. In another shell:

    call() { curl -s -X "$1" "127.0.0.1:8080$2" -H "Authorization: Bearer $token" ${3:+--json "$3"}; echo; }
    token=$(curl -s 127.0.0.1:8080/login --json '{"name":"hal","password":"a long password"}' |
      sed 's/.*"token":"\([^"]*\)".*/\1/')

    call POST /moorings '{"number":1,"anchor":{"east":0,"north":0},"depth":30}'
    call POST /moorings '{"number":2,"anchor":{"east":162,"north":0},"depth":30}'
    call PATCH /moorings/1/boat '{"name":"Tern","length":20,"draft":4,"chain":50}'
    call PATCH /moorings/2/boat '{"name":"Loon","length":20,"draft":4,"chain":50}'

    # Held, with a longest_chain of 78.
    call PATCH /moorings/1/boat '{"chain":90}'

    # Recorded, though the circles then overlap by 20 feet.
    call POST /moorings/2/surveys '{"anchor":{"east":100,"north":0}}'
    call GET /hazards

## Routes
A diver may also own a mooring, and the harbormaster may do everything.

| Route | Who | Body, and what it does |
|-|-|-|
| `POST /join`, `POST /login` | anyone | `name`, `password`. Returns the member's `id` and a `token` |
| `POST /logout` | members | |
| `GET /healthz` | anyone | |
| `GET /members` | harbormaster | |
| `PUT`, `DELETE /divers/:id` | harbormaster | Makes a member a diver, or ends that |
| `GET /harbor` | members | |
| `PATCH /harbor` | harbormaster | Any of `tide_range`, `swing_clearance`, `keel_clearance` |
| `GET /moorings`, `/moorings/:number` | members | Each has its `boat`, its `swing` radii and its `hazards` |
| `GET /hazards` | members | The moorings that have any |
| `POST /moorings` | harbormaster | `number`, `anchor`, `depth` |
| `PATCH /moorings/:number` | harbormaster | Any of `depth`, `owner` (a member's id, or null) |
| `DELETE /moorings/:number` | harbormaster | Only if it has no boat |
| `PATCH /moorings/:number/boat` | its owner | Any of `name`, `length`, `draft`, `chain`, or all for a new boat. 200 is accepted. 202 is held, with `hazards` and `longest_chain` |
| `DELETE /moorings/:number/boat` | its owner | |
| `GET /proposals`, `/moorings/:number/proposal` | members | Held proposals, judged against the chart as it is now |
| `DELETE /moorings/:number/proposal` | its owner | |
| `POST /moorings/:number/proposal/accept` | harbormaster | The proposal's `id`, and if it needs one, `"waiver":{"neighbors":[2],"clearance":5}` |
| `POST /moorings/:number/surveys` | divers | `anchor` |
| `GET /moorings/:number/surveys` | members | Newest first |
| `GET /waivers` | members | |
| `PUT`, `DELETE /waivers/:number/:neighbor` | harbormaster | `clearance`, which replaces the harbor's for that pair |

A list returns `items` and `next`. Pass `next` as `?from=` for the following page, and `limit` for up
to 100 items. A chart holds 3,000 moorings and 10,000 waivers, and src/feet.stet has each
measurement's range.

## What's proved
These hold for every chart. They're proved of the functions that the routes call, and take the
store's tables on trust. src/promises.stet has the terms that the claims use.

- An accepted proposal adds no crowding, grounding or short chain, and makes none worse. So two
  proposals are never both accepted if they clash, and no waiver lets one bring two circles to touch.
- A proposal with no hazard is accepted, and changes no mooring's field but those of its boat that it
  names. One that's held changes no mooring and no waiver.
- The longest workable chain has no hazard, and no longer one is free of them. If none is reported,
  none would work.
- A mooring is found to have no hazards exactly when it has none, and each neighbor that it crowds is
  found, with the right gap.
- Nothing on the chart can refuse a survey of a mooring that's there, and it moves only that anchor.
- When a proposal, a depth or the tide makes a circle grow, that boat's waivers end, apart from those
  that the harbormaster grants in accepting that proposal.
- A radius is the least that the chain can't get past, no tide makes it wider than at low water, and
  circles with a gap between them share no spot.

## What's only tested, or checked as it runs
- Who may edit which field, that a survey is never altered, and the chart's size are checked before
  every change is saved.
- Tested: the routes and their JSON, how long a held proposal is kept, that a change which only eases
  a hazard is accepted, that the harbormaster's acceptance goes through when it should, granting and
  revoking waivers, simultaneous edits, and crashes and disk faults.
- test/full_harbor.stet runs the built server on a full chart.
