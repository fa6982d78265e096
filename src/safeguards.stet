// The checks that `State.rules` makes of every change, in its order. Each says which rules of
// NOTES.md it keeps. They look only at the chart before and after, and at who made the change. They
// don't call the code that finds hazards or lapses waivers, so one slip can't fool both.
import server/saved_state { Tx }
import ./access
import ./chart { Chart }
import ./harbor { Harbor }
import ./ledge { LedgeNumber }
import ./mooring { Boat, Mooring, Number, Pair }
import ./outline
import ./promises
import ./swing { Circle, Radius, radius }

// Rule 1. A depth, a tide or a survey may crowd a boat, so a boat is compared with the one that it
// replaced as if both lay in today's water.
pub fn larger_boats_have_room(before: Chart, after: Chart) -> Bool {
  after.moorings.all_changes(before.moorings, (number, was, now) => {
    mooring = now else return true
    boat = mooring.boat else return true
    (was?.boat is some(old_boat) and swings_no_wider(boat, old_boat, mooring, after.harbor))
      or has_room(after, number)
  })
}

fn swings_no_wider(boat: Boat, old_boat: Boat, mooring: Mooring, harbor: Harbor) -> Bool {
  (low, high) = (mooring.depth, mooring.depth + harbor.tide_range)
  radius(boat.chain, boat.length, low) <= radius(old_boat.chain, old_boat.length, low)
    and radius(boat.chain, boat.length, high) <= radius(old_boat.chain, old_boat.length, high)
}

// Whether the boat keeps the clearance from each neighbor, or else that pair's waived one.
fn has_room(chart: Chart, number: Number) -> Bool {
  claim result == every neighbor: Number { not promises.is_crowded(chart, number, neighbor) }

  own = circle(chart.moorings.get(number)) else return true
  for row in chart.moorings.all() {
    neighbor = row.key()
    theirs = circle(row.value()) else continue
    if neighbor == number or swing.has_gap(own, theirs, chart.harbor.swing_clearance) { continue }
    waiver = chart.waivers.get((min(number, neighbor), max(number, neighbor)))
    if waiver is some(terms) and swing.has_gap(own, theirs, terms.clearance) { continue }
    prove promises.is_crowded(chart, number, neighbor)
    return false
  }

  true
}

fn circle(mooring: Mooring?) -> Circle? {
  Mooring { anchor, depth, boat, .. } = try mooring
  Boat { chain, length, .. } = try boat
  Circle { center: anchor, radius: radius(chain, length, depth) }
}

// Rule 2. A boat that's too near the bottom got no deeper, and a short chain got no shorter.
pub fn boats_ride_no_worse(before: Chart, after: Chart) -> Bool {
  Harbor { tide_range, keel_clearance, .. } = after.harbor
  after.moorings.all_changes(before.moorings, (_, was, now) => {
    Mooring { depth, boat, .. } = now else return true
    Boat { draft, chain, .. } = boat else return true
    (draft + keel_clearance <= depth or (was?.boat is some(old_boat) and draft <= old_boat.draft))
      and (chain >= depth + tide_range or (was?.boat is some(old_boat) and chain >= old_boat.chain))
  })
}

// Rule 9. As in rule 1, the boat and the one that it replaced are compared in today's water.
pub fn larger_boats_keep_off_ledges(before: Chart, after: Chart) -> Bool {
  after.moorings.all_changes(before.moorings, (_, was, now) => {
    mooring = now else return true
    boat = mooring.boat else return true
    (was?.boat is some(old_boat)
        and boat.draft <= old_boat.draft
        and swings_no_wider(boat, old_boat, mooring, after.harbor))
      or keeps_off_ledges(after, mooring, boat)
  })
}

fn keeps_off_ledges(chart: Chart, mooring: Mooring, boat: Boat) -> Bool {
  claim result == every ledge: LedgeNumber {
    not promises.is_threatened(chart, Mooring { ..mooring, boat }, ledge)
  }

  Harbor { swing_clearance, keel_clearance, .. } = chart.harbor
  needed = radius(boat.chain, boat.length, mooring.depth) + swing_clearance
  for row in chart.ledges.all() {
    ledge = row.value()
    if boat.draft + keel_clearance <= ledge.depth { continue }
    if outline.distance(ledge.outline, mooring.anchor) >= needed { continue }
    prove promises.is_threatened(chart, Mooring { ..mooring, boat }, row.key())
    return false
  }

  true
}

// Rule 5. Only the waivers of a boat that has grown or gone are judged, since a chart may have
// thousands.
pub fn outgrown_waivers_have_lapsed(before: Chart, after: Chart, by_harbormaster: Bool) -> Bool {
  claim if promises.no_waiver_is_outgrown(before, after, by_harbormaster) { result }

  if after.harbor.tide_range != before.harbor.tide_range {
    return after.waivers.keys_in(:all).all(key => may_stand(before, after, key, by_harbormaster))
  }

  after.moorings.all_changes(before.moorings, (number, was, now) => {
    if (was?.boat is none and now?.boat is none) or keeps_its_circles(before, after, number) {
      return true
    }

    after.waivers.keys_in(:all).all(key => {
      (key.0 != number and key.1 != number) or may_stand(before, after, key, by_harbormaster)
    })
  })
}

fn may_stand(before: Chart, after: Chart, key: Pair, by_harbormaster: Bool) -> Bool {
  claim result == promises.may_stand(before, after, key.0, key.1, by_harbormaster)

  not is_outgrown(before, after, key) or (by_harbormaster and is_granted_anew(before, after, key))
}

// Whether either of the pair's boats has grown or gone.
fn is_outgrown(before: Chart, after: Chart, key: Pair) -> Bool {
  not (keeps_its_circles(before, after, key.0) and keeps_its_circles(before, after, key.1))
}

fn keeps_its_circles(before: Chart, after: Chart, number: Number) -> Bool {
  claim result == promises.keeps_its_circles(before, after, number)

  (old_low, old_high) = radii(before, number) else return false
  (low, high) = radii(after, number) else return false
  low <= old_low and high <= old_high
}

fn radii(chart: Chart, number: Number) -> (Radius, Radius)? {
  Mooring { depth, boat, .. } = try chart.moorings.get(number)
  Boat { chain, length, .. } = try boat
  (radius(chain, length, depth), radius(chain, length, depth + chart.harbor.tide_range))
}

// Accepting a proposal may grant the same clearance as the waiver that it ends, which leaves the
// row as it was. It only does that for a pair that needs one.
fn is_granted_anew(before: Chart, after: Chart, key: Pair) -> Bool {
  if after.waivers.get(key) != before.waivers.get(key) { return true }
  (a, b) = key
  (some(first), some(second)) =
    (circle(after.moorings.get(a)), circle(after.moorings.get(b))) else return false
  not swing.has_gap(first, second, after.harbor.swing_clearance)
    and (was_accepted(before, after, a) or was_accepted(before, after, b))
}

fn was_accepted(before: Chart, after: Chart, number: Number) -> Bool {
  proposal = before.held.get(number) else return false
  not after.held.has(number)
    and after.moorings.get(number)?.boat
      == proposal.changes.applied_to(before.moorings.get(number)?.boat)
}

// Rule 7. Only a waiver that's added or altered is judged, since the harbor may lower its
// clearance.
pub fn new_waivers_waive_something(before: Chart, after: Chart) -> Bool {
  after.waivers.all_changes(before.waivers, (_, _, now) => {
    granted = now else return true
    granted.clearance < after.harbor.swing_clearance
  })
}

// Rules 6, 10 and 12. Anyone's edit may end a waiver by outgrowing it.
pub fn edits_are_within_rights(before: Chart, after: Chart, tx: Tx) -> Bool {
  // A new table won't compile until it's listed here. `surveys_are_charted` says who adds a survey.
  Chart { harbor, moorings, surveys: _, held, waivers, ledges } = after

  (harbor == before.harbor or access.is_harbormaster(tx))
    and moorings.all_changes(before.moorings, (_, was, now) => access.may_change(tx, was, now))
    and held.all_changes(before.held, (number, _, _) => {
      before.moorings.get(number) is some(mooring) and access.may_edit_boat(tx, mooring)
    })
    and waivers.all_changes(before.waivers, (key, _, now) => {
      access.is_harbormaster(tx) or (now is none and is_outgrown(before, after, key))
    })
    and ledges.all_changes(before.ledges, (_, _, _) => access.is_harbormaster(tx))
}

// Rule 6. The harbormaster has the right to every field, so rights alone wouldn't notice an edit of
// a depth that also put back an old boat. A mooring isn't removed from under a boat, either.
pub fn edits_stay_apart(before: Chart, after: Chart) -> Bool {
  after.moorings.all_changes(before.moorings, (_, old_row, new_row) => {
    was = old_row else return true
    now = new_row else return was.boat is none
    now == Mooring { ..was, boat: now.boat, hauled: now.hauled }
      or now == Mooring { ..was, anchor: now.anchor }
      or now == Mooring { ..was, depth: now.depth, owner: now.owner }
  })
}

// Rules 4 and 6. A new survey is its sender's own and moves the anchor, and an old one never
// changes.
pub fn surveys_are_charted(before: Chart, after: Chart, tx: Tx) -> Bool {
  after.surveys.all_changes(before.surveys, ((number, _), was, now) => {
    if not after.moorings.has(number) { return now is none }  // Its history goes with a mooring.
    was is none
      and now is some(survey)
      and access.may_record(tx, survey)
      and after.moorings.get(number)?.anchor == survey.anchor
  })
}

// Rule 4. Nobody, not even the harbormaster, overrides a measured position but by another.
pub fn moved_anchors_were_surveyed(before: Chart, after: Chart) -> Bool {
  after.moorings.all_changes(before.moorings, (number, old_row, new_row) => {
    (some(was), some(now)) = (old_row, new_row) else return true
    now.anchor == was.anchor
      or after.surveys.count_under(number) > before.surveys.count_under(number)
  })
}

// Rule 14.
pub fn ledges_keep_their_names(before: Chart, after: Chart) -> Bool {
  after.ledges.all_changes(before.ledges, (_, old_row, new_row) => {
    (some(was), some(now)) = (old_row, new_row) else return true
    now.name == was.name
  })
}
