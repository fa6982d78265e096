// The words in which promises.stet and the claims state the rules, by subject: circles and
// neighbors, the bottom and the chain, ledges, waivers, proposals, and a mooring as a whole.
part of promises

// ---- Circles and neighbors ----

// The open water between two boats' circles at low water, or none unless both are there.
pub spec fn gap(first: Mooring?, second: Mooring?) -> Feet? {
  (a, b) = (try first, try second)
  (boat_a, boat_b) = (try a.boat, try b.boat)
  swing.distance(a.anchor, b.anchor)
    - swing.radius(boat_a.chain, boat_a.length, a.depth)
    - swing.radius(boat_b.chain, boat_b.length, b.depth)
}

pub spec fn gap_between(chart: Chart, a: Number, b: Number) -> Feet? {
  gap(chart.moorings.row(a), chart.moorings.row(b))
}

// Whether `now` has a boat, whose circles are no larger than those that `before` has for that
// number.
pub spec fn fits_old_circles(before: Chart, number: Number, harbor: Harbor, now: Mooring) -> Bool {
  was = before.moorings.row(number) else return false
  old_boat = was.boat else return false
  boat = now.boat else return false
  swing.radius(boat.chain, boat.length, now.depth)
      <= swing.radius(old_boat.chain, old_boat.length, was.depth)
    and swing.radius(boat.chain, boat.length, now.depth + harbor.tide_range)
      <= swing.radius(old_boat.chain, old_boat.length, was.depth + before.harbor.tide_range)
}

pub spec fn keeps_its_circles(before: Chart, after: Chart, number: Number) -> Bool {
  after.moorings.row(number) is some(now) and fits_old_circles(before, number, after.harbor, now)
}

// A new boat has grown from nothing.
pub spec fn has_grown(before: Chart, after: Chart, number: Number) -> Bool {
  after.moorings.row(number)?.boat is not none and not keeps_its_circles(before, after, number)
}

// Whether the mooring with this number would crowd that neighbor, if it had these fields.
pub spec fn would_crowd(chart: Chart, number: Number, mooring: Mooring, neighbor: Number) -> Bool {
  neighbor != number
    and gap(mooring, chart.moorings.row(neighbor)) is some(room)
    and room < chart.harbor.swing_clearance
    and not (fits_old_circles(chart, number, chart.harbor, mooring)
      and is_waived(chart, number, neighbor, room))
}

pub spec fn is_crowded(chart: Chart, a: Number, b: Number) -> Bool {
  chart.moorings.row(a) is some(mooring) and would_crowd(chart, a, mooring, b)
}

// A waiver can only lower the harbor's clearance.
pub spec fn needed_gap(chart: Chart, number: Number, mooring: Mooring, neighbor: Number) -> Feet {
  if fits_old_circles(chart, number, chart.harbor, mooring)
      and waiver_between(chart, number, neighbor) is some(waiver) {
    min(waiver.clearance, chart.harbor.swing_clearance)
  } else {
    chart.harbor.swing_clearance
  }
}

pub spec fn crowds_no_worse(before: Chart, after: Chart, a: Number, b: Number) -> Bool {
  if is_crowded(after, a, b) {
    is_crowded(before, a, b)
      and gap_between(before, a, b) is some(was)
      and gap_between(after, a, b) is some(now)
      and now >= was
  }
}

// ---- The bottom and the chain ----

pub spec fn is_too_shallow(harbor: Harbor, mooring: Mooring) -> Bool {
  mooring.boat is some(boat) and boat.draft + harbor.keel_clearance > mooring.depth
}

pub spec fn is_too_short(harbor: Harbor, mooring: Mooring) -> Bool {
  mooring.boat is some(boat) and boat.chain < mooring.depth + harbor.tide_range
}

pub spec fn would_ground_no_worse(harbor: Harbor, was: Mooring, boat: Boat) -> Bool {
  if is_too_shallow(harbor, Mooring { ..was, boat }) {
    was.boat is some(old_boat) and boat.draft <= old_boat.draft
  }
}

pub spec fn would_reach_no_worse(harbor: Harbor, was: Mooring, boat: Boat) -> Bool {
  if is_too_short(harbor, Mooring { ..was, boat }) {
    was.boat is some(old_boat) and boat.chain >= old_boat.chain
  }
}

pub spec fn rides_no_worse(before: Chart, after: Chart, number: Number) -> Bool {
  now = after.moorings.row(number) else return true
  boat = now.boat else return true
  old_boat = before.moorings.row(number)?.boat
  (if is_too_shallow(after.harbor, now) { old_boat is some(was) and boat.draft <= was.draft })
    and (if is_too_short(after.harbor, now) { old_boat is some(was) and boat.chain >= was.chain })
}

// ---- Ledges ----

// The open water between a boat's circle at low water and the ledge.
pub spec fn ledge_gap(mooring: Mooring, boat: Boat, ledge: Ledge) -> Feet {
  outline.distance(ledge.outline, mooring.anchor)
    - swing.radius(boat.chain, boat.length, mooring.depth)
}

// Whether the ledge with this number threatens the boat on a mooring with these fields.
pub spec fn is_threatened(chart: Chart, mooring: Mooring, ledge: LedgeNumber) -> Bool {
  mooring.boat is some(boat)
    and chart.ledges.row(ledge) is some(charted)
    and ledge_gap(mooring, boat, charted) < chart.harbor.swing_clearance
    and boat.draft + chart.harbor.keel_clearance > charted.depth
}

// At low water the boat reaches the ledge, and draws all the water that's over it.
spec fn could_strike(chart: Chart, number: Number, ledge: LedgeNumber) -> Bool {
  chart.moorings.row(number) is some(mooring)
    and mooring.boat is some(boat)
    and chart.ledges.row(ledge) is some(charted)
    and outline.distance(charted.outline, mooring.anchor)
      <= swing.radius(boat.chain, boat.length, mooring.depth)
    and boat.draft >= charted.depth
}

pub spec fn is_true_threat(chart: Chart, mooring: Mooring, shown: Threat) -> Bool {
  mooring.boat is some(boat)
    and chart.ledges.row(shown.ledge) is some(charted)
    and shown.gap == ledge_gap(mooring, boat, charted)
    and shown.under_keel + boat.draft == charted.depth
}

// The ledge would threaten the boat, which is new, is deeper, or has grown at either tide.
pub spec fn is_held_by_ledge(
  chart: Chart,
  number: Number,
  was: Mooring,
  boat: Boat,
  ledge: LedgeNumber,
) -> Bool {
  proposed = Mooring { ..was, boat }
  is_threatened(chart, proposed, ledge)
    and not (fits_old_circles(chart, number, chart.harbor, proposed)
      and was.boat is some(old_boat)
      and boat.draft <= old_boat.draft)
}

// If the ledge threatens that boat, it did so before, and the boat is no nearer or deeper.
pub spec fn is_threatened_no_worse(
  before: Chart,
  after: Chart,
  number: Number,
  ledge: LedgeNumber,
) -> Bool {
  now = after.moorings.row(number) else return true
  if not is_threatened(after, now, ledge) { return true }
  was = before.moorings.row(number) else return false
  (some(old_boat), some(boat)) = (was.boat, now.boat) else return false
  (some(old_ledge), some(charted)) =
    (before.ledges.row(ledge), after.ledges.row(ledge)) else return false
  is_threatened(before, was, ledge)
    and ledge_gap(now, boat, charted) >= ledge_gap(was, old_boat, old_ledge)
    and charted.depth - boat.draft >= old_ledge.depth - old_boat.draft
}

// The ledge with that number is now this one, or none, and every other is as it was.
pub spec fn sets_only_ledge(
  before: Chart,
  after: Chart,
  number: LedgeNumber,
  ledge: Ledge?,
) -> Bool {
  every key: LedgeNumber {
    after.ledges.row(key) == if key == number { ledge } else { before.ledges.row(key) }
  }
}

// ---- Waivers ----

pub spec fn waiver_between(chart: Chart, a: Number, b: Number) -> Waiver? {
  chart.waivers.row((min(a, b), max(a, b)))
}

pub spec fn is_waived(chart: Chart, a: Number, b: Number, room: Feet) -> Bool {
  waiver_between(chart, a, b) is some(waiver) and room >= waiver.clearance
}

pub spec fn needs_waiver(
  chart: Chart,
  number: Number,
  proposed: Mooring,
  neighbor: Number,
) -> Bool {
  would_crowd(chart, number, proposed, neighbor)
    and not fits_old_circles(chart, number, chart.harbor, proposed)
}

// That pair's waiver is now this one, or none, and every other pair's is as it was.
pub spec fn sets_only_waiver(
  before: Chart,
  after: Chart,
  a: Number,
  b: Number,
  waiver: Waiver?,
) -> Bool {
  every key: Pair {
    after.waivers.row(key)
      == if key == (min(a, b), max(a, b)) { waiver } else { before.waivers.row(key) }
  }
}

// The waivers are the same, less each one that has a boat which has grown or gone.
pub spec fn waivers_last_until_growth(before: Chart, after: Chart) -> Bool {
  every a: Number, b: Number { lasts_until_growth(before, after, a, b) }
}

spec fn lasts_until_growth(before: Chart, after: Chart, a: Number, b: Number) -> Bool {
  after.waivers.row((a, b))
    == if keeps_its_circles(before, after, a) and keeps_its_circles(before, after, b) {
      before.waivers.row((a, b))
    } else {
      none
    }
}

pub spec fn growth_leaves_only_offered_waivers(
  before: Chart,
  after: Chart,
  number: Number,
  offer: WaiverOffer?,
) -> Bool {
  every a: Number, b: Number {
    if has_grown(before, after, a) and waiver_between(after, a, b) is some(waiver) {
      a == number
        and offer is some(terms)
        and terms.neighbors.has(b)
        and waiver.clearance == terms.clearance
    }
  }
}

pub spec fn may_stand(
  before: Chart,
  after: Chart,
  a: Number,
  b: Number,
  by_harbormaster: Bool,
) -> Bool {
  (keeps_its_circles(before, after, a) and keeps_its_circles(before, after, b))
    or (by_harbormaster and is_granted_anew(before, after, a, b))
}

// Accepting a proposal may grant the same clearance as the waiver that it ends, which leaves the
// row as it was. It only does that for a pair that needs one.
spec fn is_granted_anew(before: Chart, after: Chart, a: Number, b: Number) -> Bool {
  after.waivers.row((a, b)) != before.waivers.row((a, b))
    or (gap_between(after, a, b) is some(room)
      and room < after.harbor.swing_clearance
      and (was_accepted(before, after, a) or was_accepted(before, after, b)))
}

// ---- Proposals ----

// The boat would be accepted on this chain, and has no hazard that a chain can cause.
pub spec fn is_workable(
  chart: Chart,
  number: Number,
  current: Mooring,
  boat: Boat,
  chain: Chain,
) -> Bool {
  proposed = Mooring { ..current, boat: Boat { ..boat, chain } }
  is_acceptable(chart, number, Boat { ..boat, chain }, none)
    and not is_too_short(chart.harbor, proposed)
    and every neighbor: Number { not would_crowd(chart, number, proposed, neighbor) }
    and every ledge: LedgeNumber { not is_threatened(chart, proposed, ledge) }
}

spec fn was_accepted(before: Chart, after: Chart, number: Number) -> Bool {
  before.held.row(number) is some(proposal)
    and after.held.row(number) is none
    and after.moorings.row(number)?.boat
      == proposal.changes.applied_to(before.moorings.row(number)?.boat)
}

// An accepted change ends a held proposal if they set any of the same fields, and else leaves it.
pub spec fn still_held(held: Proposal?, accepted: BoatChanges) -> Proposal? {
  waiting = (try held).changes
  are_apart = (waiting.name is none or accepted.name is none)
    and (waiting.length is none or accepted.length is none)
    and (waiting.draft is none or accepted.draft is none)
    and (waiting.chain is none or accepted.chain is none)
  if are_apart { held } else { none }
}

// Whether the boat would still have all that `newer` set, if `older` were applied to it.
pub spec fn would_keep(older: BoatChanges, newer: BoatChanges, boat: Boat?) -> Bool {
  newer.applied_to(older.applied_to(boat)) == older.applied_to(boat)
}

// The change, which would give this boat, would end or replace the mooring's held proposal, and
// doesn't give each field in which that differs from the charted boat.
pub spec fn leaves_out(chart: Chart, number: Number, changes: BoatChanges, boat: Boat) -> Bool {
  waiting = chart.held.row(number) else return false
  (held, charted) = (waiting.changes, chart.moorings.row(number)?.boat)
  gives_each = (changes.name is not none or held.name is none or held.name == charted?.name)
    and (changes.length is not none or held.length is none or held.length == charted?.length)
    and (changes.draft is not none or held.draft is none or held.draft == charted?.draft)
    and (changes.chain is not none or held.chain is none or held.chain == charted?.chain)
  is_kept = is_acceptable(chart, number, boat, none) and still_held(waiting, changes) is not none
  not gives_each and not is_kept
}

// ---- A mooring as a whole ----

pub spec fn is_safe(chart: Chart, number: Number, mooring: Mooring) -> Bool {
  not is_too_shallow(chart.harbor, mooring)
    and not is_too_short(chart.harbor, mooring)
    and every neighbor: Number { not would_crowd(chart, number, mooring, neighbor) }
    and every ledge: LedgeNumber { not is_threatened(chart, mooring, ledge) }
}

// Each hazard that's shown has the right figures, for a mooring with these fields.
pub spec fn has_true_figures(
  chart: Chart,
  number: Number,
  mooring: Mooring,
  shown: Hazards,
) -> Bool {
  (every found in shown.crowding {
    gap(mooring, chart.moorings.row(found.neighbor)) == found.gap
      and found.needed == needed_gap(chart, number, mooring, found.neighbor)
  })
    and (if shown.grounding is some(found) {
      mooring.boat is some(boat)
        and found.under_keel + boat.draft == mooring.depth
        and found.needed == chart.harbor.keel_clearance
    })
    and (if shown.short_chain is some(found) {
      mooring.boat is some(boat)
        and found.chain == boat.chain
        and found.needed == mooring.depth + chart.harbor.tide_range
    })
    and every found in shown.ledges { is_true_threat(chart, mooring, found) }
}

// The same boat is there, but its anchor or its depth has been corrected.
spec fn is_remeasured(before: Chart, after: Chart, number: Number) -> Bool {
  before.moorings.row(number) is some(was)
    and after.moorings.row(number) is some(now)
    and now.boat == was.boat
    and (now.anchor != was.anchor or now.depth != was.depth)
}

// The mooring now has these fields. Nothing else has changed, apart from the waivers that lapse for
// that, and perhaps its own held proposal.
pub spec fn sets_only(before: Chart, after: Chart, number: Number, mooring: Mooring) -> Bool {
  after.moorings.row(number) == mooring
    and others_are_unchanged(before, after, number)
    and waivers_last_until_growth(before, after)
    and identical(after.surveys, before.surveys)
}

// The boat is on that mooring, which has no hauled one, and whose other fields are as they were. It
// has the offered waiver with each neighbor that needed one, and the others last until growth.
pub spec fn is_moored(
  before: Chart,
  after: Chart,
  number: Number,
  boat: Boat,
  offer: WaiverOffer?,
) -> Bool {
  was = before.moorings.row(number) else return false
  now = Mooring { ..was, boat, hauled: none }
  after.moorings.row(number) == now and every a: Number, b: Number {
    if (a == number and a < b and needs_waiver(before, a, now, b))
        or (b == number and a < b and needs_waiver(before, b, now, a)) {
      offer is some(terms) and after.waivers.row((a, b)) == Waiver { clearance: terms.clearance }
    } else {
      lasts_until_growth(before, after, a, b)
    }
  }
}
