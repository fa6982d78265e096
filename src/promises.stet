// The words in which the claims state the rules of NOTES.md. None of this is built into the
// program, and the code that it judges doesn't call it.
import ./chart { Chart }
import ./feet { Chain, Feet }
import ./harbor { Harbor }
import ./hazards { Hazards }
import ./ledge { Ledge, Threat }
import ./mooring { Boat, BoatChanges, Mooring, Number, Pair, Proposal, Waiver }
import ./outline
import ./review { WaiverOffer }
import ./swing

// The open water between two boats' circles at low water, or none unless both are there.
pub spec fn gap(first: Mooring?, second: Mooring?) -> Feet? {
  (a, b) = (try first, try second)
  (boat_a, boat_b) = (try a.boat, try b.boat)
  swing.distance(a.anchor, b.anchor)
    - swing.radius(boat_a.chain, boat_a.length, a.depth)
    - swing.radius(boat_b.chain, boat_b.length, b.depth)
}

// Whether the mooring with this number would crowd that neighbor, if it had these fields.
pub spec fn would_crowd(chart: Chart, number: Number, mooring: Mooring, neighbor: Number) -> Bool {
  neighbor != number
    and gap(mooring, chart.moorings.row(neighbor)) is some(room)
    and room < chart.harbor.swing_clearance
    and not (fits_old_circles(chart, number, chart.harbor, mooring)
      and is_waived(chart, number, neighbor, room))
}

pub spec fn waiver_between(chart: Chart, a: Number, b: Number) -> Waiver? {
  chart.waivers.row((min(a, b), max(a, b)))
}

pub spec fn is_waived(chart: Chart, a: Number, b: Number, room: Feet) -> Bool {
  waiver_between(chart, a, b) is some(waiver) and room >= waiver.clearance
}

// Whether `now` has a boat, whose circles are no larger than those that `before` has for that
// number.
pub spec fn fits_old_circles(before: Chart, number: Number, harbor: Harbor, now: Mooring) -> Bool {
  was = before.moorings.row(number) else return false
  old_boat = was.boat else return false
  boat = now.boat else return false
  swing.radius(boat.chain, boat.length, now.depth)
      <= swing.radius(old_boat.chain, old_boat.length, was.depth)
    and swing.radius(boat.chain, boat.length, now.depth + harbor.tide_range)
      <= swing.radius(old_boat.chain, old_boat.length, was.depth + before.harbor.tide_range)
}

pub spec fn keeps_its_circles(before: Chart, after: Chart, number: Number) -> Bool {
  after.moorings.row(number) is some(now) and fits_old_circles(before, number, after.harbor, now)
}

// A new boat has grown from nothing.
pub spec fn has_grown(before: Chart, after: Chart, number: Number) -> Bool {
  after.moorings.row(number)?.boat is not none and not keeps_its_circles(before, after, number)
}

pub spec fn growth_ends_waivers(before: Chart, after: Chart) -> Bool {
  every a: Number, b: Number {
    if has_grown(before, after, a) { waiver_between(after, a, b) is none }
  }
}

pub spec fn is_too_shallow(harbor: Harbor, mooring: Mooring) -> Bool {
  mooring.boat is some(boat) and boat.draft + harbor.keel_clearance > mooring.depth
}

pub spec fn is_too_short(harbor: Harbor, mooring: Mooring) -> Bool {
  mooring.boat is some(boat) and boat.chain < mooring.depth + harbor.tide_range
}

// The open water between a boat's circle at low water and the ledge.
pub spec fn ledge_gap(mooring: Mooring, boat: Boat, ledge: Ledge) -> Feet {
  outline.distance(ledge.outline, mooring.anchor)
    - swing.radius(boat.chain, boat.length, mooring.depth)
}

// Whether the ledge with this number threatens the boat on a mooring with these fields.
pub spec fn is_threatened(chart: Chart, mooring: Mooring, ledge: Number) -> Bool {
  mooring.boat is some(boat)
    and chart.ledges.row(ledge) is some(charted)
    and ledge_gap(mooring, boat, charted) < chart.harbor.swing_clearance
    and boat.draft + chart.harbor.keel_clearance > charted.depth
}

pub spec fn is_safe(chart: Chart, number: Number, mooring: Mooring) -> Bool {
  not is_too_shallow(chart.harbor, mooring)
    and not is_too_short(chart.harbor, mooring)
    and every neighbor: Number { not would_crowd(chart, number, mooring, neighbor) }
    and every ledge: Number { not is_threatened(chart, mooring, ledge) }
}

// Each hazard that's shown has the right figures, for a mooring with these fields.
pub spec fn has_true_figures(
  chart: Chart,
  number: Number,
  mooring: Mooring,
  shown: Hazards,
) -> Bool {
  (every found in shown.crowding {
    gap(mooring, chart.moorings.row(found.neighbor)) == found.gap
      and found.needed == needed_gap(chart, number, mooring, found.neighbor)
  })
    and (if shown.grounding is some(found) {
      mooring.boat is some(boat)
        and found.under_keel + boat.draft == mooring.depth
        and found.needed == chart.harbor.keel_clearance
    })
    and (if shown.short_chain is some(found) {
      mooring.boat is some(boat)
        and found.chain == boat.chain
        and found.needed == mooring.depth + chart.harbor.tide_range
    })
    and every found in shown.ledges { is_true_threat(chart, mooring, found) }
}

pub spec fn is_true_threat(chart: Chart, mooring: Mooring, shown: Threat) -> Bool {
  mooring.boat is some(boat)
    and chart.ledges.row(shown.ledge) is some(charted)
    and shown.gap == ledge_gap(mooring, boat, charted)
    and shown.under_keel + boat.draft == charted.depth
}

// A waiver can only lower the harbor's clearance.
pub spec fn needed_gap(chart: Chart, number: Number, mooring: Mooring, neighbor: Number) -> Feet {
  if fits_old_circles(chart, number, chart.harbor, mooring)
      and waiver_between(chart, number, neighbor) is some(waiver) {
    min(waiver.clearance, chart.harbor.swing_clearance)
  } else {
    chart.harbor.swing_clearance
  }
}

// The boat would be accepted on this chain, and has no hazard that a chain can cause.
pub spec fn is_workable(
  chart: Chart,
  number: Number,
  current: Mooring,
  boat: Boat,
  chain: Chain,
) -> Bool {
  proposed = Mooring { ..current, boat: Boat { ..boat, chain } }
  is_acceptable(chart, number, Boat { ..boat, chain }, none)
    and not is_too_short(chart.harbor, proposed)
    and every neighbor: Number { not would_crowd(chart, number, proposed, neighbor) }
    and every ledge: Number { not is_threatened(chart, proposed, ledge) }
}

// The answer works, and no longer chain does. If it's none, no chain does.
pub spec fn is_longest_workable(
  chart: Chart,
  number: Number,
  current: Mooring,
  boat: Boat,
  answer: Chain?,
) -> Bool {
  (if answer is some(chain) { is_workable(chart, number, current, boat, chain) })
    and every chain: Chain {
      if is_workable(chart, number, current, boat, chain) {
        answer is some(longest) and chain <= longest
      }
    }
}

pub spec fn gap_between(chart: Chart, a: Number, b: Number) -> Feet? {
  gap(chart.moorings.row(a), chart.moorings.row(b))
}

pub spec fn is_crowded(chart: Chart, a: Number, b: Number) -> Bool {
  chart.moorings.row(a) is some(mooring) and would_crowd(chart, a, mooring, b)
}

// Each hazard that's on the chart afterward was on it before, and is no worse.
pub spec fn does_no_harm(before: Chart, after: Chart) -> Bool {
  (every a: Number, b: Number { crowds_no_worse(before, after, a, b) })
    and every number: Number { rides_no_worse(before, after, number) }
    and every number: Number, ledge: Number { is_threatened_no_worse(before, after, number, ledge) }
}

// If the ledge threatens that boat, it did so before, and the boat is no nearer or deeper.
pub spec fn is_threatened_no_worse(
  before: Chart,
  after: Chart,
  number: Number,
  ledge: Number,
) -> Bool {
  now = after.moorings.row(number) else return true
  if not is_threatened(after, now, ledge) { return true }
  was = before.moorings.row(number) else return false
  (some(old_boat), some(boat)) = (was.boat, now.boat) else return false
  (some(old_ledge), some(charted)) =
    (before.ledges.row(ledge), after.ledges.row(ledge)) else return false
  is_threatened(before, was, ledge)
    and ledge_gap(now, boat, charted) >= ledge_gap(was, old_boat, old_ledge)
    and charted.depth - boat.draft >= old_ledge.depth - old_boat.draft
}

pub spec fn crowds_no_worse(before: Chart, after: Chart, a: Number, b: Number) -> Bool {
  if is_crowded(after, a, b) {
    is_crowded(before, a, b)
      and gap_between(before, a, b) is some(was)
      and gap_between(after, a, b) is some(now)
      and now >= was
  }
}

pub spec fn rides_no_worse(before: Chart, after: Chart, number: Number) -> Bool {
  now = after.moorings.row(number) else return true
  boat = now.boat else return true
  old_boat = before.moorings.row(number)?.boat
  (if is_too_shallow(after.harbor, now) { old_boat is some(was) and boat.draft <= was.draft })
    and (if is_too_short(after.harbor, now) { old_boat is some(was) and boat.chain >= was.chain })
}

// The harbor's figures and the ledges are as they were, and so are every other mooring's fields,
// held proposal and surveys.
pub spec fn others_are_unchanged(before: Chart, after: Chart, number: Number) -> Bool {
  after.harbor == before.harbor and identical(after.ledges, before.ledges) and every other: Number {
    if other != number {
      after.moorings.row(other) == before.moorings.row(other)
        and after.held.row(other) == before.held.row(other)
        and every id: Text {
          after.surveys.row((other, id)) == before.surveys.row((other, id))
        }
    }
  }
}

// The mooring now has these fields. Nothing else has changed, apart from the waivers that lapse for
// that, and perhaps its own held proposal.
pub spec fn sets_only(before: Chart, after: Chart, number: Number, mooring: Mooring) -> Bool {
  after.moorings.row(number) == mooring
    and others_are_unchanged(before, after, number)
    and waivers_last_until_growth(before, after)
    and identical(after.surveys, before.surveys)
}

// That pair's waiver is now this one, or none, and every other pair's is as it was.
pub spec fn sets_only_waiver(
  before: Chart,
  after: Chart,
  a: Number,
  b: Number,
  waiver: Waiver?,
) -> Bool {
  every key: Pair {
    after.waivers.row(key)
      == if key == (min(a, b), max(a, b)) { waiver } else { before.waivers.row(key) }
  }
}

// The ledge with that number is now this one, or none, and every other is as it was.
pub spec fn sets_only_ledge(before: Chart, after: Chart, number: Number, ledge: Ledge?) -> Bool {
  every key: Number {
    after.ledges.row(key) == if key == number { ledge } else { before.ledges.row(key) }
  }
}

// The waivers are the same, less each one that has a boat which has grown or gone.
pub spec fn waivers_last_until_growth(before: Chart, after: Chart) -> Bool {
  every a: Number, b: Number { lasts_until_growth(before, after, a, b) }
}

spec fn lasts_until_growth(before: Chart, after: Chart, a: Number, b: Number) -> Bool {
  after.waivers.row((a, b))
    == if keeps_its_circles(before, after, a) and keeps_its_circles(before, after, b) {
      before.waivers.row((a, b))
    } else {
      none
    }
}

pub spec fn growth_leaves_only_offered_waivers(
  before: Chart,
  after: Chart,
  number: Number,
  offer: WaiverOffer?,
) -> Bool {
  every a: Number, b: Number {
    if has_grown(before, after, a) and waiver_between(after, a, b) is some(waiver) {
      a == number
        and offer is some(terms)
        and terms.neighbors.has(b)
        and waiver.clearance == terms.clearance
    }
  }
}

// Whether the boat may go on that mooring. Each hazard that it would have is one that it makes no
// worse, or else is crowding that the offer covers. Growth at either tide counts as worse crowding.
pub spec fn is_acceptable(chart: Chart, number: Number, boat: Boat, offer: WaiverOffer?) -> Bool {
  was = chart.moorings.row(number) else return false
  proposed = Mooring { ..was, boat }
  would_ground_no_worse(chart.harbor, was, boat)
    and would_reach_no_worse(chart.harbor, was, boat)
    and (every ledge: Number { not is_held_by_ledge(chart, number, was, boat, ledge) })
    and every neighbor: Number {
      if needs_waiver(chart, number, proposed, neighbor) {
        offer is some(terms)
          and terms.neighbors.has(neighbor)
          and gap(proposed, chart.moorings.row(neighbor)) is some(room)
          and room >= terms.clearance
      }
    }
}

pub spec fn would_ground_no_worse(harbor: Harbor, was: Mooring, boat: Boat) -> Bool {
  if is_too_shallow(harbor, Mooring { ..was, boat }) {
    was.boat is some(old_boat) and boat.draft <= old_boat.draft
  }
}

pub spec fn would_reach_no_worse(harbor: Harbor, was: Mooring, boat: Boat) -> Bool {
  if is_too_short(harbor, Mooring { ..was, boat }) {
    was.boat is some(old_boat) and boat.chain >= old_boat.chain
  }
}

// The ledge would threaten the boat, which is new, is deeper, or has grown at either tide.
pub spec fn is_held_by_ledge(
  chart: Chart,
  number: Number,
  was: Mooring,
  boat: Boat,
  ledge: Number,
) -> Bool {
  proposed = Mooring { ..was, boat }
  is_threatened(chart, proposed, ledge)
    and not (fits_old_circles(chart, number, chart.harbor, proposed)
      and was.boat is some(old_boat)
      and boat.draft <= old_boat.draft)
}

pub spec fn needs_waiver(
  chart: Chart,
  number: Number,
  proposed: Mooring,
  neighbor: Number,
) -> Bool {
  would_crowd(chart, number, proposed, neighbor)
    and not fits_old_circles(chart, number, chart.harbor, proposed)
}

// The boat is on that mooring, which has no hauled one, and whose other fields are as they were. It
// has the offered waiver with each neighbor that needed one, and the others last until growth.
pub spec fn is_moored(
  before: Chart,
  after: Chart,
  number: Number,
  boat: Boat,
  offer: WaiverOffer?,
) -> Bool {
  was = before.moorings.row(number) else return false
  now = Mooring { ..was, boat, hauled: none }
  after.moorings.row(number) == now and every a: Number, b: Number {
    if (a == number and a < b and needs_waiver(before, a, now, b))
        or (b == number and a < b and needs_waiver(before, b, now, a)) {
      offer is some(terms) and after.waivers.row((a, b)) == Waiver { clearance: terms.clearance }
    } else {
      lasts_until_growth(before, after, a, b)
    }
  }
}

// An accepted change ends a held proposal if they set any of the same fields, and else leaves it.
pub spec fn still_held(held: Proposal?, accepted: BoatChanges) -> Proposal? {
  waiting = (try held).changes
  are_apart = (waiting.name is none or accepted.name is none)
    and (waiting.length is none or accepted.length is none)
    and (waiting.draft is none or accepted.draft is none)
    and (waiting.chain is none or accepted.chain is none)
  if are_apart { held } else { none }
}

// The change, which would give this boat, would end or replace the mooring's held proposal, and
// doesn't give each field in which that differs from the charted boat.
pub spec fn leaves_out(chart: Chart, number: Number, changes: BoatChanges, boat: Boat) -> Bool {
  waiting = chart.held.row(number) else return false
  (held, charted) = (waiting.changes, chart.moorings.row(number)?.boat)
  gives_each = (changes.name is not none or held.name is none or held.name == charted?.name)
    and (changes.length is not none or held.length is none or held.length == charted?.length)
    and (changes.draft is not none or held.draft is none or held.draft == charted?.draft)
    and (changes.chain is not none or held.chain is none or held.chain == charted?.chain)
  is_kept = is_acceptable(chart, number, boat, none) and still_held(waiting, changes) is not none
  not gives_each and not is_kept
}

// Whether the boat would still have all that `newer` set, if `older` were applied to it.
pub spec fn would_keep(older: BoatChanges, newer: BoatChanges, boat: Boat?) -> Bool {
  newer.applied_to(older.applied_to(boat)) == older.applied_to(boat)
}

// Whether `newer` gives the same boat whether or not `older` was applied first, so that nothing is
// lost by forgetting `older`.
pub spec fn supersedes(newer: BoatChanges, older: BoatChanges, boat: Boat?) -> Bool {
  newer.applied_to(older.applied_to(boat)) == newer.applied_to(boat)
}

// Each waiver that's left is between two boats that kept their circles, unless the harbormaster
// has just granted it.
pub spec fn no_waiver_is_outgrown(before: Chart, after: Chart, by_harbormaster: Bool) -> Bool {
  every a: Number, b: Number {
    may_stand(before, after, a, b, by_harbormaster) or after.waivers.row((a, b)) is none
  }
}

pub spec fn may_stand(
  before: Chart,
  after: Chart,
  a: Number,
  b: Number,
  by_harbormaster: Bool,
) -> Bool {
  (keeps_its_circles(before, after, a) and keeps_its_circles(before, after, b))
    or (by_harbormaster and is_granted_anew(before, after, a, b))
}

// Accepting a proposal may grant the same clearance as the waiver that it ends, which leaves the
// row as it was. It only does that for a pair that needs one.
spec fn is_granted_anew(before: Chart, after: Chart, a: Number, b: Number) -> Bool {
  after.waivers.row((a, b)) != before.waivers.row((a, b))
    or (gap_between(after, a, b) is some(room)
      and room < after.harbor.swing_clearance
      and (was_accepted(before, after, a) or was_accepted(before, after, b)))
}

spec fn was_accepted(before: Chart, after: Chart, number: Number) -> Bool {
  before.held.row(number) is some(proposal)
    and after.held.row(number) is none
    and after.moorings.row(number)?.boat
      == proposal.changes.applied_to(before.moorings.row(number)?.boat)
}

// Each waiver is between two boats, so none waits for the next boat on a mooring. Each held
// proposal describes a whole boat, so none can make the list of them fail. No mooring has both a
// boat and a hauled one, so no launch can take another boat's place.
pub spec fn is_sound(chart: Chart) -> Bool {
  (every a: Number, b: Number {
    if chart.waivers.row((a, b)) is not none { a < b and gap_between(chart, a, b) is not none }
  })
    and every number: Number {
      if chart.held.row(number) is some(proposal) {
        chart.moorings.row(number) is some(mooring)
          and proposal.changes.applied_to(mooring.boat) is not none
      }
    }
    and every number: Number {
      if chart.moorings.row(number) is some(mooring) {
        mooring.boat is none or mooring.hauled is none
      }
    }
}

pub proof fn a_new_chart_is_sound() { claim is_sound(Chart()) }

// The harm, of any change at all. Only a new position or depth brings two circles to touch or
// deepens their overlap, and only a new depth puts a keel on the bottom or farther into it.
pub spec fn only_measurements_bring_harm(before: Chart, after: Chart) -> Bool {
  (every a: Number, b: Number {
    if a != b and gap_between(after, a, b) is some(now) and now <= 0 {
      is_remeasured(before, after, a)
        or is_remeasured(before, after, b)
        or (gap_between(before, a, b) is some(was) and was <= now)
    }
  })
    and every number: Number {
      if after.moorings.row(number) is some(now)
          and now.boat is some(boat)
          and boat.draft >= now.depth {
        before.moorings.row(number)?.boat is some(was) and was.draft >= boat.draft
      }
    }
}

// Rule 9, of any change at all. Only a boat that it leaves as it was can be the worse for a ledge.
pub spec fn changed_boats_keep_off_ledges(before: Chart, after: Chart) -> Bool {
  every number: Number, ledge: Number {
    after.moorings.row(number)?.boat == before.moorings.row(number)?.boat
      or is_threatened_no_worse(before, after, number, ledge)
  }
}

// The harm, of any change at all: a boat's figures are lost or altered while it's ashore. A mooring
// that's left with no boat keeps the one that it had, whether that was moored or hauled.
pub spec fn hauled_boats_are_kept(before: Chart, after: Chart) -> Bool {
  every number: Number {
    if after.moorings.row(number) is some(now) and now.boat is none {
      now.hauled == (before.moorings.row(number)?.boat else before.moorings.row(number)?.hauled)
    }
  }
}

// The same boat is there, but its anchor or its depth has been corrected.
spec fn is_remeasured(before: Chart, after: Chart, number: Number) -> Bool {
  before.moorings.row(number) is some(was)
    and after.moorings.row(number) is some(now)
    and now.boat == was.boat
    and (now.anchor != was.anchor or now.depth != was.depth)
}

// So `is_acceptable` can't be too strict: a boat that would have no hazard is never held.
pub proof fn a_safe_boat_is_acceptable(chart: Chart, number: Number, boat: Boat) {
  claim if chart.moorings.row(number) is some(was)
      and is_safe(chart, number, Mooring { ..was, boat }) {
    is_acceptable(chart, number, boat, none)
  }
}

// The harm, whatever the clearances and the waivers say: two circles that were apart come to touch.
// It takes two changes, since each of them may be safe alone.
pub proof fn two_changes_never_clash(
  first: Chart,
  second: Chart,
  third: Chart,
  a: Number,
  b: Number,
) {
  require does_no_harm(first, second), does_no_harm(second, third), a != b

  claim if is_crowded(third, a, b) { is_crowded(first, a, b) }
  claim if gap_between(third, a, b) is some(now) and now <= 0 {
    gap_between(first, a, b) is some(was) and was <= now
  }
}

// The harm, whatever the keel clearance is: a boat that was afloat at low water touches bottom.
pub proof fn no_change_runs_a_boat_aground(before: Chart, after: Chart, number: Number) {
  require does_no_harm(before, after)

  claim if after.moorings.row(number) is some(now)
      and now.boat is some(boat)
      and boat.draft >= now.depth {
    before.moorings.row(number)?.boat is some(was) and was.draft >= boat.draft
  }
}

// The harm, whatever the clearances are: a boat that couldn't strike a ledge comes to.
pub proof fn no_change_puts_a_boat_on_a_ledge(
  before: Chart,
  after: Chart,
  number: Number,
  ledge: Number,
) {
  require changed_boats_keep_off_ledges(before, after)

  claim if could_strike(after, number, ledge) {
    could_strike(before, number, ledge)
      or after.moorings.row(number)?.boat == before.moorings.row(number)?.boat
  }
}

// At low water the boat reaches the ledge, and draws all the water that's over it.
spec fn could_strike(chart: Chart, number: Number, ledge: Number) -> Bool {
  chart.moorings.row(number) is some(mooring)
    and mooring.boat is some(boat)
    and chart.ledges.row(ledge) is some(charted)
    and outline.distance(charted.outline, mooring.anchor)
      <= swing.radius(boat.chain, boat.length, mooring.depth)
    and boat.draft >= charted.depth
}

// Nor can `is_acceptable` be too lax.
pub proof fn an_acceptable_boat_does_no_harm(
  before: Chart,
  after: Chart,
  number: Number,
  boat: Boat,
  offer: WaiverOffer?,
) {
  require is_acceptable(before, number, boat, offer), is_moored(before, after, number, boat, offer)
  require others_are_unchanged(before, after, number)

  claim does_no_harm(before, after)
  claim growth_leaves_only_offered_waivers(before, after, number, offer)

  only_its_own_pairs_change(before, after, number)
}

// After an edit of one mooring, it's enough to look from that mooring at each neighbor.
proof fn only_its_own_pairs_change(before: Chart, after: Chart, number: Number) {
  require others_are_unchanged(before, after, number)
  require every other: Number { crowds_no_worse(before, after, number, other) }
  require every a: Number, b: Number {
    if a != number and b != number and gap_between(before, a, b) is not none {
      waiver_between(after, a, b) == waiver_between(before, a, b)
    }
  }

  claim every a: Number, b: Number { crowds_no_worse(before, after, a, b) }

  // Seen from the neighbor's side, each pair is the same, both before and after.
  prove every other: Number { crowds_no_worse(before, after, other, number) } by {
    crowding_is_mutual(before, number, other)
    crowding_is_mutual(after, number, other)  // The prover can do without this, but a reader can't.
  }
}

proof fn crowding_is_mutual(chart: Chart, a: Number, b: Number) {
  claim is_crowded(chart, a, b) == is_crowded(chart, b, a)
  claim gap_between(chart, a, b) == gap_between(chart, b, a)

  if chart.moorings.row(a) is some(first) and chart.moorings.row(b) is some(second) {
    swing.distance_is_mutual(first.anchor, second.anchor)
  }
}
