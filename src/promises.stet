// The main promises that the claims make, with the rules of NOTES.md that they keep. The words that
// they use are in promises_terms.stet, by subject, and the proofs about them are in
// promises_proofs.stet. None of this is built into the program, and the code that it judges doesn't
// call it.
part promises_proofs, promises_terms

import ./chart { Chart }
import ./feet { Chain, Feet }
import ./harbor { Harbor }
import ./hazards { Hazards }
import ./ledge { Ledge, LedgeNumber, Threat }
import ./mooring { Boat, BoatChanges, Mooring, Number, Pair, Proposal, Swing, Waiver }
import ./outline
import ./review { WaiverOffer }
import ./swing

// ---- Of every route: `State.rules` requires these of any change at all ----

// The harm behind rules 1 and 2. Only a new position or depth brings two circles to touch or
// deepens their overlap, and only a new depth puts a keel on the bottom or farther into it.
pub spec fn only_measurements_bring_harm(before: Chart, after: Chart) -> Bool {
  (every a: Number, b: Number {
    if a != b and gap_between(after, a, b) is some(now) and now <= 0 {
      is_remeasured(before, after, a)
        or is_remeasured(before, after, b)
        or (gap_between(before, a, b) is some(was) and was <= now)
    }
  })
    and every number: Number {
      if after.moorings.row(number) is some(now)
          and now.boat is some(boat)
          and boat.draft >= now.depth {
        before.moorings.row(number)?.boat is some(was) and was.draft >= boat.draft
      }
    }
}

// Rule 9. Only a boat that the change leaves as it was can be the worse for a ledge.
pub spec fn changed_boats_keep_off_ledges(before: Chart, after: Chart) -> Bool {
  every number: Number, ledge: LedgeNumber {
    after.moorings.row(number)?.boat == before.moorings.row(number)?.boat
      or is_threatened_no_worse(before, after, number, ledge)
  }
}

// The harm behind rule 11: a boat's figures are lost or altered while it's ashore. A mooring
// that's left with no boat keeps the one that it had, whether that was moored or hauled.
pub spec fn hauled_boats_are_kept(before: Chart, after: Chart) -> Bool {
  every number: Number {
    if after.moorings.row(number) is some(now) and now.boat is none {
      now.hauled == (before.moorings.row(number)?.boat else before.moorings.row(number)?.hauled)
    }
  }
}

// Rule 5. Each waiver that's left is between two boats that kept their circles, unless the
// harbormaster has just granted it.
pub spec fn no_waiver_is_outgrown(before: Chart, after: Chart, by_harbormaster: Bool) -> Bool {
  every a: Number, b: Number {
    may_stand(before, after, a, b, by_harbormaster) or after.waivers.row((a, b)) is none
  }
}

// Each waiver is between two boats, so none waits for the next boat on a mooring. Each held
// proposal describes a whole boat, so none can make the list of them fail. No mooring has both a
// boat and a hauled one, so no launch can take another boat's place.
pub spec fn is_sound(chart: Chart) -> Bool {
  (every a: Number, b: Number {
    if chart.waivers.row((a, b)) is not none { a < b and gap_between(chart, a, b) is not none }
  })
    and every number: Number {
      if chart.held.row(number) is some(proposal) {
        chart.moorings.row(number) is some(mooring)
          and proposal.changes.applied_to(mooring.boat) is not none
      }
    }
    and every number: Number {
      if chart.moorings.row(number) is some(mooring) {
        mooring.boat is none or mooring.hauled is none
      }
    }
}

// ---- Of the edits in chart.stet ----

// Rules 1, 2 and 9. Each hazard that's on the chart afterward was on it before, and is no worse.
pub spec fn does_no_harm(before: Chart, after: Chart) -> Bool {
  (every a: Number, b: Number { crowds_no_worse(before, after, a, b) })
    and every number: Number { rides_no_worse(before, after, number) }
    and every number: Number, ledge: LedgeNumber {
      is_threatened_no_worse(before, after, number, ledge)
    }
}

// Whether the boat may go on that mooring. Each hazard that it would have is one that it makes no
// worse, or else is crowding that the offer covers. Growth at either tide counts as worse crowding.
pub spec fn is_acceptable(chart: Chart, number: Number, boat: Boat, offer: WaiverOffer?) -> Bool {
  was = chart.moorings.row(number) else return false
  proposed = Mooring { ..was, boat }
  would_ground_no_worse(chart.harbor, was, boat)
    and would_reach_no_worse(chart.harbor, was, boat)
    and (every ledge: LedgeNumber { not is_held_by_ledge(chart, number, was, boat, ledge) })
    and every neighbor: Number {
      if needs_waiver(chart, number, proposed, neighbor) {
        offer is some(terms)
          and terms.neighbors.has(neighbor)
          and gap(proposed, chart.moorings.row(neighbor)) is some(room)
          and room >= terms.clearance
      }
    }
}

// Rule 5. A boat that has grown is left with no waiver.
pub spec fn growth_ends_waivers(before: Chart, after: Chart) -> Bool {
  every a: Number, b: Number {
    if has_grown(before, after, a) { waiver_between(after, a, b) is none }
  }
}

// Rule 6. The harbor's figures and the ledges are as they were, and so are every other mooring's
// fields, held proposal and surveys.
pub spec fn others_are_unchanged(before: Chart, after: Chart, number: Number) -> Bool {
  after.harbor == before.harbor and identical(after.ledges, before.ledges) and every other: Number {
    if other != number {
      after.moorings.row(other) == before.moorings.row(other)
        and after.held.row(other) == before.held.row(other)
        and every id: Text {
          after.surveys.row((other, id)) == before.surveys.row((other, id))
        }
    }
  }
}

// Rule 13. Whether `newer` gives the same boat whether or not `older` was applied first, so that
// nothing is lost by forgetting `older`.
pub spec fn supersedes(newer: BoatChanges, older: BoatChanges, boat: Boat?) -> Bool {
  newer.applied_to(older.applied_to(boat)) == newer.applied_to(boat)
}

// ---- Of what's reported in views.stet ----

// Rule 3. The answer works, and no longer chain does. If it's none, no chain does.
pub spec fn is_longest_workable(
  chart: Chart,
  number: Number,
  current: Mooring,
  boat: Boat,
  answer: Chain?,
) -> Bool {
  (if answer is some(chain) { is_workable(chart, number, current, boat, chain) })
    and every chain: Chain {
      if is_workable(chart, number, current, boat, chain) {
        answer is some(longest) and chain <= longest
      }
    }
}

// Just the hazards that the mooring has are shown, and their figures are right.
pub spec fn are_its_hazards(
  chart: Chart,
  number: Number,
  charted: Mooring,
  shown: Hazards,
) -> Bool {
  shown.is_empty() == is_safe(chart, number, charted)
    and has_true_figures(chart, number, charted, shown)
    and (shown.grounding is not none) == is_too_shallow(chart.harbor, charted)
    and (shown.short_chain is not none) == is_too_short(chart.harbor, charted)
    and (every neighbor: Number {
      shown.crowding.any(found => found.neighbor == neighbor) == is_crowded(chart, number, neighbor)
    })
    and every ledge: LedgeNumber {
      shown.ledges.any(found => found.ledge == ledge) == is_threatened(chart, charted, ledge)
    }
}

// Just the hazards that would hold this boat are shown, and their figures are right.
pub spec fn are_what_holds_it(
  chart: Chart,
  number: Number,
  charted: Mooring,
  boat: Boat,
  shown: Hazards,
) -> Bool {
  proposed = Mooring { ..charted, boat }
  shown.is_empty() == is_acceptable(chart, number, boat, none)
    and has_true_figures(chart, number, proposed, shown)
    and (shown.grounding is none) == would_ground_no_worse(chart.harbor, charted, boat)
    and (shown.short_chain is none) == would_reach_no_worse(chart.harbor, charted, boat)
    and (every neighbor: Number {
      shown.crowding.any(found => found.neighbor == neighbor)
        == needs_waiver(chart, number, proposed, neighbor)
    })
    and every ledge: LedgeNumber {
      shown.ledges.any(found => found.ledge == ledge)
        == is_held_by_ledge(chart, number, charted, boat, ledge)
    }
}

// If the mooring has a boat, its reach at low and at high water is shown.
pub spec fn are_its_radii(harbor: Harbor, charted: Mooring, shown: Swing?) -> Bool {
  if charted.boat is some(boat) {
    shown is some(radii)
      and radii.low_water == swing.radius(boat.chain, boat.length, charted.depth)
      and radii.high_water
        == swing.radius(boat.chain, boat.length, charted.depth + harbor.tide_range)
  }
}
