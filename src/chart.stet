// The chart, and every edit of it. Other modules can read its tables, but can't write them.
import error
import server/store
import ./feet { Depth, Position }
import ./harbor { Harbor, starting_harbor }
import ./hazards { Crowding, Hazards }
import ./ledge { Ledge, LedgeNumber }
import ./mooring { Boat, BoatChanges, Mooring, Number, Pair, Proposal, Survey, Waiver, pair }
import ./plot { Plot }
import ./promises
import ./review { WaiverOffer }
import ./swing

pub type Chart {
  pub readonly harbor: Harbor = starting_harbor,
  pub readonly moorings: store.Table<Number, Mooring> = store.Table(),
  pub readonly surveys: store.Table<(Number, Text), Survey> = store.Table(),
  pub readonly held: store.Table<Number, Proposal> = store.Table(),
  pub readonly waivers: store.Table<Pair, Waiver> = store.Table(),
  pub readonly ledges: store.Table<LedgeNumber, Ledge> = store.Table(),
}

pub Chart is store.Tables { may edit }

pub fn Chart.new() -> Chart { Chart {} }

// Fails with 404 if there's no such mooring, as does each edit of one.
pub fn Chart.mooring(self, number: Number) -> Mooring { error.found(@moorings.get(number)) }

// Returns false if the number is taken.
pub fn Chart.add_mooring(edit self, number: Number, anchor: Position, depth: Depth) -> Bool {
  claim identical(self, Chart { ..old self, moorings: @moorings })
  claim promises.others_are_unchanged(old self, self, number)
  claim result == not (old self).moorings.has(number)
  claim @moorings.row(number) == ((old self).moorings.row(number) else Mooring { anchor, depth })

  if @moorings.has(number) { return false }
  @moorings.insert(number, Mooring { anchor, depth })
  true
}

// A boat has to be taken off first, so that none drops off the chart by a slip of a number.
pub fn Chart.remove_mooring(edit self, number: Number) {
  claim promises.others_are_unchanged(old self, self, number)
  claim identical(@waivers, (old self).waivers)
  claim succeeds == ((old self).moorings.row(number) is some(was) and was.boat is none)
  claim if fails { identical(self, old self) }
  claim if succeeds {
    @moorings.row(number) is none
      and @held.row(number) is none
      and every id: Text { @surveys.row((number, id)) is none }
  }

  if @mooring(number).boat is not none {
    fail error.conflict("a boat is on that mooring", code: "occupied")
  }

  @moorings.remove(number)
  @drop_proposal(number)
  _ = @surveys.remove_range(:under(number))
}

pub fn Chart.set_harbor(edit self, harbor: Harbor) {
  claim promises.waivers_last_until_growth(old self, self)
  claim promises.growth_ends_waivers(old self, self)
  claim identical(self, Chart { ..old self, harbor, waivers: @waivers })

  before = copy self
  @harbor = harbor
  @lapse_waivers(before)
}

pub fn Chart.set_depth(edit self, number: Number, depth: Depth) {
  claim promises.growth_ends_waivers(old self, self)
  claim identical(@held, (old self).held)
  claim match (old self).moorings.row(number) {
    some(was) => succeeds and promises.sets_only(old self, self, number, Mooring { ..was, depth })
    none => fails and identical(self, old self)
  }

  @put(number, Mooring { ..@mooring(number), depth })
}

pub fn Chart.set_owner(edit self, number: Number, owner: Text?) {
  claim match (old self).moorings.row(number) {
    some(was) => succeeds
      and promises.sets_only(old self, self, number, Mooring { ..was, owner })
      and @held.row(number) == if owner == was.owner { (old self).held.row(number) } else { none }
    none => fails and identical(self, old self)
  }

  current = @mooring(number)
  if owner != current.owner { @drop_proposal(number) }
  @put(number, Mooring { ..current, owner })
}

// The boat that the mooring would have, with these changes.
pub fn Chart.proposed_boat(self, number: Number, changes: BoatChanges) -> Boat {
  changes.applied_to(@mooring(number).boat) else fail error.bad_request(
    "a new boat needs a name, a length, a draft and a chain",
    code: "incomplete_boat",
  )
}

// Returns true if the proposal was accepted, and false if it was held.
pub fn Chart.propose(edit self, number: Number, proposal: Proposal) -> Bool {
  claim promises.does_no_harm(old self, self)
  claim promises.growth_ends_waivers(old self, self)
  claim promises.others_are_unchanged(old self, self, number)
  claim identical(@surveys, (old self).surveys)
  claim if (old self).moorings.row(number) is some(was)
      and proposal.changes.applied_to(was.boat) is some(boat)
      and not promises.leaves_out(old self, number, proposal.changes, boat) {
    succeeds
      and result == promises.is_acceptable(old self, number, boat, none)
      and if result {
        promises.is_moored(old self, self, number, boat, none)
      } else {
        identical(self, Chart { ..old self, held: @held }) and @held.row(number) == proposal
      }
  } else {
    fails and identical(self, old self)
  }

  claim if succeeds and result {
    @held.row(number) == promises.still_held((old self).held.row(number), proposal.changes)
  }

  // The harm: the harbormaster accepts an older proposal, and that undoes this change.
  claim if succeeds and result and @held.row(number) is some(older) {
    promises.would_keep(older.changes, proposal.changes, @moorings.row(number)?.boat)
  }

  // The harm: a figure that was waiting in a proposal is lost to a change that never gave it.
  claim if (old self).held.row(number) is some(older) and @held.row(number) != older {
    promises.supersedes(proposal.changes, older.changes, (old self).moorings.row(number)?.boat)
  }

  proposed = @proposed_boat(number, proposal.changes)

  // A held proposal that sets any of the same fields has to go, or accepting it would undo this
  // change. That comes first, so that a refusal leaves the boat as it was.
  if @held.get(number) is some(earlier) and earlier.changes.overlaps(proposal.changes) {
    @supersede_held(number, proposal.changes)
  }

  if @try_boat(number, proposed, offer: none) { return true }

  // A mooring holds only one proposal, so any other has to go too.
  @supersede_held(number, proposal.changes)
  @held.put(number, proposal)
  false
}

// Rule 13. Ends the mooring's held proposal, if it has one, in favor of these changes. Fails, and
// changes nothing, unless they give every field that it would have changed.
fn Chart.supersede_held(edit self, number: Number, changes: BoatChanges) {
  earlier = @held.get(number) else return
  missing = changes.leaves_out(earlier.changes, @mooring(number).boat)
  if missing.first() is some(first) {
    var fields: error.Sentence = "{first}"
    for field in missing[1..] { fields = "{fields}, {field}" }
    fail error.conflict(
      "this leaves out the held proposal's {fields}: send each too, or withdraw the proposal",
      code: "leaves_out",
    )
  }

  @drop_proposal(number)
}

// Accepts the mooring's held proposal, unless something that the offer doesn't cover still holds
// it. The waivers have to come in the same step, since any that came earlier would lapse as it
// grew.
pub fn Chart.accept(edit self, number: Number, id: Str, offer: WaiverOffer?) {
  claim promises.does_no_harm(old self, self)
  claim promises.growth_leaves_only_offered_waivers(old self, self, number, offer)
  claim if succeeds {
    promises.no_waiver_is_outgrown(old self, self, by_harbormaster: true)
  }

  // These follow from the other claims, but the proofs of `State.rules` need them spelled out.
  claim every neighbor: Number {
    if promises.has_grown(old self, self, number) {
      not promises.is_crowded(self, number, neighbor)
    }
  }

  claim every key: Pair {
    if @waivers.row(key) is some(waiver) and (old self).waivers.row(key) != waiver {
      waiver.clearance < @harbor.swing_clearance
    }
  }

  claim promises.others_are_unchanged(old self, self, number)
  claim identical(@surveys, (old self).surveys)
  claim if (old self).held.row(number) is some(waiting)
      and waiting.id == id
      and (old self).moorings.row(number) is some(was)
      and waiting.changes.applied_to(was.boat) is some(boat)
      and promises.is_acceptable(old self, number, boat, offer) {
    succeeds
      and promises.is_moored(old self, self, number, boat, offer)
      and @held.row(number) is none
  } else {
    fails and identical(self, old self)
  }

  proposal = error.found(@held.get(number))
  if proposal.id != id {
    fail error.conflict("that isn't the proposal that's held", code: "proposal_replaced")
  }

  if not @try_boat(number, @proposed_boat(number, proposal.changes), offer) {
    fail error.conflict("the proposal has a hazard that isn't waived", code: "still_held")
  }

  @drop_proposal(number)
}

pub fn Chart.drop_proposal(edit self, number: Number) {
  claim identical(self, Chart { ..old self, held: @held })
  claim @held.row(number) is none and promises.others_are_unchanged(old self, self, number)

  @held.remove(number)
}

// The only way that a boat gets on the chart, or is changed. Returns false, and changes nothing, if
// there's an objection that the offer doesn't cover.
fn Chart.try_boat(edit self, number: Number, boat: Boat, offer: WaiverOffer?) -> Bool {
  claim promises.does_no_harm(old self, self)
  claim promises.growth_leaves_only_offered_waivers(old self, self, number, offer)
  claim promises.others_are_unchanged(old self, self, number)
  claim identical(self, Chart { ..old self, moorings: @moorings, waivers: @waivers })
  claim succeeds == (old self).moorings.has(number)
  claim if promises.is_acceptable(old self, number, boat, offer) {
    succeeds and result and promises.is_moored(old self, self, number, boat, offer)
  } else {
    (fails or not result) and identical(self, old self)
  }

  current = @mooring(number)
  Hazards { crowding, grounding, short_chain, ledges } =
    review.objections(Plot(self), number, current, boat)
  if grounding is not none or short_chain is not none or not ledges.is_empty() { return false }
  if not crowding.all(found => offer is some(terms) and terms.covers(found)) { return false }

  @put(number, Mooring { ..current, boat, hauled: none })
  if offer is some(terms) {
    @waive(number, crowding, Waiver { clearance: terms.clearance })
  }

  proof promises.an_acceptable_boat_does_no_harm(old self, self, number, boat, offer)
  true
}

fn Chart.waive(edit self, number: Number, crowding: [Crowding], waiver: Waiver) {
  claim identical(self, Chart { ..old self, waivers: @waivers })
  claim every key: Pair {
    @waivers.row(key)
      == if crowding.any(found => pair(number, found.neighbor) == key) {
        some(waiver)
      } else {
        (old self).waivers.row(key)
      }
  }

  for crowded in crowding { @waivers.put(pair(number, crowded.neighbor), waiver) }
}

// Keeps the boat as the mooring's hauled one.
pub fn Chart.remove_boat(edit self, number: Number) {
  claim match (old self).moorings.row(number) {
    some(was) => succeeds
      and promises.sets_only(old self, self, number, Mooring {
        ..was,
        boat: none,
        hauled: was.boat else was.hauled,
      })
      and @held.row(number) is none
    none => fails and identical(self, old self)
  }

  current = @mooring(number)
  @put(number, Mooring { ..current, boat: none, hauled: current.boat else current.hauled })
  @drop_proposal(number)
}

// Proposes the hauled boat as a new one, since the chart may have changed while it was ashore.
// Returns true if it's back on the mooring, and false if it was held, under this id.
pub fn Chart.launch(edit self, number: Number, id: Text, proposed_at: Moment) -> Bool {
  claim promises.does_no_harm(old self, self)
  claim promises.growth_ends_waivers(old self, self)
  claim promises.others_are_unchanged(old self, self, number)
  claim identical(@surveys, (old self).surveys)
  claim if (old self).moorings.row(number)?.hauled is some(boat) {
    succeeds
      and result == promises.is_acceptable(old self, number, boat, none)
      and if result {
        promises.is_moored(old self, self, number, boat, none)
      } else {
        identical(self, Chart { ..old self, held: @held })
          and @held.row(number) is some(waiting)
          and waiting.id == id
          and waiting.changes.applied_to(none) == boat
      }
  } else {
    fails and identical(self, old self)
  }

  claim if succeeds and result and promises.is_sound(old self) { @held.row(number) is none }

  // The harm: a boat that was safe in the fall goes back into a hazard that has come since.
  claim if succeeds and result and promises.is_sound(old self) {
    @moorings.row(number) is some(now) and promises.is_safe(self, number, now)
  }

  Boat { name, length, draft, chain } = @mooring(number).hauled
    else fail error.conflict("that mooring has no hauled boat", code: "nothing_hauled")

  // This gives all four fields, so it can't be refused for leaving out any of a held proposal's.
  changes = BoatChanges { name, length, draft, chain }
  @propose(number, Proposal { id, changes, proposed_at })
}

// `id` is new, and later than any other survey's.
pub fn Chart.record_survey(edit self, number: Number, id: Text, survey: Survey) {
  // Nothing about the chart can refuse it, and it moves only that anchor.
  claim if (old self).moorings.row(number) is some(was) {
    succeeds
      and @moorings.row(number) == Mooring { ..was, anchor: survey.anchor }
      and @surveys.row((number, id)) == survey
      and promises.waivers_last_until_growth(old self, self)
  }

  claim promises.others_are_unchanged(old self, self, number)
  claim identical(@held, (old self).held)
  claim every earlier: Text {
    if (old self).surveys.row((number, earlier)) is some(kept) {
      @surveys.row((number, earlier)) == kept
    }
  }

  @put(number, Mooring { ..@mooring(number), anchor: survey.anchor })
  @surveys.insert((number, id), survey)
}

pub fn Chart.grant_waiver(edit self, a: Number, b: Number, waiver: Waiver) {
  claim identical(self, Chart { ..old self, waivers: @waivers })
  claim succeeds
    == (a != b
      and promises.gap_between(old self, a, b) is some(room)
      and room >= waiver.clearance
      and waiver.clearance < (old self).harbor.swing_clearance)
  claim if succeeds {
    promises.sets_only_waiver(old self, self, a, b, waiver)
  } else {
    identical(self, old self)
  }

  (first, second) = (@mooring(a).circle(), @mooring(b).circle())
  if a != b and first is some(one) and second is some(other) {
    if waiver.clearance >= @harbor.swing_clearance {
      fail error.conflict("that's no less than the harbor's clearance", code: "waives_nothing")
    }

    if swing.gap(one, other) < waiver.clearance {
      fail error.conflict("the circles are closer than that", code: "too_close")
    }

    @waivers.put(pair(a, b), waiver)
  } else {
    fail error.conflict("a waiver is between two boats", code: "not_two_boats")
  }
}

pub fn Chart.revoke_waiver(edit self, a: Number, b: Number) {
  claim identical(self, Chart { ..old self, waivers: @waivers })
  claim promises.sets_only_waiver(old self, self, a, b, none)

  @waivers.remove(pair(a, b))
}

// Fails with 404 if there's no such ledge.
pub fn Chart.ledge(self, number: LedgeNumber) -> Ledge { error.found(@ledges.get(number)) }

// Adds the ledge or replaces it, whatever boats it threatens. The name has to match, so that no
// ledge drops off the chart by a slip of a number.
pub fn Chart.set_ledge(edit self, number: LedgeNumber, take ledge: Ledge) {
  claim identical(self, Chart { ..old self, ledges: @ledges })
  claim fails == ((old self).ledges.row(number) is some(was) and was.name != ledge.name)
  claim if succeeds {
    promises.sets_only_ledge(old self, self, number, ledge)
  } else {
    identical(self, old self)
  }

  if @ledges.get(number) is some(charted) and charted.name != ledge.name {
    fail error.conflict("a ledge with another name has that number", code: "number_taken")
  }

  @ledges.put(number, ledge)
}

pub fn Chart.remove_ledge(edit self, number: LedgeNumber) {
  claim identical(self, Chart { ..old self, ledges: @ledges })
  claim promises.sets_only_ledge(old self, self, number, none)

  @ledges.remove(number)
}

// Every edit of a mooring goes through here, so that no waiver is overlooked.
fn Chart.put(edit self, number: Number, take mooring: Mooring) {
  claim promises.sets_only(old self, self, number, mooring) and identical(@held, (old self).held)

  before = copy self
  @moorings.put(number, mooring)
  @lapse_waivers(before)
}

// Removes each waiver that has a boat which has gone, or whose circle has grown.
fn Chart.lapse_waivers(edit self, before: Chart) {
  claim identical(self, Chart { ..old self, waivers: @waivers })
  claim every a: Number, b: Number {
    @waivers.row((a, b))
      == if promises.keeps_its_circles(before, self, a)
          and promises.keeps_its_circles(before, self, b) {
            (old self).waivers.row((a, b))
          } else {
            none
          }
  }

  lapsed = @waivers.keys_in(:all).filter(((a, b)) => {
    not (@swings_as_before(before, a) and @swings_as_before(before, b))
  })

  for done, moorings in lapsed {
    invariant every key: Pair {
      @waivers.row(key) == if lapsed[..done].has(key) { none } else { (old self).waivers.row(key) }
    }

    @waivers.remove(moorings)
  }
}

fn Chart.swings_as_before(self, before: Chart, number: Number) -> Bool {
  claim result == promises.keeps_its_circles(before, self, number)

  (some(was), some(now)) = (before.moorings.get(number), @moorings.get(number)) else return false
  now.swings_within(@harbor, was.swing(before.harbor))
}
