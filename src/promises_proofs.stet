// What follows from the promises, whatever code keeps them.
part of promises

// ---- The harms that they rule out ----

// The harm, whatever the clearances and the waivers say: two circles that were apart come to touch.
// It takes two changes, since each of them may be safe alone.
pub proof fn two_changes_never_clash(
  first: Chart,
  second: Chart,
  third: Chart,
  a: Number,
  b: Number,
) {
  require does_no_harm(first, second), does_no_harm(second, third), a != b

  claim if is_crowded(third, a, b) { is_crowded(first, a, b) }
  claim if gap_between(third, a, b) is some(now) and now <= 0 {
    gap_between(first, a, b) is some(was) and was <= now
  }
}

// The harm, whatever the keel clearance is: a boat that was afloat at low water touches bottom.
pub proof fn no_change_runs_a_boat_aground(before: Chart, after: Chart, number: Number) {
  require does_no_harm(before, after)

  claim if after.moorings.row(number) is some(now)
      and now.boat is some(boat)
      and boat.draft >= now.depth {
    before.moorings.row(number)?.boat is some(was) and was.draft >= boat.draft
  }
}

// The harm, whatever the clearances are: a boat that couldn't strike a ledge comes to.
pub proof fn no_change_puts_a_boat_on_a_ledge(
  before: Chart,
  after: Chart,
  number: Number,
  ledge: LedgeNumber,
) {
  require changed_boats_keep_off_ledges(before, after)

  claim if could_strike(after, number, ledge) {
    could_strike(before, number, ledge)
      or after.moorings.row(number)?.boat == before.moorings.row(number)?.boat
  }
}

// ---- A chart starts out sound ----

pub proof fn a_new_chart_is_sound() { claim is_sound(Chart()) }

// ---- `is_acceptable` is neither too strict nor too lax ----

// So `is_acceptable` can't be too strict: a boat that would have no hazard is never held.
pub proof fn a_safe_boat_is_acceptable(chart: Chart, number: Number, boat: Boat) {
  claim if chart.moorings.row(number) is some(was)
      and is_safe(chart, number, Mooring { ..was, boat }) {
    is_acceptable(chart, number, boat, none)
  }
}

// Nor can `is_acceptable` be too lax.
pub proof fn an_acceptable_boat_does_no_harm(
  before: Chart,
  after: Chart,
  number: Number,
  boat: Boat,
  offer: WaiverOffer?,
) {
  require is_acceptable(before, number, boat, offer), is_moored(before, after, number, boat, offer)
  require others_are_unchanged(before, after, number)

  claim does_no_harm(before, after)
  claim growth_leaves_only_offered_waivers(before, after, number, offer)

  only_its_own_pairs_change(before, after, number)
}

// After an edit of one mooring, it's enough to look from that mooring at each neighbor.
proof fn only_its_own_pairs_change(before: Chart, after: Chart, number: Number) {
  require others_are_unchanged(before, after, number)
  require every other: Number { crowds_no_worse(before, after, number, other) }
  require every a: Number, b: Number {
    if a != number and b != number and gap_between(before, a, b) is not none {
      waiver_between(after, a, b) == waiver_between(before, a, b)
    }
  }

  claim every a: Number, b: Number { crowds_no_worse(before, after, a, b) }

  // Seen from the neighbor's side, each pair is the same, both before and after.
  prove every other: Number { crowds_no_worse(before, after, other, number) } by {
    crowding_is_mutual(before, number, other)
    crowding_is_mutual(after, number, other)  // The prover can do without this, but a reader can't.
  }
}

proof fn crowding_is_mutual(chart: Chart, a: Number, b: Number) {
  claim is_crowded(chart, a, b) == is_crowded(chart, b, a)
  claim gap_between(chart, a, b) == gap_between(chart, b, a)

  if chart.moorings.row(a) is some(first) and chart.moorings.row(b) is some(second) {
    swing.distance_is_mutual(first.anchor, second.anchor)
  }
}
