// These tests break each rule that `State.rules` checks, with the slips that a later edit might
// have. The routes never do, so nothing else would notice if a rule were weakened or removed.
// They're here because no other file may write the chart's tables. Most of the edits are made by
// the harbormaster, who has the right to every field.
import server/saved_state
import ./access { Role }
import ./feet { BoatLength, Clearance, Coordinate, Feet, LedgeDepth }
import ./state { State }

// In 30 feet of water, its circle's radius is 60 feet at low water and 50 at high.
const tern = Boat { name: "Tern", length: 20, draft: 4, chain: 50 }

fn at(east: Coordinate) -> Position { Position { east, north: 0 } }

// Ann's boats are on moorings 1 and 2, with this much water between their circles. 3 is empty.
fn neighbors(gap: Coordinate) -> Chart {
  var chart = Chart()
  chart.moorings.put(1, Mooring { anchor: at(0), depth: 30, owner: "ann", boat: tern })
  chart.moorings.put(2, Mooring { anchor: at(120 + gap), depth: 30, owner: "ann", boat: tern })
  chart.moorings.put(3, Mooring { anchor: at(-125), depth: 30, owner: "ann" })
  chart
}

// The name of the first rule that the edit breaks, or its message if it has one, as a limit does.
fn broken_rule<E>(
  chart: Chart,
  make_edit: fn(edit Chart) fails E,
  user_id: Str = "hal",
  role: Role = :harbormaster,
) -> Text? {
  before = State { chart: copy chart }
  var after = copy before, tx = saved_state.fake_tx(user_id, Moment.epoch(), role.rank)
  make_edit(edit after.chart)
  saved_state.run_rules(before, after, edit tx)
  copy (try tx.broken_rule).text()
}

fn Chart.force_boat(edit self, number: Number, boat: Boat) {
  @put(number, Mooring { ..@mooring(number), boat })
}

fn rule_broken_by_boat(chart: Chart, number: Number, boat: Boat) -> Text? {
  broken_rule(chart, edited => edited.force_boat(number, boat))
}

const crowding_rule = "no boat is given a circle that crowds a neighbor without a waiver"
const riding_rule = "no boat is given a draft that's too deep, or a chain that's too short"
const ledge_rule = "no boat is given a circle or a draft that a ledge threatens"
const lapsing_rule = "a waiver lapses when either boat grows or goes"
const rights_rule = "nobody edits a field that isn't theirs"
const apart_rule = "an edit of one person's fields leaves the others' as they were"
const survey_rule = "a diver's survey is charted, and is never changed"

test "a circle may grow as far as the clearance, and no farther" {
  (chart, number) = (neighbors(gap: 15), each(1, 2))
  expect rule_broken_by_boat(chart, number, Boat { ..tern, length: 25 }) is none
  expect rule_broken_by_boat(chart, number, Boat { ..tern, length: 25.1 }) == crowding_rule
}

test "a new boat needs the whole clearance" {
  expect rule_broken_by_boat(neighbors(gap: 10), 3, Boat { ..tern, length: 15 }) is none
  expect rule_broken_by_boat(neighbors(gap: 10), 3, Boat { ..tern, length: 15.1 }) == crowding_rule
}

test "a crowded circle may shrink, but may not grow at either tide" {
  chart = neighbors(gap: -5)
  expect rule_broken_by_boat(chart, 1, Boat { ..tern, name: "Loon" }) is none
  expect rule_broken_by_boat(chart, 1, Boat { ..tern, chain: 49 }) is none

  // The first grows only at low water, and the second only at high.
  expect rule_broken_by_boat(chart, 1, Boat { ..tern, chain: 40, length: 34 }) == crowding_rule
  expect rule_broken_by_boat(chart, 1, Boat { ..tern, chain: 60, length: 8 }) == crowding_rule
}

test "a waiver makes room for a larger boat only down to its own clearance" {
  (clearance, expected) = each<(Clearance, Text?)>((5, none), (5.1, crowding_rule))
  expect expected == broken_rule(neighbors(gap: 10), chart => {
    chart.force_boat(2, Boat { ..tern, length: 25 })
    chart.waivers.put((1, 2), Waiver { clearance })
  })
}

test "two boats that clash aren't let in by one change" {
  expect crowding_rule == broken_rule(neighbors(gap: 20), chart => {
    for number in 1..=2 { chart.force_boat(number, Boat { ..tern, length: 28 }) }
  })
}

test "a draft needs the keel clearance, and a chain has to reach high water" {
  (chart, number, small) = (neighbors(gap: 10), each(1, 3), Boat { ..tern, length: 10 })
  expect rule_broken_by_boat(chart, number, Boat { ..small, draft: 29, chain: 40 }) is none
  expect rule_broken_by_boat(chart, number, Boat { ..small, draft: 29.1 }) == riding_rule
  expect rule_broken_by_boat(chart, number, Boat { ..small, chain: 39.9 }) == riding_rule
}

test "a boat that's too deep and on too short a chain may be eased, but not made worse" {
  var chart = neighbors(gap: 100)
  chart.set_harbor(Harbor { ..starting_harbor, tide_range: 25, keel_clearance: 28 })
  expect rule_broken_by_boat(chart, 1, Boat { ..tern, name: "Loon" }) is none
  expect rule_broken_by_boat(chart, 1, Boat { ..tern, draft: 3.9, chain: 50.1 }) is none
  expect rule_broken_by_boat(chart, 1, Boat { ..tern, draft: 4.1 }) == riding_rule
  expect rule_broken_by_boat(chart, 1, Boat { ..tern, chain: 49.9 }) == riding_rule
}

// There's a rock this far from mooring 2's anchor.
fn beside_rock(distance: Coordinate, depth: LedgeDepth) -> Chart {
  var chart = neighbors(gap: 100)
  rock = Position { east: 220, north: distance }
  chart.set_ledge(1, Ledge { name: "Hen", depth, outline: [rock] })
  chart
}

test "a circle may grow as far as the clearance from a ledge, and no farther" {
  chart = beside_rock(distance: 75, depth: 4.9)
  expect rule_broken_by_boat(chart, 2, Boat { ..tern, length: 25 }) is none
  expect rule_broken_by_boat(chart, 2, Boat { ..tern, length: 25.1 }) == ledge_rule
}

test "a boat that swings over a ledge needs the keel clearance there" {
  chart = beside_rock(distance: 30, depth: 6)
  expect rule_broken_by_boat(chart, 2, Boat { ..tern, length: 30, draft: 5 }) is none
  expect rule_broken_by_boat(chart, 2, Boat { ..tern, draft: 5.1 }) == ledge_rule
}

test "a threatened boat may be eased, but may not grow at either tide, deepen or be put back" {
  var chart = beside_rock(distance: 30, depth: 0)
  expect rule_broken_by_boat(chart, 2, Boat { ..tern, name: "Loon" }) is none
  expect rule_broken_by_boat(chart, 2, Boat { ..tern, chain: 49, draft: 3.9 }) is none
  expect rule_broken_by_boat(chart, 2, Boat { ..tern, chain: 49, draft: 4.1 }) == ledge_rule
  expect rule_broken_by_boat(chart, 2, Boat { ..tern, chain: 40, length: 34 }) == ledge_rule
  expect rule_broken_by_boat(chart, 2, Boat { ..tern, chain: 60, length: 8 }) == ledge_rule

  chart.remove_boat(2)
  expect rule_broken_by_boat(chart, 2, tern) == ledge_rule
}

test "a ledge may be corrected or removed, but another may not take its place" {
  chart = beside_rock(distance: 30, depth: 0)
  moved = Ledge { name: "Hen", depth: 3, outline: [at(900)] }
  other = Ledge { ..moved, name: each<Text>("Chick", "hen") }
  expect broken_rule(chart, edited => edited.ledges.put(1, moved)) is none
  expect broken_rule(chart, edited => edited.ledges.remove(1)) is none
  expect broken_rule(chart, edited => edited.ledges.put(2, other)) is none
  expect broken_rule(chart, edited => edited.ledges.put(1, other))
    == "a ledge is replaced only under its own name"
}

fn waived_neighbors(gap: Coordinate) -> Chart {
  var chart = neighbors(gap)
  chart.grant_waiver(1, 2, Waiver { clearance: 5 })
  chart
}

// Gives the mooring these fields, and forgets about its waivers.
fn rule_broken_by_row(chart: Chart, number: Number, now: Mooring) -> Text? {
  broken_rule(chart, edited => edited.moorings.put(number, now))
}

test "a waiver doesn't outlast either boat, or its growth at either tide" {
  (chart, number) = (waived_neighbors(gap: 50), each(1, 2))
  was = chart.mooring(number)
  now = each(
    Mooring { ..was, boat: Boat { ..tern, chain: 40, length: 34 } },
    Mooring { ..was, boat: Boat { ..tern, chain: 60, length: 8 } },
    Mooring { ..was, depth: 29.9 },
    Mooring { ..was, boat: none },
  )
  expect rule_broken_by_row(chart, number, now) == lapsing_rule
  expect broken_rule(chart, edited => edited.put(number, now)) is none
}

test "a waiver outlasts a circle that shrinks, and another boat's growth" {
  chart = waived_neighbors(gap: 50)
  expect rule_broken_by_row(chart, 1, Mooring { ..chart.mooring(1), depth: 31 }) is none
  expect rule_broken_by_row(chart, 3, Mooring {
    ..chart.mooring(3),
    boat: Boat { ..tern, length: 5 },
  }) is none
}

test "a waiver outlasts a larger tide, but not a smaller one" {
  expect broken_rule(waived_neighbors(gap: 50), chart => chart.harbor.tide_range = 10.1) is none
  expect broken_rule(waived_neighbors(gap: 50), chart => chart.harbor.tide_range = 9.9)
    == lapsing_rule
}

test "a waiver is granted only for less than the harbor's clearance, but outlasts a smaller one" {
  chart = each(neighbors(gap: 50), waived_neighbors(gap: 50))
  expect broken_rule(chart, edited => edited.waivers.put((1, 2), Waiver { clearance: 9.9 })) is none
  expect broken_rule(chart, edited => edited.waivers.put((1, 2), Waiver { clearance: 10 }))
    == "a waiver is granted only for less room than the harbor asks"
  expect broken_rule(chart, edited => edited.harbor.swing_clearance = 1) is none
}

fn proposal_of(changes: BoatChanges) -> Proposal {
  Proposal { id: "p", changes, proposed_at: Moment.epoch() }
}

fn with_longer_boat_held(take chart: Chart) -> Chart {
  chart.held.put(1, proposal_of(BoatChanges { length: 22 }))
  chart
}

// Charts a boat of this length in place of the held one, and leaves the waivers as they are.
fn Chart.accept_carelessly(edit self, length: BoatLength) {
  @moorings.put(1, Mooring { ..@mooring(1), boat: Boat { ..tern, length } })
  @drop_proposal(1)
}

test "only the harbormaster's acceptance renews a waiver, and only one that's needed" {
  chart = with_longer_boat_held(waived_neighbors(gap: 10))
  offer = WaiverOffer { neighbors: [2], clearance: each<Clearance>(4, 5) }
  expect broken_rule(chart, edited => edited.accept(1, "p", offer)) is none

  expect broken_rule(chart, edited => edited.accept_carelessly(22), "ann", :owner) == lapsing_rule
  expect broken_rule(chart, edited => edited.accept_carelessly(23)) == lapsing_rule
  roomy = with_longer_boat_held(waived_neighbors(gap: 12))
  expect broken_rule(roomy, edited => edited.accept_carelessly(22)) == lapsing_rule
}

test "an owner's edit ends a waiver only by outgrowing it" {
  chart = waived_neighbors(gap: 50)
  expect broken_rule(
    chart,
    edited => edited.force_boat(1, Boat { ..tern, length: 21 }),
    "ann",
    :owner,
  ) is none
  expect broken_rule(chart, edited => edited.revoke_waiver(1, 2), "ann", :owner) == rights_rule
}

test "a boat and its proposal are edited only by its owner or the harbormaster" {
  chart = neighbors(gap: 100)
  proposal = proposal_of(each(BoatChanges { chain: 45 }, BoatChanges { draft: 40 }))
  expect broken_rule(chart, edited => _ = edited.propose(1, proposal), "ann", :owner) is none
  expect broken_rule(chart, edited => _ = edited.propose(1, proposal)) is none

  role = each(Role.owner, Role.diver)
  expect broken_rule(chart, edited => _ = edited.propose(1, proposal), "bo", role) == rights_rule
}

type HarbormastersEdit =
  | set_depth
  | set_owner
  | set_harbor
  | grant_waiver
  | add_ledge
  | replace_ledge
  | remove_ledge
  | add_mooring

fn Chart.make(edit self, which: HarbormastersEdit) {
  rock = @ledge(1)
  match which {
    :set_depth => @set_depth(1, 31)
    :set_owner => @set_owner(1, "bo")
    :set_harbor => @set_harbor(Harbor { ..starting_harbor, keel_clearance: 2 })
    :grant_waiver => @grant_waiver(1, 2, Waiver { clearance: 1 })
    :add_ledge => @set_ledge(2, rock)
    :replace_ledge => @set_ledge(1, Ledge { ..rock, depth: 20 })
    :remove_ledge => @remove_ledge(1)
    :add_mooring => _ = @add_mooring(4, at(0), 30)
  }
}

test "only the harbormaster edits depths, owners, the harbor, waivers, ledges and moorings" {
  (chart, which) = (beside_rock(distance: 30, depth: 0), each(HarbormastersEdit.all))
  expect broken_rule(chart, edited => edited.make(which)) is none
  expect broken_rule(chart, edited => edited.make(which), "ann", :diver) == rights_rule
}

test "not even the harbormaster's edit of one person's field may change another's" {
  chart = neighbors(gap: 100)
  was = chart.mooring(1)
  expect broken_rule(chart, edited => edited.put(1, Mooring { ..was, depth: 31, owner: "bo" }))
    is none

  now = each(
    Mooring { ..was, depth: 31, boat: none },
    Mooring { ..was, owner: "bo", boat: Boat { ..tern, chain: 45 } },
    Mooring { ..was, anchor: at(1), owner: none },
    Mooring { ..was, anchor: at(1), boat: none },
    Mooring { ..was, depth: 31, hauled: tern },
    Mooring { ..was, anchor: at(1), hauled: tern },
  )
  expect broken_rule(chart, edited => edited.put(1, now)) == apart_rule
}

test "only a mooring's owner or the harbormaster changes its hauled boat" {
  var chart = neighbors(gap: 10)
  chart.remove_boat(1)
  now = Mooring { ..chart.mooring(1), hauled: each<Boat?>(none, Boat { ..tern, chain: 45 }) }
  expect broken_rule(chart, edited => edited.put(1, now), "ann", :owner) is none
  expect broken_rule(chart, edited => edited.put(1, now)) is none
  expect broken_rule(chart, edited => edited.put(1, now), "bo", each(Role.owner, Role.diver))
    == rights_rule
}

test "only an empty mooring may be removed" {
  expect broken_rule(neighbors(gap: 10), chart => chart.moorings.remove(3)) is none
  expect broken_rule(neighbors(gap: 10), chart => chart.moorings.remove(1)) == apart_rule
}

fn survey_by(diver: Str, east: Coordinate) -> Survey {
  Survey { anchor: at(east), diver, recorded_at: Moment.epoch() }
}

test "an anchor is moved only by a diver, and no survey is added without one" {
  chart = neighbors(gap: 10)
  (by_dee, moving, in_place) =
    (survey_by("dee", east: 50), survey_by("ann", east: 50), survey_by("ann", east: 0))
  expect broken_rule(chart, edited => edited.record_survey(1, "t", by_dee), "dee", :diver) is none
  expect broken_rule(chart, edited => edited.record_survey(1, "t", moving), "ann", :owner)
    == rights_rule
  expect broken_rule(chart, edited => edited.record_survey(1, "t", in_place), "ann", :owner)
    == survey_rule
}

test "a survey is charted under its diver's name, and only another one overrides it" {
  var chart = neighbors(gap: 10)
  chart.record_survey(1, "s", survey_by("dee", east: 50))
  expect broken_rule(chart, edited => edited.record_survey(1, "t", survey_by("hal", east: 60)))
    is none
  expect broken_rule(chart, edited => edited.put(1, Mooring { ..chart.mooring(1), anchor: at(0) }))
    == "an anchor is moved only by a survey"

  slip = each(0..4)
  expect survey_rule == broken_rule(chart, edited => match slip {
    0 => edited.record_survey(1, "t", survey_by("dee", east: 60))
    1 => edited.surveys.put((1, "t"), survey_by("hal", east: 60))
    2 => edited.surveys.put((1, "s"), survey_by("hal", east: 50))
    else => edited.surveys.remove((1, "s"))
  })
}

test "the chart has at most 3,000 moorings" {
  (last, expected) = each<(Int, Text?)>((3_000, none), (3_001, "The chart is full."))
  expect expected == broken_rule(Chart(), chart => {
    for number in 1..=last { _ = chart.add_mooring(number, at(0), 30) }
  })
}

test "the chart has at most 10,000 waivers" {
  (count, expected) =
    each<(Int, Text?)>((10_000, none), (10_001, "The chart has too many waivers."))
  expect expected == broken_rule(Chart(), chart => {
    for number in 1..=201 {
      chart.moorings.put(number, Mooring {
        anchor: at(Feet.units(number * 2_000)),
        depth: 30,
        boat: tern,
      })
    }

    for i in 0..count {
      chart.grant_waiver(1 + i % 100, 101 + i / 100, Waiver { clearance: 1 })
    }
  })
}

test "the chart has at most 200 ledges" {
  (last, expected) = each<(Int, Text?)>((200, none), (201, "The chart has too many ledges."))
  expect expected == broken_rule(Chart(), chart => {
    for number in 1..=last {
      chart.set_ledge(number, Ledge { name: "Hen", depth: 0, outline: [at(0)] })
    }
  })
}
