// These tests break each rule in `State.rules` on purpose. The routes never do, so nothing else
// would notice if a rule were weakened or removed.
import ./access { Role }
import ./feet { Feet, Position }
import ./harbor { Harbor, starting_harbor }
import ./ledge { Ledge }
import ./mooring { BoatChanges, Number, Proposal, Survey, Waiver }

const origin = Position { east: 0, north: 0 }
const rock = Ledge { name: "Hen", depth: 0, outline: [origin] }

fn propose(edit chart: Chart, number: Number, changes: BoatChanges) {
  _ = chart.propose(number, Proposal { id: "p", changes, proposed_at: Moment.epoch() })
}

// Moors a boat that belongs to Ann, well clear of the others.
fn moor(edit chart: Chart, number: Number) {
  _ = chart.add_mooring(number, Position { east: Feet.units(number * 2_000), north: 0 }, 30)
  chart.set_owner(number, "ann")
  propose(edit chart, number, BoatChanges { name: "Tern", length: 20, draft: 4, chain: 50 })
}

fn survey_by(diver: Str, anchor: Position) -> Survey {
  Survey { anchor, diver, recorded_at: Moment.epoch() }
}

// Whether the rules let this member make the edit, on a chart that has two of Ann's boats and
// a ledge.
fn is_allowed<E>(user_id: Str, role: Role, make_edit: fn(edit Chart) fails E) -> Bool {
  var before = State {}
  for number in 1..=2 { moor(edit before.chart, number) }
  before.chart.set_ledge(1, rock)
  var after = copy before, tx = saved_state.fake_tx(user_id, Moment.epoch(), role.rank)
  make_edit(edit after.chart)
  saved_state.run_rules(before, after, edit tx)
  tx.broken_rule is none
}

test "a boat and its proposal are edited only by its owner or the harbormaster" {
  changes = each(BoatChanges { chain: 45 }, BoatChanges { draft: 40 })
  expect is_allowed("ann", :owner, chart => propose(edit chart, 1, changes))
  expect is_allowed("hal", :harbormaster, chart => propose(edit chart, 1, changes))
  expect not is_allowed(
    "bo",
    each(Role.owner, Role.diver),
    chart => propose(edit chart, 1, changes),
  )
}

test "an anchor is moved only by a diver, and no survey is added without one" {
  expect is_allowed("dee", :diver, chart => chart.record_survey(1, "t", survey_by("dee", origin)))
  expect not is_allowed(
    "ann",
    :owner,
    chart => chart.record_survey(1, "t", survey_by("ann", origin)),
  )
  expect not is_allowed(
    "ann",
    :owner,
    chart => chart.record_survey(1, "t", survey_by("ann", chart.mooring(1).anchor)),
  )
}

fn make_harbormasters_edit(edit chart: Chart, which: Int) {
  match which {
    0 => chart.set_depth(1, 31)
    1 => chart.set_owner(1, "bo")
    2 => chart.set_harbor(Harbor { ..starting_harbor, keel_clearance: 2 })
    3 => chart.grant_waiver(1, 2, Waiver { clearance: 1 })
    4 => chart.set_ledge(2, rock)
    5 => chart.set_ledge(1, Ledge { ..rock, depth: 20 })
    6 => chart.remove_ledge(1)
    else => _ = chart.add_mooring(3, origin, 30)
  }
}

test "the rest is the harbormaster's" {
  which = each(0..8)
  expect is_allowed("hal", :harbormaster, chart => make_harbormasters_edit(edit chart, which))
  expect not is_allowed("ann", :diver, chart => make_harbormasters_edit(edit chart, which))
}

test "the chart has at most 3,000 moorings" {
  last = each(3_000, 3_001)
  expect (last == 3_000) == is_allowed("hal", :harbormaster, chart => {
    for number in 3..=last { _ = chart.add_mooring(number, origin, 30) }
  })
}

test "the chart has at most 10,000 waivers" {
  count = each(10_000, 10_001)
  expect (count == 10_000) == is_allowed("hal", :harbormaster, chart => {
    for number in 3..=201 { moor(edit chart, number) }
    for i in 0..count {
      chart.grant_waiver(1 + i % 100, 101 + i / 100, Waiver { clearance: 1 })
    }
  })
}
