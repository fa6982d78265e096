// The stored data, and the rules that are checked before any change to it is saved.
import server/saved_state { Tx }
import server/store
import ./access
import ./chart { Chart }
import ./promises
import ./safeguards

pub type State { pub chart: Chart = Chart() }
pub State is store.Tables

pub const database = saved_state.Database<State>.new()

pub const max_moorings = 3_000
pub const max_waivers = 10_000
pub const max_ledges = 200

pub State is saved_state.Stored {
  keeps_members = true

  fn rules(before: State, after: State, edit tx: Tx) {
    // A new table won't compile until it's listed here.
    Chart { harbor, moorings, surveys, held, waivers, ledges } = after.chart

    kept_room = tx.keeps_rule(
      "no boat is given a circle that crowds a neighbor without a waiver",
      safeguards.larger_boats_have_room(before.chart, after.chart),
    )
    proved require kept_room

    kept_afloat = tx.keeps_rule(
      "no boat is given a draft that's too deep, or a chain that's too short",
      safeguards.boats_ride_no_worse(before.chart, after.chart),
    )
    proved require kept_afloat

    kept_off_ledges = tx.keeps_rule(
      "no boat is given a circle or a draft that a ledge threatens",
      safeguards.larger_boats_keep_off_ledges(before.chart, after.chart),
    )
    proved require kept_off_ledges

    kept_lapsing = tx.keeps_rule(
      "a waiver lapses when either boat grows or goes",
      safeguards.outgrown_waivers_have_lapsed(
        before.chart,
        after.chart,
        access.is_harbormaster(tx),
      ),
    )
    proved require kept_lapsing

    waives_something = waivers.all_changes(before.chart.waivers, (_, _, now) => {
      granted = now else return true
      granted.clearance < harbor.swing_clearance
    })

    kept_waiving =
      tx.keeps_rule("a waiver is granted only for less room than the harbor asks", waives_something)
    proved require kept_waiving

    within_rights = (harbor == before.chart.harbor or access.is_harbormaster(tx))
      and moorings.all_changes(
        before.chart.moorings,
        (_, was, now) => access.may_change(tx, was, now),
      )
      and held.all_changes(before.chart.held, (number, _, _) => {
        before.chart.moorings.get(number) is some(mooring) and access.may_edit_boat(tx, mooring)
      })
      and waivers.all_changes(before.chart.waivers, (key, _, now) => {
        access.is_harbormaster(tx)
          or (now is none and safeguards.is_outgrown(before.chart, after.chart, key))
      })
      and ledges.all_changes(before.chart.ledges, (_, _, _) => access.is_harbormaster(tx))

    kept_rights = tx.keeps_rule("nobody edits a field that isn't theirs", within_rights)
    proved require kept_rights

    kept_apart = tx.keeps_rule(
      "an edit of one person's fields leaves the others' as they were",
      safeguards.edits_stay_apart(before.chart, after.chart),
    )
    proved require kept_apart

    surveys_are_charted = surveys.all_changes(before.chart.surveys, ((number, _), was, now) => {
      if not moorings.has(number) { return now is none }  // Its history goes with a mooring.
      was is none
        and now is some(survey)
        and access.is_diver(tx)
        and survey.diver == tx.user_id
        and moorings.get(number)?.anchor == survey.anchor
    })

    kept_surveys =
      tx.keeps_rule("a diver's survey is charted, and is never changed", surveys_are_charted)
    proved require kept_surveys

    kept_anchors = tx.keeps_rule(
      "an anchor is moved only by a survey",
      safeguards.moved_anchors_were_surveyed(before.chart, after.chart),
    )
    proved require kept_anchors

    ledges_stay = ledges.all_changes(before.chart.ledges, (_, old_row, new_row) => {
      (some(was), some(now)) = (old_row, new_row) else return true
      now.name == was.name
    })

    kept_ledges = tx.keeps_rule("a ledge is replaced only under its own name", ledges_stay)
    proved require kept_ledges

    tx.guard_rule(
      "the chart has at most 3,000 moorings",
      moorings.size() <= max_moorings,
      message: "The chart is full.",
    )

    tx.guard_rule(
      "the chart has at most 10,000 waivers",
      waivers.size() <= max_waivers,
      message: "The chart has too many waivers.",
    )

    tx.guard_rule(
      "the chart has at most 200 ledges",
      ledges.size() <= max_ledges,
      message: "The chart has too many ledges.",
    )

    // These never run. They're in the words of promises.stet, so a slip in a safeguard above can't
    // hide a route that breaks one.
    if not tx.skips_proof {
      proved require promises.only_measurements_bring_harm(before.chart, after.chart)
      proved require promises.changed_boats_keep_off_ledges(before.chart, after.chart)
      proved require promises.hauled_boats_are_kept(before.chart, after.chart)
      proved require if promises.is_sound(before.chart) { promises.is_sound(after.chart) }
      proved require if promises.is_sound(before.chart) {
        promises.no_waiver_is_outgrown(before.chart, after.chart, access.is_harbormaster(tx))
      }
    }
  }
}
