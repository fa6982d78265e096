// The stored data, and the rules that are checked before any change to it is saved.
import server/saved_state { Tx }
import server/store
import ./access
import ./chart { Chart }
import ./promises
import ./safeguards

pub type State { pub chart: Chart = Chart() }
pub State is store.Tables

pub const database = saved_state.Database<State>.new()

pub const max_moorings = 3_000
pub const max_waivers = 10_000
pub const max_ledges = 200

pub State is saved_state.Stored {
  keeps_members = true

  // Each `keeps_rule` is checked as the server runs, and the line after it proves it of every
  // route. Its check in safeguards.stet says which rules of NOTES.md it keeps.
  fn rules(before: State, after: State, edit tx: Tx) {
    was = before.chart
    now = after.chart

    // Boats.
    kept_room = tx.keeps_rule(
      "no boat is given a circle that crowds a neighbor without a waiver",
      safeguards.larger_boats_have_room(was, now),
    )
    proved require kept_room

    kept_afloat = tx.keeps_rule(
      "no boat is given a draft that's too deep, or a chain that's too short",
      safeguards.boats_ride_no_worse(was, now),
    )
    proved require kept_afloat

    kept_off_ledges = tx.keeps_rule(
      "no boat is given a circle or a draft that a ledge threatens",
      safeguards.larger_boats_keep_off_ledges(was, now),
    )
    proved require kept_off_ledges

    // Waivers.
    kept_lapsing = tx.keeps_rule(
      "a waiver lapses when either boat grows or goes",
      safeguards.outgrown_waivers_have_lapsed(was, now, access.is_harbormaster(tx)),
    )
    proved require kept_lapsing

    kept_waiving = tx.keeps_rule(
      "a waiver is granted only for less room than the harbor asks",
      safeguards.new_waivers_waive_something(was, now),
    )
    proved require kept_waiving

    // Who edits what.
    kept_rights = tx.keeps_rule(
      "nobody edits a field that isn't theirs",
      safeguards.edits_are_within_rights(was, now, tx),
    )
    proved require kept_rights

    kept_apart = tx.keeps_rule(
      "an edit of one person's fields leaves the others' as they were",
      safeguards.edits_stay_apart(was, now),
    )
    proved require kept_apart

    // Surveys.
    kept_surveys = tx.keeps_rule(
      "a diver's survey is charted, and is never changed",
      safeguards.surveys_are_charted(was, now, tx),
    )
    proved require kept_surveys

    kept_anchors = tx.keeps_rule(
      "an anchor is moved only by a survey",
      safeguards.moved_anchors_were_surveyed(was, now),
    )
    proved require kept_anchors

    // Ledges.
    kept_ledges = tx.keeps_rule(
      "a ledge is replaced only under its own name",
      safeguards.ledges_keep_their_names(was, now),
    )
    proved require kept_ledges

    // The chart's size. These aren't proved, since an honest request can break one, and gets 409.
    tx.guard_rule(
      "the chart has at most 3,000 moorings",
      now.moorings.size() <= max_moorings,
      message: "The chart is full.",
    )

    tx.guard_rule(
      "the chart has at most 10,000 waivers",
      now.waivers.size() <= max_waivers,
      message: "The chart has too many waivers.",
    )

    tx.guard_rule(
      "the chart has at most 200 ledges",
      now.ledges.size() <= max_ledges,
      message: "The chart has too many ledges.",
    )

    // These never run. They're in the words of promises.stet, so a slip in a safeguard above can't
    // hide a route that breaks one.
    if not tx.skips_proof {
      proved require promises.only_measurements_bring_harm(was, now)
      proved require promises.changed_boats_keep_off_ledges(was, now)
      proved require promises.hauled_boats_are_kept(was, now)
      proved require if promises.is_sound(was) { promises.is_sound(now) }
      proved require if promises.is_sound(was) {
        promises.no_waiver_is_outgrown(was, now, access.is_harbormaster(tx))
      }
    }
  }
}
