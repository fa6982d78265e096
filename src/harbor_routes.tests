import server/scenarios
import ./scenes { harbormaster, sign_up, with_server }

with scenarios

test "only the harbormaster edits the tide and the clearances, and the edits are merged" {
  with_server(() => {
    (hal, ann) = (harbormaster(), sign_up("ann").client)
    expect hal.patch("/harbor", `{"tide_range":18.4}`).status() == 200
    expect hal.patch("/harbor", `{"keel_clearance":2}`).status() == 200
    expect hal.patch("/harbor", `{"swing_clearance":0}`).status() == 400
    expect ann.patch("/harbor", `{"swing_clearance":1}`).status() == 403
    expect ann.get("/harbor").body
      == `{"tide_range":18.4,"swing_clearance":10.0,"keel_clearance":2.0}`
  })
}
