// Stating preferences, and the time that's then suggested.
import json
import server/scenarios
import ./scenes { set_up_office, with_server }

with scenarios

// Returns preferences that have this many times, half an hour apart.
fn with_times(count: Int) -> Text {
  times = List.filled_by(count, i => "{(i / 2 % 24).zero_pad(2)}:{(i % 2 * 30).zero_pad(2)}")
  json.object().put("days", ["monday"]).put("times", times).finish()
}

test "preferences are 12:30 and 17:30 on any day until they're stated, with at most 48 times" {
  with_server(() => {
    ann = set_up_office("ann").owner
    unstated = ann.get("/preferences")
    expect unstated.json_at("days")
      == `["monday","tuesday","wednesday","thursday","friday","saturday","sunday"]`
    expect unstated.json_at("times") == `["12:30:00","17:30:00"]`

    expect ann.put("/preferences", with_times(49)).status() == 400
    expect ann.get("/preferences").body == unstated.body
    expect ann.put("/preferences", with_times(48)).status() == 200
  })
}

test "the suggested time follows the owner's preferences and the laptop's zone, and can be booked" {
  with_server(() => {
    var office = set_up_office("ann")
    office.next.local_time.offset = 60
    expect office.report().text_at("suggested_time") == "2027-03-01T12:30:00+01:00"

    expect office.owner.put("/preferences", `{"days":[],"times":["16:00"]}`).status() == 400
    _ = office.owner.put("/preferences", `{"days":["friday"],"times":["16:00"]}`)
    expect office.report().json_at("suggested_time") == "null"  // Friday is too late.

    _ = office.owner.put("/preferences", `{"days":["tuesday","friday"],"times":["16:00"]}`)
    expect office.owner.get("/preferences").text_at("days.0") == "tuesday"
    suggested = office.owner.get(office.path()).text_at("suggested_time")
    expect suggested == "2027-03-02T16:00:00+01:00"

    expect office.book(suggested).status() == 200
  })
}
